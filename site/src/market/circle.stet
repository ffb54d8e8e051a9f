// The life of the circle: its weekly meeting, its swaps, and what its members buy.
import math { tau }
import random { Rng }
import shading { direction }
import ../rules/ledger { Coin, stays_put }
import ../rules/rota { Member, Rota, is_swap, member_count, only_two_weeks_change }
import ../rules/tontine { bowl, brass, pot, share }
import ./ambitions
import ./calendar { Custom }
import ./homing { Homing, if_home, is_home, stays_home }
import ./lanes { Walk }
import ./money { Money }
import ./seating
import ./speck { Pose, Time }
import ./stalls { Stall }
import ./women { Woman }

// What her three sellers are paid. She keeps the rest of the pot to trade with.
const prices = [950, 800, 650]
const ring_period = 9000

// `week` is that of the pot that was next, and `later_week` is the one that the asker gave for it.
// `asked_before` counts her earlier swaps, even those taken back, so no two swaps are equal.
pub data Swap { week: Int, later_week: Int, asker: Member, friend: Member, asked_before: Size }
  where asker != friend

pub fn Swap.involves(self, member: Member) -> Bool { member == @asker or member == @friend }

pub type SwapEntry = made(Swap) | taken_back(Swap)

pub fn SwapEntry.swap(self) -> Swap {
  match self {
    :made(swap) | :taken_back(swap) => swap
  }
}

// The latest thing that happened.
pub type News =
  | opening
  | came_out_even(round: Size)
  | swapped(SwapEntry)
  | gathering
  | filling
  | awarded(Member)
  | spent(Receipt)

// `mix` is how many coins of each dye went in.
pub data Pot { key week: Int, mix: List<Int> }

pub data Payment { seller: Stall, price: Size }

// What a pot was spent on. `deed` finishes a sentence that begins with her name.
pub data Receipt { buyer: Member, deed: Text, payments: List<Payment> }

// `unveiled` counts the purchases that each member has got home. `swaps` has an entry for each that
// was made or taken back, in order, and `in_force` has those that haven't been taken back.
// `receipts` has one for each pot that has been spent.
pub type Circle {
  pub readonly walks: List<Walk>,
  pub readonly unveiled: List<Size>,
  pub readonly pots: List<Pot> = [],
  pub readonly swaps: List<SwapEntry> = [],
  pub readonly in_force: List<Swap> = [],
  pub readonly receipts: List<Receipt> = [],
  pub readonly news: News = :opening,
}
  // What has been written down is never changed or lost.
  claim every method {
    (old @pots).is_prefix_of(@pots)
      and (old @swaps).is_prefix_of(@swaps)
      and (old @receipts).is_prefix_of(@receipts)
  }
  claim @in_force == not_taken_back(made_in(@swaps), @swaps)
  // Only a swap that was made is taken back, and never twice.
  claim every swap: Swap {
    @swaps.count_of(:taken_back(swap)) <= @swaps.count_of(:made(swap)) <= 1
  }
  claim every entry in @swaps {
    entry.swap().asked_before < times_asked(entry.swap().asker, @swaps)
  }

spec fn made_in(entries: [SwapEntry]) -> [Swap] {
  entries.filter(entry => entry is :made(_)).map(entry => entry.swap())
}

spec fn not_taken_back(swaps: [Swap], entries: [SwapEntry]) -> [Swap] {
  swaps.filter(swap => not entries.has(:taken_back(swap)))
}

proof fn an_entry_ends_only_its_swap(swaps: [Swap], entries: [SwapEntry], entry: SwapEntry) {
  claim not_taken_back(swaps, entries + [entry])
    == not_taken_back(swaps, entries).filter(swap => entry != :taken_back(swap))

  if swaps.size > 0 {
    an_entry_ends_only_its_swap(swaps[..swaps.size - 1], entries, entry)
  }
}

fn times_asked(member: Member, entries: [SwapEntry]) -> Size {
  entries.count(entry => entry is :made(swap) and swap.asker == member)
}

pub fn Circle.new() -> Circle {
  Circle {
    walks: List.filled_by(member_count, member => seating.walk_home(member, -calendar.week_length)),
    unveiled: List.filled(member_count, Size(0)),
  }
}

// There's none until that week's pot has been spent.
pub fn Circle.receipt_for(self, week: Int) -> Receipt? { @receipts.get(week - 1) }

pub fn Circle.pots_spent_by(self, member: Member) -> Size {
  @receipts.count(receipt => receipt.buyer == member)
}

// The latest swap since the last pot was taken, apart from any that were taken back.
pub fn Circle.fresh_swap(self, money: Money) -> Swap? {
  swap = try @in_force.last()
  if swap.week > money.tontine.rota.takers.size { swap } else { none }
}

// The coins that a member carries wheel slowly round her.
pub fn Circle.bowl_pose(self, member: Member, now: Time) -> Pose {
  Pose {
    at: @walks[member].pose(now).at,
    facing: direction(F32(now % ring_period) / ring_period * tau),
  }
}

pub fn Circle.step(edit self, edit money: Money, homing: Homing?, edit rng: Rng) {
  claim if homing is some(followed) { stays_home(followed.coin, old money, money) }

  custom = Custom.due_at(money.now) else return
  match custom {
    :begin_week => if money.tontine.rota.turn == 0 {
      @news = :came_out_even(money.tontine.rota.rounds_done)
    }
    :unveil => if money.tontine.rota.takers.last() is some(taker) { @unveiled[taker] += 1 }
    :ask_for_swap => @meet_a_need(edit money, edit rng)
    :set_out => @set_out(edit money, homing)
    :fill_pot => @fill_pot(edit money)
    :award_pot => @award_pot(edit money)
    :spend_pot => @spend_pot(edit money, homing)
    :go_home => for member in 0..member_count {
      @walks[member] = seating.walk_home(member, money.now)
    }
  }
}

// A woman who's still waiting in this round may ask the friend who's next.
pub fn friend_to_ask(asker: Member, money: Money) -> Member? {
  claim result is none or result == money.tontine.rota.next()
  claim if result is not none {
    money.tontine.rota.takers.count_of(asker) < calendar.round_at(money.now)
  }

  claim if money.tontine.rota.is_waiting(asker)
      and money.tontine.rota.takers.count_of(asker) < calendar.round_at(money.now) {
    (result is none) == (asker == money.tontine.rota.next())
  }

  rota = money.tontine.rota
  is_round_over = rota.rounds_done >= calendar.round_at(money.now)
  if is_round_over or not rota.is_waiting(asker) or asker == rota.next() { return none }
  rota.next()
}

// The swap that her card offers has been made, if it offers one, and nobody else has moved.
pub spec fn answers_request(before: Money, after: Money, asker: Member) -> Bool {
  identical(after.tontine.ledger, before.tontine.ledger)
    and if friend_to_ask(asker, before) is some(friend) {
      is_swap(before.tontine.rota, after.tontine.rota, asker, friend)
    } else {
      identical(after.tontine.rota, before.tontine.rota)
    }
}

// She changes places with the friend who's next. Nothing happens if she may not ask.
pub fn Circle.ask_for_swap(edit self, asker: Member, edit money: Money) {
  claim answers_request(old money, money, asker)

  // It's written down if and only if it's made, under the pot that's next.
  claim if friend_to_ask(asker, old money) is some(friend) {
    @swaps.size == old @swaps.size + 1
      and @swaps.last() is some(:made(swap))
      and (swap.week, swap.asker, swap.friend)
        == (money.tontine.rota.takers.size + 1, asker, friend)
      and @news == :swapped(:made(swap))
  } else {
    @swaps == old @swaps
  }

  // It notes the weeks that the two had, and both of their cards then offer to take it back.
  claim if friend_to_ask(asker, old money) is some(friend) {
    @swaps.last() is some(:made(swap))
      and swap.week == (old money).tontine.rota.week_of(friend)
      and swap.later_week == (old money).tontine.rota.week_of(asker)
      and @swap_to_take_back(asker, money.tontine.rota) == swap
      and @swap_to_take_back(friend, money.tontine.rota) == swap
  }

  asked = Swap {
    week: money.tontine.rota.takers.size + 1,
    later_week: money.tontine.rota.week_of(asker),
    asker,
    friend: friend_to_ask(asker, money) else return,
    asked_before: times_asked(asker, @swaps),
  }

  if not money.swap_turns(asker, asked.friend) { return }
  proof only_two_weeks_change(old money.tontine.rota, money.tontine.rota, asker, asked.friend)
  prove not @swaps.has(:made(asked)) and not @swaps.has(:taken_back(asked))
  prove made_in(@swaps + [:made(asked)]) == made_in(@swaps) + [asked]
  prove not_taken_back(made_in(@swaps) + [asked], @swaps + [:made(asked)])
    == not_taken_back(made_in(@swaps), @swaps + [:made(asked)]) + [asked]
  proof an_entry_ends_only_its_swap(made_in(@swaps), @swaps, :made(asked))
  @in_force.push(asked)
  @swaps.push(:made(asked))
  @news = :swapped(:made(asked))
}

// The next pot that each will take is the one that the swap gave her.
spec fn are_as_it_left_them(swap: Swap, rota: Rota) -> Bool {
  rota.is_waiting(swap.asker)
    and rota.is_waiting(swap.friend)
    and rota.takers.size + rota.pots_before(swap.asker) + 1 == swap.week
    and rota.takers.size + rota.pots_before(swap.friend) + 1 == swap.later_week
}

// Her latest swap that hasn't been taken back, if it still can be. Once the two have left the weeks
// that it gave them, going back would take a pot or a turn from someone else.
pub fn Circle.swap_to_take_back(self, member: Member, rota: Rota) -> Swap? {
  spec latest = not_taken_back(made_in(@swaps), @swaps)
    .last_where(swap => swap.asker == member or swap.friend == member)
  claim result
    == (if latest is some(swap) and are_as_it_left_them(swap, rota) { latest } else { none })

  swap = try @in_force.last_where(made => made.involves(member))
  are_waiting = rota.is_waiting(swap.asker) and rota.is_waiting(swap.friend)
  weeks = (rota.week_of(swap.asker), rota.week_of(swap.friend))
  if are_waiting and weeks == (swap.week, swap.later_week) { swap } else { none }
}

pub spec fn is_offered(swap: Swap, circle: Circle, money: Money) -> Bool {
  any member: Member { circle.swap_to_take_back(member, money.tontine.rota) == swap }
}

// Each of the two has the week that she had before the swap, and every other woman has kept hers.
pub spec fn is_put_back(swap: Swap, before: Rota, after: Rota) -> Bool {
  after.takers == before.takers
    and after.week_of(swap.friend) == swap.week
    and after.week_of(swap.asker) == swap.later_week
    and every other: Member {
      other == swap.asker or other == swap.friend or after.week_of(other) == before.week_of(other)
    }
}

// The two go back to the weeks that they had. Nothing happens unless one of their cards offers it.
pub fn Circle.take_back_swap(edit self, swap: Swap, edit money: Money) {
  claim if is_offered(swap, old self, old money) {
    is_put_back(swap, old money.tontine.rota, money.tontine.rota)
      and @swaps == old @swaps + [:taken_back(swap)]
      and @news == :swapped(:taken_back(swap))
  } else {
    identical(self, old self) and identical(money, old money)
  }

  // No coin moves or changes, and nobody loses a pot that's to come or gets a second one.
  claim identical(money.tontine.ledger, old money.tontine.ledger)
  claim identical(money.swarm, old money.swarm)
  claim every member: Member {
    money.tontine.rota.is_waiting(member) == (old money).tontine.rota.is_waiting(member)
  }

  if @swap_to_take_back(swap.asker, money.tontine.rota) != swap
      and @swap_to_take_back(swap.friend, money.tontine.rota) != swap {
    return
  }

  if not money.swap_turns(swap.asker, swap.friend) { panic("both are still waiting") }
  proof only_two_weeks_change(old money.tontine.rota, money.tontine.rota, swap.asker, swap.friend)
  prove @in_force.has(swap)
  prove made_in(@swaps).has(swap) and not @swaps.has(:taken_back(swap))
  prove @swaps.has(:made(swap))
  proof an_entry_ends_only_its_swap(made_in(@swaps), @swaps, :taken_back(swap))
  @in_force.retain(other => other != swap)
  @swaps.push(:taken_back(swap))
  @news = :swapped(:taken_back(swap))
}

// Every fifth week, something comes up for one of those who are still waiting.
fn Circle.meet_a_need(edit self, edit money: Money, edit rng: Rng) {
  if calendar.week_at(money.now) % 5 != 3 or @fresh_swap(money) is not none { return }
  turn = money.tontine.rota.turn
  asker = rng.choice(money.tontine.rota.order[turn + 1..]) else return
  @ask_for_swap(asker, edit money)
}

// All that a woman has, on her mat and in her bowl.
spec fn wealth(member: Member, money: Money) -> Int {
  money.tontine.ledger.purses[Stall.of_member(member).purse()].size
    + money.tontine.ledger.purses[bowl(member)].size
}

// Her bowl has her share, and she's no poorer yet. If she could afford it, it's all her own money.
spec fn brings_own_share(member: Member, before: Money, after: Money) -> Bool {
  after.tontine.ledger.purses[bowl(member)].size == share
    and wealth(member, after) >= wealth(member, before)
    and if wealth(member, before) > share { wealth(member, after) == wealth(member, before) }
}

fn Circle.set_out(edit self, edit money: Money, homing: Homing?) {
  claim every member: Member { brings_own_share(member, old money, money) }
  claim if homing is some(followed) { stays_home(followed.coin, old money, money) }

  if homing is some(followed) { save_for_pot(followed, edit money) }

  meeting_time = money.now + Custom.fill_pot.starts_at - Custom.set_out.starts_at
  for member in 0..member_count {
    invariant every done in 0..member { brings_own_share(done, old money, money) }
    invariant every later in member..member_count {
      wealth(later, money) == wealth(later, old money)
    }

    count_out_share(member, homing?.coin, edit money)
    @walks[member] = seating.walk_to_meeting(member, meeting_time)
  }

  @news = :gathering
}

// A brass coin that's being followed is the first to be counted into a share.
fn save_for_pot(homing: Homing, edit money: Money) {
  member = homing.home.member() else return
  if money.tontine.dyes[homing.coin] == brass
      and money.holder_of(homing.coin) == homing.home.purse() {
    money.hand_over(homing.coin, bowl(member))
  }
}

// After a very thin week, she makes up her share by selling stock to whoever has done best outside
// the circle. She leaves out a followed coin that has a color, which it would lose in the pot.
fn count_out_share(member: Member, followed: Coin?, edit money: Money) {
  claim brings_own_share(member, old money, money)
  claim every friend: Member {
    if friend != member {
      wealth(friend, money) == wealth(friend, old money)
        and money.balance(bowl(friend)) == (old money).balance(bowl(friend))
    }
  }

  claim if followed is some(coin) and (old money).tontine.dyes[coin] != brass {
    stays_put(coin, old money.tontine.ledger, money.tontine.ledger)
  }

  kept_back = if followed is some(coin) and money.tontine.dyes[coin] != brass { coin } else { none }
  own = Stall.of_member(member).purse()
  due = share - money.balance(bowl(member))
  saved = min(money.spendable(own, kept_back), due)
  money.pay(own, bowl(member), saved, :handful, kept_back: kept_back)
  if saved < due {
    outsiders = Stall.all.filter(stall => stall.member() is none)
    buyer = outsiders.max_by(stall => money.balance(stall.purse())) else panic("there are stalls")
    money.pay(buyer.purse(), bowl(member), due - saved, :stream, kept_back: kept_back)
  }
}

fn Circle.fill_pot(edit self, edit money: Money) {
  require every member in 0..member_count { money.balance(bowl(member)) == share }
  claim every coin: Coin { stays_home(coin, old money, money) }

  if not money.fill_pot() { panic("everyone set out with her share") }
  @pots.push(Pot { week: calendar.week_at(money.now), mix: money.mix_of(pot) })
  @news = :filling
}

fn Circle.award_pot(edit self, edit money: Money) {
  claim every coin: Coin { stays_home(coin, old money, money) }

  prove every coin: Coin {
    not (is_home(coin, money) and money.tontine.ledger.purses[pot].has(coin))
  }

  @news = :awarded(money.tontine.rota.next())
  money.award_pot()
}

spec fn records_gains(receipt: Receipt, before: Money, after: Money) -> Bool {
  every stall: Stall {
    if stall.member() is none {
      after.tontine.ledger.purses[stall.purse()].size
          - before.tontine.ledger.purses[stall.purse()].size
        == receipt.payments.sum(payment => if payment.seller == stall { payment.price } else { 0 })
    }
  }
}

// She keeps all that she doesn't pay her sellers, and no friend gains or loses by it.
fn Circle.spend_pot(edit self, edit money: Money, homing: Homing?) {
  claim if homing is some(followed) { stays_home(followed.coin, old money, money) }
  claim every member: Member {
    if member == (old money).tontine.rota.takers.last() {
      wealth(member, money) == wealth(member, old money) - prices.sum()
        and money.balance(bowl(member)) == 0
    } else {
      wealth(member, money) == wealth(member, old money)
    }
  }

  // Her receipt has just what each stall outside the circle was paid.
  claim @receipts.size == old @receipts.size + 1
    and @receipts.last() is some(written)
    and written.buyer == money.tontine.rota.takers.last()
    and records_gains(written, old money, money)

  taker = money.tontine.rota.takers.last() else panic("a pot is awarded before it's spent")
  kept_back = if_home(homing?.coin, money)
  purchase = ambitions.purchase(Woman.of(taker), @pots_spent_by(taker))
  var receipt = Receipt { buyer: taker, deed: purchase.deed, payments: [] }
  for k, seller in purchase.sellers {
    invariant every member: Member {
      spec spent = if member == taker { prices[..k].sum() } else { 0 }
      wealth(member, money) == wealth(member, old money) - spent
        and money.balance(bowl(member)) == (old money).balance(bowl(member)) - spent
    }

    invariant if kept_back is some(coin) {
      stays_put(coin, old money.tontine.ledger, money.tontine.ledger)
    }

    money.pay(bowl(taker), seller.purse(), prices[k], :burst, kept_back: kept_back)
    receipt.payments.push(Payment { seller, price: prices[k] })
  }

  money.pay(bowl(taker), Stall.of_member(taker).purse(), money.balance(bowl(taker)), :burst)
  @receipts.push(receipt)
  @news = :spent(receipt)
}
