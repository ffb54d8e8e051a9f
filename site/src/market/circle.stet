// The circle's weekly meeting, and what its members buy. market.stet says when each part comes.
import math { tau }
import shading { direction }
import ../rules/ledger { Coin, stays_put }
import ../rules/rota { Member, member_count }
import ../rules/tontine { bowl, brass, pot, share }
import ./ambitions
import ./calendar { Custom }
import ./homing { Homing, if_home, is_home, stays_home }
import ./lanes { Walk }
import ./money { Money }
import ./seating
import ./speck { Pose, Time }
import ./stalls { Stall }
import ./women { Woman }

// What her three sellers are paid. She keeps the rest of the pot to trade with.
const prices = [950, 800, 650]
const ring_period = 9000

// `mix` is how many coins of each dye went in.
pub data Pot { key week: Int, mix: List<Int> }

pub data Payment { seller: Stall, price: Size }

// What a pot was spent on. `deed` finishes a sentence that begins with her name.
pub data Receipt { buyer: Member, deed: Text, payments: List<Payment> }

// `unveiled` counts the purchases that each member has got home. `receipts` has one for each pot
// that has been spent.
pub type Circle {
  pub readonly walks: List<Walk>,
  pub readonly unveiled: List<Size>,
  pub readonly pots: List<Pot> = [],
  pub readonly receipts: List<Receipt> = [],
}
  // What has been written down is never changed or lost.
  claim every method {
    (old @pots).is_prefix_of(@pots) and (old @receipts).is_prefix_of(@receipts)
  }

pub fn Circle.new() -> Circle {
  Circle {
    walks: List.filled_by(member_count, member => seating.walk_home(member, -calendar.week_length)),
    unveiled: List.filled(member_count, Size(0)),
  }
}

// There's none until that week's pot has been spent.
pub fn Circle.receipt_for(self, week: Int) -> Receipt? { @receipts.get(week - 1) }

pub fn Circle.pots_spent_by(self, member: Member) -> Size {
  @receipts.count(receipt => receipt.buyer == member)
}

// The coins that a member carries wheel slowly round her.
pub fn Circle.bowl_pose(self, member: Member, now: Time) -> Pose {
  Pose {
    at: @walks[member].pose(now).at,
    facing: direction(F32(now % ring_period) / ring_period * tau),
  }
}

// The morning after her pot, she sets down what she has bought in her yard.
pub fn Circle.unveil(edit self, money: Money) {
  if money.tontine.rota.takers.last() is some(taker) { @unveiled[taker] += 1 }
}

// All that a woman has, on her mat and in her bowl.
spec fn wealth(member: Member, money: Money) -> Int {
  money.tontine.ledger.purses[Stall.of_member(member).purse()].size
    + money.tontine.ledger.purses[bowl(member)].size
}

// Her bowl has her share, and she's no poorer yet. If she could afford it, it's all her own money.
spec fn brings_own_share(member: Member, before: Money, after: Money) -> Bool {
  after.tontine.ledger.purses[bowl(member)].size == share
    and wealth(member, after) >= wealth(member, before)
    and if wealth(member, before) > share { wealth(member, after) == wealth(member, before) }
}

pub fn Circle.set_out(edit self, edit money: Money, homing: Homing?) {
  claim every member: Member { brings_own_share(member, old money, money) }
  claim if homing is some(followed) { stays_home(followed.coin, old money, money) }

  if homing is some(followed) { save_for_pot(followed, edit money) }

  meeting_time = money.now + Custom.fill_pot.starts_at - Custom.set_out.starts_at
  for member in 0..member_count {
    invariant every done in 0..member { brings_own_share(done, old money, money) }
    invariant every later in member..member_count {
      wealth(later, money) == wealth(later, old money)
    }

    count_out_share(member, homing?.coin, edit money)
    @walks[member] = seating.walk_to_meeting(member, meeting_time)
  }
}

// A brass coin that's being followed is the first to be counted into a share.
fn save_for_pot(homing: Homing, edit money: Money) {
  member = homing.home.member() else return
  if money.tontine.dyes[homing.coin] == brass
      and money.holder_of(homing.coin) == homing.home.purse() {
    money.hand_over(homing.coin, bowl(member))
  }
}

// After a very thin week, she makes up her share by selling stock to whoever has done best outside
// the circle. She leaves out a followed coin that has a color, which it would lose in the pot.
fn count_out_share(member: Member, followed: Coin?, edit money: Money) {
  claim brings_own_share(member, old money, money)
  claim every friend: Member {
    if friend != member {
      wealth(friend, money) == wealth(friend, old money)
        and money.balance(bowl(friend)) == (old money).balance(bowl(friend))
    }
  }

  claim if followed is some(coin) and (old money).tontine.dyes[coin] != brass {
    stays_put(coin, old money.tontine.ledger, money.tontine.ledger)
  }

  kept_back = if followed is some(coin) and money.tontine.dyes[coin] != brass { coin } else { none }
  own = Stall.of_member(member).purse()
  due = share - money.balance(bowl(member))
  saved = min(money.spendable(own, kept_back), due)
  money.pay(own, bowl(member), saved, :handful, kept_back: kept_back)
  if saved < due {
    outsiders = Stall.all.filter(stall => stall.member() is none)
    buyer = outsiders.max_by(stall => money.balance(stall.purse())) else panic("there are stalls")
    money.pay(buyer.purse(), bowl(member), due - saved, :stream, kept_back: kept_back)
  }
}

pub fn Circle.fill_pot(edit self, edit money: Money) {
  require every member in 0..member_count { money.balance(bowl(member)) == share }
  claim every coin: Coin { stays_home(coin, old money, money) }

  if not money.fill_pot() { panic("everyone set out with her share") }
  @pots.push(Pot { week: calendar.week_at(money.now), mix: money.mix_of(pot) })
}

// Returns the woman who takes it.
pub fn award_pot(edit money: Money) -> Member {
  claim every coin: Coin { stays_home(coin, old money, money) }

  prove every coin: Coin {
    not (is_home(coin, money) and money.tontine.ledger.purses[pot].has(coin))
  }

  taker = money.tontine.rota.next()
  money.award_pot()
  taker
}

spec fn records_gains(receipt: Receipt, before: Money, after: Money) -> Bool {
  every stall: Stall {
    if stall.member() is none {
      after.tontine.ledger.purses[stall.purse()].size
          - before.tontine.ledger.purses[stall.purse()].size
        == receipt.payments.sum(payment => if payment.seller == stall { payment.price } else { 0 })
    }
  }
}

// She keeps all that she doesn't pay her sellers, and no friend gains or loses by it.
pub fn Circle.spend_pot(edit self, edit money: Money, homing: Homing?) -> Receipt {
  claim if homing is some(followed) { stays_home(followed.coin, old money, money) }
  claim every member: Member {
    if member == (old money).tontine.rota.takers.last() {
      wealth(member, money) == wealth(member, old money) - prices.sum()
        and money.balance(bowl(member)) == 0
    } else {
      wealth(member, money) == wealth(member, old money)
    }
  }

  // Her receipt has just what each stall outside the circle was paid.
  claim @receipts.size == old @receipts.size + 1
    and @receipts.last() == result
    and result.buyer == money.tontine.rota.takers.last()
    and records_gains(result, old money, money)

  taker = money.tontine.rota.takers.last() else panic("a pot is awarded before it's spent")
  kept_back = if_home(homing?.coin, money)
  purchase = ambitions.purchase(Woman.of(taker), @pots_spent_by(taker))
  var receipt = Receipt { buyer: taker, deed: purchase.deed, payments: [] }
  for k, seller in purchase.sellers {
    invariant every member: Member {
      spec spent = if member == taker { prices[..k].sum() } else { 0 }
      wealth(member, money) == wealth(member, old money) - spent
        and money.balance(bowl(member)) == (old money).balance(bowl(member)) - spent
    }

    invariant if kept_back is some(coin) {
      stays_put(coin, old money.tontine.ledger, money.tontine.ledger)
    }

    money.pay(bowl(taker), seller.purse(), prices[k], :burst, kept_back: kept_back)
    receipt.payments.push(Payment { seller, price: prices[k] })
  }

  money.pay(bowl(taker), Stall.of_member(taker).purse(), money.balance(bowl(taker)), :burst)
  @receipts.push(receipt)
  receipt
}

pub fn Circle.go_home(edit self, now: Time) {
  for member in 0..member_count { @walks[member] = seating.walk_home(member, now) }
}
