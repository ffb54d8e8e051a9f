// The whole market, as it moves on through time. Nothing here draws.
import random { Rng }
import shading { Vec2 }
import ../rules/ledger { Coin, purse_count }
import ../rules/rota { Member, member_count }
import ../rules/tontine { bowl }
import ./calendar { Custom }
import ./circle { Circle, Receipt }
import ./cloth { Cloth }
import ./crowd { Walker }
import ./homing { Homing, if_home, is_pledged, stays_home }
import ./money { Money }
import ./plan
import ./speck { Time }
import ./stalls { Stall }
import ./swaps { Swap, SwapEntry, SwapRecord, answers_request, is_offered, is_put_back }

// People make up their minds at this interval, so the same things happen at any frame rate or pace.
const tick = 100

// The latest thing that happened.
pub type News =
  | opening
  | came_out_even(round: Size)
  | swapped(SwapEntry)
  | gathering
  | filling
  | awarded(Member)
  | spent(Receipt)

pub type Market {
  pub readonly money: Money,
  pub readonly crowd: List<Walker>,
  pub readonly circle: Circle,
  pub readonly swaps: SwapRecord,
  pub readonly cloth: Cloth,
  pub readonly news: News = :opening,
  pub readonly followed: Coin? = none,
  rng: Rng,
}
  // Nothing that happens in the market lets go of the followed coin, or takes it from its home.
  claim every method except [follow] {
    @followed == old @followed
      and if @followed is some(coin) { stays_home(coin, old @money, @money) }
  }
  // Nor does anything change or lose what the book has been told.
  claim every method {
    (old @money).tontine.rota.takers.is_prefix_of(@money.tontine.rota.takers)
      and (old @circle).pots.is_prefix_of(@circle.pots)
      and (old @swaps).entries.is_prefix_of(@swaps.entries)
      and (old @circle).receipts.is_prefix_of(@circle.receipts)
  }

pub fn Market.new(seed: Int) -> Market {
  var rng = random.stream(seed, 1)
  walkers = crowd.gather(edit rng)
  var amounts = List.filled(purse_count, Size(0))
  for stall in Stall.all { amounts[stall.purse()] = stall.usual_takings() }
  for walker in walkers { amounts[walker.purse] = crowd.usual_load }

  var market = Market {
    money: Money(seed, amounts),
    crowd: walkers,
    circle: Circle(),
    swaps: SwapRecord(),
    cloth: Cloth(),
    rng,
  }

  market.move_people(0)
  market
}

pub fn Market.now(self) -> Time { @money.now }

pub fn Market.place_of(self, member: Member) -> Vec2 { @money.poses[bowl(member)].at }

// The coin of her color that has strayed farthest from her stall, and can still get home.
pub fn Market.farthest_coin(self, member: Member) -> Coin? {
  home = Stall.of_member(member).block().center()
  @money.swarm.specks
    .filter(speck => speck.dye == member and not is_pledged(speck.coin, @money))
    .map(speck => Coin(speck.coin))
    .max_by(coin => plan.gap(@money.place_of(coin), home))
}

// They differ in nothing but which coin is followed, and so not in their luck either.
pub spec fn is_untouched(before: Market, after: Market) -> Bool {
  identical(after.money, before.money)
    and identical(after.crowd, before.crowd)
    and identical(after.circle, before.circle)
    and identical(after.swaps, before.swaps)
    and identical(after.cloth, before.cloth)
    and identical(after.news, before.news)
    and identical(after.rng, before.rng)
}

pub fn Market.follow(edit self, coin: Coin?) {
  claim identical(self, Market { ..old self, followed: coin })

  @followed = coin
}

pub fn Market.advance(edit self, milliseconds: Size) {
  end = @now() + milliseconds
  for number in @now() / tick + 1..=end / tick { @step(number) }
  @move_people(end)
}

fn Market.step(edit self, number: Int) {
  @move_people(number * tick)
  homing = @followed.map(coin => Homing.of(coin, @money))
  for edit walker in @crowd {
    if walker.walk.is_under_way(@money.now) { @cloth.lay_thread(walker.purse, @money) }
    walker.step(edit @money, homing, edit @rng)
  }

  if Custom.due_at(@money.now) is some(custom) { @keep_custom(custom, homing) }

  // The stalls take turns, which spreads their work evenly over the frames.
  stall = Stall.all[number % Stall.all.size]
  @cloth.soak(stall, @money)
  @share_windfall(stall)
  if homing is some(followed) { followed.pass_next_door(stall, edit @money) }
}

fn Market.keep_custom(edit self, custom: Custom, homing: Homing?) {
  proved require homing?.coin == @followed

  match custom {
    :begin_week => if @money.tontine.rota.turn == 0 {
      @news = :came_out_even(@money.tontine.rota.rounds_done)
    }
    :unveil => @circle.unveil(@money)
    :ask_for_swap => if @swaps.woman_in_need(@money, edit @rng) is some(asker) {
      @ask_for_swap(asker)
    }
    :set_out => {
      @circle.set_out(edit @money, homing)
      @news = :gathering
    }
    :fill_pot => {
      @circle.fill_pot(edit @money)
      @news = :filling
    }
    :award_pot => @news = :awarded(circle.award_pot(edit @money))
    :spend_pot => @news = :spent(@circle.spend_pot(edit @money, homing))
    :go_home => @circle.go_home(@money.now)
  }
}

pub fn Market.ask_for_swap(edit self, asker: Member) {
  spec offers = (old @swaps).offers_to(asker, old @money)
  claim answers_request(offers, old @money, @money, asker)
  claim if offers.friend_to_ask is not none {
    @swaps.entries.last() is some(:made(swap)) and @news == :swapped(:made(swap))
  }

  if @swaps.ask(asker, edit @money) is some(entry) { @news = :swapped(entry) }
}

pub fn Market.take_back_swap(edit self, swap: Swap) {
  claim identical(@money.tontine.ledger, old @money.tontine.ledger) and identical(@rng, old @rng)
  claim if is_offered(swap, old @swaps, old @money) {
    is_put_back(swap, old @money.tontine.rota, @money.tontine.rota)
      and @news == :swapped(:taken_back(swap))
  } else {
    identical(self, old self)
  }

  if @swaps.take_back(swap, edit @money) is some(entry) { @news = :swapped(entry) }
}

fn Market.move_people(edit self, now: Time) {
  @money.now = now
  for walker in @crowd { @money.poses[walker.purse] = walker.walk.pose(now) }
  for member in 0..member_count { @money.poses[bowl(member)] = @circle.bowl_pose(member, now) }
}

// A trader who has had a good day spends some of it next door, as the carpenter does on tea.
fn Market.share_windfall(edit self, stall: Stall) {
  windfall = @money.balance(stall.purse()) - stall.usual_takings()
  if windfall < 120 { return }
  neighbor = @rng.choice(stall.neighbors()) else panic("every stall has neighbors")
  kept_back = if_home(@followed, @money)
  @money.pay(stall.purse(), neighbor.purse(), windfall / 7, :stream, kept_back: kept_back)
}
