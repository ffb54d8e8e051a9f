// The coins in the market. The tontine says who holds each one, and this keeps a speck for each
// coin in step with it, hopping to its new place whenever it's paid.
import math { tau }
import random { Rng }
import shading { Vec2, direction, sqrt, vec2 }
import ../rules/ledger {
  Coin, Purse, coin_count, differ_only_in, has_one_holder, purse_count, stays_put,
}
import ../rules/rota { Member, first_order, is_swap, member_count }
import ../rules/tontine { Tontine, bowl, brass, dye_count, no_pot, pot }
import ./layout { Layout }
import ./mat { Piece, Spot }
import ./plan
import ./speck { Pose, Speck, Time, dyeing_seconds }
import ./stalls { Stall }
import ./swarm { Swarm }
import ./trail { Stop, Trail }

// How a payment travels. Its coins leave over `stagger` milliseconds, and spread by up to
// `scatter`.
pub table Toss | stagger: Int | seconds: F32 | scatter: F32 {
  nudge        | 0            | 0.7          | 0
  handful      | 700          | 0.7          | 0.6
  stream       | 1500         | 1.5          | 1.5
  burst        | 2200         | 3.8          | 46
}

// `poses` says where each purse is at the time `now`. For each purse, `colors_held` has a bit for
// each member whose coins have ever been in it.
pub type Money {
  pub readonly tontine: Tontine,
  pub readonly swarm: Swarm,
  pub readonly trails: List<Trail> = List.filled(coin_count, Trail()),
  pub readonly colors_held: List<u16> = List.filled(purse_count, u16(0)),
  pub poses: List<Pose>,
  pub now: Time = 0,
  layouts: List<Layout>,
  spots: List<Spot>,
  rng: Rng,
}
  // The two that are left out are private, and do just a part of a payment.
  claim every method except [settle, launch] {
    if is_in_step(old @swarm, old @tontine) { is_in_step(@swarm, @tontine) }
  }
  claim every method except [swap_turns, award_pot] {
    @tontine.rota.order == old @tontine.rota.order
  }
  claim every method except [award_pot] {
    @tontine.dyes == old @tontine.dyes
      and @tontine.origins == old @tontine.origins
      and @tontine.rota.takers == old @tontine.rota.takers
  }

// Each coin's speck has the holder, the color and the pot that the tontine gives it.
spec fn is_in_step(swarm: Swarm, tontine: Tontine) -> Bool {
  every coin: Coin { is_shown(coin, swarm.specks[coin], tontine) }
}

spec fn is_shown(coin: Coin, speck: Speck, tontine: Tontine) -> Bool {
  speck.holder < purse_count
    and tontine.ledger.purses[speck.holder].has(coin)
    and is_marked(coin, speck, tontine)
}

spec fn is_marked(coin: Coin, speck: Speck, tontine: Tontine) -> Bool {
  speck.dye == tontine.dyes[coin] and speck.origin == tontine.origins[coin]
}

// Deals out the coins, so that each purse has what `amounts` says and the last stall has the rest.
pub fn Money.new(seed: Int, amounts: [Size]) -> Money {
  claim is_in_step(result.swarm, result.tontine)

  dealer = Stall.rice.purse()
  var tontine = Tontine(dealer)
  for purse, amount in amounts {
    if purse != dealer and amount > 0 { tontine.trade(dealer, purse, amount) }
  }

  var poses = List.filled(purse_count, Pose { at: plan.center })
  for stall in Stall.all {
    poses[stall.purse()] = Pose { at: stall.block().mat_center() }
  }

  layouts = layout.for_each_purse()
  swarm = Swarm(unplaced())
  spots = List.filled(coin_count, Spot(0))
  var money = Money { tontine, swarm, poses, layouts, spots, rng: random.new(seed) }
  for purse in 0..purse_count {
    invariant every coin: Coin { is_marked(coin, money.swarm.specks[coin], money.tontine) }
    invariant every coin: Coin {
      every done in 0..purse {
        if money.tontine.ledger.purses[done].has(coin) {
          is_shown(coin, money.swarm.specks[coin], money.tontine)
        }
      }
    }

    money.settle(purse, :nudge)
  }

  prove every coin: Coin { is_shown(coin, money.swarm.specks[coin], money.tontine) } by {
    has_one_holder(money.tontine.ledger, coin)
  }

  // The dealing was over before the market opened.
  for coin in 0..coin_count {
    invariant is_in_step(money.swarm, money.tontine)

    money.swarm.reschedule(coin, -60_000)
  }

  money.trails.fill(Trail())
  money
}

fn unplaced() -> Speck {
  nowhere = Vec2.zero()
  Speck {
    from: nowhere,
    to: nowhere,
    swing: nowhere,
    leaves_at: 0,
    hop_seconds: 1,
    from_radius: 0,
    to_radius: 0,
    origin: no_pot,
    coin: 0,
    holder: pot,
    dye: brass,
    former_dye: brass,
  }
}

pub fn Money.balance(self, purse: Purse) -> Size { @tontine.ledger.balance(purse) }

pub fn Money.holder_of(self, coin: Coin) -> Purse { @swarm.specks[coin].holder }

pub fn Money.place_of(self, coin: Coin) -> Vec2 {
  @swarm.specks[coin].place(@poses[@holder_of(coin)], u32.wrap(@now))
}

pub fn Money.has_landed(self, coin: Coin) -> Bool {
  @swarm.specks[coin].progress(u32.wrap(@now)) == 1
}

// How many coins of each dye a purse has.
pub fn Money.mix_of(self, purse: Purse) -> List<Int> {
  var counts = List.filled(dye_count, 0)
  for coin in @tontine.ledger.purses[purse] { counts[@tontine.dyes[coin]] += 1 }
  counts
}

// How many coins a purse has, apart from one that's to be kept back.
pub fn Money.spendable(self, purse: Purse, kept_back: Coin?) -> Size {
  @balance(purse) - Int(kept_back is some(coin) and @tontine.ledger.purses[purse].has(coin))
}

// Pays with coins that are picked at random, which is what mixes the colors.
pub fn Money.pay(
  edit self,
  from: Purse,
  to: Purse,
  amount: Size,
  toss: Toss,
  kept_back: Coin? = none,
) {
  require amount <= @spendable(from, kept_back)
  claim @balance(from) == old @balance(from) - amount and @balance(to) == old @balance(to) + amount
  claim differ_only_in(old @tontine.ledger, @tontine.ledger, from, to)
  claim if kept_back is some(coin) { stays_put(coin, old @tontine.ledger, @tontine.ledger) }
  claim every coin: Coin {
    stays_put(coin, old @tontine.ledger, @tontine.ledger)
      or ((old @tontine).ledger.purses[from].has(coin) and @tontine.ledger.purses[to].has(coin))
  }

  // A coin that's kept back goes to the bottom, and the others are picked from above it.
  var lowest = 0
  if kept_back is some(coin) and @tontine.ledger.purses[from].find(coin) is some(position) {
    @tontine.stir(from, position, 0)
    lowest = 1
  }

  size = @balance(from)
  for k in 0..amount {
    invariant lowest == 0 or @tontine.ledger.purses[from].first() == kept_back

    @tontine.stir(from, lowest + @rng.below(size - lowest - k), size - 1 - k)
  }

  @pay_from_top(from, to, amount, toss)
}

// Pays with one particular coin.
pub fn Money.hand_over(edit self, coin: Coin, to: Purse) {
  claim @tontine.ledger.purses[to] == (old @tontine).ledger.purses[to] + [coin]
  claim differ_only_in(old @tontine.ledger, @tontine.ledger, old @holder_of(coin), to)

  from = @holder_of(coin)
  position = @tontine.ledger.purses[from].find(coin) else panic("a speck knows its holder")
  @tontine.stir(from, position, @balance(from) - 1)
  @pay_from_top(from, to, 1, :stream)
}

fn Money.pay_from_top(edit self, from: Purse, to: Purse, amount: Size, toss: Toss) {
  @tontine.trade(from, to, amount)
  @settle(to, toss)
  @settle(from, :nudge)
}

pub fn Money.swap_turns(edit self, asker: Member, friend: Member) -> Bool {
  spec before = old @tontine.rota
  claim result == (asker != friend and before.is_waiting(asker) and before.is_waiting(friend))
  claim if result {
    is_swap(before, @tontine.rota, asker, friend)
  } else {
    identical(@tontine.rota, before)
  }

  claim identical(@tontine.ledger, old @tontine.ledger)

  @tontine.swap_turns(asker, friend)
}

pub fn Money.fill_pot(edit self) -> Bool {
  is_filled = @tontine.fill_pot()
  @settle(pot, :stream)
  is_filled
}

// Her color spreads from the middle of the pot to its rim, and the coins rise in the same order.
pub fn Money.award_pot(edit self) {
  spec before = old @tontine.rota
  claim @tontine.rota.order
    == (if before.turn == member_count - 1 { first_order } else { before.order })
  claim every purse: Purse {
    purse == pot or (old @tontine).ledger.purses[purse].is_prefix_of(@tontine.ledger.purses[purse])
  }

  claim every coin: Coin {
    (old @tontine).ledger.purses[pot].has(coin) or @tontine.dyes[coin] == (old @tontine).dyes[coin]
  }

  purse = bowl(@tontine.rota.next())
  @tontine.award_pot()
  @settle(purse, :stream)
  for coin in @tontine.ledger.purses[purse] {
    invariant if is_in_step(old @swarm, old @tontine) { is_in_step(@swarm, @tontine) }

    wait = dyeing_seconds + (@swarm.specks[coin].from - plan.center).length() / 10
    @swarm.reschedule(coin, @now + (wait * 1000).to_int_clamped())
  }
}

// Sends each of a purse's coins to its spot there, unless it has that spot already.
fn Money.settle(edit self, purse: Purse, toss: Toss) {
  claim identical(@tontine, old @tontine)
  claim every coin: Coin {
    spec was = (old @swarm).specks[coin]
    spec speck = @swarm.specks[coin]
    if @tontine.ledger.purses[purse].has(coin) {
      speck.holder == purse and (is_marked(coin, speck, @tontine) or identical(speck, was))
    } else {
      identical(speck, was)
    }
  }

  coins = copy @tontine.ledger.purses[purse]
  spots = match @layouts[purse] {
    :mat(mat) => mat.arrange(coins.map(coin => @piece(coin, purse)))
    :ring | :heap => List.filled_by(coins.size, k => Spot(k))
  }

  for k, coin in coins {
    is_arriving = @holder_of(coin) != purse
    if is_arriving or @spots[coin] != spots[k] {
      @launch(coin, purse, spots[k], if is_arriving { toss } else { :nudge })
    }
  }
}

fn Money.piece(self, coin: Coin, purse: Purse) -> Piece {
  Piece {
    dye: @tontine.dyes[coin],
    spot: if @holder_of(coin) == purse { @spots[coin] } else { none },
  }
}

fn Money.launch(edit self, coin: Coin, purse: Purse, spot: Spot, toss: Toss) {
  claim identical(@tontine, old @tontine)
  claim @swarm.specks[coin].holder == purse and is_marked(coin, @swarm.specks[coin], @tontine)
  claim every other: Coin {
    other == coin or identical(@swarm.specks[other], (old @swarm).specks[other])
  }

  (from, to) = (@place_of(coin), @layouts[purse].place_of(spot))
  way = @poses[purse].at + to - from
  (angle, reach) = @rng.float32_pair()
  before = @swarm.specks[coin]
  if before.holder == pot { @trails[coin] = Trail() }
  if before.holder != purse { @trails[coin].add(Stop { holder: before.holder, at: from }) }
  if @tontine.dyes[coin] != brass { @colors_held[purse] |= u16(1) << @tontine.dyes[coin] }

  // A coin that's already in the air can't stop there to wait for its turn.
  delay = if @has_landed(coin) { @rng.between(0, toss.stagger) } else { 0 }
  @spots[coin] = spot
  @swarm.put(Speck {
    from,
    to,
    swing: vec2(0, -0.16) * way.length() + direction(angle * tau) * (sqrt(reach) * toss.scatter),
    leaves_at: u32.wrap(@now + delay),
    hop_seconds: max(toss.seconds, way.length() / 60),
    from_radius: before.radius(u32.wrap(@now)),
    to_radius: @layouts[purse].coin_radius(),
    origin: u32(@tontine.origins[coin]),
    coin: before.coin,
    holder: u8(purse),
    dye: u8(@tontine.dyes[coin]),
    former_dye: before.dye,
  })
}
