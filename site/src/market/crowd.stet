// Shoppers and porters. They wander the lanes and stop at stalls, where they spend, or else are
// paid for what they've brought. That's what carries a color from one end of the market to the
// other.
import random { Rng }
import shading { Vec2, vec2 }
import ../rules/ledger { Coin, Purse, purse_count }
import ./homing { Homing, if_home, is_home, stays_home }
import ./lanes { Junction, Walk }
import ./money { Money }
import ./plan
import ./speck { Time }
import ./stalls { Stall }

pub const usual_load = 26
const most_load = 64
const bargaining_time = 1400

// A stretch of lane, and the stall on it at which a walker stops.
type Leg { from: Junction, to: Junction, errand: Stall }

// `track` is how far they keep from the middle of a lane.
pub type Walker {
  pub readonly purse: Purse,
  pub readonly walk: Walk,
  track: Vec2,
  speed: F32,
  leg: Leg,
} where purse > Stall.rice.purse()

// Every purse that's left over after the stalls' belongs to a walker.
pub fn gather(edit rng: Rng) -> List<Walker> {
  var crowd = List<Walker>()
  for purse in Stall.rice.purse() + 1..purse_count { crowd.push(Walker(purse, edit rng)) }
  crowd
}

fn Walker.new(purse: Purse, edit rng: Rng) -> Walker {
  near = Junction { column: rng.between(0, plan.columns), row: rng.between(0, plan.rows) }
  start = rng.choice(near.neighbors()) else panic("every junction has neighbors")
  track = vec2(F32(rng.below(6)), F32(rng.below(6))) - 2.5
  speed = F32(rng.between(65, 99)) / 10
  walk = Walk([start.place() + track], 0, speed)
  leg = random_leg(start, near, edit rng)
  var walker = Walker { purse, walk, track, speed, leg }
  walker.set_off(leg, -rng.below(2500), edit rng)
  walker
}

pub fn is_porter(purse: Purse) -> Bool { purse % 5 == 0 }

pub fn Walker.step(edit self, edit money: Money, homing: Homing?, edit rng: Rng) {
  claim if homing is some(followed) { stays_home(followed.coin, old money, money) }

  if money.now < @walk.ends_at { return }
  @deal(@leg.errand, if_home(homing?.coin, money), edit money, edit rng)
  if homing is some(followed) { @pass_along(followed, @leg.errand, edit money) }

  leg = if homing is some(followed) and money.holder_of(followed.coin) == @purse {
    @leg.toward(followed)
  } else {
    random_leg(@leg.to, @leg.from, edit rng)
  }

  @set_off(leg, money.now + bargaining_time, edit rng)
}

// Trade is a matter of luck, but it leans toward whoever is short.
fn Walker.deal(self, stall: Stall, kept_back: Coin?, edit money: Money, edit rng: Rng) {
  claim if kept_back is some(coin) { stays_home(coin, old money, money) }

  (load, takings) = (money.balance(@purse), money.spendable(stall.purse(), kept_back))
  spent = rng.between(-24, 24) + (load - usual_load) / 2 + (stall.usual_takings() - takings) / 9
  if spent > 0 {
    money.pay(@purse, stall.purse(), min(spent, load), :handful)
  } else {
    earned = min(-spent, min(takings, max(most_load - load, 0)))
    money.pay(stall.purse(), @purse, earned, :handful, kept_back: kept_back)
  }
}

// Leaves the followed coin at this stall, or picks it up if the next stall is nearer its home.
fn Walker.pass_along(self, homing: Homing, stall: Stall, edit money: Money) {
  claim stays_home(homing.coin, old money, money)

  if not money.has_landed(homing.coin) or is_home(homing.coin, money) { return }
  holder = money.holder_of(homing.coin)
  if holder == @purse {
    money.hand_over(homing.coin, stall.purse())
  } else if holder == stall.purse()
      and homing.remoteness(@leg.toward(homing).errand) < homing.remoteness(stall) {
    money.hand_over(homing.coin, @purse)
  }
}

fn Walker.set_off(edit self, leg: Leg, time: Time, edit rng: Rng) {
  here = @walk.pose(@walk.ends_at).at
  stop = leg.from.place().mix(leg.to.place(), F32(rng.between(20, 80)) / 100)
  @walk = Walk([here, leg.from.place() + @track, stop + @track], time, @speed)
  @leg = leg
}

// Takes any lane out of a junction, except the one that leads back.
fn random_leg(from: Junction, behind: Junction, edit rng: Rng) -> Leg {
  to = rng.choice(from.neighbors().filter(way => way != behind)) else panic("no lane is a dead end")
  errand = rng.choice(stalls_beside(from, to)) else panic("every lane has a stall")
  Leg { from, to, errand }
}

// Of the stalls that are one junction away, ahead or behind, goes to the nearest to the coin's
// home.
fn Leg.toward(self, homing: Homing) -> Leg {
  var legs = List<Leg>()
  for from in [@to, @from] {
    for to in from.neighbors() {
      for stall in stalls_beside(from, to) { legs.push(Leg { from, to, errand: stall }) }
    }
  }

  legs.min_by(leg => homing.remoteness(leg.errand)) else panic("every lane has a stall")
}

fn stalls_beside(from: Junction, to: Junction) -> List<Stall> {
  lanes.blocks_beside(from, to).filter_map(block => Stall.in_block(block))
}
