// Shoppers and porters. They wander the lanes and stop at stalls, where they spend, or else are
// paid for what they've brought. That's what carries a color from one end of the market to the
// other.
import random { Rng }
import shading { Vec2, vec2 }
import ../rules/ledger { Purse, purse_count }
import ./lanes { Junction, Walk }
import ./money { Money }
import ./plan
import ./speck { Time }
import ./stalls { Stall }

pub const usual_load = 26
const most_load = 64
const bargaining_time = 1400

// `track` is how far they keep from the middle of a lane. They're on the lane from `behind` to
// `ahead`, and their walk ends beside `errand`.
pub type Walker {
  pub readonly purse: Purse,
  pub readonly walk: Walk,
  track: Vec2,
  speed: F32,
  behind: Junction,
  ahead: Junction,
  errand: Stall? = none,
}

// Every purse that's left over after the stalls' belongs to a walker.
pub fn gather(edit rng: Rng) -> List<Walker> {
  var crowd = List<Walker>()
  for purse in Stall.rice.purse() + 1..purse_count { crowd.push(Walker(purse, edit rng)) }
  crowd
}

fn Walker.new(purse: Purse, edit rng: Rng) -> Walker {
  near = Junction { column: rng.between(0, plan.columns), row: rng.between(0, plan.rows) }
  start = rng.choice(near.neighbors()) else panic("every junction has neighbors")
  track = vec2(F32(rng.below(6)), F32(rng.below(6))) - 2.5
  speed = F32(rng.between(65, 99)) / 10
  walk = Walk([start.place() + track], 0, speed)
  var walker = Walker { purse, walk, track, speed, behind: start, ahead: start }
  walker.set_off(-rng.below(2500), edit rng)
  walker
}

pub fn Walker.is_porter(self) -> Bool { @purse % 5 == 0 }

pub fn Walker.step(edit self, edit money: Money, edit rng: Rng) {
  if money.now < @walk.ends_at { return }
  if @errand is some(stall) { @deal(stall, edit money, edit rng) }
  @set_off(money.now + bargaining_time, edit rng)
}

// Trade is a matter of luck, but it leans toward whoever is short.
fn Walker.deal(self, stall: Stall, edit money: Money, edit rng: Rng) {
  (load, takings) = (money.balance(@purse), money.balance(stall.purse()))
  spent = rng.between(-24, 24) + (load - usual_load) / 2 + (stall.usual_takings() - takings) / 9
  if spent > 0 {
    money.pay(@purse, stall.purse(), min(spent, load), :handful)
  } else {
    money.pay(stall.purse(), @purse, min(-spent, min(takings, max(most_load - load, 0))), :handful)
  }
}

// Goes on through the next junction, to a stall on one of the lanes beyond it.
fn Walker.set_off(edit self, time: Time, edit rng: Rng) {
  ways = @ahead.neighbors().filter(way => way != @behind)
  (@behind, @ahead) = (@ahead, rng.choice(ways) else panic("no lane is a dead end"))
  @errand =
    rng.choice(lanes.blocks_beside(@behind, @ahead).filter_map(block => Stall.in_block(block)))

  stop = @behind.place().mix(@ahead.place(), F32(rng.between(20, 80)) / 100)
  here = @walk.pose(@walk.ends_at).at
  @walk = Walk([here, @behind.place() + @track, stop + @track], time, @speed)
}
