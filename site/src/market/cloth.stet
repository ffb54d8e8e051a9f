// The ground remembers the coins. Those that lie on a mat slowly dye it, and each walker lays a
// thread of color along the lane, so the lanes become the warp and weft of one great cloth.
import shading { Vec2 }
import ../rules/ledger { Purse }
import ../rules/rota { member_count }
import ../rules/tontine { brass }
import ./money { Money }
import ./plan
import ./stalls { Stall }

// The cloth reaches to the far side of the outermost lanes.
pub const hem: F32 = plan.lane_width / 2
const width = (plan.size.x + 2 * hem).to_int_clamped()
const height = (plan.size.y + 2 * hem).to_int_clamped()
pub const full_depth = 20

// One square unit of ground. `reached` has a bit for each member whose coins have ever been there.
pub data Stitch { dye: u8 = brass, depth: u8 = 0, reached: u16 = 0 }

pub type Cloth { pub readonly stitches: List<Stitch> }

pub fn Cloth.new() -> Cloth { Cloth { stitches: List.filled(width * height, Stitch {}) } }

// The number of the stitch that's nearest to a place.
pub fn stitch_at(place: Vec2) -> Size {
  (place.y + hem).to_int_clamped(0, height - 1) * width
    + (place.x + hem).to_int_clamped(0, width - 1)
}

// A mat takes the color of each coin on it, and the ground under the stall takes the commonest.
pub fn Cloth.soak(edit self, stall: Stall, money: Money) {
  for coin in money.tontine.ledger.purses[stall.purse()] {
    if money.has_landed(coin) {
      @stitches[stitch_at(money.place_of(coin))].soak(money.swarm.specks[coin].dye)
    }
  }

  (dye, reached) = (leading_dye(money.mix_of(stall.purse())), money.colors_held[stall.purse()])
  middle = stitch_at(stall.block().stall_center())
  for row in -13..=13 {
    for column in -6..=6 {
      edit stitch = @stitches[middle + row * width + column]
      stitch.soak(dye)
      stitch.reached |= reached
    }
  }
}

// The thread has the color of the coin that's on top of the walker's load.
pub fn Cloth.lay_thread(edit self, walker: Purse, money: Money) {
  top = money.tontine.ledger.purses[walker].last() else return
  dye = money.swarm.specks[top].dye
  edit stitch = @stitches[stitch_at(money.poses[walker].at)]
  stitch.reached |= colors_in(money.mix_of(walker))
  if dye != brass {
    (stitch.dye, stitch.depth) = (dye, min(stitch.depth + 7, full_depth))
  }
}

// An old dye has to wash out before a new one takes.
fn Stitch.soak(edit self, dye: u8) {
  if dye == brass { return }
  @reached |= u16(1) << dye
  if dye != @dye and @depth > full_depth * 3 / 4 {
    @depth -= 2
  } else {
    (@dye, @depth) = (dye, min(@depth + 1, full_depth))
  }
}

// The commonest color in a mix, or brass if there's too little of any to leave a mark.
fn leading_dye(mix: [Int]) -> u8 {
  var leader = brass, most = 50
  for dye in 0..member_count {
    if mix[dye] > most { (leader, most) = (dye, mix[dye]) }
  }

  u8(leader)
}

// A bit for each member whose color is in a mix.
fn colors_in(mix: [Int]) -> u16 {
  var present = u16(0)
  for dye in 0..member_count {
    if mix[dye] > 0 { present |= u16(1) << dye }
  }

  present
}
