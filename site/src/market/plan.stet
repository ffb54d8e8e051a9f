// The market's ground plan. Lanes divide it into blocks, like the strips of a woven blanket, and
// the four blocks in the middle are left open for the shade trees. One unit is the room for one
// coin.
import shading { Vec2, vec2 }

pub const columns = 8
pub const rows = 6
pub const block_size: Vec2 = vec2(46, 33)
pub const lane_width: F32 = 6
pub const size: Vec2 = block_size * vec2(columns, rows)
pub const center: Vec2 = size / 2

// A block has a stall at one side, and beside it a square mat for the takings.
pub const stall_width: F32 = 13
pub const mat_width: F32 = 27
pub const stall_size: Vec2 = vec2(stall_width, mat_width)

pub data Block { column: Int, row: Int }

pub fn Block.center(self) -> Vec2 { (vec2(F32(@column), F32(@row)) + 0.5) * block_size }

// Stalls stand on the left in one row and on the right in the next, which staggers the mats.
fn Block.stall_side(self) -> Vec2 {
  vec2(if @row % 2 == 0 { -1 } else { 1 }, 0)
}

pub fn Block.stall_center(self) -> Vec2 { @center() + @stall_side() * (mat_width / 2) }

pub fn Block.sign_center(self) -> Vec2 { @stall_center() - vec2(0, 12.5) }

pub fn Block.mat_center(self) -> Vec2 { @center() - @stall_side() * (stall_width / 2) }

// Behind a stall's table there's a seat for its keeper, and a yard with room for three things.
pub fn Block.seat(self) -> Vec2 { @stall_center() + @stall_side() * 3.1 + vec2(0, 3.6) }

pub fn Block.yard(self, k: Int) -> Vec2 {
  across: F32 = if k == 2 { 3.2 } else { -3.2 }
  @stall_center() + @stall_side() * across + vec2(0, if k == 0 { 3.7 } else { 10.2 })
}

// The distance between two places in hundredths of a unit, for sorting by.
pub fn gap(one: Vec2, other: Vec2) -> Int { ((one - other).length() * 100).to_int_clamped() }
