// The lanes between the blocks, and walks along them.
import shading { Vec2, vec2 }
import ./plan { Block }
import ./speck { Pose, Time }

// Where two lanes cross. Each is at the top left corner of the block that has the same numbers.
pub data Junction { column: Int, row: Int }

// The circle meets here, so everyone else goes round.
pub const meeting_place = Junction { column: plan.columns / 2, row: plan.rows / 2 }

pub fn Junction.place(self) -> Vec2 { vec2(F32(@column), F32(@row)) * plan.block_size }

pub fn Junction.neighbors(self) -> List<Junction> {
  [(1, 0), (0, 1), (-1, 0), (0, -1)]
    .map(((across, down)) => Junction { column: @column + across, row: @row + down })
    .filter(
      next => 0 <= next.column <= plan.columns
        and 0 <= next.row <= plan.rows
        and next != meeting_place
    )
}

pub fn nearest(junctions: [Junction], place: Vec2) -> Junction {
  require not junctions.is_empty()

  junctions.min_by(junction => plan.gap(junction.place(), place)) else panic("there's a junction")
}

// The blocks on the two sides of the lane between neighboring junctions.
pub fn blocks_beside(from: Junction, to: Junction) -> List<Block> {
  (column, row) = (min(from.column, to.column), min(from.row, to.row))
  opposite = if from.row == to.row {
    Block { column, row: row - 1 }
  } else {
    Block { column: column - 1, row }
  }

  [Block { column, row }, opposite]
}

// Someone waits at the first point until `starts_at`, and reaches the last one at `ends_at`.
pub type Walk { points: List<Vec2>, length: F32, starts_at: Time, pub readonly ends_at: Time }
  where points.size > 0 and starts_at < ends_at

// `speed` is in units a second.
pub fn Walk.new(take points: List<Vec2>, starts_at: Time, speed: F32) -> Walk {
  length = length_of(points)
  Walk {
    points,
    length,
    starts_at,
    ends_at: starts_at + max((length / speed * 1000).to_int_clamped(), 1),
  }
}

pub fn length_of(points: [Vec2]) -> F32 {
  var length: F32 = 0
  for k in 1..points.size { length += (points[k] - points[k - 1]).length() }
  length
}

pub fn Walk.is_under_way(self, now: Time) -> Bool { @starts_at < now <= @ends_at }

pub fn Walk.distance_covered(self, now: Time) -> F32 {
  @length * (F32(now - @starts_at) / F32(@ends_at - @starts_at)).clamp(0, 1)
}

// This swings from -1 to 1 with each pair of steps, and comes to rest as the walk ends.
pub fn Walk.stride(self, now: Time) -> F32 {
  covered = @distance_covered(now)
  (covered * 0.9).sin() * min(@length - covered, 1)
}

// Looking a little ahead and behind makes the walker turn smoothly at corners.
pub fn Walk.pose(self, now: Time) -> Pose {
  covered = @distance_covered(now)
  ahead = @point_after(covered + 3) - @point_after(max(covered - 3, 0))
  Pose { at: @point_after(covered), facing: ahead.normalize() else vec2(1, 0) }
}

fn Walk.point_after(self, distance: F32) -> Vec2 {
  var left = distance
  for k in 1..@points.size {
    leg = (@points[k] - @points[k - 1]).length()
    if left < leg { return @points[k - 1].mix(@points[k], left / leg) }
    left -= leg
  }

  @points[@points.size - 1]
}
