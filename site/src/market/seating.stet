// Where each member sits at the meeting, and how she walks there from her stall.
import math { pi, tau }
import shading { Vec2, direction, modulo, vec2 }
import ../rules/rota { Member, member_count }
import ./lanes { Junction, Walk, meeting_place }
import ./plan
import ./speck { Time }
import ./stalls { Stall }

pub const circle_radius: F32 = 21.5
const path_radius: F32 = 28

// Those who have far to go walk faster, so that nobody takes longer than this many seconds.
const longest_walk: F32 = 9.5
const easy_speed: F32 = 11

fn bearing(place: Vec2) -> F32 { (place.y - plan.center.y).atan2(place.x - plan.center.x) }

// They sit in the order in which their stalls lie round the market.
fn seat_angle(member: Member) -> F32 {
  own = bearing(Stall.of_member(member).block().seat())
  before = Stall.all[..member_count].count(stall => bearing(stall.block().seat()) < own)
  (F32(before) + 0.5) * tau / member_count - pi
}

pub fn seat(member: Member) -> Vec2 { plan.center + direction(seat_angle(member)) * circle_radius }

pub fn walk_to_meeting(member: Member, arrives_at: Time) -> Walk {
  points = route(member)
  speed = speed_along(points)
  Walk(points, arrives_at - Walk(points, 0, speed).ends_at, speed)
}

pub fn walk_home(member: Member, starts_at: Time) -> Walk {
  points = route(member).reversed()
  Walk(points, starts_at, speed_along(points))
}

fn speed_along(points: [Vec2]) -> F32 { max(easy_speed, lanes.length_of(points) / longest_walk) }

// She steps out into the lane, follows the lanes to the open ground, and goes round to her seat.
fn route(member: Member) -> List<Vec2> {
  block = Stall.of_member(member).block()
  var junction = Junction {
    column: block.column + block.row % 2,
    row: block.row + Int(block.row < meeting_place.row),
  }

  var points: List<Vec2> = [
    block.seat(),
    vec2(junction.place().x, block.seat().y),
    junction.place(),
  ]
  while (junction.column - meeting_place.column).abs() > 1
      or (junction.row - meeting_place.row).abs() > 1 {
    junction = lanes.nearest(junction.neighbors(), seat(member))
    points.push(junction.place())
  }

  entry = bearing(junction.place())
  turn = modulo(seat_angle(member) - entry + pi, tau) - pi
  for k in 1..=4 {
    points.push(plan.center + direction(entry + turn * F32(k) / 4) * path_radius)
  }

  points.push(seat(member))
  points
}
