// The red earth, the dark mats that lie on it, and the Niger along the market's southern edge.
import math { tau }
import shading {
  Rgb, Vec2, abs, cos, floor, fract, modulo, noise, saturate, sin, smoothstep, srgb, vec2,
}
import ../market/mat { pot_radius }
import ../market/plan
import ../market/seating { circle_radius }
import ./dial { Dial }

const laterite = srgb(0x5e2c20)
const dust = srgb(0x7d452c)
const mud_cloth = srgb(0x1e1419)
const indigo = srgb(0x1f2452)
const pale_indigo = srgb(0x4a5594)
const gourd = srgb(0xe0a94e)
const deep_water = srgb(0x14343f)
const bright_water = srgb(0x3c7378)

pub const riverbank: F32 = plan.size.y + 11

pub fn color_at(place: Vec2, dial: Dial, blur: F32) -> Rgb {
  grit = noise(place * 0.09) * 0.6 + noise(place * 1.7) * 0.3
  earth = laterite.mix(dust, grit)
  depth = place.y - riverbank - sin(place.x * 0.031) * 1.6 - grit * 2
  if depth > 0 {
    return earth.mix(river(place, dial), smoothstep(0, 1.5, depth))
  }

  if (place - plan.center).length() < circle_radius + 6 {
    return meeting_ground(place - plan.center, earth, blur)
  }

  earth.mix(mud_cloth, within(0, mat_distance(place), blur))
}

// The pot stands on a round indigo cloth, which has a zigzag stitched along each edge.
fn meeting_ground(point: Vec2, earth: Rgb, blur: F32) -> Rgb {
  (radius, angle) = (point.length(), point.y.atan2(point.x + 0.0001))
  wavering = radius + zigzag(angle) * 2
  to_stitches = min(abs(wavering - circle_radius - 3), abs(wavering - pot_radius - 3.8))
  shadow = smoothstep(pot_radius, pot_radius + 5, radius)
  cloth = indigo.mix(pale_indigo, within(0.2, to_stitches, blur)) * shadow
  earth
    .mix(cloth, within(circle_radius + 4.3, radius, blur))
    .mix(calabash(radius, angle, blur), within(pot_radius + 2.4, radius, blur))
}

// It has a carved rim, and a flower of twelve petals scratched inside.
fn calabash(radius: F32, angle: F32, blur: F32) -> Rgb {
  rim = gourd.mix(
    laterite,
    within(0.17, abs(radius - pot_radius - 1.5 + zigzag(angle) * 1.8), blur),
  )
  to_petal = abs(modulo(radius * (1 - cos(angle * 12) * 0.11), 3) - 1.5)
  inside =
    gourd * (0.05 + (radius / pot_radius).powi(4) * 0.12 + within(0.14, to_petal, blur) * 0.12)
  rim.mix(inside, within(pot_radius + 0.6, radius, blur))
}

fn zigzag(angle: F32) -> F32 { abs(fract(angle / tau * 36) - 0.5) - 0.25 }

// How much of a pixel at this distance is within the limit.
fn within(limit: F32, distance: F32, blur: F32) -> F32 { saturate(0.5 + (limit - distance) / blur) }

fn river(place: Vec2, dial: Dial) -> Rgb {
  swell = dial.drift(0.1, place * vec2(0.05, 0.2))
  ripple = dial.drift(0.4, place * vec2(0.14, 0.9) + vec2(0, swell * 3))
  deep_water.mix(bright_water, smoothstep(0.55, 0.95, ripple) * 0.7 + swell * 0.2)
}

// How far a place is outside the mat of the block that it's in. It's negative on the mat.
fn mat_distance(place: Vec2) -> F32 {
  from_center = (place - plan.center).abs() / plan.block_size
  is_open = max(from_center.x, from_center.y) < 1
  if is_open or from_center.x > plan.columns / 2 or from_center.y > plan.rows / 2 { return 10 }

  block = (place / plan.block_size).map(floor)
  shift = (0.5 - modulo(block.y, 2)) * plan.stall_width
  point = place - (block + 0.5) * plan.block_size
  max(abs(point.x - shift), abs(point.y)) - plan.mat_width / 2 - 0.3
}
