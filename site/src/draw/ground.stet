// The red earth, the dark mats that lie on it, and the Niger along the market's southern edge.
import shading { Rgb, Vec2, abs, floor, modulo, noise, saturate, sin, smoothstep, srgb, vec2 }
import ../market/plan

const laterite = srgb(0x6b3822)
const dust = srgb(0x875231)
const mud_cloth = srgb(0x1e1419)
const deep_water = srgb(0x14343f)
const bright_water = srgb(0x3c7378)

pub const riverbank: F32 = plan.size.y + 11

pub fn color_at(place: Vec2, seconds: F32, blur: F32) -> Rgb {
  grit = noise(place * 0.09) * 0.6 + noise(place * 1.7) * 0.3
  earth = laterite.mix(dust, grit)
  depth = place.y - riverbank - sin(place.x * 0.031) * 1.6 - grit * 2
  if depth > 0 {
    return earth.mix(river(place, seconds), smoothstep(0, 1.5, depth))
  }

  earth.mix(mud_cloth, saturate(0.5 - mat_distance(place) / blur))
}

fn river(place: Vec2, seconds: F32) -> Rgb {
  swell = noise(place * vec2(0.05, 0.2) - vec2(seconds * 0.1, 0))
  ripple = noise(place * vec2(0.14, 0.9) + vec2(seconds * -0.4, swell * 3))
  deep_water.mix(bright_water, smoothstep(0.55, 0.95, ripple) * 0.7 + swell * 0.2)
}

// How far a place is outside the mat of the block that it's in. It's negative on the mat.
fn mat_distance(place: Vec2) -> F32 {
  from_center = (place - plan.center).abs() / plan.block_size
  is_open = max(from_center.x, from_center.y) < 1
  if is_open or from_center.x > plan.columns / 2 or from_center.y > plan.rows / 2 { return 10 }

  block = (place / plan.block_size).map(floor)
  shift = (0.5 - modulo(block.y, 2)) * plan.stall_width
  point = place - (block + 0.5) * plan.block_size
  max(abs(point.x - shift), abs(point.y)) - plan.mat_width / 2 - 0.3
}
