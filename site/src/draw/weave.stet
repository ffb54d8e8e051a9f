// Draws the dye that has soaked into the ground as woven cloth, with a fringe at each end.
import shading { Rgb, Vec2, abs, floor, fract, mix, modulo, noise, smoothstep, vec2 }
import ../market/cloth { Stitch, full_depth, hem, stitch_at }
import ../market/plan
import ./dial { Dial }
import ./palette { deep_color }

const fringe_length: F32 = 6

pub fn color_at(place: Vec2, ground: Rgb, stitches: [Stitch], dial: Dial, blur: F32) -> Rgb {
  beyond = beyond_hem(place)
  if beyond.y > 0 or beyond.x > fringe_length { return ground }
  if beyond.x > 0 { return fringe(place, beyond.x, ground, stitches, dial) }

  stitch = stitches[stitch_at(place)]
  ground.mix(deep_color(stitch.dye) * relief(place, blur), strength(stitch))
}

pub fn reached_at(place: Vec2, stitches: [Stitch]) -> u16 {
  beyond = beyond_hem(place)
  if max(beyond.x, beyond.y) > 0 { 0 } else { stitches[stitch_at(place)].reached }
}

fn beyond_hem(place: Vec2) -> Vec2 { (place - plan.center).abs() - plan.center - hem }

fn strength(stitch: Stitch) -> F32 { F32(stitch.depth) / full_depth * 0.93 }

// Threads go over and under each other in turn. From far away that's too fine to draw.
fn relief(place: Vec2, blur: F32) -> F32 {
  is_warp = modulo(floor(place.x) + floor(place.y), 2) < 1
  across = fract(if is_warp { place.x } else { place.y }) - 0.5
  roundness = mix(1.2 - across * across * 2.6, 1, smoothstep(0.15, 0.45, blur))
  roundness * mix(if is_warp { 1 } else { 0.6 }, 0.8, smoothstep(0.3, 0.5, blur))
}

// The loose ends have the colors of the nearest mats, and stir in the wind.
fn fringe(place: Vec2, beyond: F32, ground: Rgb, stitches: [Stitch], dial: Dial) -> Rgb {
  y = place.y + dial.wave(1.3, place.y * 0.2 - beyond * 0.5) * beyond * 0.12
  stitch = stitches[stitch_at(vec2(place.x.clamp(20, plan.size.x - 20), y))]
  length = fringe_length * (0.6 + noise(vec2(floor(y), 0)) * 0.4)
  thread = smoothstep(0.45, 0.25, abs(fract(y) - 0.5)) * smoothstep(length, length - 1, beyond)
  ground.mix(deep_color(stitch.dye) * 2, thread * min(strength(stitch) * 3, 1))
}
