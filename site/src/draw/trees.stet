// The mango trees that shade the meeting, and those that stand round the market.
import shading { Vec2, direction, random, sqrt, srgb, vec2 }
import ../market/mat { golden_angle }
import ../market/plan
import ./shapes { Paint, Sketch, plain }

const deep_leaf = srgb(0x12331f)
const young_leaf = srgb(0x4f8a35)

pub fn sketch_trees(edit sketch: Sketch) {
  for side in [F32(-1), 1] {
    sketch_tree(edit sketch, plan.center + vec2(35.5, 5) * side, 7)
    sketch_tree(edit sketch, plan.center + vec2(30, 20.5) * side, 9)
    sketch_tree(edit sketch, plan.center + vec2(31.5, -17) * side, 12)
  }

  for k in -2..18 {
    sketch_wild_tree(edit sketch, vec2(F32(k) * 24, -19), k)
    if k % 2 == 0 {
      sketch_wild_tree(edit sketch, vec2(F32(k) * 24 + 12, -46), k + 30)
    }
  }

  for k in 0..7 {
    sketch_wild_tree(edit sketch, vec2(-19, F32(k) * 29 + 12), k + 60)
    sketch_wild_tree(edit sketch, vec2(plan.size.x + 19, F32(k) * 29 + 12), k + 70)
  }
}

fn sketch_wild_tree(edit sketch: Sketch, near: Vec2, seed: Int) {
  sketch_tree(edit sketch, near + direction(random(seed) * 9) * 4, 7 + random(seed + 99) * 5)
}

// The leaves are laid from the outside in, and get lighter toward the sun.
fn sketch_tree(edit sketch: Sketch, at: Vec2, radius: F32) {
  sketch.move_to(at)
  sketch.disc(0, 0, radius * 1.8, plain(0x0d2418))
  count = (radius * radius * 0.8).to_int_clamped(1, 200)
  for k in reverse 0..count {
    angle = F32(k) * golden_angle + at.x
    outward = direction(angle) * sqrt(F32(k + 1) / F32(count))
    color = deep_leaf.mix(young_leaf, 0.4 - outward.dot(vec2(0.22, 0.28)) + random(k) * 0.35)
    spot = outward * (radius - 1)
    sketch.add(
      :leaf,
      spot.x,
      spot.y,
      5,
      2,
      Paint { color, pattern: :plain, trim: color },
      angle: angle + random(k + 7) - 0.5,
    )
    if random(k + count) < 0.08 {
      sketch.add(:oval, spot.x, spot.y, 1.3, 1, plain(0xf09a26), angle: angle)
    }
  }
}
