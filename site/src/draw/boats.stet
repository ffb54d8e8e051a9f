// Painted pirogues on the river. They have no state, since the time alone says where each one is.
import shading { direction, random, sin, vec2 }
import ../market/plan
import ./booths { straw, wood }
import ./ground { riverbank }
import ./shapes { Sketch, plain, printed }

const hull_colors: [u32; _] = [0xd9b23b, 0xc9483b, 0x3b9cc9]

// A boat goes this far before it starts again, which is well out of sight.
const stretch: F64 = 1200

pub fn sketch_boats(edit sketch: Sketch, milliseconds: Int) {
  for k in 0..12 {
    sailed = F64(k) * 100 + F64(milliseconds) / 1000 * F64(1.5 + random(k))
    x = F32(sailed.floor_mod(stretch) - stretch / 2) + plan.center.x
    sketch.move_to(vec2(x, riverbank + 7 + F32(k * 5 % 12) * 4), direction(sin(x * 0.1) * 0.06))
    sketch.add(:leaf, 0, 0, 22, 3.6, printed(wood, :rim, hull_colors[k % 3]))
    sketch.add(:box, 1, 0, 6, 2.9, printed(straw, :stripes, wood))
    sketch.disc(-6, 0, 1.9, plain(straw))
  }
}
