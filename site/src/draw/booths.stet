// What stands at each stall: its shade, a table of goods, and the stock on the ground behind.
import shading { Vec2, direction, random, sqrt, srgb, vec2 }
import ../market/mat { golden_angle }
import ../market/stalls { Stall }
import ../market/women { Woman }
import ./shapes { Paint, Sketch, plain, printed }

pub const wood: u32 = 0x6e4426
pub const straw: u32 = 0xb8914f
pub const cotton: u32 = 0xe8d9b8

// Other traders' parasols have faded in the sun, which lets the members' awnings stand out.
const parasol_colors: [u32; _] = [0x9c5a3c, 0x4f6f78, 0x8c7a44, 0x5b5580, 0x874a4f]

pub fn sketch_booths(edit sketch: Sketch) {
  for stall in Stall.all {
    center = stall.block().stall_center()
    sketch.move_to(center)
    sketch.add(:box, 0, -2.2, 11.6, 4.8, plain(wood))
    for k in -1..=1 {
      sketch_goods(edit sketch, stall, center + vec2(F32(k) * 3.7, -2), 0.9)
    }

    sketch.move_to(center)
    if stall.member() is some(member) {
      sketch_awning(edit sketch, Woman.of(member).color, -8.9)
    } else {
      sketch.disc(0, -8.4, 10.6, printed(parasol_colors[Int(stall) % 5], :spokes, 0xb09c7c))
      sketch.disc(0, -8.4, 0.9, plain(wood))
      for k in 1..=2 {
        sketch_goods(edit sketch, stall, stall.block().yard(k), 1.25)
      }
    }
  }
}

pub fn sketch_awning(edit sketch: Sketch, color: u32, y: F32) {
  for k in -2..=2 { sketch.disc(F32(k) * 2.44, y + 3.9, 2.3, plain(color)) }
  sketch.add(
    :box,
    0,
    y,
    12.2,
    8,
    printed(color, :stripes, if color == Woman.nana.color { wood } else { cotton }),
  )
}

// One heap, which is four units wide before it's scaled.
fn sketch_goods(edit sketch: Sketch, stall: Stall, at: Vec2, scale: F32) {
  seed = (at.x * 31 + at.y * 977).to_int_clamped()
  color = stall.goods_color
  sketch.move_to(at, direction(random(seed) * 0.5 - 0.25), scale)
  match stall.goods {
    :fruit => {
      sketch.disc(0, 0, 4, printed(wood, :rim, straw))
      for k in reverse 0..9 {
        spot = direction(F32(k) * golden_angle) * (sqrt(F32(k)) * 0.42)
        sketch.add(:oval, spot.x, spot.y, 1.25, 0.95, varied(color, seed + k), angle: F32(k))
      }
    }
    :fish => for k in -1..=1 {
      sketch.add(:leaf, 1.5, F32(k) * 1.2, 1.1, 0.6, varied(color, seed + k), angle: 1.57)
      sketch.add(:leaf, -0.2, F32(k) * 1.2, 3.6, 1.05, varied(color, seed + k))
    }
    :cloth => for k in -1..=1 {
      print = Paint {
        ..varied(color, seed + k),
        pattern: if k == 0 { :dots } else { :stripes },
        trim: srgb(cotton),
      }

      sketch.add(:box, 0, F32(k) * 1.3, 3.6, 1.2, print)
    }
    :grain => {
      sketch.add(:box, 0, 0, 3.7, 3.7, printed(straw, :grid, wood))
      sketch.disc(0, 0, 3, varied(color, seed))
    }
    :bowls => for k in 0..3 {
      spot = direction(F32(k) * 2.094) * 1.1
      sketch.disc(spot.x, spot.y, 2, printed(color, :rim, 0xc27d42))
    }
    :timber => for k in 0..4 {
      sketch.add(
        :box,
        random(seed + k) * 0.5 - 0.25,
        F32(k) - 1.5,
        3.6,
        0.8,
        varied(color, seed + k),
      )
    }
    :metal => for k in 0..4 {
      sketch.add(
        :box,
        F32(k % 2) * 1.8 - 0.9,
        F32(k / 2) * 2 - 1,
        1.4,
        1.7,
        varied(color, seed + k),
      )
    }
  }
}

// No two mangoes are quite the same color.
fn varied(color: u32, seed: Int) -> Paint {
  var paint = plain(color)
  paint.color.g *= 0.7 + random(seed) * 0.5
  paint.color *= 0.75 + random(seed + 50) * 0.35
  paint
}
