// People, as they look from overhead. Each is sketched facing along the pen's x axis.
import shading { vec2 }
import ../market/crowd { Walker }
import ../market/market { Market }
import ../market/stalls { Stall }
import ../market/women { Woman }
import ./booths { cotton, straw, wood }
import ./shapes { Paint, Sketch, plain, printed }

const skin = plain(0x6b3d26)
const hair = plain(0x1c1210)
const basket = printed(0x24161a, :rim, straw)
const barrow = printed(0x24161a, :rim, 0x3f7f8c)
const handle = plain(wood)

const robes: List<Paint> = [
  printed(0x2c3f8f, :dots, cotton),
  printed(0xc98a2b, :rings, 0x7a2a22),
  plain(0xd9d2c0),
  printed(0x237a66, :dots, 0xe0b43a),
  printed(0x9c2f45, :stripes, 0xe09a4a),
  plain(0x5f9cc9),
  printed(0x6b3a8c, :rings, 0xd97fa8),
]

pub fn sketch_people(edit sketch: Sketch, market: Market) {
  for walker in market.crowd {
    pose = market.money.poses[walker.purse]
    sketch.move_to(pose.at, pose.facing)
    sketch_walker(edit sketch, walker, walker.walk.stride(market.now()))
  }

  for member, walk in market.circle.walks {
    pose = walk.pose(market.now())
    sketch.move_to(pose.at, pose.facing, 1.5)
    sketch_member(edit sketch, Woman.of(member), walk.stride(market.now()))
  }
}

// The keepers who aren't in the circle never leave their stalls.
pub fn sketch_keepers(edit sketch: Sketch) {
  for stall in Stall.all {
    if stall.member() is not none { continue }
    sketch.move_to(stall.block().seat(), vec2(0, -1), 1.2)
    sketch_figure(edit sketch, 0, Int(stall), 0)
  }
}

// She wears a flowing boubou and a head tie with a bow, both in her own color.
fn sketch_member(edit sketch: Sketch, woman: Woman, stride: F32) {
  sketch.add(
    :oval,
    -0.5,
    0,
    3.1,
    3.7,
    printed(woman.color, :spokes, woman.deep_color),
    angle: stride * -0.2,
  )
  sketch_body(edit sketch, 0, printed(woman.color, :rim, cotton), stride)
  for side in [F32(-1), 1] {
    sketch.add(:leaf, -1.05, side * 0.45, 1.4, 0.7, plain(woman.color), angle: side * -0.8)
  }

  sketch.disc(-0.2, 0, 1.7, printed(woman.color, :stripes, woman.deep_color))
}

// The pen is at the load, where the coins are, and the walker comes behind it.
fn sketch_walker(edit sketch: Sketch, walker: Walker, stride: F32) {
  if crowd.is_porter(walker.purse) {
    for side in [F32(-1), 1] {
      sketch.add(:box, 0, side * 1.9, 2.2, 0.5, hair)
      sketch.add(:box, -2.6, side * 1.2, 1.8, 0.3, handle)
    }

    sketch.add(:box, 0, 0, 4.6, 3.5, barrow)
    sketch_figure(edit sketch, -4.3, walker.purse, stride)
  } else {
    sketch.disc(0, 0, 3.1, basket)
    sketch_figure(edit sketch, -2.3, walker.purse, stride)
  }
}

// `look` chooses their clothes, and `stride` swings from -1 to 1 as they walk.
fn sketch_figure(edit sketch: Sketch, x: F32, look: Int, stride: F32) {
  sketch_body(edit sketch, x, robes[look % robes.size], stride)
  sketch.disc(
    x,
    0,
    1.55,
    if look % 3 == 0 { hair } else { robes[(look + 1 + look % 3) % robes.size] },
  )
}

fn sketch_body(edit sketch: Sketch, x: F32, robe: Paint, stride: F32) {
  for side in [F32(-1), 1] {
    sketch.add(:oval, x + 0.9, side * 1.35, 1.8, 0.6, skin, angle: side * -0.3)
  }

  sketch.add(:oval, x - 0.1, 0, 2.3, 3.8, robe, angle: stride * 0.22)
  sketch.disc(x + 0.35, 0, 1.4, skin)
}
