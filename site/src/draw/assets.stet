// The things that members buy with their pots. Each is about six units across.
import shading { direction }
import ../market/ambitions { Asset }
import ../market/stalls { Stall }
import ../market/women { Woman }
import ./booths { cotton, straw, wood }
import ./shapes { Sketch, plain, printed }

const iron: u32 = 0x1f2026
const tin: u32 = 0xaab4bd
const clay: u32 = 0xb5653d

pub fn sketch_assets(edit sketch: Sketch, purchase_counts: [Size]) {
  for member, count in purchase_counts {
    (woman, block) = (Woman.of(member), Stall.of_member(member).block())
    for k, step in ambitions.steps(woman) {
      if k < count and step.asset is some(asset) {
        sketch.move_to(block.yard(k), scale: if asset == :awning { 0.56 } else { 1 })
        sketch_asset(edit sketch, asset, woman.color)
      }
    }
  }
}

// Everything has a touch of its owner's color.
fn sketch_asset(edit sketch: Sketch, asset: Asset, color: u32) {
  match asset {
    :awning => booths.sketch_awning(edit sketch, color, -0.5)
    :sewing_machine => {
      sketch.add(:box, 0, 0, 6, 4, plain(0xd9a866))
      sketch.add(:box, -1.4, 0.5, 1.9, 5, printed(color, :dots, cotton))
      sketch.add(:box, 0.3, -0.3, 3.8, 1.2, printed(iron, :dots, straw))
      sketch.add(:box, 2.4, -0.3, 0.5, 2.2, plain(tin))
    }
    :drying_rack => for k in -1..=1 {
      sketch.add(:box, 0, F32(k) * 1.9, 6.2, 0.3, plain(straw))
      sketch.add(:box, 0, F32(k) * 1.9, 4.8, 1.4, printed(color, :dots, cotton))
    }
    :saplings => for k in 0..20 {
      spot = direction(F32(k / 5) * 1.571 + 0.785) * 2.2 + direction(F32(k) * 1.257) * 0.7
      sketch.add(
        :leaf,
        spot.x,
        spot.y,
        1.6,
        0.75,
        printed(color, :rim, 0x3f9142),
        angle: F32(k) * 1.257,
      )
    }
    :vats => for k in 0..3 {
      spot = direction(F32(k) * 2.094 + 0.5) * 1.7
      sketch.disc(spot.x, spot.y, 3, printed(color, :rim, clay))
    }
    :building => {
      sketch.add(:box, 0, 0, 6.2, 6, printed(0xd99a62, :rim, clay))
      sketch.add(:box, 0, 0, 4.2, 4, printed(color, :grid, cotton))
      for k in 0..4 {
        sketch.disc(F32(k % 2) * 5.2 - 2.6, F32(k / 2) * 5 - 2.5, 1.3, plain(0xd99a62))
      }
    }
    :oven => {
      sketch.disc(0, 0, 5.6, printed(clay, :rings, wood))
      sketch.disc(0, 0, 2, printed(0xffb13b, :rim, color))
    }
    :freezer => {
      sketch.add(:box, 0, 0, 5.8, 3.8, printed(0xe8f2f5, :rim, color))
      sketch.add(:box, 0, 1, 2, 0.4, plain(iron))
    }
    :pirogue => {
      sketch.add(:leaf, 0, 0, 8, 2.2, printed(wood, :rim, color), angle: -0.7)
      sketch.add(:box, 0, 0, 2.6, 1.5, printed(straw, :stripes, wood), angle: -0.7)
    }
    :mill => {
      sketch.add(:box, 0, 0, 5.8, 3, plain(color))
      sketch.add(:box, 2, 0, 0.7, 4.4, plain(iron))
      sketch.disc(-1, 0, 3.6, printed(tin, :rings, iron))
    }
    :motorbike => {
      sketch.add(:box, 0, 0, 6.2, 0.7, plain(iron))
      sketch.add(:oval, 0.2, 0, 4.2, 1.8, plain(color))
      sketch.add(:box, -0.9, 0, 2.2, 1.1, plain(iron))
      sketch.add(:box, 1.7, 0, 0.4, 3.2, plain(tin))
    }
    :benches => {
      for k in [F32(-1), 1] { sketch.add(:box, 0, k * 2.3, 5.6, 1, plain(straw)) }
      sketch.add(:box, 0, 0, 5.8, 2.6, printed(color, :dots, cotton))
    }
    :solar_panel => {
      sketch.add(:box, 0, 0, 6.2, 4.6, plain(color))
      sketch.add(:box, 0, 0, 5.5, 3.9, printed(0x14235c, :grid, tin))
    }
    :books => {
      sketch.add(:box, 0, 0, 5.8, 4.2, plain(color))
      for k in [F32(-1), 1] {
        sketch.add(:box, k * 1.3, 0, 3.6, 2.4, printed(0xfff8e8, :stripes, tin), angle: 1.571)
      }
    }
    :well => {
      sketch.disc(0, 0, 5.2, printed(0x1f5f7a, :rim, tin))
      sketch.add(:box, 0, 0, 6.2, 0.5, plain(straw))
      sketch.disc(0.4, 0.3, 1.5, plain(color))
    }
    :cart => {
      sketch.add(:box, -0.6, 0, 2.4, 5, plain(iron))
      sketch.add(:box, 1.8, 0, 2.8, 0.4, plain(straw))
      sketch.add(:box, -0.6, 0, 4.6, 3.7, printed(straw, :rim, color))
    }
    :loom => {
      for k in -1..=1 { sketch.add(:box, F32(k) * 2.4, 0, 0.5, 4.8, plain(straw)) }
      sketch.add(:box, 0, 0, 6.2, 2.4, printed(color, :grid, iron))
    }
  }
}
