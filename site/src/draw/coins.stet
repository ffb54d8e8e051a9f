// Each coin is a speck of light, which glints as it lies and draws a streak as it flies.
import gpu
import graphics { RenderPass }
import shading { Rgb, Rgba, Vec2, abs, exp, random, saturate, smoothstep, vec2, white }
import ../market/speck { Pose, Speck, dyeing_seconds }
import ./dial { Dial }
import ./palette { dye_color }
import ./spotlight { Spotlight }

const streak_milliseconds: u32 = 45

// `now` is the market's time and `dial` has the viewer's, so coins still glint during a pause.
pub data Shine { now: u32, dial: Dial, blur: F32, spotlight: Spotlight }

// What a corner passes on to its pixels. `point` is measured from the coin, with x along its path.
data Glint { point: Vec2, radius: F32, tail: F32, color: Rgb }

// Replaces some of the specks that the GPU has. `changed` is in the order of its coins.
pub fn update(edit specks: gpu.Buffer<Speck>, changed: [Speck]) {
  if changed.is_empty() { return }
  changes = gpu.Buffer.of(changed)
  specks.each((coin, edit speck) => {
    position = changes.items().partition_point(change => change.coin < coin)
    if changes.items().get(position) is some(change) and change.coin == coin { speck = change }
  })
}

pub fn draw(
  edit pass: RenderPass,
  specks: gpu.Buffer<Speck>,
  poses: gpu.Buffer<Pose>,
  shine: Shine,
) {
  camera = pass.camera
  pass.draw(
    :triangles,
    specks.size * 6,
    1,
    :premultiplied,
    (vertex, _) => {
      // A coin's two triangles have the corners 0, 1, 2 and 1, 2, 3.
      corner = vertex % 3 + vertex % 6 / 3
      speck = specks.items()[vertex / 6]
      (place, glint) = corner_of(speck, poses.items()[speck.holder], corner, shine)
      (camera.project(place), glint)
    },
    (_, glint, _) => glint.color_at(shine.blur),
  )
}

fn corner_of(speck: Speck, holder: Pose, corner: Size, shine: Shine) -> (Vec2, Glint) {
  head = speck.place(holder, shine.now)
  path = head - speck.place(holder, shine.now -% streak_milliseconds)
  tail = path.length()
  along = if tail > 0.001 { path / tail } else { vec2(1, 0) }

  radius = speck.radius(shine.now) * (1 + twinkle(speck, shine.dial) * 0.3)
  reach = radius + shine.blur
  point = vec2(
    if corner < 2 { reach } else { -reach - tail },
    if corner % 2 == 0 { reach } else { -reach },
  )
  color = shine.spotlight.on_coin(light_of(speck, shine), head, dye_of(speck, shine), speck.origin)
  (head + point.rotate(along), Glint { point, radius, tail, color })
}

fn dye_of(speck: Speck, shine: Shine) -> u8 {
  if speck.seconds_since_leaving(shine.now) < -dyeing_seconds {
    speck.former_dye
  } else {
    speck.dye
  }
}

fn light_of(speck: Speck, shine: Shine) -> Rgb {
  since_dyeing = speck.seconds_since_leaving(shine.now) + dyeing_seconds
  color = dye_color(dye_of(speck, shine))
  flash: F32 = if speck.dye == speck.former_dye { 0 } else { exp(abs(since_dyeing) * -9) }

  progress = speck.progress(shine.now)
  flight = saturate(progress * (1 - progress) * 8) * min(speck.hop_seconds, 2)
  color * (0.85 + random(speck.coin) * 0.3 + flight * 0.5)
    + color.mix(white, 0.35) * (twinkle(speck, shine.dial) * 3 + flash * 3)
}

// Each coin catches the light for a moment, every ten seconds or so.
pub fn twinkle(speck: Speck, dial: Dial) -> F32 {
  luck = random(speck.coin)
  smoothstep(0.992, 1, dial.wave(0.35 + luck * 0.5, luck * 400))
}

fn Glint.color_at(self, blur: F32) -> Rgba {
  behind = saturate(-@point.x / max(@tail, 0.001))
  distance = (@point + vec2(behind * @tail, 0)).length()
  cover = saturate(0.5 + (@radius - distance) / blur) * (1 - behind * saturate(@tail))

  // From close by, a coin has a ring stamped inside its rim.
  stamp = smoothstep(0.05, 0.02, abs(distance - @radius * 0.7)) * smoothstep(0.12, 0.05, blur)
  (@color * (1 - stamp * 0.4)).opaque() * cover
}
