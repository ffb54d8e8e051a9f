// The passes that light the scene, and that make its brightest parts glow.
import gpu
import graphics { Extent, Frame, Texture }
import shading { Camera2d, Quad, Rgb, Vec2, black, exp, rgb, smoothstep, transparent, vec2, white }
import ../market/plan
import ../market/stalls { Stall }
import ./sky { Sky }

const lamplight = rgb(1, 0.62, 0.28)

// The glow is worked out at this height, so that it's as soft on one screen as on another.
const glow_height = 300

data Lamp { at: Vec2, reach: F32, color: Rgb }

const lamps: List<Lamp> = Stall.all.map(stall => Lamp {
  at: stall.block().stall_center(),
  reach: 17,
  color: lamplight * 0.8,
}) + [Lamp { at: plan.center, reach: 62, color: rgb(1.3, 1.05, 0.7) }]

// How much light falls on each part of the picture.
pub fn render_light(edit frame: Frame, visible: Camera2d, sky: Sky) -> Texture {
  frame.render_to_texture(small_width(frame), glow_height, transparent, (edit pass) => {
    pass.camera = visible
    pass.fill(pixel => sky.light_at(pixel.position_2d()))
    pass.draw_quads(
      gpu.Buffer.of(lamps),
      :add,
      lamp => Quad.square(lamp.at, lamp.reach),
      (pixel, lamp) => {
        nearness = smoothstep(lamp.reach, 0, (pixel.position_2d() - lamp.at).length())
        lamp.color.with_alpha(nearness * nearness * sky.night)
      },
    )
  })
}

pub fn render_glow(edit frame: Frame, scene: Texture) -> Texture {
  width = small_width(frame)
  texel = vec2(1 / F32(width), 1 / F32(glow_height))
  highlights = frame.render_to_texture(
    width,
    glow_height,
    transparent,
    (edit pass) => pass.fill(pixel => {
      var sum = black
      for k in 0..9 {
        color = scene.sample(pixel.uv + vec2(F32(k % 3 - 1), F32(k / 3 - 1)) * texel / 3).rgb()
        sum += color * smoothstep(0.35, 1.6, peak(color))
      }

      sum / 9
    }),
  )

  smeared = blur(edit frame, highlights, vec2(texel.x, 0))
  blur(edit frame, smeared, vec2(0, texel.y))
}

fn blur(edit frame: Frame, picture: Texture, stride: Vec2) -> Texture {
  frame.render_to_texture(
    picture.width,
    picture.height,
    transparent,
    (edit pass) => pass.fill(pixel => {
      var sum = black
      for k in -7..=7 {
        sum += picture.sample(pixel.uv + stride * (F32(k) * 1.4)).rgb() * exp(F32(k.abs()) * -0.42)
      }

      sum * 0.22
    }),
  )
}

// Light that's too bright for the screen keeps its hue, and only pales when it's far too bright.
pub fn develop(color: Rgb) -> Rgb {
  (color / max(peak(color), 1)).mix(white, smoothstep(1.5, 9, peak(color)) * 0.7)
}

fn peak(color: Rgb) -> F32 { max(color.r, max(color.g, color.b)) }

fn small_width(frame: Frame) -> Extent { (glow_height * frame.width / frame.height).clamp(1, 2000) }
