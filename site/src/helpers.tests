import shading { Vec2, vec2 }
import ./show { Show }

// In a window of this size, each of the market's units is three pixels.
pub const window = vec2(1158, 762)

pub fn tap(edit show: Show, pixel: Vec2) {
  show.obey(:touch(pixel))
  show.obey(:finish_tap(is_repeat: false))
}
