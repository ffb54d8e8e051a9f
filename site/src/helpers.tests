import shading { Vec2 }
import ./show { Show }

pub fn tap(edit show: Show, pixel: Vec2) {
  show.obey(:touch(pixel))
  show.obey(:lift)
}
