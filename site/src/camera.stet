// Which part of the market the window shows.
import shading { Camera2d, Vec2, vec2 }
import ./market/plan

// The whole view leaves room round the market for the title above it and the names below.
const whole_view: Vec2 = plan.size + vec2(18, 56)

// `window` is measured in CSS pixels, and a `zoom` of 1 shows the whole market.
pub type Camera {
  pub window: Vec2 = vec2(1440, 900),
  pub readonly center: Vec2 = plan.center,
  pub readonly zoom: F32 = 1,
}

pub fn Camera.new() -> Camera { Camera {} }

// How many pixels one of the market's units covers.
pub fn Camera.scale(self) -> F32 {
  min(@window.x / whole_view.x, @window.y / whole_view.y) * @zoom
}

pub fn Camera.to_market(self, pixel: Vec2) -> Vec2 { @center + (pixel - @window / 2) / @scale() }

pub fn Camera.to_window(self, place: Vec2) -> Vec2 { (place - @center) * @scale() + @window / 2 }

pub fn Camera.visible(self) -> Camera2d {
  Camera2d { top_left: @to_market(Vec2.zero()), size: @window / @scale() }
}
