// Which part of the market the window shows.
import shading { Camera2d, Vec2, exp, mix, vec2 }
import ./market/plan

// The whole view leaves room round the market for the title above it and the names below.
const whole_view: Vec2 = plan.size + vec2(18, 56)

// These are in pixels for each of the market's units.
const closest_scale: F32 = 32
const least_opening_scale: F32 = 2.2

// `window` is measured in CSS pixels, and a `zoom` of 1 shows the whole market. `leeway` is how
// much farther than usual the center may go, since a stall or a coin at the edge may have to clear
// a card.
pub type Camera {
  pub readonly window: Vec2,
  pub readonly center: Vec2 = plan.center,
  pub readonly zoom: F32 = 1,
  leeway: Vec2 = Vec2.zero(),
  wanted_center: Vec2? = none,
  wanted_zoom: F32 = 1,
  wanted_leeway: Vec2 = Vec2.zero(),
}

// A phone would make the whole market too small to see, so there it opens on the middle.
pub fn Camera.new(window: Vec2) -> Camera {
  var camera = Camera { window }
  camera.resize(window)
  camera.zoom_to_scale(least_opening_scale)
  camera.zoom = camera.wanted_zoom
  camera
}

pub fn Camera.resize(edit self, window: Vec2) {
  @window = window.max(vec2(1, 1))
  @wanted_zoom = @limit(@wanted_zoom)
}

// How many pixels one of the market's units covers.
pub fn Camera.scale(self) -> F32 {
  min(@window.x / whole_view.x, @window.y / whole_view.y) * @zoom
}

pub fn Camera.to_market(self, pixel: Vec2) -> Vec2 { @center + (pixel - @window / 2) / @scale() }

pub fn Camera.to_window(self, place: Vec2) -> Vec2 { (place - @center) * @scale() + @window / 2 }

pub fn Camera.visible(self) -> Camera2d {
  Camera2d { top_left: @to_market(Vec2.zero()), size: @window / @scale() }
}

pub fn Camera.can_zoom_in(self) -> Bool { @wanted_zoom < @limit(@wanted_zoom * 2) * 0.99 }

pub fn Camera.can_zoom_out(self) -> Bool { @wanted_zoom > 1 or @wanted_leeway != Vec2.zero() }

// These three take effect gradually, as the camera glides.
pub fn Camera.zoom_by(edit self, factor: F32) { @ask_for_zoom(@wanted_zoom * factor) }

pub fn Camera.zoom_to_scale(edit self, scale: F32) {
  (@wanted_zoom, @wanted_leeway) = (@limit(scale / @scale() * @zoom), Vec2.zero())
}

pub fn Camera.head_for(edit self, center: Vec2, zoom: F32) {
  (@wanted_center, @wanted_zoom) = (center, zoom)
  @wanted_leeway = @wanted_leeway.max((center - plan.center).abs() - @at_rest().slack())
}

pub fn Camera.halt(edit self) { @wanted_center = none }

// This is at once, and may go past the usual limit.
pub fn Camera.shift(edit self, by: Vec2) {
  @center += by
  @leeway = @leeway.max((@center - plan.center).abs() - @slack())
}

// Where its glide will end.
pub fn Camera.at_rest(self, target: Vec2? = none) -> Camera {
  var rested = Camera { ..self, zoom: @wanted_zoom, leeway: @wanted_leeway }
  rested.move_to(@wanted_center else target else @center)
  rested
}

// Follows a drag or a pinch, so that what was under the fingers stays under them.
pub fn Camera.drag(edit self, from: Vec2, to: Vec2, growth: F32) {
  held = @to_market(from)
  @ask_for_zoom(@zoom * growth)
  @zoom = @wanted_zoom
  @move_to(@center + held - @to_market(to))
}

// It goes toward the target, unless it has been told to head for somewhere else.
pub fn Camera.glide(edit self, seconds: F32, target: Vec2?) {
  part = 1 - exp(seconds * -3)
  @zoom = mix(@zoom, @wanted_zoom, part)
  @leeway = @leeway.mix(@wanted_leeway, part)
  @move_to(@center.mix(@wanted_center else target else @center, part))
}

// The viewer has taken over. Zooming all the way out puts the market back in the middle.
fn Camera.ask_for_zoom(edit self, zoom: F32) {
  @halt()
  @wanted_zoom = @limit(zoom)
  if zoom < 1 { @wanted_leeway = Vec2.zero() }
}

fn Camera.limit(self, zoom: F32) -> F32 { max(min(zoom, closest_scale / @scale() * @zoom), 1) }

fn Camera.slack(self) -> Vec2 { ((whole_view - @window / @scale()) / 2).max(Vec2.zero()) }

// The market can't be dragged out of sight.
fn Camera.move_to(edit self, center: Vec2) {
  slack = @slack() + @leeway
  @center = center.max(plan.center - slack).min(plan.center + slack)
}
