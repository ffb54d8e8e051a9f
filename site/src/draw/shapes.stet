// Everything solid in the market is put together from a few flat shapes, like appliqué. Each is cut
// out of a quad by its shader, printed with a pattern and given a soft shadow.
import gpu
import graphics { RenderPass }
import shading {
  Quad, Rgb, Rgba, Vec2, abs, direction, fract, saturate, sin, smoothstep, srgb, vec2,
}
import ./spotlight { Spotlight }

pub type Outline = box | oval | leaf
pub type Pattern = plain | stripes | spokes | rings | dots | grid | rim

pub data Paint { color: Rgb, pattern: Pattern, trim: Rgb }

pub fn plain(color: u32) -> Paint { printed(color, :plain, color) }

pub fn printed(color: u32, pattern: Pattern, trim: u32) -> Paint {
  Paint { color: srgb(color), pattern, trim: srgb(trim) }
}

// `axis` is the direction of the shape's width, and `grain` is the spacing of its pattern.
pub data Shape { outline: Outline, at: Vec2, half_size: Vec2, axis: Vec2, grain: F32, paint: Paint }

// A list of shapes, each of which is measured from wherever the pen stood when it was added.
pub type Sketch {
  pub readonly shapes: List<Shape> = [],
  origin: Vec2 = Vec2.zero(),
  facing: Vec2 = vec2(1, 0),
  scale: F32 = 1,
}

pub fn Sketch.new() -> Sketch { Sketch {} }

pub fn Sketch.move_to(edit self, origin: Vec2, facing: Vec2 = vec2(1, 0), scale: F32 = 1) {
  (@origin, @facing, @scale) = (origin, facing, scale)
}

pub fn Sketch.add(
  edit self,
  outline: Outline,
  x: F32,
  y: F32,
  width: F32,
  height: F32,
  paint: Paint,
  angle: F32 = 0,
) {
  @shapes.push(Shape {
    outline,
    at: @origin + vec2(x, y).rotate(@facing) * @scale,
    half_size: vec2(width, height) * (@scale / 2),
    axis: direction(angle).rotate(@facing),
    grain: max(width, height) * @scale / 5,
    paint,
  })
}

pub fn Sketch.disc(edit self, x: F32, y: F32, width: F32, paint: Paint) {
  @add(:oval, x, y, width, width, paint)
}

// `blur` is the width of a pixel, over which edges fade.
pub fn draw(edit pass: RenderPass, shapes: gpu.Buffer<Shape>, blur: F32, spotlight: Spotlight) {
  pass.draw_quads(
    shapes,
    :premultiplied,
    shape => shape.quad(blur),
    (pixel, shape) => {
      color = shape.color_at(pixel.position_2d(), blur)
      (color.rgb() * spotlight.shade(pixel.position_2d())).with_alpha(color.a)
    },
  )
}

// Larger things stand taller, and so throw longer shadows.
fn Shape.shadow_length(self) -> F32 { 0.1 + min(@half_size.x, @half_size.y) * 0.17 }

fn Shape.quad(self, blur: F32) -> Quad {
  reach = @half_size + (@shadow_length() * 2 + blur)
  Quad { center: @at, across: @axis * reach.x, down: @axis.perpendicular() * reach.y }
}

fn Shape.color_at(self, place: Vec2, blur: F32) -> Rgba {
  (point, shadow_length) = (@to_own(place), @shadow_length())
  cover = saturate(0.5 - @distance(point) / blur)
  shadow = smoothstep(
    shadow_length,
    -shadow_length,
    @distance(@to_own(place - vec2(0.6, 0.8) * shadow_length)),
  )
  sunward = (place - @at).dot(vec2(-0.6, -0.8)) / @half_size.length()
  color = @paint.color.mix(@paint.trim, saturate(0.5 - @trim_distance(point) / blur))
  (color * (cover * (1 + sunward * 0.5))).with_alpha(cover + (1 - cover) * shadow * 0.6)
}

fn Shape.to_own(self, place: Vec2) -> Vec2 { (place - @at).rotate(vec2(@axis.x, -@axis.y)) }

// About how far a point is outside the outline. It's negative inside.
fn Shape.distance(self, point: Vec2) -> F32 {
  (unit, thinnest) = (point / @half_size, min(@half_size.x, @half_size.y))
  match @outline {
    :box => {
      past = point.abs() - @half_size + thinnest * 0.2
      past.max(Vec2.zero()).length() + min(max(past.x, past.y), 0) - thinnest * 0.2
    }
    :oval => (unit.length() - 1) * thinnest
    :leaf => (abs(unit.y) + unit.x * unit.x - 1) * thinnest
  }
}

// About how far a point is from the part that's printed in the trim's color.
fn Shape.trim_distance(self, point: Vec2) -> F32 {
  in_cell = ((point / @grain + 0.5).map(fract) - 0.5).abs() * @grain
  match @paint.pattern {
    :plain => 100
    :stripes => in_cell.x - @grain * 0.2
    :spokes => sin(point.y.atan2(point.x + 0.0001) * 6) * point.length() / 6
    :rings => (abs(fract(point.length() / @grain) - 0.5) - 0.16) * @grain
    :dots => in_cell.length() - @grain * 0.28
    :grid => @grain * 0.42 - max(in_cell.x, in_cell.y)
    :rim => -@distance(point) - min(@half_size.x, @half_size.y) * 0.24
  }
}
