// Brings a stall and its sign, or a coin and its ring, into a part of the window that nothing
// covers.
import shading { Vec2, vec2 }
import ./camera { Camera }
import ./market/plan { Block }

// A stall that has to move stops this many pixels past what was hiding it.
const margin: F32 = 12

// A followed coin's ring swells and shrinks about this radius. These are in the market's units.
pub const ring_radius: F32 = 2
pub const ring_swell: F32 = 0.2

// These are in pixels: the ring's line with its dark edge, and the space that a coin would like on
// each side of its ring, so that it has somewhere to hop.
const ring_line: F32 = 4
const elbow_room: F32 = 20

// If something is too large to fit, the camera tries this much of its zoom, again and again.
const drawing_back: F32 = 0.8

// A coin's way to its spot is seldom longer than a thousand pixels. So this many steps stop within
// about a pixel of where it comes clear, and the view is never seen to jerk farther than it must.
const catch_up_steps = 1000

// A rectangle of the window's pixels.
pub data Area { center: Vec2, size: Vec2 }

// What the page has laid over the market: the card, words and buttons, and a picked woman's sign if
// that's showing.
pub data Overlay { covers: List<Area>, sign_size: Vec2? = none }

fn Area.overlaps(self, other: Area) -> Bool {
  gap = (@center - other.center).abs() - (@size + other.size) / 2
  gap.x < 0 and gap.y < 0
}

fn Area.is_in_sight(self, window: Vec2, covers: [Area]) -> Bool {
  overhang = (@center - window / 2).abs() + (@size - window) / 2
  overhang.x <= 0 and overhang.y <= 0 and not covers.any(cover => @overlaps(cover))
}

fn Area.grown(self, by: F32) -> Area { Area { center: @center, size: @size + by * 2 } }

fn Area.joined(self, other: Area) -> Area {
  low = (@center - @size / 2).min(other.center - other.size / 2)
  high = (@center + @size / 2).max(other.center + other.size / 2)
  Area { center: (low + high) / 2, size: high - low }
}

// The nearest place for its center that has it in sight. In each direction, that's either where it
// is now, or next to an edge of the window or of a cover.
fn Area.nearest_opening(self, window: Vec2, covers: [Area]) -> Vec2? {
  reach = @size / 2 + margin
  var stops: List<Vec2> = [@center, reach, window - reach]
  for cover in covers {
    stops.extend([cover.center - cover.size / 2 - reach, cover.center + cover.size / 2 + reach])
  }

  stops
    .flat_map(across => stops.map(down => vec2(across.x, down.y)))
    .filter(center => Area { center, size: @size + margin }.is_in_sight(window, covers))
    .min_by(center => plan.gap(center, @center))
}

// Sends the camera the shortest way that puts an area in sight, and returns where in the window
// that will be. `choices` gives the areas that would do in a view, best first. It only draws back
// from `start` if none of them fits, and does nothing if none ever will.
fn head_for_opening(
  start: Camera,
  covers: [Area],
  edit camera: Camera,
  choices: fn(Camera) -> List<Area>,
) -> Vec2? {
  var ahead = start
  loop {
    for area in choices(ahead) {
      opening = area.nearest_opening(ahead.window, covers) else continue
      camera.head_for(ahead.center + (area.center - opening) / ahead.scale(), ahead.zoom)
      return opening
    }

    if not ahead.can_zoom_out() { return none }
    ahead.zoom_by(drawing_back)
    ahead = ahead.at_rest()
  }
}

// The camera is left alone if it will come to rest with both the stall and its sign in sight.
pub fn head_for_stall(block: Block, overlay: Overlay, edit camera: Camera) {
  sign_size = overlay.sign_size else return
  rest = camera.at_rest()
  if areas_of(block, sign_size, rest).all(area => area.is_in_sight(rest.window, overlay.covers)) {
    return
  }

  _ = head_for_opening(rest, overlay.covers, edit camera, ahead => {
    [stall, sign] = areas_of(block, sign_size, ahead)
    [stall.joined(sign)]
  })
}

fn areas_of(block: Block, sign_size: Vec2, camera: Camera) -> [Area; 2] {
  [
    Area { center: camera.to_window(block.stall_center()), size: plan.stall_size * camera.scale() },
    Area { center: camera.to_window(block.sign_center()), size: sign_size },
  ]
}

fn ring_of(coin: Vec2, camera: Camera) -> Area {
  radius = (ring_radius + ring_swell) * camera.scale() + ring_line
  Area { center: camera.to_window(coin), size: vec2(radius, radius) * 2 }
}

// Returns the spot in the window where the coin is to be held. That's where following it would
// leave it anyway, if that's clear.
pub fn head_for_coin(coin: Vec2, covers: [Area], edit camera: Camera) -> Vec2? {
  camera.halt()
  rest = camera.at_rest(coin)
  ring = ring_of(coin, rest)
  if ring.grown(elbow_room).is_in_sight(rest.window, covers) { return ring.center }

  head_for_opening(rest, covers, edit camera, ahead => {
    tight = ring_of(coin, ahead)
    [tight.grown(elbow_room), tight]
  })
}

// Whether the coin is in sight, and will stay so on its way to the spot.
pub fn has_clear_way(coin: Vec2, spot: Vec2, covers: [Area], camera: Camera) -> Bool {
  ring = ring_of(coin, camera)
  ring.joined(Area { ..ring, center: spot }).is_in_sight(camera.window, covers)
}

// A gliding camera lags behind a coin that hops. This moves it at once, so that the coin is just
// far enough toward its spot to be in sight.
pub fn catch_up_with(coin: Vec2, spot: Vec2, covers: [Area], edit camera: Camera) {
  ring = ring_of(coin, camera)
  for step in 0..=catch_up_steps {
    center = ring.center.mix(spot, F32(step) / catch_up_steps)
    if Area { ..ring, center }.is_in_sight(camera.window, covers) {
      return camera.shift((ring.center - center) / camera.scale())
    }
  }
}
