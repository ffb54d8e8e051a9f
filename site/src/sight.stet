// Brings a stall and its sign into a part of the window that nothing covers.
import shading { Vec2, vec2 }
import ./camera { Camera }
import ./market/plan { Block }

// A stall that has to move stops this many pixels past what was hiding it.
const margin: F32 = 12

// A rectangle of the window's pixels.
pub data Area { center: Vec2, size: Vec2 }

// What the page has laid over the market: one stall's sign, and the card, words and buttons.
pub data Overlay { sign_size: Vec2, covers: List<Area> }

fn Area.overlaps(self, other: Area) -> Bool {
  gap = (@center - other.center).abs() - (@size + other.size) / 2
  gap.x < 0 and gap.y < 0
}

fn Area.is_in_sight(self, window: Vec2, covers: [Area]) -> Bool {
  overhang = (@center - window / 2).abs() + (@size - window) / 2
  overhang.x <= 0 and overhang.y <= 0 and not covers.any(cover => @overlaps(cover))
}

fn Area.joined(self, other: Area) -> Area {
  low = (@center - @size / 2).min(other.center - other.size / 2)
  high = (@center + @size / 2).max(other.center + other.size / 2)
  Area { center: (low + high) / 2, size: high - low }
}

// The nearest place for its center that has it in sight. In each direction, that's either where it
// is now, or next to an edge of the window or of a cover.
fn Area.nearest_opening(self, window: Vec2, covers: [Area]) -> Vec2? {
  reach = @size / 2 + margin
  var stops: List<Vec2> = [@center, reach, window - reach]
  for cover in covers {
    stops.extend([cover.center - cover.size / 2 - reach, cover.center + cover.size / 2 + reach])
  }

  stops
    .flat_map(across => stops.map(down => vec2(across.x, down.y)))
    .filter(center => Area { center, size: @size + margin }.is_in_sight(window, covers))
    .min_by(center => plan.gap(center, @center))
}

// The camera is left alone if it will come to rest with both in sight. Otherwise it takes the
// shortest way, and only draws back if they're too large to fit.
pub fn bring_into_sight(block: Block, overlay: Overlay, edit camera: Camera) {
  var ahead = camera.at_rest()
  if areas_of(block, overlay, ahead).all(area => area.is_in_sight(ahead.window, overlay.covers)) {
    return
  }

  loop {
    [stall, sign] = areas_of(block, overlay, ahead)
    both = stall.joined(sign)
    if both.nearest_opening(ahead.window, overlay.covers) is some(opening) {
      return camera.head_for(ahead.center + (both.center - opening) / ahead.scale(), ahead.zoom)
    }

    if not ahead.can_zoom_out() { return }
    ahead.zoom_by(0.8)
    ahead = ahead.at_rest()
  }
}

fn areas_of(block: Block, overlay: Overlay, camera: Camera) -> [Area; 2] {
  [
    Area { center: camera.to_window(block.stall_center()), size: plan.stall_size * camera.scale() },
    Area { center: camera.to_window(block.sign_center()), size: overlay.sign_size },
  ]
}
