// The market, together with how it's being watched.
import shading { Vec2 }
import ./camera { Camera }
import ./market/market { Market }

pub table Pace | label: Str | speed: Size {
  paused       | "Pause"    | 0
  stroll       | "1×"       | 1
  bustle       | "3×"       | 3
  race         | "10×"      | 10
}

// What the viewer can ask for. Points are in the window's pixels.
pub type Command = set_pace(Pace) | drag(from: Vec2, to: Vec2, growth: F32) | zoom_by(F32)

// `haste` rises to 1 at the fastest pace, and `watched` is in real milliseconds.
pub type Show {
  pub readonly market: Market,
  pub readonly camera: Camera,
  pub readonly pace: Pace = :stroll,
  pub readonly haste: F32 = 0,
  watched: Int = 0,
}

// It opens with the women already on their way to the first meeting.
pub fn Show.new(seed: Int, window: Vec2) -> Show {
  var market = Market(seed)
  market.advance(20_000)
  Show { market, camera: Camera(window) }
}

// The time for ripples and glints. It starts again each hour, before an F32 gets too coarse for it.
pub fn Show.seconds(self) -> F32 { F32(@watched % 3_600_000) / 1000 }

pub fn Show.advance(edit self, milliseconds: Size, window: Vec2) {
  seconds = F32(milliseconds) / 1000
  @watched += milliseconds
  @market.advance(milliseconds * @pace.speed)
  @haste = fade(@haste, @pace == :race, seconds)
  @camera.resize(window)
  @camera.glide(seconds, none)
}

fn fade(level: F32, is_on: Bool, by: F32) -> F32 {
  (level + (if is_on { by } else { -by })).clamp(0, 1)
}

pub fn Show.obey(edit self, command: Command) {
  match command {
    :set_pace(pace) => @pace = pace
    :drag(from, to, growth) => @camera.drag(from, to, growth)
    :zoom_by(factor) => @camera.zoom_by(factor)
  }
}
