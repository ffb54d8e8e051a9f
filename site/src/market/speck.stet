// A coin as it's seen. Its place is a function of the time, so the CPU only says when each hop
// begins, and the GPU moves all thirty thousand.
import shading { Vec2, mix, saturate, smoothstep, vec2 }

// The market's clock counts milliseconds.
pub type Time = Int

// Where a purse is, and which way it's turned.
pub data Pose { at: Vec2, facing: Vec2 = vec2(1, 0) }

// A coin that's about to leave the pot changes color this long beforehand.
pub const dyeing_seconds: F32 = 2

// `from` is a place in the market, and `to` is measured from the holder, who may be walking.
// `swing` is how far the hop bows out from a straight line, and `origin` is the week of its pot.
pub data Speck {
  from: Vec2,
  to: Vec2,
  swing: Vec2,
  leaves_at: u32,
  hop_seconds: F32,
  from_radius: F32,
  to_radius: F32,
  origin: u32,
  coin: u16,
  holder: u8,
  dye: u8,
  former_dye: u8,
}

// This is negative while the coin is waiting to leave. A GPU is only quick with 32 bits, and
// they're plenty for the difference between two times.
pub fn Speck.seconds_since_leaving(self, now: u32) -> F32 {
  F32(i32.wrap(now -% @leaves_at)) / 1000
}

pub fn Speck.progress(self, now: u32) -> F32 {
  saturate(@seconds_since_leaving(now) / @hop_seconds)
}

pub fn Speck.radius(self, now: u32) -> F32 { mix(@from_radius, @to_radius, @progress(now)) }

pub fn Speck.place(self, holder: Pose, now: u32) -> Vec2 {
  eased = smoothstep(0, 1, @progress(now))
  landing = holder.at + @to.rotate(holder.facing)
  @from.mix(landing, eased) + @swing * (6.75 * eased * (1 - eased) * (1 - eased))
}
