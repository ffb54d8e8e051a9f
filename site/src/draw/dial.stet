// The viewer's time, for ripples and glints. It goes round once an hour, before an F32 gets too
// coarse for it. So its seconds are private, and it only gives motions that join up on the hour.
import math { tau }
import shading { Vec2, floor, fract, mix, noise, sin, smoothstep, vec2 }

const hour = 3600
const blending_seconds = 10

pub type Dial { seconds: F32 }

pub fn Dial.at(milliseconds: Int) -> Dial {
  Dial { seconds: F32(milliseconds % (hour * 1000)) / 1000 }
}

// Goes from 0 to 1, about `rate` times a second, and a whole number of times in the hour.
pub fn Dial.cycle(self, rate: F32, start: F32) -> F32 {
  fract(start + @seconds * (floor(rate * hour + 0.5) / hour))
}

// A sine wave, whose `speed` is in radians a second.
pub fn Dial.wave(self, speed: F32, phase: F32) -> F32 { sin(phase + @cycle(speed / tau, 0) * tau) }

// Noise that drifts along x. It never repeats, so as the hour ends it blends into the next one's.
pub fn Dial.drift(self, speed: F32, place: Vec2) -> F32 {
  present = noise(place - vec2(@seconds * speed, 0))
  if @seconds < hour - blending_seconds { return present }
  coming = noise(place - vec2((@seconds - hour) * speed, 0))
  mix(present, coming, smoothstep(hour - blending_seconds, hour, @seconds))
}
