// The light that falls on the market, and the weather that blows across it.
import shading { Rgb, Vec2, abs, floor, fract, mix, noise, rgb, smoothstep, vec2 }
import ../market/calendar { Season, week_length }
import ../market/plan
import ../market/speck { Time }
import ./dial { Dial }

const mild_sun = rgb(0.86, 0.82, 0.8)
const fierce_sun = rgb(1.15, 0.95, 0.7)
const overcast = rgb(0.34, 0.48, 0.62)
const sunset = rgb(0.85, 0.46, 0.3)
const moonlight = rgb(0.13, 0.19, 0.6)
const dust_color = rgb(0.62, 0.36, 0.16)
const rain_color = rgb(0.13, 0.19, 0.26)

// `night`, `dust` and `rain` go from 0 to 1.
pub data Sky { daylight: Rgb, night: F32, dust: F32, rain: F32, dial: Dial }

// The weather rises and dies down within each week, and always clears for the meeting.
pub fn Sky.at(now: Time, dial: Dial) -> Sky {
  (hour, season) = (F32(now % week_length) / 1000, calendar.season_at(now))
  spell = smoothstep(4, 9, hour) * smoothstep(27, 21, hour)
  rain = spell * is_in(season, :rains)
  night = max(smoothstep(5, 0, hour), smoothstep(26, 33, hour))
  twilight = max(smoothstep(9, 3, hour), smoothstep(20, 28, hour))
  noon = mild_sun.mix(fierce_sun, spell * is_in(season, :heat)).mix(overcast, rain)
  Sky {
    daylight: noon.mix(sunset, twilight).mix(moonlight, night),
    night,
    dust: spell * is_in(season, :harmattan),
    rain,
    dial,
  }
}

// When the weeks race by, day and night would flash, so the sky settles into an even twilight. It
// does the same behind a spotlight.
pub fn Sky.steadied(self, amount: F32) -> Sky {
  Sky {
    daylight: @daylight.mix(mild_sun * 0.6, amount),
    night: mix(@night, 0.3, amount),
    dust: @dust * (1 - amount),
    rain: @rain * (1 - amount),
    dial: @dial,
  }
}

fn is_in(season: Season, wanted: Season) -> F32 {
  if season == wanted { 1 } else { 0 }
}

// Clouds pass over, leaves dapple the meeting place, and the light fades away beyond the market.
pub fn Sky.light_at(self, place: Vec2) -> Rgb {
  cloud = smoothstep(0.5, 0.85, @dial.drift(-0.035, place * 0.011))
  sway = vec2(@dial.wave(0.9, place.y * 0.2), @dial.wave(0.7, place.x * 0.2)) * 0.25
  gaps =
    (noise(place.rotate(vec2(0.3, 0.2)) + sway) + noise(place.rotate(vec2(0.3, 0.7)) - sway)) / 2
  leaves = smoothstep(0.7, 0.45, gaps)
    * smoothstep(34, 24, ((place - plan.center) * vec2(0.75, 1)).length())
  outskirts = ((place - plan.center).abs() - plan.center).max(Vec2.zero()).length()
  @daylight * ((1 - cloud * 0.3) * (1 - leaves * 0.45) * mix(1, 0.3, smoothstep(2, 28, outskirts)))
}

// What a color looks like through the dust or the rain.
pub fn Sky.veil(self, color: Rgb, place: Vec2) -> Rgb {
  if @rain > 0 {
    return color + rain_color * (@rain * (@rainfall(place) + @splashes(place)))
  }

  if @dust == 0 { return color }

  // The harmattan blows from the northeast.
  downwind = place.rotate(vec2(0.94, 0.34))
  gust = @dial.drift(-0.24, downwind * vec2(0.008, 0.03))
    * (0.5 + @dial.drift(-0.9, downwind * vec2(0.03, 0.4)) * 0.5)
  color.mix(dust_color, @dust * (0.004 + gust.powi(4) * 0.55))
}

fn Sky.rainfall(self, place: Vec2) -> F32 {
  slanted = place.rotate(vec2(0.97, -0.24)) * vec2(0.6, 0.02)
  along = @dial.cycle(-1.7, slanted.y + noise(vec2(floor(slanted.x), 0)) * 20)
  smoothstep(0.16, 0, abs(fract(slanted.x) - 0.5)) * smoothstep(0.82, 1, along)
}

fn Sky.splashes(self, place: Vec2) -> F32 {
  cell = (place / 7).map(floor)
  age = @dial.cycle(0.8, noise(cell) * 9)
  drop = (cell + vec2(noise(cell + 31), noise(cell + 57)) * 0.4 + 0.3) * 7
  smoothstep(0.25, 0, abs((place - drop).length() - age * 1.8)) * (1 - age) * 0.5
}
