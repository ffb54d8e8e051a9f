// When a woman is touched, the market darkens, and everywhere that her coins have been lights up.
import math { pi }
import shading { Rgb, Vec2, mix, sin, smoothstep }
import ../market/homing { Homing }
import ../market/stalls { Stall }
import ../show { Show }
import ./palette { dye_color }

// Her color is lit in a circle that grows from `home` by this many units a second.
const spread_speed: F32 = 260

// `subject` and `home` are two places that stay in the light. No color is lit for a followed coin,
// or for a woman who has yet to have a pot.
pub data Spotlight {
  amount: F32 = 0,
  lights_dye: Bool = false,
  dye: u8 = 0,
  subject: Vec2 = Vec2.zero(),
  home: Vec2 = Vec2.zero(),
  spread: F32 = 0,
}

pub fn Spotlight.of(show: Show) -> Spotlight {
  match show.last_focus {
    :nothing => Spotlight {}
    :woman(member) => Spotlight {
      amount: show.dimming,
      lights_dye: show.last_focus.lit_color(show.market) is not none,
      dye: u8(member),
      subject: show.market.place_of(member),
      home: Stall.of_member(member).block().stall_center(),
      spread: show.focus_seconds * spread_speed,
    }
    :coin(coin) => Spotlight {
      amount: show.dimming * 0.85,
      subject: show.market.money.place_of(coin),
      home: Homing.of(coin, show.market.money).home.block().center(),
    }
  }
}

// How much of its usual light a solid thing gets.
pub fn Spotlight.shade(self, place: Vec2) -> F32 {
  distance = min((place - @subject).length(), (place - @home).length())
  1 - @amount * smoothstep(10, 24, distance) * 0.85
}

// `reached` has a bit for each member whose coins have been on this ground.
pub fn Spotlight.on_ground(self, color: Rgb, place: Vec2, reached: u16) -> Rgb {
  if not @lights_dye { return color * @shade(place) }
  stain = dye_color(@dye) * (F32((reached >> (@dye % 16)) & 1) * @arrival(place) * pinpoint(place))
  color.mix(color * 0.08 + stain, @amount)
}

// Ground that she has reached is picked out in small stitches, so that it doesn't outshine her
// coins.
fn pinpoint(place: Vec2) -> F32 {
  0.015 + max(sin(place.x * pi) * sin(place.y * pi), 0).powi(2) * 0.42
}

pub fn Spotlight.on_coin(self, color: Rgb, place: Vec2, dye: u8) -> Rgb {
  if not @lights_dye { return color * @shade(place) }
  color * mix(1, if dye == @dye { 0.1 + @arrival(place) * 2.6 } else { 0.035 }, @amount)
}

fn Spotlight.arrival(self, place: Vec2) -> F32 {
  smoothstep(0, 30, @spread - (place - @home).length())
}
