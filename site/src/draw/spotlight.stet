// When a woman is touched, the market darkens, and everywhere that her coins have been lights up.
// A chosen pot lights just its own coins, her stall and her sellers'.
import math { pi }
import shading { Rgb, Vec2, mix, sin, smoothstep }
import ../market/homing { Homing }
import ../market/plan
import ../market/stalls { Stall }
import ../rules/tontine { no_pot }
import ../show { Show }
import ./palette { dye_color }

// Her color is lit in a circle that grows from `home` by this many units a second.
const spread_speed: F32 = 260

// `subject` and `home` are two places that stay in the light. No color is lit for a followed coin,
// or for a woman who has yet to have a pot. For a chosen pot, `week` is its own, and the lit places
// are `home` and `sellers`. Until she has paid them, those are at her own stall too.
pub data Spotlight {
  amount: F32 = 0,
  lights_dye: Bool = false,
  dye: u8 = 0,
  subject: Vec2 = Vec2.zero(),
  home: Vec2 = Vec2.zero(),
  spread: F32 = 0,
  week: u32 = no_pot,
  sellers: [Vec2; 3] = [Vec2.zero(); 3],
}

pub fn Spotlight.of(show: Show) -> Spotlight {
  match show.last_focus {
    :nothing => Spotlight {}
    :woman(member) => Spotlight {
      amount: show.dimming,
      lights_dye: show.last_focus.lit_color(show.market) is not none,
      dye: u8(member),
      subject: show.market.place_of(member),
      home: Stall.of_member(member).block().stall_center(),
      spread: show.focus_seconds * spread_speed,
    }
    :coin(coin) => Spotlight {
      amount: show.dimming * 0.85,
      subject: show.market.money.place_of(coin),
      home: Homing.of(coin, show.market.money).home.block().center(),
    }
    :pot(week) => {
      taker = show.market.money.tontine.rota.takers[week - 1]
      home = Stall.of_member(taker).block().stall_center()
      var sellers = [home; 3]
      if show.market.circle.receipt_for(week) is some(receipt) {
        for k, payment in receipt.payments { sellers[k] = payment.seller.block().stall_center() }
      }

      Spotlight {
        amount: show.dimming,
        lights_dye: true,
        dye: u8(taker),
        home,
        spread: show.focus_seconds * spread_speed,
        week: u32(week),
        sellers,
      }
    }
  }
}

// How much of its usual light a solid thing gets.
pub fn Spotlight.shade(self, place: Vec2) -> F32 {
  if @week != no_pot { return 1 - @amount * (1 - @stall_light(place)) * 0.85 }
  distance = min((place - @subject).length(), (place - @home).length())
  1 - @amount * smoothstep(10, 24, distance) * 0.85
}

// This is 1 at a chosen pot's stalls, and falls to 0 before the next stall begins.
fn Spotlight.stall_light(self, place: Vec2) -> F32 {
  var distance = past_stall(place - @home)
  for seller in @sellers { distance = min(distance, past_stall(place - seller)) }
  smoothstep(4, 0, distance)
}

fn past_stall(offset: Vec2) -> F32 {
  (offset.abs() - plan.stall_size / 2).max(Vec2.zero()).length()
}

// `reached` has a bit for each member whose coins have been on this ground.
pub fn Spotlight.on_ground(self, color: Rgb, place: Vec2, reached: u16) -> Rgb {
  if not @lights_dye { return color * @shade(place) }
  if @week != no_pot {
    lit = color + dye_color(@dye) * pinpoint(place)
    return color.mix((color * 0.08).mix(lit, @stall_light(place)), @amount)
  }

  stain = dye_color(@dye) * (F32((reached >> (@dye % 16)) & 1) * @arrival(place) * pinpoint(place))
  color.mix(color * 0.08 + stain, @amount)
}

// Ground that she has reached is picked out in small stitches, so that it doesn't outshine her
// coins.
fn pinpoint(place: Vec2) -> F32 {
  0.015 + max(sin(place.x * pi) * sin(place.y * pi), 0).powi(2) * 0.42
}

pub fn Spotlight.on_coin(self, color: Rgb, place: Vec2, dye: u8, origin: u32) -> Rgb {
  if not @lights_dye { return color * @shade(place) }
  is_lit = if @week == no_pot { dye == @dye } else { origin == @week }
  color * mix(1, if is_lit { 0.1 + @arrival(place) * 2.6 } else { 0.035 }, @amount)
}

fn Spotlight.arrival(self, place: Vec2) -> F32 {
  smoothstep(0, 30, @spread - (place - @home).length())
}
