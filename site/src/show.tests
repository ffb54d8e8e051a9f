import shading { vec2 }
import ./helpers { tap, window }
import ./sight { Area }

test "touching a woman or her stall picks her, and touching her again or the river lets go" {
  var show = Show(1, window)
  show.advance(8000, window)
  tap(edit show, show.camera.to_window(show.market.place_of(7)))
  expect show.focus == :woman(7)

  awning = vec2(27 + 147 * 3, 84 + 140 * 3)
  tap(edit show, awning)
  expect show.focus == :woman(10)
  tap(edit show, awning)
  expect show.focus == :nothing

  show.obey(:pick(3))
  tap(edit show, vec2(500, 750))
  expect show.focus == :nothing
}

test "a tap picks the woman that it came down on, though she has walked on before it lifts" {
  var show = Show(1, window)
  start = show.camera.to_window(show.market.place_of(7))
  show.obey(:touch(start))
  show.advance(3000, window)
  expect show.focus == :nothing
  expect (show.camera.to_window(show.market.place_of(7)) - start).length() > 18
  show.obey(:finish_tap(is_repeat: false))
  expect show.focus == :woman(7)
}

test "the pace sets how fast the market's clock runs" {
  (pace, expected) = each((Pace.paused, 20_000), (Pace.bustle, 20_300), (Pace.race, 21_000))
  var show = Show(1, window)
  show.obey(:set_pace(pace))
  show.advance(100, window)
  expect show.market.now() == expected
}

test "touching a coin has the camera follow it, and letting go draws back" {
  var show = Show(1, window)
  show.obey(:set_pace(:paused))
  tap(edit show, vec2(27 + 108.5 * 3, 84 + 49.5 * 3))
  :coin(coin) = show.focus else panic("no coin was picked")
  expect show.market.money.holder_of(coin) == Stall.tailoring.purse()

  show.advance(5000, window)
  expect (show.camera.to_window(show.market.money.place_of(coin)) - window / 2).length() < 1
  expect 7.9 < show.camera.scale() < 8.1

  show.obey(:let_go)
  show.advance(5000, window)
  expect show.market.followed is none and show.camera.scale() < 3.01
}

test "a coin in the light round a woman who's still waiting can be followed" {
  var show = Show(1, window)
  show.obey(:pick(3))
  tap(edit show, show.camera.to_window(Stall.dried_fish.block().mat_center()))
  expect show.focus is :coin(coin) and show.market.money.holder_of(coin) == Stall.dried_fish.purse()
}

const phone = vec2(390, 780)
const sign_size = vec2(44, 16)

// Three seconds of frames on a phone, whose card reaches this far down.
fn watch_under_card(edit show: Show, bottom: F32) {
  card = Area { center: vec2(195, bottom / 2), size: vec2(390, bottom) }
  for _ in 0..60 {
    show.advance(50, phone)
    if show.focus is :woman(_) { show.keep_in_sight(Overlay { covers: [card], sign_size }) }
  }
}

fn assitans_sign(show: Show) -> Vec2 { show.camera.to_window(vec2(193.5, 4)) }

fn showing_assitan() -> Show {
  var show = Show(1, phone)
  show.obey(:set_pace(:paused))
  show.obey(:pick(9))
  watch_under_card(edit show, 220)
  show
}

test "her sign stays clear of a card that grows, and is left alone as it shrinks or closes" {
  var show = showing_assitan()
  expect (assitans_sign(show).y - 240).abs() < 0.1
  watch_under_card(edit show, 300)
  expect (assitans_sign(show).y - 320).abs() < 0.1
  watch_under_card(edit show, 220)
  show.obey(:let_go)
  watch_under_card(edit show, 0)
  expect (assitans_sign(show).y - 320).abs() < 0.1
}

test "a drag, a pinch or a zoom may put her back under the card" {
  var show = showing_assitan()
  show.obey(
    each(
      Command.drag(vec2(9, 400), vec2(9, 360)),
      Command.pinch(phone / 2, phone / 2, 1.3),
      Command.zoom_by(1.3),
    )
  )
  watch_under_card(edit show, 220)
  expect 194 < assitans_sign(show).y < 201
}

test "a drag ends a glide that's under way" {
  var show = showing_assitan()
  show.obey(:pick(11))
  show.keep_in_sight(Overlay { covers: [], sign_size })
  show.advance(100, phone)
  start = assitans_sign(show)
  show.obey(:drag(vec2(200, 400), vec2(190, 400)))
  watch_under_card(edit show, 220)
  expect (assitans_sign(show) - start + vec2(10, 0)).length() < 0.1
}

test "zooming all the way out puts the market back in the middle" {
  var show = showing_assitan()
  show.obey(each(Command.zoom_by(0), Command.pinch(phone / 2, phone / 2, 0)))
  watch_under_card(edit show, 220)
  expect (show.camera.center - plan.center).length() < 0.1 and not show.camera.can_zoom_out()
}

test "she's brought into sight while the camera draws back from a coin" {
  var show = showing_assitan()
  show.obey(:follow_middle_coin)
  watch_under_card(edit show, 220)
  show.obey(:pick(9))
  watch_under_card(edit show, 220)
  expect (assitans_sign(show).y - 240).abs() < 0.2 and show.camera.scale() < 2.21
}

test "a pot can be chosen once it's taken, which lets go of a woman or a coin" {
  var show = Show(1, window)
  show.obey(each(Command.pick(3), Command.follow_middle_coin))
  focus = copy show.focus
  show.advance(11_900, window)
  for week in [-1, 0, 1, 2] { show.obey(:choose_pot(week)) }
  expect show.focus == focus

  show.advance(100, window)
  for week in [1, 2] { show.obey(:choose_pot(week)) }
  expect show.focus == :pot(1) and show.market.followed is none

  if each(true, false) { show.obey(:let_go) } else { tap(edit show, vec2(500, 5000)) }
  expect show.focus == :nothing
}

test "choosing pots changes nobody's luck" {
  var plain = Show(7, window), watched = Show(7, window)
  for second in 0..100 {
    watched.obey(:choose_pot(second % 4))
    watched.advance(1000, window)
    plain.advance(1000, window)
  }

  expect watched.focus is :pot(_)
  expect watched.market.money.swarm.specks == plain.market.money.swarm.specks
}

fn box(left: F32, top: F32, right: F32, bottom: F32) -> Area {
  Area { center: vec2(left + right, top + bottom) / 2, size: vec2(right - left, bottom - top) }
}

// How far a followed coin's ring is from the nearest cover or edge of the window.
fn clearance(show: Show, covers: [Area]) -> F32 {
  :coin(coin) = show.focus else panic("no coin is followed")
  at = show.camera.to_window(show.market.money.place_of(coin))
  to_edge = at.min(show.camera.window - at)
  var least = min(to_edge.x, to_edge.y)
  for cover in covers {
    gap = (at - cover.center).abs() - cover.size / 2
    least = min(least, max(gap.x, gap.y))
  }

  least - 2.2 * show.camera.scale() - 2.5
}

type CardLines = Int where 0 <= it <= 4

test "a ring stays clear at each frame, however the card grows and wherever the coin is" (
  x: u8,
  y: u8,
  pace: Pace,
  lines: [CardLines; 4],
) {
  set_time_limit(5m)
  on_its_side = vec2(667, 300)
  var show = Show(7, on_its_side)
  show.obey(:drag(on_its_side / 2, vec2(F32(x) * 2.6, F32(y) * 1.2)))
  show.obey(:follow_middle_coin)
  show.obey(:set_pace(pace))
  for frame in 0..120 {
    covers = [
      box(18, 10, 174, 51),
      box(440, 10, 650, 54),
      box(18, 62, 450, 124 + F32(lines[frame / 30]) * 17),
      box(12, 197, 122, 241),
      box(555, 209, 659, 241),
      box(10, 249, 657, 292),
    ]

    show.advance(40, on_its_side)
    show.keep_in_sight(Overlay { covers })
    if frame >= 38 {
      expect clearance(show, covers) >= 0 and show.camera.scale() > 7.9
    }
  }
}

test "a coin that nothing would cover is followed just as if nothing lay over the market" {
  var plain = Show(7, window), covered = Show(7, window)
  plain.obey(:follow_middle_coin)
  covered.obey(:follow_middle_coin)
  for _ in 0..200 {
    plain.advance(50, window)
    covered.advance(50, window)
    covered.keep_in_sight(Overlay { covers: [box(18, 74, 450, 165), box(10, 680, 1148, 754)] })
    expect covered.camera.center == plain.camera.center
  }
}

test "the view stays on a coin through a pinch or a zoom, and a drag leaves it behind" {
  (command, stays) = each(
    (Command.pinch(vec2(500, 300), vec2(400, 300), 1.3), true),
    (Command.zoom_by(1.3), true),
    (Command.drag(vec2(500, 300), vec2(400, 300)), false),
  )

  var show = Show(7, window)
  show.obey(:set_pace(:paused))
  show.obey(:follow_middle_coin)
  show.advance(5000, window)
  show.obey(command)
  show.advance(5000, window)
  :coin(coin) = show.focus else panic("no coin is followed")
  off_middle = show.camera.to_window(show.market.money.place_of(coin)) - window / 2
  expect (off_middle.length() < 1) == stays
}
