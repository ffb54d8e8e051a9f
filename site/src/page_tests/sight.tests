// Keeping a picked woman or a followed coin in sight.
import test_tabs { BoundingBox, BrowserTab, css, wait }
import ../market/market { Market }
import ../market/stalls { Stall }
import ../tale { Tale }
import ./screen { are_in_sight, card, middle_of, signs, stall_and_sign, unit_of }
import ./visitor {
  Point, after_second_purchase, click_each, frame, open_market, play_to, small_windows,
}

with test_tabs

fn drag(tab: BrowserTab, from: Point, to: Point) {
  tab.point_at(css("canvas"), from.0, from.1)
  tab.pointer_down()
  tab.point_at(css("canvas"), to.0, to.1)
  tab.pointer_up()
}

// After week 2's purchase, this follows her farthest coin in the page and in a twin of its market.
fn follow_farthest_coin(tab: BrowserTab, member: Int) -> Market {
  play_to(tab, after_second_purchase)
  expect tab.has_text(css(".headline"), "Fatoumata puts up a second awning.")
  click_each(tab, [Stall.of_member(member).keeper, "Follow her farthest coin home"])
  var twin = Market(7)
  twin.advance(after_second_purchase)
  twin.follow(twin.farthest_coin(member))
  twin
}

fn play_frame(edit twin: Market) {
  wait(frame)
  twin.advance(frame.ms())
}

// The signs show where the view is. At its widest, the ring is 2.2 units out and 5 pixels thick.
fn is_ring_in_sight(tab: BrowserTab, twin: Market) -> Bool {
  coin = twin.followed else panic("no coin is followed")
  all = signs(tab)
  (rokia, unit) = (middle_of(all[7]), unit_of(all))
  offset = twin.money.place_of(coin) - Stall.of_member(7).block().sign_center()
  radius = 2.2 * unit + 2.5
  ring = BoundingBox {
    x: rokia.0 + F64(offset.x) * unit - radius,
    y: rokia.1 + F64(offset.y) * unit - radius,
    width: radius * 2.0,
    height: radius * 2.0,
  }

  are_in_sight(tab, [ring])
}

test "a phone glides to Nana when she's picked, and then stays where it's dragged" {
  set_time_limit(12m)
  tab = open_market("/?seed=7", 390, 780)
  tab.click("Pause")
  click_each(tab, ["Nana"], waiting: 3s)
  expect are_in_sight(tab, stall_and_sign(tab, 11))

  start = signs(tab)[11]
  drag(tab, (300.0, 450.0), (100.0, 450.0))
  wait(3s)
  expect signs(tab)[11].x.is_near(start.x - 200.0, 0.01) and signs(tab)[11].y == start.y
}

test "at 1280 by 800, Assitan's card and Aminata's leave all twelve signs whole, and in place" {
  set_time_limit(12m)
  tab = open_market("/?seed=7", 1280, 800)
  opening = signs(tab)
  for name in ["Assitan", "Aminata"] {
    click_each(tab, [name], waiting: 3s)
    expect signs(tab) == opening and are_in_sight(tab, opening)
  }
}

test "any woman who's picked is in sight within three seconds, and the view only moves for that" {
  set_time_limit(12m)
  (width, height, zooms) = each((390, 780, 0), (390, 780, 12), (780, 390, 0), (1100, 700, 0))
  tab = open_market("/?seed=7", width, height)
  tab.click("Pause")
  for _ in 0..zooms { tab.press("+") }
  for member in 0..12 {
    start = stall_and_sign(tab, member)
    click_each(tab, [Stall.of_member(member).keeper], waiting: 3s)
    end = stall_and_sign(tab, member)
    expect are_in_sight(tab, end)

    // The last woman's glide may have had a fraction of a pixel to go.
    distance = (end[0].x - start[0].x).hypot(end[0].y - start[0].y)
    expect (distance < 0.5) == are_in_sight(tab, start)
  }
}

test "on a phone that's on its side, Aminata's farthest coin can be seen all the way home" {
  set_time_limit(12m)
  (width, height) = each((667, 331), (800, 300))
  tab = open_market("/?seed=7", width, height)
  var twin = follow_farthest_coin(tab, 0)
  tab.click("1×")
  for _ in 0..6 { play_frame(edit twin) }
  while not tab.has_text(css(".focus"), "It's home with Aminata") {
    expect is_ring_in_sight(tab, twin)
    play_frame(edit twin)
  }

  told = Tale.of(twin.followed else panic("no coin is followed"), twin.money)
  expect card(tab)[1..] == [told.progress, told.hands] and is_ring_in_sight(tab, twin)
}

test "a followed coin's ring is clear in any window within the limits, at any zoom, until a drag" {
  set_time_limit(12m)
  tab = open_market("/?seed=7", 780, 390)
  var twin = follow_farthest_coin(tab, 1)
  wait(2s)
  for k, (width, height) in small_windows(7) {
    tab.resize(width, height)
    click_each(tab, [["Zoom in", "Zoom in", "Show all"][k % 3]], waiting: 750ms)
    expect is_ring_in_sight(tab, twin)

    tab.click("1×")
    for _ in 0..8 {
      play_frame(edit twin)
      expect is_ring_in_sight(tab, twin)
    }

    click_each(tab, ["Pause"])
  }

  tab.resize(667, 331)
  for _ in 0..2 { tab.click("Zoom in") }
  wait(4s)
  start = signs(tab)[0]
  drag(tab, (600.0, 120.0), (600.0, 20.0))
  wait(3s)
  expect signs(tab)[0].x.is_near(start.x, 0.5) and signs(tab)[0].y.is_near(start.y - 100.0, 0.5)
}
