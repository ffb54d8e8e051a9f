// A press acts on what it came down on, and a double press on what its first half came down on.
import test_tabs { BoundingBox, BrowserTab, becomes_true, css, wait }
import ../market/calendar { in_week }
import ../market/stalls { Stall }
import ./screen {
  are_in_sight, card, is_inside, middle_of, names_in_first_order, pixel_of, stall_and_sign,
  window_of,
}
import ./visitor {
  Point, after_second_purchase, click_at, click_each, frame, open_market, play_to, touch,
}

with test_tabs

const after_first_purchase = in_week(1, 38s)

// A slow phone draws a frame between a tap and the click that follows it. A test's frames only come
// while it waits, so this has the keyboard bring up Awa's card while the finger is down.
fn tap_as_card_comes_up(tab: BrowserTab, x: F64, y: F64) {
  tab.finger_down(css("canvas"), x, y)
  tab.press_in("Awa", "enter")
  wait(frame)
  expect tab.bounding_boxes(css(".focus button"))
    .any(button => is_inside(BoundingBox { x, y, width: 0.0, height: 0.0 }, button))
  tab.finger_up()
  wait(750ms)
}

fn expect_only_picked(tab: BrowserTab, name: Str) {
  expect tab.count(css(".book")) == 0 and card(tab)[0].starts_with(name)
  expect tab.texts(css(".headline"))
    == ["The twelve carry their shares to the shade. It's Aminata's week for the pot."]
  expect tab.texts(css(".turns b")) == names_in_first_order()
}

// Two tabs that show the same. The first is paused, so that it waits while the second opens.
fn open_twins(width: Int, height: Int) -> (BrowserTab, BrowserTab) {
  tabs = List.filled_by(2, _ => {
    tab = open_market("/?seed=7", width, height, has_touch_screen: true)
    click_each(tab, ["Pause"])
    tab
  })

  (tabs[0], tabs[1])
}

// A point of the window, as a step has to be given it.
fn within_top_layer(tab: BrowserTab, point: Point) -> (Text, Point) {
  layer = css(if tab.count(css("dialog")) == 0 { "main" } else { "dialog" })
  box = tab.bounding_box(layer)
  (layer, (point.0 - box.x, point.1 - box.y))
}

fn tap_at(tab: BrowserTab, point: Point) {
  (layer, (x, y)) = within_top_layer(tab, point)
  tab.finger_down(layer, x, y)
  tab.finger_up()
}

// Presses a point once in one tab, and twice in its twin. A double tap has a frame in its middle.
fn expect_twice_is_once(once: BrowserTab, twice: BrowserTab, point: Point, is_finger: Bool) {
  if is_finger {
    for tab in [once, twice] { tap_at(tab, point) }
    wait(frame)
    tap_at(twice, point)
  } else {
    (layer, within) = within_top_layer(once, point)
    click_at(once, layer, within)
    twice.point_at(layer, within.0, within.1)
    twice.double_click(layer)
  }

  wait(750ms)
  expect twice.screen() == once.screen()
}

test "a tap on Mariam's stall only picks her, and it takes a second tap to make a swap" {
  set_time_limit(12m)
  tab = open_market("/?seed=7", 780, 390, has_touch_screen: true)
  click_each(tab, ["Pause"])
  tap_as_card_comes_up(tab, 268.0, 224.0)
  expect_only_picked(tab, "Mariam")
  tab.click("The book")
  expect tab.count(css(".swap")) == 0
  tab.press("escape")

  tab.tap("Ask Aminata to swap turns")
  wait(frame)
  expect tab.texts(css(".turn-next b")) == ["Mariam"]
}

test "a tap on Aminata's stall only picks her, and the book stays shut" {
  set_time_limit(12m)
  tab = open_market("/?seed=7", 390, 664, has_touch_screen: true)
  click_each(tab, ["Pause"])
  tap_as_card_comes_up(tab, 73.0, 215.0)
  expect_only_picked(tab, "Aminata")
}

test "a tap acts on the stall that it came down on, whatever is there as it lifts" {
  set_time_limit(12m)
  (width, height) = each((780, 390), (390, 664))
  tab = open_market("/?seed=7", width, height, has_touch_screen: true)
  click_each(tab, ["Pause"])
  var tapped = 0
  for member in 0..12 {
    for key in ["escape", "0"] { tab.press(key) }
    wait(2s)
    stall = stall_and_sign(tab, member)[0]
    if not are_in_sight(tab, [stall]) { continue }

    // Another woman's card comes up, and the market slides away.
    part = 0.1 + F64(member % 5) * 0.2
    tab.finger_down(css("canvas"), stall.x + stall.width * part, stall.y + stall.height * part)
    tab.press_in(Stall.of_member((member + 1) % 12).keeper, "enter")
    for key in ["+", "left"] { tab.press(key) }
    wait(frame)
    tab.finger_up()
    wait(frame)
    expect_only_picked(tab, Stall.of_member(member).keeper)
    tapped += 1
  }

  expect tapped >= 6
}

test "a tap on a card's button doesn't press another that has taken its place" {
  set_time_limit(12m)
  tab = open_market("/?seed=7", 390, 664, has_touch_screen: true)
  click_each(tab, ["Pause", "Nana"])
  tab.finger_down("Ask Aminata to swap turns", 20.0, 15.0)
  tab.press_in("Awa", "enter")
  wait(frame)
  tab.finger_up()
  wait(frame)
  expect_only_picked(tab, "Awa")
}

test "a tap that begins on asking Aminata doesn't ask Fatoumata, who has become next" {
  set_time_limit(12m)
  tab = open_market("/?seed=7", 1280, 800)
  tab.click("Nana")
  wait(11.25s)  // Aminata takes week 1's pot in the next frame.
  tab.finger_down("Ask Aminata to swap turns", 80.0, 12.0)
  expect becomes_true(1s, () => tab.is_visible("Ask Fatoumata to swap turns"))
  tab.finger_up()
  wait(frame)
  expect tab.texts(css(".turn-next b")) == ["Fatoumata"]
}

test "a double click on Light up chooses the pot, and one on Back to the market picks nobody" {
  set_time_limit(12m)
  tab = open_market("/?seed=7", 1280, 800)
  play_to(tab, after_first_purchase)
  expect tab.has_text(css(".headline"), "Aminata buys a sewing machine.")
  tab.click("The book")
  tab.double_click("Light up week 1's pot")
  wait(frame)
  expect tab.count(css(".book")) == 0 and card(tab).first() == "Week 1 Aminata's pot"

  tab.press("escape")
  play_to(tab, after_second_purchase, from: after_first_purchase)
  tab.click("About this market")
  tab.double_click("Back to the market")
  wait(frame)
  expect tab.count(css("dialog")) == 0 and card(tab).is_empty()
  expect touch(tab, middle_of(stall_and_sign(tab, 10)[0])) == ["Salimata Spice trader"]
}

test "a double press does what one does, wherever the first half brings up or uncovers something" {
  set_time_limit(12m)
  (width, height, is_finger) = each((1280, 800, false), (390, 664, true))
  (once, twice) = open_twins(width, height)
  for tab in [once, twice] { play_to(tab, after_first_purchase) }

  // Nana and Fatoumata swap twice, so one offer to take a swap back comes up in another's place.
  for label in [
    "The book", "Aminata's page", "Round 1", "Light up week 1's pot", "Let go", "About this market",
    "Back to the market", "a coin", "Let go", "Aminata", "Her page in the book", "Close the book",
    "Follow her farthest coin home", "Nana", "Ask Fatoumata to swap turns", "Fatoumata",
    "Ask Nana to swap turns", "Take back the swap with Nana",
  ] {
    if names_in_first_order().has(label) {
      for tab in [once, twice] { click_each(tab, [label]) }
      wait(500ms)
      continue
    }

    for tab in [once, twice] { tab.focus(label) }
    before = once.screen()
    expect_twice_is_once(once, twice, middle_of(once.bounding_box(label)), is_finger)
    expect once.screen() != before
  }

  // A press outside the book closes it.
  for tab in [once, twice] { tab.click("The book") }
  expect_twice_is_once(once, twice, (2.0, 400.0), is_finger)
  expect once.count(css(".book")) == 0 and card(once)[0] == "Fatoumata Mango seller"
}

test "a double tap doesn't press the card that it brings up, or follow a coin that it uncovers" {
  set_time_limit(12m)
  (once, twice) = open_twins(780, 390)
  expect_twice_is_once(once, twice, (268.0, 224.0), true)
  expect_only_picked(twice, "Mariam")

  for tab in [once, twice] {
    tab.resize(1280, 800)
    for key in ["escape", "0"] { tab.press(key) }
    play_to(tab, after_first_purchase)
    click_each(tab, ["Week 1's pot was all brass"])
  }

  wait(2s)
  millet = pixel_of(Stall.millet.block().mat_center(), window_of(once))
  expect_twice_is_once(once, twice, millet, true)
  expect card(once).is_empty()
  expect touch(once, millet) is [heading] and heading.ends_with("Plain brass")
}

test "both halves of a double click count on what stays where it is" {
  set_time_limit(12m)
  tab = open_market("/?seed=7", 1280, 800)
  (x, y) = middle_of(stall_and_sign(tab, 10)[0])
  tab.point_at(css("canvas"), x, y)
  tab.double_click(css("canvas"))
  wait(frame)
  expect card(tab).is_empty()

  width = stall_and_sign(tab, 10)[0].width
  tab.double_click("Zoom in")
  wait(3s)
  expect stall_and_sign(tab, 10)[0].width.is_near(width * 4.0, 0.1)
}
