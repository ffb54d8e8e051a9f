import random
import test_tabs {
  BoundingBox, BrowserTab, TestColor, becomes_true, css, open_blank_tab, open_tab, wait,
}
import ./market/stalls { Stall }

with test_tabs

// For tests that don't look at the picture.
fn open_undrawn(address: Str, width: Int = 1158, height: Int = 762) -> BrowserTab {
  tab = open_blank_tab()
  tab.add_gpu()
  tab.resize(width, height)
  tab.set_frame_rate(4)
  tab.visit(address)
  tab.set_gpu_drawing(false)
  wait(500ms)
  tab
}

// Returns the heading of the card that the touch brings up, if it does.
fn touch(tab: BrowserTab, x: F64, y: F64) -> List<Text> {
  tab.point_at(css("canvas"), x, y)
  tab.pointer_down()
  tab.pointer_up()
  wait(250ms)
  tab.texts(css(".focus h2"))
}

test "a browser with no GPU is told what's missing" {
  tab = open_tab("/")
  expect tab.is_visible("This page needs WebGPU.")
}

test "a dialog explains the circle" {
  tab = open_tab("/")
  tab.click("About this market")
  expect tab.has_text(css("dialog"), "each puts 250 coins in a calabash")
  tab.click("Back to the market")
  expect tab.count(css("dialog")) == 0
}

fn tab_to(tab: BrowserTab, target: Str) -> Bool {
  for _ in 0..60 {
    if tab.is_focused(target) { return true }
    tab.press("tab")
  }

  false
}

test "a seed gives the same luck, whatever else is in the address" {
  set_time_limit(12m)
  var coins = List<List<Text>>()
  for address in [
    "/?seed=7", "/?seed=7&from=mail", "/?from=mail&seed=7", "/?seed=7#top", "/?seed=8",
  ] {
    tab = open_undrawn(address)
    tab.click("10×")
    wait(1s)
    coins.push(touch(tab, 579.0, 381.0))
    tab.close()
  }

  // Each is the coin in the middle of the first pot.
  expect coins.map(coin => coin == coins[0]) == [true, true, true, true, false]
}

fn is_inside(inner: BoundingBox, outer: BoundingBox) -> Bool {
  0.0 <= inner.x - outer.x <= outer.width - inner.width
    and 0.0 <= inner.y - outer.y <= outer.height - inner.height
}

fn signs(tab: BrowserTab) -> List<BoundingBox> { tab.bounding_boxes(css(".signs span"))[..12] }

fn are_in_sight(tab: BrowserTab, boxes: [BoundingBox]) -> Bool {
  window = tab.bounding_box(css("canvas"))
  covers = tab.bounding_boxes(css("hgroup, .focus, .headline, .pots li, button"))
  boxes.all(box => is_inside(box, window) and not covers.any(cover => cover.overlaps(box)))
}

// A stall is 13 units by 27, and its sign hangs one unit from its top. Rokia's sign is 138 units
// from Assitan's.
fn stall_and_sign(all: [BoundingBox], member: Int) -> List<BoundingBox> {
  (sign, unit) =
    (all[member], (all[9].x + all[9].width / 2.0 - all[7].x - all[7].width / 2.0) / 138.0)
  stall = BoundingBox {
    x: sign.x + sign.width / 2.0 - 6.5 * unit,
    y: sign.y + sign.height / 2.0 - unit,
    width: 13.0 * unit,
    height: 27.0 * unit,
  }

  [stall, sign]
}

fn pick(tab: BrowserTab, name: Str) {
  tab.click(name)
  wait(3s)
}

// In week 14, most cards have both buttons, and the longest name is on one of them.
test "no card covers a woman's sign in the opening view at 1280 by 800" {
  set_time_limit(12m)
  tab = open_undrawn("/?seed=1", 1280, 800)
  opening = signs(tab)
  for time in [250ms, 56s] {
    tab.click("10×")
    wait(time)
    tab.click("Pause")
    for stall in Stall.all[..12] {
      tab.click(stall.keeper)
      wait(750ms)
      expect signs(tab) == opening and are_in_sight(tab, opening)
    }
  }

  expect tab.is_visible("Ask Fatoumata to swap turns")
  tab.click("Follow her farthest coin home")
  wait(250ms)
  expect are_in_sight(tab, opening)
}

fn play(tab: BrowserTab, time: Duration) {
  tab.click("10×")
  wait(time)
  tab.click("Pause")
  wait(250ms)
}

fn leaf_title(tab: BrowserTab) -> List<Text> { tab.texts(css(".leaf h2")) }

fn card(tab: BrowserTab) -> List<Text> { tab.texts(css(".focus :is(h2, p)")) }

fn press_button(tab: BrowserTab, label: Str) {
  expect tab_to(tab, label)
  tab.press("enter")
  wait(250ms)
  expect not tab.overflows_horizontally(css("html, .focus, .focus *, .book, .leaf, .head, .coins"))
  window = tab.bounding_box(css("canvas"))
  expect tab.bounding_boxes(css(".focus, .book, .book > header *, .book > footer *"))
    .all(box => is_inside(box, window))
}

fn click_each(tab: BrowserTab, labels: [Str]) {
  for label in labels {
    tab.click(label)
    wait(250ms)
  }
}

fn offers_to_take_back(tab: BrowserTab) -> List<Text> {
  tab.texts(css(".focus button")).filter(label => label.starts_with("Take back"))
}

// From round 2, the friend's card has four buttons. Here the longest name is on two of them.
test "no card that offers to take back a swap covers a woman's sign at 1280 by 800" {
  set_time_limit(12m)
  tab = open_undrawn("/?seed=1", 1280, 800)
  opening = signs(tab)
  play(tab, 52s)
  for stall in Stall.all[..12].filter(stall => stall.keeper != "Fatoumata") {
    for name in [stall.keeper, "Fatoumata"] {
      click_each(tab, [name])
      asks = tab.texts(css(".focus button")).filter(label => label.starts_with("Ask"))
      for label in asks { click_each(tab, [label]) }
      expect signs(tab) == opening and are_in_sight(tab, opening)
    }

    pick(tab, stall.keeper)
    expect offers_to_take_back(tab) == ["Take back the swap with Fatoumata"]
    expect tab.count(css(".actions button")) == 4
    expect signs(tab) == opening and are_in_sight(tab, opening)
    click_each(tab, [stall.keeper])
  }
}

test "a card's four buttons are whole and uncovered on a small phone, or one that's on its side" {
  set_time_limit(12m)
  tab = open_undrawn("/?seed=1", 390, 780)
  play(tab, 52s)
  click_each(tab, ["Mariam", "Ask Bintou to swap turns", "Fatoumata", "Ask Mariam to swap turns"])
  tab.click("Mariam")
  for (width, height) in [(390, 780), (320, 600), (780, 390)] {
    tab.resize(width, height)
    wait(3s)
    buttons = tab.bounding_boxes(css(".actions button"))
    covers = tab.bounding_boxes(css(".book-button, .headline"))
    expect buttons.size == 4 and not buttons.any(box => covers.any(cover => cover.overlaps(box)))
    expect not tab.overflows_horizontally(css("html, .focus, .focus *"))
    expect are_in_sight(tab, stall_and_sign(signs(tab), 4))
  }
}

// A touch screen, paused as the page opens.
fn open_phone(width: Int, height: Int) -> BrowserTab {
  tab = open_blank_tab()
  tab.add_gpu()
  tab.add_touch_screen()
  tab.resize(width, height)
  tab.set_frame_rate(4)
  tab.visit("/?seed=7")
  tab.set_gpu_drawing(false)
  click_each(tab, ["Pause", "Pause"])
  tab
}

// Plays on to just after the headline begins so, and pauses.
fn play_until(tab: BrowserTab, headline: Str) {
  tab.click("10×")
  expect becomes_true(2m, () => tab.texts(css(".headline"))[0].starts_with(headline))
  click_each(tab, ["Pause"])
}

const second_purchase = "Fatoumata puts up a second awning."

fn all_but_the_card(tab: BrowserTab) -> List<BoundingBox> {
  tab.bounding_boxes(css("hgroup, .tools, .book-button, .zoom button, .headline, .turns"))
}

fn is_card_uncovered(tab: BrowserTab) -> Bool {
  box = tab.bounding_box(css(".focus"))
  is_inside(box, tab.bounding_box(css("canvas")))
    and not all_but_the_card(tab).any(other => other.overlaps(box))
}

test "on a phone that's on its side, all of Fatoumata's button opens her page" {
  set_time_limit(12m)
  tab = open_undrawn("/?seed=7", 780, 390)
  play_until(tab, second_purchase)
  click_each(tab, ["Fatoumata"])
  for (width, height) in [(780, 390), (844, 340), (667, 331), (800, 300)] {
    tab.resize(width, height)
    wait(500ms)
    expect is_card_uncovered(tab)
    for part in [0.1, 0.5, 0.9] {
      tab.focus("Her page in the book")
      button = tab.bounding_box("Her page in the book")
      tab.point_at("Her page in the book", button.width * part, button.height * part)
      tab.pointer_down()
      tab.pointer_up()
      expect leaf_title(tab) == ["Fatoumata"]
      tab.press("escape")
    }

    tab.click("The book")
    expect leaf_title(tab) == ["Round 1"] and card(tab)[0] == "Fatoumata Mango seller"
    tab.press("escape")
  }
}

// In week 13, this gives Mariam's card four buttons.
fn pick_mariam_after_two_swaps(tab: BrowserTab) {
  play(tab, 50s)
  play_until(tab, "Fatoumata's mangoes have ripened early, so Aminata swaps")
  click_each(tab, ["Mariam", "Ask Fatoumata to swap turns", "Nana", "Ask Mariam to swap turns"])
  click_each(tab, ["Mariam"])
}

fn press_by(tab: BrowserTab, label: Str, is_finger: Bool) {
  expect is_card_uncovered(tab)
  if is_finger { tab.tap(label) } else { press_button(tab, label) }
  wait(500ms)
}

test "in the smallest windows, a finger or the keyboard can press each of Mariam's four buttons" {
  set_time_limit(12m)
  tab = open_phone(667, 300)
  pick_mariam_after_two_swaps(tab)
  for (width, height) in [(667, 300), (320, 568)] {
    tab.resize(width, height)
    for is_finger in [true, false] {
      wait(500ms)
      expect tab.count(css(".actions button")) == 4
      press_by(tab, "Her page in the book", is_finger)
      expect leaf_title(tab) == ["Mariam"]
      tab.press("escape")

      press_by(tab, "Follow her farthest coin home", is_finger)
      expect card(tab)[0].contains("From Mariam's pot")
      click_each(tab, ["Mariam"])
      press_by(tab, "Take back the swap with Nana", is_finger)
      expect tab.texts(css(".turn-next b")) == ["Mariam"]

      click_each(tab, ["Nana", "Ask Mariam to swap turns", "Mariam"])
      press_by(tab, "Ask Nana to swap turns", is_finger)
      expect tab.texts(css(".turn-next b")) == ["Mariam"]
      click_each(tab, ["Nana", "Ask Mariam to swap turns", "Mariam"])
    }
  }
}

test "the arrows scroll a card that has the focus and too little room, and not the market" {
  set_time_limit(12m)
  tab = open_phone(800, 300)
  play(tab, 6250ms)
  pick(tab, "Fatoumata")
  start = signs(tab)[1]
  expect tab.is_visible(css(".more-below")) and tab_to(tab, css(".words"))
  tab.press("down")
  expect becomes_true(5s, () => tab.is_visible(css(".more-above")))
  expect signs(tab)[1].y.is_near(start.y, 0.5)
}

// The two smallest that README.md allows, the shortest that has its card beside the title, and some
// that are drawn from a little above the first two.
fn small_windows(seed: Int) -> List<(Int, Int)> {
  var luck = random.new(seed)
  var windows: List<(Int, Int)> = [(667, 300), (320, 568), (1248, 300)]
  for _ in 0..3 {
    windows.push((667 + luck.below(300), 300 + luck.below(150)))
    windows.push((320 + luck.below(150), 568 + luck.below(150)))
  }

  windows
}

fn expect_card_can_be_read(tab: BrowserTab) {
  (window, box) = (tab.bounding_box(css("canvas")), tab.bounding_box(css(".focus")))
  expect is_card_uncovered(tab) and not tab.overflows_horizontally(css("html, .focus, .focus *"))
  controls = tab.bounding_boxes(css(".tools, .book-button, .zoom button, .turns"))
  others = all_but_the_card(tab)
  for control in controls {
    expect is_inside(control, window) and others.count(other => other.overlaps(control)) == 1
  }

  // It has room for the headline, or it has the headline's room.
  headline = tab.bounding_box(css(".headline"))
  spare = tab.bounding_box("The book").y - box.y - box.height
  expect is_inside(headline, window) or (spare < 10.0 and not headline.overlaps(window))

  tab.scroll_by(css(".words"), 0.0, -1000.0)
  wait(250ms)
  parts = tab.bounding_boxes(css(".words :is(h2, p, button)"))
  is_whole = parts.all(part => is_inside(part, box))
  expect is_inside(parts[0], box) and (is_whole or tab.is_visible(css(".focus .more-below")))
  if is_whole { return }

  tab.scroll_by(css(".words"), 0.0, 1000.0)
  wait(250ms)
  expect is_inside(tab.bounding_boxes(css(".words :is(p, button)"))[parts.size - 2], box)
  expect not tab.is_visible(css(".focus .more-below")) and tab.is_visible(css(".focus .more-above"))
}

test "in any window within the limits, nothing covers any card, and all of it can be read" {
  set_time_limit(12m)
  tab = if each(true, false) { open_phone(780, 390) } else { open_undrawn("/?seed=7", 780, 390) }
  pick_mariam_after_two_swaps(tab)
  for seed, label in ["", "Follow her farthest coin home", "Week 12's pot held 11 colors", "Awa"] {
    if label != "" { click_each(tab, [label]) }
    expect card(tab).size >= 3
    for (width, height) in small_windows(seed) {
      tab.resize(width, height)
      wait(250ms)
      expect_card_can_be_read(tab)
    }
  }

  tab.resize(667, 300)
  click_each(tab, ["Let go"])
  expect is_inside(tab.bounding_box(css(".headline")), tab.bounding_box(css("canvas")))
}

fn is_about_at_its_title(tab: BrowserTab) -> Bool {
  about = tab.bounding_box(css(".about"))
  first_line = BoundingBox { ..tab.bounding_boxes(css(".about p"))[0], height: 20.0 }
  is_inside(about, tab.bounding_box(css("canvas")))
    and [tab.bounding_box(css(".about h2")), first_line].all(box => is_inside(box, about))
}

test "About this market opens at its title every time, and the keyboard scrolls and closes it" {
  set_time_limit(12m)
  (width, height) = each((780, 390), (667, 300))
  tab = open_tab("/")
  tab.resize(width, height)
  for key in ["escape", "enter"] {
    tab.press_in("About this market", "enter")
    expect is_about_at_its_title(tab)
    tab.press("end")
    expect becomes_true(
      2s,
      () => is_inside(tab.bounding_box("Back to the market"), tab.bounding_box(css(".about"))),
    )

    expect not is_about_at_its_title(tab)
    if key == "enter" { expect tab_to(tab, "Back to the market") }
    tab.press(key)
    expect tab.count(css("dialog")) == 0
  }
}

test "whatever can scroll opens at its title, in any window within the limits, however it was left" {
  set_time_limit(12m)
  tab = open_phone(780, 390)
  play(tab, 6250ms)
  for (width, height) in small_windows(5)[..5] {
    tab.resize(width, height)
    for (label, scroller) in [
      ("Aminata", ".words"),
      ("Fatoumata", ".words"),
      ("Her page in the book", ".leaf"),
      ("The book", ".leaf"),
      ("About this market", ".about"),
    ] {
      click_each(tab, [label])
      expect is_inside(tab.bounding_box(css("{scroller} h2")), tab.bounding_box(css(scroller)))
      tab.scroll_by(css(scroller), 0.0, 1000.0)
      if tab.count(css("dialog")) == 1 { tab.press("escape") }
    }
  }
}
