// A card can be read and pressed in any window, and covers no sign at 1280 by 800.
import test_tabs { BoundingBox, BrowserTab, becomes_true, css, wait }
import ../market/calendar { in_week }
import ./screen {
  are_in_sight, card, is_inside, leaf_title, names_in_first_order, offers, signs, stall_and_sign,
  window_of,
}
import ./visitor {
  after_second_purchase, click_at, click_each, enter_each, frame, open_market, opening_time,
  play_to, small_windows, tab_to,
}

with test_tabs

// The friends have just made their own swap. Everyone has had a pot by now, so the cards are tall.
const early_in_round_two = in_week(13, 12.5s)

// With seed 7, this gives Mariam's card four buttons.
fn pick_mariam_after_two_swaps(tab: BrowserTab) {
  play_to(tab, early_in_round_two)
  expect tab.has_text(css(".headline"), "Fatoumata's mangoes have ripened early, so Aminata swaps")
  click_each(tab, ["Mariam", "Ask Fatoumata to swap turns", "Nana", "Ask Mariam to swap turns"])
  click_each(tab, ["Mariam"])
}

fn all_but_the_card(tab: BrowserTab) -> List<BoundingBox> {
  tab.bounding_boxes(css("hgroup, .tools, .book-button, .zoom button, .headline, .turns"))
}

fn is_card_uncovered(tab: BrowserTab) -> Bool {
  box = tab.bounding_box(css(".focus"))
  is_inside(box, window_of(tab)) and not all_but_the_card(tab).any(other => other.overlaps(box))
}

fn press_on_card(tab: BrowserTab, label: Str, is_finger: Bool) {
  expect is_card_uncovered(tab)
  if is_finger { tab.tap(label) } else { enter_each(tab, [label]) }
  wait(500ms)
}

fn expect_card_can_be_read(tab: BrowserTab) {
  (window, box) = (window_of(tab), tab.bounding_box(css(".focus")))
  expect is_card_uncovered(tab) and not tab.overflows_horizontally(css("html, .focus, .focus *"))
  controls = tab.bounding_boxes(css(".tools, .book-button, .zoom button, .turns"))
  others = all_but_the_card(tab)
  for control in controls {
    expect is_inside(control, window) and others.count(other => other.overlaps(control)) == 1
  }

  // It has room for the headline, or it has the headline's room.
  headline = tab.bounding_box(css(".headline"))
  spare = tab.bounding_box("The book").y - box.y - box.height
  expect is_inside(headline, window) or (spare < 10.0 and not headline.overlaps(window))

  tab.scroll_by(css(".words"), 0.0, -1000.0)
  wait(frame)
  parts = tab.bounding_boxes(css(".words :is(h2, p, button)"))
  is_whole = parts.all(part => is_inside(part, box))
  expect is_inside(parts[0], box) and (is_whole or tab.is_visible(css(".focus .more-below")))
  if is_whole { return }

  tab.scroll_by(css(".words"), 0.0, 1000.0)
  wait(frame)
  expect is_inside(tab.bounding_boxes(css(".words :is(p, button)"))[parts.size - 2], box)
  expect not tab.is_visible(css(".focus .more-below")) and tab.is_visible(css(".focus .more-above"))
}

// In week 14, most cards have both buttons, and the longest name is on one of them.
test "no card covers a woman's sign in the opening view at 1280 by 800" {
  set_time_limit(12m)
  tab = open_market("/?seed=1", 1280, 800)
  opening = signs(tab)
  times = [opening_time, in_week(1, 23s), in_week(14, 11s)]
  for k in 1..times.size {
    play_to(tab, times[k], from: times[k - 1])
    for name in names_in_first_order() {
      click_each(tab, [name], waiting: 750ms)
      expect signs(tab) == opening and are_in_sight(tab, opening)
    }
  }

  expect tab.is_visible("Ask Fatoumata to swap turns")
  click_each(tab, ["Follow her farthest coin home"])
  expect are_in_sight(tab, opening)
}

// From round 2, the friend's card has four buttons. Here the longest name is on two of them.
test "no card that offers to take back a swap covers a woman's sign at 1280 by 800" {
  set_time_limit(12m)
  tab = open_market("/?seed=1", 1280, 800)
  opening = signs(tab)
  play_to(tab, early_in_round_two)
  for friend in names_in_first_order().filter(name => name != "Fatoumata") {
    for name in [friend, "Fatoumata"] {
      click_each(tab, [name])
      for label in offers(tab, "Ask") { click_each(tab, [label]) }
      expect signs(tab) == opening and are_in_sight(tab, opening)
    }

    click_each(tab, [friend], waiting: 3s)
    expect offers(tab, "Take back") == ["Take back the swap with Fatoumata"]
    expect tab.count(css(".actions button")) == 4
    expect signs(tab) == opening and are_in_sight(tab, opening)
    click_each(tab, [friend])
  }
}

test "a card's four buttons are whole and uncovered on a small phone, or one that's on its side" {
  set_time_limit(12m)
  tab = open_market("/?seed=1", 390, 780)
  play_to(tab, early_in_round_two)
  click_each(tab, ["Mariam", "Ask Bintou to swap turns", "Fatoumata", "Ask Mariam to swap turns"])
  tab.click("Mariam")
  for (width, height) in [(390, 780), (320, 600), (780, 390)] {
    tab.resize(width, height)
    wait(3s)
    buttons = tab.bounding_boxes(css(".actions button"))
    covers = tab.bounding_boxes(css(".book-button, .headline"))
    expect buttons.size == 4 and not buttons.any(box => covers.any(cover => cover.overlaps(box)))
    expect not tab.overflows_horizontally(css("html, .focus, .focus *"))
    expect are_in_sight(tab, stall_and_sign(tab, 4))
  }
}

test "on a phone that's on its side, all of Fatoumata's button opens her page" {
  set_time_limit(12m)
  tab = open_market("/?seed=7", 780, 390)
  play_to(tab, after_second_purchase)
  expect tab.has_text(css(".headline"), "Fatoumata puts up a second awning.")
  click_each(tab, ["Fatoumata"])
  for (width, height) in [(780, 390), (844, 340), (667, 331), (800, 300)] {
    tab.resize(width, height)
    wait(500ms)
    expect is_card_uncovered(tab)
    for part in [0.1, 0.5, 0.9] {
      tab.focus("Her page in the book")
      button = tab.bounding_box("Her page in the book")
      click_at(tab, "Her page in the book", (button.width * part, button.height * part))
      expect leaf_title(tab) == ["Fatoumata"]
      tab.press("escape")
    }

    tab.click("The book")
    expect leaf_title(tab) == ["Round 1"] and card(tab)[0] == "Fatoumata Mango seller"
    tab.press("escape")
  }
}

test "in the smallest windows, a finger or the keyboard can press each of Mariam's four buttons" {
  set_time_limit(12m)
  tab = open_market("/?seed=7", 667, 300, has_touch_screen: true)
  pick_mariam_after_two_swaps(tab)
  for (width, height) in [(667, 300), (320, 568)] {
    tab.resize(width, height)
    for is_finger in [true, false] {
      wait(500ms)
      expect tab.count(css(".actions button")) == 4
      press_on_card(tab, "Her page in the book", is_finger)
      expect leaf_title(tab) == ["Mariam"]
      tab.press("escape")

      press_on_card(tab, "Follow her farthest coin home", is_finger)
      expect card(tab)[0].contains("From Mariam's pot")
      click_each(tab, ["Mariam"])
      press_on_card(tab, "Take back the swap with Nana", is_finger)
      expect tab.texts(css(".turn-next b")) == ["Mariam"]

      click_each(tab, ["Nana", "Ask Mariam to swap turns", "Mariam"])
      press_on_card(tab, "Ask Nana to swap turns", is_finger)
      expect tab.texts(css(".turn-next b")) == ["Mariam"]
      click_each(tab, ["Nana", "Ask Mariam to swap turns", "Mariam"])
    }
  }
}

test "in any window within the limits, nothing covers any card, and all of it can be read" {
  set_time_limit(12m)
  tab = open_market("/?seed=7", 780, 390, has_touch_screen: each(true, false))
  pick_mariam_after_two_swaps(tab)
  for seed, label in ["", "Follow her farthest coin home", "Week 12's pot held 11 colors", "Awa"] {
    if label != "" { click_each(tab, [label]) }
    expect card(tab).size >= 3
    for (width, height) in small_windows(seed) {
      tab.resize(width, height)
      wait(frame)
      expect_card_can_be_read(tab)
    }
  }

  tab.resize(667, 300)
  click_each(tab, ["Let go"])
  expect is_inside(tab.bounding_box(css(".headline")), window_of(tab))
}

test "the arrows scroll a card that has the focus and too little room, and not the market" {
  set_time_limit(12m)
  tab = open_market("/?seed=7", 800, 300, has_touch_screen: true)
  play_to(tab, after_second_purchase)
  click_each(tab, ["Fatoumata"], waiting: 3s)
  start = signs(tab)[1]
  expect tab.is_visible(css(".more-below")) and tab_to(tab, css(".words"))
  tab.press("down")
  expect becomes_true(5s, () => tab.is_visible(css(".more-above")))
  expect signs(tab)[1].y.is_near(start.y, 0.5)
}

test "whatever can scroll opens at its title, in any window within the limits, however it was left" {
  set_time_limit(12m)
  tab = open_market("/?seed=7", 780, 390, has_touch_screen: true)
  play_to(tab, after_second_purchase)
  for (width, height) in small_windows(5)[..5] {
    tab.resize(width, height)
    for (label, scroller) in [
      ("Aminata", ".words"),
      ("Fatoumata", ".words"),
      ("Her page in the book", ".leaf"),
      ("The book", ".leaf"),
      ("About this market", ".about"),
    ] {
      click_each(tab, [label])
      expect is_inside(tab.bounding_box(css("{scroller} h2")), tab.bounding_box(css(scroller)))
      tab.scroll_by(css(scroller), 0.0, 1000.0)
      if tab.count(css("dialog")) == 1 { tab.press("escape") }
    }
  }
}
