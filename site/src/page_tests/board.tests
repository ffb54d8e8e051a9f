// The row of turns, and the strips of the latest pots.
import test_tabs { becomes_true, css, wait }
import ../market/calendar { in_week }
import ./screen { card, is_inside, names_in_first_order, shows_who_is_next }
import ./visitor { after_second_purchase, click_each, frame, open_market, play_to, race_to, tab_to }

with test_tabs

test "a phone shows that Nana is next in week 8, and Aminata in week 13" {
  set_time_limit(12m)
  tab = open_market("/?seed=7", 390, 780)
  tab.click("10×")
  race_to(tab, in_week(8, 12.5s))
  expect tab.is_visible("Nana's savings went on her sister's roof, so Rokia swaps turns with her.")
  expect tab.texts(css(".turn-next")) == ["Nana next pot"] and shows_who_is_next(tab)

  expect becomes_true(22s, () => tab.has_text(css("hgroup"), "Week 13"))
  expect tab.texts(css(".turn-next")) == ["Aminata next pot"] and shows_who_is_next(tab)
  expect tab.texts(css(".turns b")) == names_in_first_order()
}

// Nana's swap gives Aminata the last pot of one round, and then the first of the next.
test "the row shows each woman as she becomes next, and otherwise stays where it's scrolled" {
  set_time_limit(12m)
  tab = open_market("/?seed=1", each(390, 700), 780)
  click_each(tab, ["Nana"])
  tab.click("Ask Aminata to swap turns")
  tab.click("10×")

  var next = tab.texts(css(".turn-next b")), shown = 0
  while not tab.has_text(css("hgroup"), "Week 14") {
    start = tab.bounding_box(css(".turns li:first-child")).x
    wait(frame)
    was_next = replace(edit next, tab.texts(css(".turn-next b")))
    if next == was_next or next.is_empty() {
      expect tab.bounding_box(css(".turns li:first-child")).x == start
      continue
    }

    expect shows_who_is_next(tab)
    shown += 1
    (way, end) = if shown % 3 == 1 { (2000.0, "last") } else { (-2000.0, "first") }
    tab.scroll_by(css(".turns"), way, 0.0)
    expect is_inside(
      tab.bounding_box(css(".turns li:{end}-child")),
      tab.bounding_box(css(".turns")),
    )
  }

  expect shown > 13
}

test "the keyboard can bring up a pot's caption" {
  set_time_limit(12m)
  tab = open_market("/?seed=1")
  wait(8s)  // Week 1's pot is full.
  expect tab_to(tab, css(".pots button"))
  wait(500ms)
  expect tab.texts(css("[role=tooltip]")) == ["Week 1's pot was all brass"]
}

test "a strip chooses its pot once that's taken, its card keeps up, and a second press lets go" {
  set_time_limit(12m)
  tab = open_market("/?seed=7", 1100, 700)
  (strip, first) = (css(".pots li:first-child"), "Week 1's pot was all brass")
  wait(8s)  // Week 1's pot is full.
  expect tab.attribute(first, "aria-disabled") == "true"
  click_each(tab, [strip])
  expect card(tab).is_empty()

  wait(4s)  // She has taken it.
  click_each(tab, [first])
  expect tab.attribute(first, "aria-pressed") == "true" and tab.count(css(".signs span")) == 12
  expect card(tab) == [
    "Week 1 Aminata's pot",
    "She has yet to spend it.",
    "It still has all 3,000 of its coins, and later pots have taken none.",
  ]

  play_to(tab, after_second_purchase, from: in_week(1, 33s))
  expect tab.count(css(".signs span")) == 15
    and card(tab)[1..] == [
      "She buys a sewing machine.",
      "She pays 950 to the machine dealer, 800 to the carpenter and 650 to the weaver.",
      "It still has 2,785 coins of its 3,000, and later pots have taken 215.",
    ]

  click_each(tab, [first])
  expect card(tab).is_empty() and tab.count(css(".signs span")) == 12
}
