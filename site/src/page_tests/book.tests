// Reading the book. swaps.tests has what it says of swaps.
import test_tabs { becomes_true, css, open_tab, wait }
import ../market/calendar { in_week }
import ./screen { card, is_inside, leaf_title, names_in_first_order, signs }
import ./visitor {
  after_second_purchase, click_each, enter_each, frame, open_market, play_to, race_to,
}

with test_tabs

test "the book opens and closes even without a GPU" {
  tab = open_tab("/")
  tab.click("The book")
  expect tab.count(css(".entry")) == 12
  tab.press("escape")
  expect tab.count(css(".entry")) == 0
}

test "the book opens with twelve pots due, and keeps up with the first" {
  set_time_limit(12m)
  tab = open_market("/?seed=7")
  tab.click("The book")
  expect leaf_title(tab) == ["Round 1"] and tab.count(css(".entry .due")) == 12
  expect tab.texts(css(".entry .week")) == List.filled_by(12, k => "Week {k + 1}")
  expect tab.texts(css(".entry .who")) == names_in_first_order()
  expect tab.texts(css(".book > footer p")) == [
    "Each woman has put in 0 this round, and none has had her pot.",
    "30,000 coins are still brass.",
  ]

  wait(8s)  // Week 1's pot is full.
  expect tab.count(css(".entry .due")) == 12 and tab.count(css(".entry .taken button")) == 0
  expect tab.texts(css(".book > footer p")) == [
    "Each woman has put in 250 this round, and none has had her pot.",
    "30,000 coins are still brass.",
  ]

  wait(5s)  // She has taken it.
  expect tab.texts(css(".entry .coins, .entry p, .brass"))
    == ["3,000 coins left", "27,000 coins are still brass."]
  expect tab.name_of(css(".entry .strip")) == "Week 1's pot was all brass"

  wait(5s)  // She has spent it.
  expect tab.texts(css(".entry:first-child p")) == [
    "She buys a sewing machine, with 950 to the machine dealer, 800 to the carpenter and 650 to the weaver.",
  ]
}

test "after week 2's purchase, its pot has held one color, and all of Awa's steps are to come" {
  set_time_limit(12m)
  tab = open_market("/?seed=7", 1280, 800)
  play_to(tab, after_second_purchase)
  expect tab.has_text(css(".headline"), "Fatoumata puts up a second awning.")
  expect tab.attribute(css(".pots li:last-child button"), "data-tip") == "Week 2's pot held 1 color"

  click_each(tab, ["The book", "Awa's page"])
  expect tab.texts(css(".steps li")) == [
    "Still to come: she buys a solar panel.",
    "Still to come: she enrolls in an electrician's course.",
    "Still to come: she buys a motorbike to reach her customers' roofs.",
  ]
  expect tab.texts(css(".her-pots + h3, .her-pots ~ p, .her-swaps li"))
    == ["Her swaps", "She has had none so far."]
}

test "Aminata's page keeps up with her steps, until it and her card say that she has got there" {
  set_time_limit(48m)
  tab = open_market("/?seed=7", 390, 780)
  (after_one_step, after_two) = (in_week(2, 6.5s), in_week(15, 24.5s))
  tab.click("Aminata")
  play_to(tab, after_one_step)
  expect tab.is_visible("Next, she buys a machine for her first apprentice.")
  tab.click("10×")
  tab.click("Her page in the book")
  race_to(tab, after_two, from: after_one_step)
  expect tab.count(css(".arrival")) == 0
  expect tab.texts(css(".ambition")) == ["She means to run a tailoring school under her own name."]
  expect tab.texts(css(".steps li")) == [
    "Week 1 She buys a sewing machine.",
    "Week 14 She buys a machine for her first apprentice.",
    "Still to come: she opens her tailoring school.",
  ]

  race_to(tab, in_week(26, 0.5s), from: after_two)
  arrival = "She has got there, and keeps up all that she has built."
  expect tab.texts(css(".steps li"))[2..] == ["Week 25 She opens her tailoring school."]
  expect tab.texts(css(".her-pots .week")) == ["Week 1", "Week 14", "Week 25"]
  expect tab.texts(css(".arrival")) == [arrival] and tab.has_text(css(".focus"), arrival)
}

test "a book that's left open keeps its page and its place, and offers round 2 in week 13" {
  set_time_limit(12m)
  tab = open_market("/?seed=7", 390, 780)
  tab.click("10×")
  race_to(tab, in_week(8, 12.5s))
  tab.click("The book")
  tab.scroll_by(css(".leaf"), 0.0, 300.0)
  wait(frame)
  place = tab.bounding_box(css(".entry:nth-child(5)"))
  expect place.y < 400.0

  even = "Round 1 came out even: each woman put in 3,000 and took 3,000."
  expect becomes_true(22s, () => tab.texts(css(".foot")) == [even])
  expect tab.has_text(css("hgroup"), "Week 12") and not tab.is_visible("Page 2")
  expect becomes_true(2s, () => tab.has_text(css("hgroup"), "Week 13"))
  expect tab.texts(css(".headline")) == [even] and leaf_title(tab) == ["Round 1"]
  expect tab.bounding_box(css(".entry:nth-child(5)")) == place
  expect tab.texts(css(".entry .who")).join(", ")
    == "Aminata, Fatoumata, Djénéba, Oumou, Mariam, Kadiatou, Awa, Nana, Bintou, Assitan, Salimata, Rokia"
  expect tab.texts(css(".entry:has(.swap) .week")) == ["Week 3", "Week 8"]

  tab.click("Page 2")
  expect leaf_title(tab) == ["Round 2"] and tab.texts(css(".entry .week"))[0] == "Week 13"
  tab.click("Close the book")
  tab.click("The book")
  expect leaf_title(tab) == ["Round 2"]
}

test "what I'm reading stays still as the lines above it are written, even on a small phone" {
  set_time_limit(12m)
  tab = open_market("/?seed=7", 320, 400)
  tab.click("10×")
  tab.click("The book")
  tab.scroll_by(css(".leaf"), 0.0, 2000.0)
  start = in_week(1, 23s)
  race_to(tab, start)
  place = tab.bounding_box(css(".entry:last-child"))
  expect not tab.bounding_box(css(".entry:nth-child(3)")).overlaps(tab.bounding_box(css(".leaf")))
  race_to(tab, in_week(3, 5s), from: start)
  expect tab.count(css(".purchase")) == 2 and is_inside(place, tab.bounding_box(css(".leaf")))
  expect tab.bounding_box(css(".entry:last-child")) == place
  expect not tab.overflows_horizontally(css(".book, .leaf, .head, .coins"))
}

test "the book's keys don't move the market, and Escape closes it and lets go of nothing" {
  set_time_limit(12m)
  tab = open_market("/?seed=7", 1280, 800)
  tab.click(each("Oumou", "a coin"))
  click_each(tab, ["Pause"], waiting: 5s)
  (heading, start) = (tab.texts(css(".focus h2")), signs(tab)[0])
  tab.click("The book")
  for key in ["+", "+", "left", "escape"] { tab.press(key) }
  wait(500ms)
  expect tab.count(css(".book")) == 0 and tab.is_focused("The book")
  expect heading.size == 1 and tab.texts(css(".focus h2")) == heading
  expect signs(tab)[0].x.is_near(start.x, 0.5)
}

test "on a phone, the keyboard reads Nana's page, chooses week 12's pot and lets it go" {
  set_time_limit(12m)
  tab = open_market("/?seed=7", 390, 780)
  play_to(tab, in_week(13, 22.5s))
  enter_each(tab, ["Nana", "Her page in the book"])
  expect leaf_title(tab) == ["Nana"]
  tab.press("escape")
  wait(frame)
  expect tab.count(css(".book")) == 0 and card(tab)[0] == "Nana Mud cloth painter"

  enter_each(tab, ["The book"])
  expect leaf_title(tab) == ["Round 2"]
  enter_each(tab, ["Page 1", "Light up week 12's pot"])
  expect tab.count(css(".book")) == 0 and card(tab)[0] == "Week 12 Rokia's pot"
  expect tab.attribute("Nana", "aria-pressed") == "false"

  tab.press("escape")
  wait(frame)
  expect card(tab).is_empty()
}
