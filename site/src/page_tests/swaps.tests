// Asking for a swap and taking it back, and what the book then says.
import test_tabs { becomes_true, css, wait }
import ../market/calendar { in_week }
import ./screen { card, leaf_title, names_in_first_order, offers, shows_who_is_next }
import ./visitor { click_each, enter_each, open_market, play_to, tab_to }

with test_tabs

const back_to_aminata = "Nana has found another way, so Aminata has her turn back."

test "asking for a swap moves her to the front" {
  set_time_limit(12m)
  tab = open_market("/?seed=1")
  click_each(tab, ["Oumou", "Ask Aminata to swap turns"], waiting: 500ms)
  expect tab.texts(css(".turns b"))[..4] == ["Oumou", "Fatoumata", "Kadiatou", "Aminata"]
  expect tab.is_visible(
    "Oumou's fish have come in, and won't keep, so Aminata swaps turns with her."
  )
  expect not tab.is_visible("Ask Aminata to swap turns")
}

test "a swap that I ask for is on its round's page, and on both women's" {
  set_time_limit(12m)
  tab = open_market("/?seed=7")
  wait(12s)  // Aminata has taken week 1's pot.
  click_each(tab, ["Awa", "Ask Fatoumata to swap turns"])
  told = "Awa's savings went on her son's medicine, so Fatoumata swaps turns with her."
  tab.click("Her page in the book")
  expect leaf_title(tab) == ["Awa"] and tab.texts(css(".her-swaps li")) == ["Week 2 {told}"]
  expect tab.is_visible("Her first is still to come.")

  tab.click("Round 1")
  expect tab.texts(css(".entry:nth-child(2) :is(.who, .swap)")) == ["Awa", told]
  tab.click("Fatoumata's page")
  expect leaf_title(tab) == ["Fatoumata"] and tab.texts(css(".her-swaps li")) == ["Week 2 {told}"]
  expect tab.is_focused(css(".leaf"))
}

test "in a pause, both women's cards offer to take back their swap, until it's taken back" {
  set_time_limit(12m)
  tab = open_market("/?seed=7")
  tab.click("Pause")
  for name in names_in_first_order() {
    click_each(tab, [name])
    expect card(tab)[0].starts_with(name) and offers(tab, "Take back").is_empty()
  }

  click_each(tab, ["Ask Aminata to swap turns", "Aminata"])
  expect offers(tab, "Take back") == ["Take back the swap with Nana"]
  click_each(tab, ["Fatoumata"])
  expect offers(tab, "Take back").is_empty()
  click_each(tab, ["Nana"])
  expect offers(tab, "Take back") == ["Take back the swap with Aminata"]

  click_each(tab, ["Take back the swap with Aminata"])
  expect tab.texts(css(".headline")) == [back_to_aminata] and offers(tab, "Take back").is_empty()
  expect tab.texts(css(".turns b")) == names_in_first_order()
  expect tab.is_visible("She has put in 0 and taken 0. Her turn comes after 11 more pots.")
  click_each(tab, ["Aminata"])
  expect tab.is_visible("She has put in 0 and taken 0. The next pot is hers.")
  expect offers(tab, "Take back").is_empty()
}

test "a swap that the friend takes back is on its round's page, and on both women's" {
  set_time_limit(12m)
  tab = open_market("/?seed=7")
  click_each(tab, ["Pause", "Nana", "Ask Aminata to swap turns"])
  click_each(tab, ["Aminata", "Take back the swap with Nana"])
  expect tab.texts(css(".headline")) == [back_to_aminata]

  click_each(tab, ["Nana", "Ask Aminata to swap turns", "The book"])
  told: List<Text> = [
    "Nana's savings went on her sister's roof, so Aminata swaps turns with her.",
    back_to_aminata,
    "Nana has cotton to buy for a gallery's order, so Aminata swaps turns with her.",
  ]
  expect tab.texts(css(".entry:first-child :is(.who, .due, .swap)")) == ["Nana", "due"] + told
  for name in ["Nana", "Aminata"] {
    tab.click("{name}'s page")
    expect tab.texts(css(".her-swaps li")) == told.map(entry => "Week 1 {entry}")
    tab.click("Round 1")
  }
}

// Presses wait while the GPU is away, and the card stays as it was.
test "two swaps are taken back latest first, and two presses of one offer take back only one" {
  set_time_limit(12m)
  tab = open_market("/?seed=7")
  click_each(tab, ["Pause", "Nana", "Ask Aminata to swap turns"])
  click_each(tab, ["Aminata", "Ask Nana to swap turns", "Nana"])
  presses = each(1, 2)
  if presses == 2 { tab.lose_gpu(missing_for: 1s) }
  for _ in 0..presses { tab.click("Take back the swap with Aminata") }
  wait(4s)
  expect tab.texts(css(".headline, .turn-next b"))
    == ["Aminata has found another way, so Nana has her turn back.", "Nana"]

  click_each(tab, ["Take back the swap with Aminata"])
  expect tab.texts(css(".headline, .turn-next b")) == [back_to_aminata, "Aminata"]
  expect offers(tab, "Take back").is_empty()
  tab.click("The book")
  expect tab.count(css(".entry:first-child .swap")) == 4
}

test "the offer to take back a swap lasts while the pot is full, and goes as it's taken" {
  set_time_limit(12m)
  tab = open_market("/?seed=7")
  click_each(tab, ["Nana", "Ask Aminata to swap turns", "Aminata"])
  wait(8s)
  expect tab.is_visible("Each woman puts 250 coins in the calabash.")
  expect offers(tab, "Take back") == ["Take back the swap with Nana"]
  expect becomes_true(5s, () => tab.has_text(css(".headline"), "Nana takes the pot"))
  expect offers(tab, "Take back").is_empty()
}

test "Kadiatou's card takes back the swap that Djénéba asked for by herself" {
  set_time_limit(12m)
  tab = open_market("/?seed=7")
  click_each(tab, ["Pause", "Kadiatou"])
  after_her_swap = in_week(3, 12.5s)
  play_to(tab, after_her_swap)
  click_each(tab, ["Take back the swap with Djénéba"])
  told = "Djénéba has found another way, so Kadiatou has her turn back."
  expect tab.texts(css(".headline")) == [told]

  play_to(tab, in_week(3, 42.5s), from: after_her_swap)
  tab.click("The book")
  expect tab.texts(css(".entry:nth-child(3) :is(.who, p)")) is ["Kadiatou", swap, undone, purchase]
    and swap.starts_with("Djénéba has a naming feast")
    and undone == told
    and purchase.starts_with("She sets up three indigo vats")
  expect tab.texts(css(".entry:nth-child(6) :is(.who, .due)")) == ["Djénéba", "due"]
}

test "on a phone, the keyboard has Nana ask Aminata and take it back" {
  set_time_limit(12m)
  tab = open_market("/?seed=7", 390, 780)
  expect tab_to(tab, "Pause")
  tab.press("enter")
  enter_each(tab, ["Nana", "Ask Aminata to swap turns"])
  expect tab.count(css(".focus:focus-within")) == 1
  enter_each(tab, ["Take back the swap with Aminata"])
  expect tab.count(css(".focus:focus-within")) == 1
  expect card(tab)[0] == "Nana Mud cloth painter"
    and tab.attribute("Nana", "aria-pressed") == "true"
  expect tab.texts(css(".turn-next")) == ["Aminata next pot"] and shows_who_is_next(tab)
}
