// How the page opens, and how it waits. page_tests/ has its other tests, by subject.
import test_tabs { becomes_true, css, open_tab, wait }
import ./market/calendar { in_week }
import ./page_tests/visitor { click_each, frame, open_market, race_to, touch }

with test_tabs

test "a browser with no GPU is told what's missing" {
  tab = open_tab("/")
  expect tab.is_visible("This page needs WebGPU.")
}

test "README.md's example runs as shown, however soon the pause comes" {
  set_time_limit(12m)
  tab = open_market("/?seed=7", 1280, 800)
  wait(each(0s, 10s))
  click_each(tab, ["Pause", "Nana", "Ask Aminata to swap turns"])
  expect tab.texts(css(".headline"))
    == ["Nana's savings went on her sister's roof, so Aminata swaps turns with her."]

  tab.click("1×")
  told = "Nana takes the pot, and all 3,000 coins turn white."
  expect becomes_true(12s, () => tab.texts(css(".headline")) == [told])
}

test "a seed gives the same luck, whatever else is in the address" {
  set_time_limit(12m)
  var coins = List<List<Text>>()
  for address in [
    "/?seed=7", "/?seed=7&from=mail", "/?from=mail&seed=7", "/?seed=7#top", "/?seed=8",
  ] {
    tab = open_market(address)
    tab.click("10×")
    race_to(tab, in_week(1, 30.5s))
    coins.push(touch(tab, (579.0, 381.0)))
    tab.close()
  }

  // Each is the coin in the middle of the first pot.
  expect coins.map(coin => coin == coins[0]) == [true, true, true, true, false]
}

test "with a seed that isn't a number, the page opens as usual" {
  set_time_limit(12m)
  tab = open_market("/?seed=mango", 1280, 800)
  expect tab.texts(css("hgroup p, .headline")) == [
    "Week 1 · Round 1 · Cool season",
    "The twelve carry their shares to the shade. It's Aminata's week for the pot.",
  ]
}

test "the market waits while its tab is hidden" {
  set_time_limit(12m)
  tab = open_market("/?seed=7", 1280, 800)
  tab.click("10×")
  race_to(tab, in_week(1, 25.5s))
  tab.hide()
  wait(2m)
  tab.show()
  wait(frame)

  // The new headline shows that there has been a frame.
  expect tab.texts(css("hgroup p, .headline"))
    == ["Week 1 · Round 1 · Cool season", "Each woman puts 250 coins in the calabash."]
}
