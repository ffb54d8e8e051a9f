import ./market/market { Market }

test "a coin's tale goes from the pot to the carpenter and the tea seller, and home" {
  var market = Market(1)
  market.advance(37_000)
  var money = copy market.money
  coin = money.tontine.ledger.purses[Stall.carpenter.purse()].last() else panic("he was paid")
  money.hand_over(coin, Stall.tea.purse())
  away = Tale.of(coin, money)
  expect (away.origin, away.progress) == ("From Aminata's pot", "It's on its way home to Aminata.")
  expect away.hands == "the pot → Aminata → the carpenter → the tea seller"

  money.hand_over(coin, 100)
  money.hand_over(coin, Stall.tailoring.purse())
  home = Tale.of(coin, money)
  expect home.progress == "It's home with Aminata, after 5 hops."
  expect home.hands == "… → Aminata → the carpenter → the tea seller → a porter → Aminata's stall"
}

test "a coin that's touched when it's already in a share isn't said to be home, or going there" {
  var market = Market(1)
  market.advance(37_000)
  var money = copy market.money
  coin = money.tontine.ledger.purses[Stall.carpenter.purse()].last() else panic("he was paid")
  money.hand_over(coin, bowl(11))
  expect Tale.of(coin, money).progress == "It's in Nana's share, so it's going back to the pot."
  money.hand_over(coin, bowl(0))
  expect Tale.of(coin, money).progress == "It's in Aminata's share, so it's going back to the pot."
}

test "a coin that has never moved is brass, and has had one holder" {
  expect Tale.of(0, Market(1).money) == Tale {
    dye: brass,
    title: "Coin 1",
    origin: "Plain brass",
    progress: "It has no home yet, so it's making for the pot.",
    hands: "the rice seller",
  }
}
