import shading { vec2 }
import ./helpers { tap }
import ./market/calendar { week_length }
import ./market/market { Market }
import ./show { Show }

test "a coin's tale goes from the pot to the carpenter and the tea seller, and home" {
  var market = Market(1)
  market.advance(37_000)
  var money = copy market.money
  coin = money.tontine.ledger.purses[Stall.carpenter.purse()].last() else panic("he was paid")
  money.hand_over(coin, Stall.tea.purse())
  away = Tale.of(coin, money)
  expect (away.origin, away.progress)
    == ("From Aminata's pot in week 1", "It's on its way home to Aminata.")
  expect away.hands == "the pot → Aminata → the carpenter → the tea seller"

  money.hand_over(coin, 100)
  money.hand_over(coin, Stall.tailoring.purse())
  home = Tale.of(coin, money)
  expect home.progress == "It's home with Aminata, after 5 hops."
  expect home.hands == "… → Aminata → the carpenter → the tea seller → a porter → Aminata's stall"
}

test "a coin that's touched when it's already in a share isn't said to be home, or going there" {
  var market = Market(1)
  market.advance(37_000)
  var money = copy market.money
  coin = money.tontine.ledger.purses[Stall.carpenter.purse()].last() else panic("he was paid")
  money.hand_over(coin, bowl(11))
  expect Tale.of(coin, money).progress == "It's in Nana's share, so it's going back to the pot."
  money.hand_over(coin, bowl(0))
  expect Tale.of(coin, money).progress == "It's in Aminata's share, so it's going back to the pot."
}

test "a coin that has never moved is brass, and has had one holder" {
  expect Tale.of(0, Market(1).money) == Tale {
    dye: brass,
    title: "Coin 1",
    origin: "Plain brass",
    progress: "It has no home yet, so it's making for the pot.",
    hands: "the rice seller",
  }
}

// Reads the card at each tick.
fn goes_on_saying(words: Str, coin: Coin, milliseconds: Size, edit market: Market) -> Bool {
  for _ in 0..milliseconds / 100 {
    market.advance(100)
    if not progress(coin, market.money).starts_with(words) { return false }
  }

  true
}

test "Fatoumata's farthest coin stays home for twelve weeks, and leaves once it's let go" {
  set_time_limit(3m)
  var market = Market(7)
  market.advance(12 * week_length)
  coin = market.farthest_coin(1) else panic("she has had a pot")
  market.follow(coin)
  expect not goes_on_saying("It's on its way home", coin, 3 * week_length, edit market)

  for _ in 0..12 {
    paid = copy market.money.tontine.paid_in[1]
    expect goes_on_saying("It's home with Fatoumata", coin, week_length, edit market)
    expect market.money.tontine.paid_in[1] == paid + 250
  }

  market.follow(none)
  expect not goes_on_saying("It's home", coin, 12 * week_length, edit market)
}

test "a brass coin that's followed into the pot stays with its taker, who pays her sellers in full" {
  set_time_limit(2m)
  var market = Market(7)
  market.advance(20_000)
  coin = copy market.money.tontine.ledger.purses[bowl(each(0, 4, 11))][each(0, 249)]
  market.follow(coin)
  market.advance(11_900)
  expect goes_on_saying("It's home with Aminata", coin, 5100, edit market)
  sellers: List<Stall> = [:machines, :carpenter, :weaver]
  expect sellers.map(stall => market.money.mix_of(stall.purse())[0]) == [950, 800, 650]
  expect goes_on_saying("It's home with Aminata", coin, week_length, edit market)
}

test "a coin that's touched in Aminata's own share goes through the pot, and stays with Fatoumata" {
  set_time_limit(2m)
  window = vec2(1280, 800)
  var show = Show(7, window)
  show.obey(:zoom_by(4))
  show.advance(48_000, window)
  tontine = copy show.market.money.tontine
  coin = tontine.ledger.purses[bowl(0)].last_where(held => tontine.dyes[held] == 0)
    else panic("she kept some of her pot")
  tap(edit show, show.camera.to_window(show.market.money.place_of(coin)))
  expect show.focus == :coin(coin)

  var market = copy show.market
  warning = "It's in Aminata's share, so it's going back to the pot."
  expect goes_on_saying(warning, coin, 2900, edit market)
  expect goes_on_saying("It's in the pot", coin, 5000, edit market)
  expect goes_on_saying("It's home with Fatoumata", coin, 2 * week_length, edit market)
}
