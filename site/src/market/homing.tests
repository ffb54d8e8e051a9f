import ./calendar { week_length }
import ./market { Market }

fn comes_home(edit market: Market, coin: Coin, weeks: Int) -> Bool {
  market.follow(coin)
  for _ in 0..weeks * week_length / 100 {
    if is_home(coin, market.money) { return true }
    market.advance(100)
  }

  false
}

test "each woman's farthest coin comes home to her within three weeks, and keeps her color" {
  set_time_limit(3m)
  var market = Market(each(1, 2, 7))
  market.advance(12 * week_length)
  for member in 0..member_count {
    coin = market.farthest_coin(member) else panic("she has had a pot")
    expect not is_home(coin, market.money)
    expect comes_home(edit market, coin, 3)

    // A coin that had been through the pot would be at home too, but with someone else.
    tontine = market.money.tontine
    expect tontine.dyes[coin] == member
    expect [1 + member, 13 + member].any(hers => tontine.ledger.purses[hers].has(coin))
  }
}

test "a brass coin finds a home by way of the pot" {
  var market = Market(1)
  coin = each(0, 9000, 17_000, 29_999)
  expect comes_home(edit market, coin, 2)
  expect market.money.trails[coin].stops.map(stop => stop.holder) == [0]
}
