import ../rules/ledger { coin_count }
import ./plan

test "the same things happen at any frame rate" {
  var smooth = Market(5), jerky = Market(5)
  for _ in 0..500 { smooth.advance(16) }
  jerky.advance(8000)
  expect smooth.money.specks == jerky.money.specks
  expect smooth.money.tontine.ledger.purses != Market(5).money.tontine.ledger.purses
}

test "each coin has one speck, which shows its true holder and color, and never jumps" {
  set_time_limit(2m)
  var market = Market(2)
  var places = List.filled_by(coin_count, coin => market.money.place_of(coin))
  for _ in 0..250 {
    market.advance(100)
    for purse, coins in market.money.tontine.ledger.purses {
      for coin in coins {
        (speck, place) = (market.money.specks[coin], market.money.place_of(coin))
        expect speck.holder == purse and speck.dye == market.money.tontine.dyes[coin]
        expect (place - places[coin]).length() < 14
        places[coin] = place
      }
    }
  }

  expect market.money.specks.size == 30_000
}

test "shoppers keep to the lanes, and out of the meeting place" {
  var market = Market(3)
  for _ in 0..60 {
    market.advance(700)
    for walker in market.crowd {
      at = market.money.poses[walker.purse].at
      off_lane = (at - (at / plan.block_size).map(x => x.round()) * plan.block_size).abs()
      expect min(off_lane.x, off_lane.y) < plan.lane_width / 2
      expect (at - plan.center).length() > 29
    }
  }
}
