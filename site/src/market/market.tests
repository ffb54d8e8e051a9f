import ../rules/ledger { coin_count }
import ./calendar { in_week, week_length }

test "the same things happen at any frame rate" {
  var smooth = Market(5), jerky = Market(5)
  for _ in 0..500 { smooth.advance(16) }
  jerky.advance(8000)
  expect smooth.money.swarm.specks == jerky.money.swarm.specks
  expect smooth.money.tontine.ledger.purses != Market(5).money.tontine.ledger.purses
}

test "each coin has one speck, which shows its true holder and color, and never jumps" {
  set_time_limit(2m)
  var market = Market(2)
  var places = List.filled_by(coin_count, coin => market.money.place_of(coin))
  for _ in 0..460 {
    market.advance(100)
    for purse, coins in market.money.tontine.ledger.purses {
      for coin in coins {
        (speck, place) = (market.money.swarm.specks[coin], market.money.place_of(coin))
        expect speck.holder == purse and speck.dye == market.money.tontine.dyes[coin]
        expect (place - places[coin]).length() < 14
        places[coin] = place
      }
    }
  }

  expect market.money.swarm.specks.size == 30_000
}

test "shoppers keep to the lanes, and out of the meeting place" {
  var market = Market(3)
  for _ in 0..60 {
    market.advance(700)
    for walker in market.crowd {
      at = market.money.poses[walker.purse].at
      off_lane = (at - (at / plan.block_size).map(x => x.round()) * plan.block_size).abs()
      expect min(off_lane.x, off_lane.y) < plan.lane_width / 2
      expect (at - plan.center).length() > 29
    }
  }
}

test "the first pot is filled by twelve seated women, and spent on Aminata's sewing machine" {
  var market = Market(1)
  market.advance(27_000)
  expect market.money.balance(0) == 3000
  for walk in market.circle.walks {
    expect 21 < (walk.pose(27_000).at - plan.center).length() < 22
  }

  market.advance(10_000)
  sellers: List<Stall> = [:machines, :carpenter, :weaver, :tailoring, :tea]
  expect sellers.map(stall => market.money.mix_of(stall.purse())[0]) == [950, 800, 650, 600, 0]

  market.advance(2 * week_length)
  expect market.money.mix_of(Stall.tea.purse())[0] > 0
}

test "her farthest coin is never one that's already in a share" {
  var market = Market(1)
  market.advance(week_length)
  coin = market.farthest_coin(0) else panic("she has had a pot")

  // No time passes, so the coin is still where it lay.
  market.money.hand_over(coin, Stall.mangoes.purse())
  expect market.farthest_coin(0) == coin
  market.money.hand_over(coin, bowl(each(0, 1)))
  expect market.farthest_coin(0) is some(other) and other != coin
}

test "over two rounds with swaps, each woman has a pot in each, and the pots grow more mixed" {
  set_time_limit(3m)
  var market = Market(each(1, 2))
  for week in 0..24 {
    market.advance(week * 1800)
    market.ask_for_swap(week * 7 % 12)
    market.advance(week_length - week * 1800)
  }

  takers = market.money.tontine.rota.takers
  expect takers.size == 24 and takers[..12] != takers[..12].sorted()
  for round in takers.chunks(12) {
    expect round.sorted() == [0, 1, 2, 3, 4, 5, 6, 7, 8, 9, 10, 11]
  }

  colors = market.circle.pots.map(pot => pot.mix[..12].count(coins => coins > 0))
  expect colors == List.filled_by(24, week => min(week, 12))
}

test "week 14's pot takes coins from every earlier one, but only as Aminata takes it" {
  set_time_limit(2m)
  var market = Market(7)
  market.advance(in_week(14, 31.9s))
  expect market.money.tontine.is_pot_full and market.money.tontine.tally()[..2] == [7349, 868]
  market.advance(100)
  expect market.money.tontine.tally()
    == [6591, 776, 812, 891, 994, 1066, 1381, 1389, 1692, 1871, 2082, 2218, 2459, 2778, 3000]
}

// These digests were taken before the circle kept a book.
test "a seed's luck stays as it was" {
  set_time_limit(2m)
  (seed, expected) = each((7, 27_022_361), (1, 313_629_064))
  var market = Market(seed), digest = 0
  market.advance(20_000)
  market.ask_for_swap(11)
  market.advance(14 * week_length)
  for speck in market.money.swarm.specks {
    digest = (digest * 31 + Int(speck.holder) * 13 + speck.dye + speck.leaves_at) % 1_000_000_007
  }

  expect digest == expected
}
