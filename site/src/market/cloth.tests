import ./calendar { week_length }
import ./market { Market }

test "the ground is bare until a pot is spent, takes only her color, and is mostly cloth in a round" {
  set_time_limit(2m)
  var market = Market(1)
  market.advance(37_000)
  expect market.cloth.stitches.all(stitch => stitch == Stitch {})

  market.advance(30_000)
  dyed = market.cloth.stitches.filter(stitch => stitch.depth > 0)
  expect dyed.size > 1000 and dyed.all(stitch => stitch.dye == 0 and stitch.reached == 1)

  market.advance(11 * week_length)
  expect market.cloth.stitches.count(stitch => stitch.depth > 0) > width * height * 3 / 4
}

test "a stall that only held her coin for a moment has still been reached" {
  var market = Market(1)
  market.advance(37_000)
  var money = copy market.money, cloth = Cloth()
  coin = money.tontine.ledger.purses[Stall.carpenter.purse()].last() else panic("he was paid")
  money.hand_over(coin, Stall.tea.purse())
  money.hand_over(coin, Stall.bread.purse())
  cloth.soak(:tea, money)
  expect cloth.stitches[stitch_at(Stall.tea.block().stall_center())].reached == 1
}

// This keeps its own tally from the tontine. The cloth takes 44 ticks to go round the stalls.
test "within five seconds, a woman lights each stall that has held her color, and never any other" {
  set_time_limit(3m)
  var market = Market(each(1, 2, 3)), first_held = Map<(Stall, Int), Int>()
  for tick in 0..6 * week_length / 100 {
    market.advance(100)
    for stall in Stall.all {
      mix = market.money.mix_of(stall.purse())
      reached = market.cloth.stitches[stitch_at(stall.block().stall_center())].reached
      for member in 0..member_count {
        if mix[member] > 0 and not first_held.has((stall, member)) {
          first_held[(stall, member)] = tick
        }

        is_lit = (reached >> member) & 1 == 1
        if first_held.get((stall, member)) is some(since) {
          expect is_lit or tick - since <= 44
        } else {
          expect not is_lit
        }
      }
    }
  }

  expect first_held.size > 100
}
