import ./calendar { week_length }
import ./market { Market }

test "the ground is bare until a pot is spent, takes only her color, and is mostly cloth in a round" {
  set_time_limit(2m)
  var market = Market(1)
  market.advance(37_000)
  expect market.cloth.stitches.all(stitch => stitch == Stitch {})

  market.advance(30_000)
  dyed = market.cloth.stitches.filter(stitch => stitch.depth > 0)
  expect dyed.size > 1000 and dyed.all(stitch => stitch.dye == 0 and stitch.reached == 1)

  market.advance(11 * week_length)
  expect market.cloth.stitches.count(stitch => stitch.depth > 0) > width * height * 3 / 4
}

test "a stall that only held her coin for a moment has still been reached" {
  var market = Market(1)
  market.advance(37_000)
  var money = copy market.money, cloth = Cloth()
  coin = money.tontine.ledger.purses[Stall.carpenter.purse()].last() else panic("he was paid")
  money.hand_over(coin, Stall.tea.purse())
  money.hand_over(coin, Stall.bread.purse())
  cloth.soak(:tea, money)
  expect cloth.stitches[stitch_at(Stall.tea.block().stall_center())].reached == 1
}
