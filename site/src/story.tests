test "the headlines tell the first week as it happens" {
  var market = Market(1)
  market.advance(20_000)
  expect headline(market)
    == "The twelve carry their shares to the shade. It's Aminata's week for the pot."
  market.ask_for_swap(1)
  expect headline(market)
    == "Fatoumata's mangoes have ripened early, so Aminata swaps turns with her."
  market.advance(7000)
  expect headline(market) == "Each woman puts 250 coins in the calabash."
  market.advance(5000)
  expect headline(market) == "Fatoumata takes the pot, and all 3,000 coins turn yellow."
  market.advance(5000)
  expect headline(market)
    == "Fatoumata puts up a second awning. Her coins go to the canvas maker, the blacksmith and the net mender."

  turns = Bulletin.of(market).turns.map(turn => (turn.member, turn.standing))
  expect turns[..3] == [(1, :served), (0, :next), (2, :waiting)]
}

test "the thirteenth week begins a new round, and only the latest twelve pots are listed" {
  set_time_limit(2m)
  var market = Market(1)
  market.advance(12 * 44_000 - 1)
  expect dateline(market) == "Week 12 · Round 1 · Cool season"
  market.advance(28_000)
  bulletin = Bulletin.of(market)
  expect bulletin.dateline == "Week 13 · Round 2 · Cool season"
  expect bulletin.turns.all(turn => turn.standing != :served)
  expect bulletin.pots.map(pot => pot.week) == List.filled_by(12, k => k + 2)
}
