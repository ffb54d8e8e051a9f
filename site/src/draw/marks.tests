test "a braid runs from one friend to the other, until the pot is taken" {
  var market = Market(1)
  expect braid(market, Dial.at(0)).is_empty()
  market.ask_for_swap(6)
  pieces = braid(market, Dial.at(0))
  expect (pieces[0].from - Stall.tailoring.block().seat()).length() < 1.5
  expect (pieces[pieces.size - 1].to - Stall.phones.block().seat()).length() < 1.5
  market.advance(32_000)
  expect braid(market, Dial.at(0)).is_empty()
}

test "a braid goes when its swap is taken back, and leaves that of the swap before" {
  var market = Market(1)
  market.ask_for_swap(11)
  first = braid(market, Dial.at(0))
  market.ask_for_swap(6)
  expect braid(market, Dial.at(0)) != first
  market.take_back_swap(market.swaps.entries[1].swap())
  expect braid(market, Dial.at(0)) == first
  market.take_back_swap(market.swaps.entries[0].swap())
  expect braid(market, Dial.at(0)).is_empty()
}
