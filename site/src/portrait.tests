test "a woman who's waiting has a plan, and may swap with whoever is next" {
  var market = Market(1)
  market.advance(37_000)
  expect Portrait.of(2, market) == Portrait {
    member: 2,
    turn: "She has put in 250 and taken 0. Her turn comes after 1 more pot.",
    reach: "When her pot comes, she sets up three indigo vats.",
    has_coins: false,
    can_swap_with: 1,
  }

  expect Portrait.of(1, market).can_swap_with is none
}

test "a pot starts at four stalls, and turns up weeks later in her friends' hands" {
  var market = Market(1)
  market.advance(37_000)
  expect Portrait.of(0, market) == Portrait {
    member: 0,
    turn: "She has put in 250 and taken 3,000. Her turn comes after 11 more pots.",
    reach: "Her color is on 3,000 coins, at 4 of the 44 stalls. Her friends hold 0.",
    has_coins: true,
    can_swap_with: none,
  }

  market.advance(3 * 44_000)
  expect not Portrait.of(0, market).reach.ends_with("Her friends hold 0.")
}
