import ./market/calendar { in_week, seconds_in_week, week_length }

test "a woman who's waiting has a plan, and may swap with whoever is next" {
  var market = Market(1)
  market.advance(37_000)
  expect Portrait.of(2, market) == Portrait {
    member: 2,
    turn: "She has put in 250 and taken 0. Her turn comes after 1 more pot.",
    plan: "When her pot comes, she sets up three indigo vats.",
    reach: none,
    has_coins: false,
    offers: Offers { friend_to_ask: 1, swap_to_take_back: none },
  }

  expect Portrait.of(1, market).offers.friend_to_ask is none
}

test "a pot starts at four stalls, and turns up weeks later in her friends' hands" {
  var market = Market(1)
  market.advance(37_000)
  expect Portrait.of(0, market) == Portrait {
    member: 0,
    turn: "She has put in 250 and taken 3,000. Her turn comes after 11 more pots.",
    plan: "Next, she buys a machine for her first apprentice.",
    reach: "Her color is on 3,000 coins, at 4 of the 44 stalls. Her friends hold 0.",
    has_coins: true,
    offers: Offers { friend_to_ask: none, swap_to_take_back: none },
  }

  market.advance(3 * week_length)
  expect Portrait.of(0, market).reach is some(told) and not told.ends_with("Her friends hold 0.")
}

test "Aminata's card names her next purchase until she pays for it, and then that she has got there" {
  set_time_limit(2m)
  var market = Market(7), changes = List<(Int, Int, Text)>()
  for second in 1..=37 * seconds_in_week {
    market.advance(1000)
    told = Portrait.of(0, market).plan
    if changes.last()?.2 != told {
      changes.push((second / seconds_in_week + 1, second % seconds_in_week, told))
    }

    if second == in_week(14, 32s) / 1000 {
      expect Portrait.of(0, market).reach is some(words) and words.contains("is on 3,776 coins")
    }
  }

  expect changes == [
    (1, 1, "When her pot comes, she buys a sewing machine."),
    (1, 32, "Next, she buys a sewing machine."),
    (1, 37, "Next, she buys a machine for her first apprentice."),
    (14, 37, "Next, she opens her tailoring school."),
    (25, 37, "She has got there, and keeps up all that she has built."),
  ]
}
