import ./market/calendar { in_week, seconds_in_week, week_length }
import ./portrait { Portrait }

test "the headlines tell the first week as it happens" {
  var market = Market(1)
  market.advance(20_000)
  expect headline(market)
    == "The twelve carry their shares to the shade. It's Aminata's week for the pot."
  market.ask_for_swap(1)
  expect headline(market)
    == "Fatoumata's mangoes have ripened early, so Aminata swaps turns with her."
  market.advance(7000)
  expect headline(market) == "Each woman puts 250 coins in the calabash."
  market.advance(5000)
  expect headline(market) == "Fatoumata takes the pot, and all 3,000 coins turn yellow."
  market.advance(5000)
  expect headline(market)
    == "Fatoumata puts up a second awning. Her coins go to the canvas maker, the blacksmith and the net mender."

  turns = Bulletin.of(market).turns.map(turn => (turn.member, turn.standing))
  expect turns[..3] == [(1, :served), (0, :next), (2, :waiting)]
}

test "the seasons come round every ten weeks, and the rounds every twelve" {
  set_time_limit(2m)
  var market = Market(7), datelines = List<Text>()
  for week in 3..=14 {
    market.advance(in_week(week) - market.now())
    datelines.push(Bulletin.of(market).dateline)
  }

  expect datelines == [
    "Week 3 · Round 1 · Cool season",
    "Week 4 · Round 1 · Harmattan",
    "Week 5 · Round 1 · Harmattan",
    "Week 6 · Round 1 · Hot season",
    "Week 7 · Round 1 · Hot season",
    "Week 8 · Round 1 · The rains",
    "Week 9 · Round 1 · The rains",
    "Week 10 · Round 1 · The rains",
    "Week 11 · Round 1 · Cool season",
    "Week 12 · Round 1 · Cool season",
    "Week 13 · Round 2 · Cool season",
    "Week 14 · Round 2 · Harmattan",
  ]
}

test "the thirteenth week begins a new round, and only the latest twelve pots are listed" {
  set_time_limit(2m)
  var market = Market(1)
  market.advance(in_week(13) - 1)
  expect dateline(market) == "Week 12 · Round 1 · Cool season"
  market.advance(28_000)
  bulletin = Bulletin.of(market)
  expect bulletin.dateline == "Week 13 · Round 2 · Cool season"
  expect bulletin.turns.all(turn => turn.standing != :served)
  expect bulletin.pots.map(pot => pot.week) == List.filled_by(12, k => k + 2)
}

test "as Rokia takes the twelfth pot it's still round 1, and all twelve have had theirs" {
  set_time_limit(2m)
  var market = Market(7)
  market.advance(in_week(12, 32s))
  bulletin = Bulletin.of(market)
  expect bulletin.headline == "Rokia takes the pot, and all 3,000 coins turn lime."
  expect bulletin.dateline == "Week 12 · Round 1 · Cool season"
  expect bulletin.turns.all(turn => turn.standing.label == "has had her pot")

  // Nobody is waiting, so nobody can swap until the new round begins.
  asker = bulletin.turns[5].member
  expect Portrait.of(asker, market).offers.friend_to_ask is none
  market.ask_for_swap(asker)
  expect Bulletin.of(market) == bulletin

  market.advance(12_000)
  market.ask_for_swap(asker)
  expect Bulletin.of(market).turns[0] == Turn { member: asker, standing: :next }
}

// This keeps its own tally, as a viewer could, from the headlines that say who takes the pot.
test "the dateline, the turns, the headlines and the cards agree at each second of two rounds" {
  set_time_limit(3m)
  var market = Market(7), pots_had = List.filled(12, 0), previous = ""
  for second in 1..=24 * seconds_in_week {
    market.advance(1000)
    bulletin = Bulletin.of(market)
    for member in 0..12 {
      if bulletin.headline != previous
          and bulletin.headline.starts_with("{name_of(member)} takes the pot") {
        pots_had[member] += 1
      }
    }

    round = second / (12 * seconds_in_week) + 1
    expect bulletin.dateline.contains("· Round {round} ·")
    for turn in bulletin.turns {
      expect pots_had[turn.member] == (if turn.standing == :served { round } else { round - 1 })
    }

    turn = bulletin.turns[second % 12]
    expect (Portrait.of(turn.member, market).offers.friend_to_ask is not none)
      == (turn.standing == :waiting)
    previous = bulletin.headline
    if second % 17 == 0 { market.ask_for_swap(turn.member) }
  }

  expect pots_had == List.filled(12, 2)
}

test "Nana's swap with Aminata lasts to the end of the twelfth week, and no longer" {
  set_time_limit(2m)
  var market = Market(7)
  market.advance(20_000)
  market.ask_for_swap(11)
  market.advance(12_000)
  expect Portrait.of(11, market).turn
    == "She has put in 250 and taken 3,000. Her turn comes after 22 more pots."
  expect Portrait.of(0, market).turn
    == "She has put in 250 and taken 0. Her turn comes after 10 more pots."

  market.advance(11 * week_length - 1)
  order = Bulletin.of(market).turns.map(turn => turn.member)
  expect order[0] == 11
  for pause in [1, 11_999] {
    market.advance(pause)
    expect Bulletin.of(market).turns == order.map(member => Turn { member, standing: :served })
    expect Portrait.of(0, market).turn
      == "She has put in 3,000 and taken 3,000. The next pot is hers."
    expect Portrait.of(11, market).turn.ends_with("Her turn comes after 11 more pots.")
    expect order.all(member => Portrait.of(member, market).offers.friend_to_ask is none)
  }

  market.advance(1)
  expect dateline(market) == "Week 13 · Round 2 · Cool season"
  expect Bulletin.of(market).turns.map(turn => name_of(turn.member)).join(", ")
    == "Aminata, Fatoumata, Kadiatou, Oumou, Mariam, Djénéba, Awa, Rokia, Bintou, Assitan, Salimata, Nana"
}

test "a woman gives her three needs in turn, and each swap is kept in its headline's words" {
  member = each(1..12)
  var market = Market(7), headlines = List<Text>()
  for _ in 0..4 {
    for asker in [member, 0] {
      market.ask_for_swap(asker)
      headlines.push(headline(market))
    }
  }

  // She has had her pot by now, so this one is refused.
  market.advance(32_000)
  market.ask_for_swap(0)
  expect market.swaps.entries.map(swap_told) == headlines
  expect Set.of(headlines[..6]).size == 6 and headlines[6..] == headlines[..2]
  for k, told in headlines {
    expect told.starts_with(name_of(if k % 2 == 0 { member } else { 0 }))
  }
}

test "a round that came out even is the headline as the next begins, until there's other news" {
  set_time_limit(2m)
  var market = Market(7), spells = List<(Int, Text, Text)>(), previous = ""
  for second in 1..=25 * seconds_in_week {
    market.advance(1000)
    told = headline(market)
    if told != previous and previous.contains("even:") { spells.push((second, previous, told)) }
    if told != previous and told.contains("even:") {
      expect second == (spells.size + 1) * 12 * seconds_in_week
    }

    previous = told
  }

  expect spells == [
    (
      12 * seconds_in_week + 11,
      "Round 1 came out even: each woman put in 3,000 and took 3,000.",
      "Fatoumata's mangoes have ripened early, so Aminata swaps turns with her.",
    ),
    (
      24 * seconds_in_week + 16,
      "Round 2 came out even: each woman put in 3,000 and took 3,000.",
      "The twelve carry their shares to the shade. It's Aminata's week for the pot.",
    ),
  ]
}
