const banker = 20

fn with_bowls_of(amount: Size) -> Tontine {
  var tontine = Tontine(banker)
  for member in 0..member_count { tontine.trade(banker, bowl(member), amount) }
  tontine
}

test "nobody pays while one member is a coin short" {
  var tontine = with_bowls_of(250)
  tontine.trade(bowl(11), banker, 1)
  expect not tontine.fill_pot()
  expect tontine.ledger.balance(bowl(0)) == 250
  tontine.trade(banker, bowl(11), 1)
  expect tontine.fill_pot()
}

test "a full pot can't be filled again" {
  var tontine = with_bowls_of(600)
  expect tontine.fill_pot()
  expect not tontine.fill_pot()
  expect tontine.ledger.balance(pot) == 3000
}

test "the pot goes to the friend who swapped for it, and turns her color" {
  var tontine = with_bowls_of(260)
  expect tontine.swap_turns(4, 0)
  expect tontine.fill_pot()
  tontine.award_pot()
  expect tontine.ledger.balance(bowl(4)) == 3010
  expect tontine.dyes.count(dye => dye == 4) == 3000
  expect tontine.dyes.count(dye => dye == brass) == 27_000
}

test "a coin changes pots when the new one is taken, even by the same woman" {
  var tontine = with_bowls_of(250)
  expect tontine.tally() == [30_000]

  // Each pot is dealt out again as the next one's shares, but for one coin that its taker keeps.
  for week in 1..=13 {
    before = tontine.tally()
    expect tontine.fill_pot() and tontine.tally() == before
    taker = tontine.rota.next()
    tontine.award_pot()
    tontine.trade(bowl(taker), 100, 1)
    tontine.trade(bowl(taker), banker, 2999)
    for member in 0..member_count { tontine.trade(banker, bowl(member), 250) }
    expect tontine.tally()[week] == 3000
  }

  expect tontine.tally() == [26_988, 1, 1, 1, 1, 1, 1, 1, 1, 1, 1, 1, 1, 3000]
  expect tontine.dyes.count(dye => dye == 0) == 3001
}
