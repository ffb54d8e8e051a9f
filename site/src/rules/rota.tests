test "friends who are both waiting change places" {
  var rota = Rota()
  rota.advance()
  expect rota.swap(7, 1)
  expect rota.order == [0, 7, 2, 3, 4, 5, 6, 1, 8, 9, 10, 11]
  expect (rota.pots_before(7), rota.pots_before(1), rota.pots_before(0)) == (0, 6, 11)
}

test "a member who has had her pot can't swap for another" {
  var rota = Rota()
  rota.advance()
  expect not rota.swap(0, 1)
  expect not rota.swap(5, 0)
  expect not rota.swap(5, 5)
}

test "each round pays everyone once, whoever asks to swap" (asks: List<(Member, Member)>) {
  var rota = Rota()
  for week in 0..36 {
    if asks.get(week) is some((asker, friend)) { _ = rota.swap(asker, friend) }
    rota.advance()
  }

  for round in rota.takers.chunks(12) {
    expect round.sorted() == [0, 1, 2, 3, 4, 5, 6, 7, 8, 9, 10, 11]
  }
}

test "every round begins in the first order, and keeps its own" (asks: List<(Member, Member)>) {
  var rota = Rota()
  for week in 0..36 {
    if week % 12 == 0 { expect rota.order == [0, 1, 2, 3, 4, 5, 6, 7, 8, 9, 10, 11] }
    if asks.get(week) is some((asker, friend)) { _ = rota.swap(asker, friend) }
    order = copy rota.order
    rota.advance()
    expect rota.order_in(week / 12 + 1) == order
  }
}

test "once the swaps stop, her turn comes when she was told" (askers: List<Member>, her: Member) {
  var rota = Rota()
  for asker in askers {
    _ = rota.swap(asker, rota.next())
    rota.advance()
  }

  wait = rota.pots_before(her)
  for _ in 0..wait {
    expect rota.next() != her
    rota.advance()
  }

  expect rota.next() == her
}
