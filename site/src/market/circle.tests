import ../rules/ledger { purse_count }

test "a member with an empty mat still brings a whole share" {
  var money = Money(1, List.filled(purse_count, Size(0)))
  count_out_share(3, edit money)
  expect money.balance(bowl(3)) == 250
}

test "a need in the third week brings one turn forward, and puts one back" {
  var money = Money(1, List.filled(purse_count, Size(0))), circle = Circle(), rng = random.new(1)
  money.now = 2 * 44_000 + 11_000
  circle.step(edit money, none, edit rng)
  made = circle.swap else panic("nobody swapped")
  expect made.friend == 0 and money.tontine.rota.next() == made.asker
  expect money.tontine.rota.place_of(0) == made.asker
}
