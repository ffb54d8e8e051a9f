const tea = Stall.tea.purse()
const carpenter = Stall.carpenter.purse()

fn dealt() -> Money {
  var amounts = List.filled(purse_count, Size(0))
  for stall in Stall.all { amounts[stall.purse()] = 600 }
  Money(1, amounts)
}

fn coins_lying_at(money: Money, stall: Stall) -> Int {
  money.swarm.specks.count(
    speck => (money.place_of(speck.coin) - stall.block().mat_center()).max_abs_component() < 13.5
  )
}

test "paid coins set off from where they lay, and land on the other mat" {
  var money = dealt()
  before = List.filled_by(coin_count, coin => money.place_of(coin))
  money.pay(carpenter, tea, 70, :stream)
  for coin, place in before { expect (money.place_of(coin) - place).length() < 0.001 }

  money.now += 3000
  expect coins_lying_at(money, :carpenter) == 530
  expect coins_lying_at(money, :tea) == 670
}

test "a coin that moves while the clock stands still is reported, and only once" {
  var money = dealt()
  sent = money.swarm.edition
  coin = money.tontine.ledger.purses[carpenter][0]
  money.hand_over(coin, 100)
  changed = money.swarm.changed_since(sent)
  expect changed.has(money.swarm.specks[coin])
  expect changed.all(speck => speck.holder == 100 or speck.holder == carpenter)
  expect money.swarm.changed_since(money.swarm.edition).is_empty()
}
