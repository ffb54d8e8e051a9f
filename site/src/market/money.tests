const tea = Stall.tea.purse()
const carpenter = Stall.carpenter.purse()

fn dealt() -> Money {
  var amounts = List.filled(purse_count, Size(0))
  for stall in Stall.all { amounts[stall.purse()] = 600 }
  Money(1, amounts)
}

fn coins_lying_at(money: Money, stall: Stall) -> Int {
  money.specks.count(
    speck => (money.place_of(speck.coin) - stall.block().mat_center()).max_abs_component() < 13.5
  )
}

test "paid coins set off from where they lay, and land on the other mat" {
  var money = dealt()
  before = List.filled_by(coin_count, coin => money.place_of(coin))
  money.pay(carpenter, tea, 70, :stream)
  for coin, place in before { expect (money.place_of(coin) - place).length() < 0.001 }

  money.now += 3000
  expect coins_lying_at(money, :carpenter) == 530
  expect coins_lying_at(money, :tea) == 670
}
