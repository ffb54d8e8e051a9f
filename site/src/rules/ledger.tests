test "a payment moves the coins that are on top" {
  var ledger = Ledger.new(3)
  ledger.pay(3, 7, 3)
  ledger.pay(7, 8, 1)
  expect ledger.purses[7] == [29_997, 29_998]
  expect ledger.purses[8] == [29_999]
  expect ledger.balance(3) == 29_997
}

test "a coin that's stirred to the top is spent first" {
  var ledger = Ledger.new(0)
  ledger.stir(0, 5, 29_999)
  ledger.pay(0, 1, 1)
  expect ledger.purses[1] == [5]
}
