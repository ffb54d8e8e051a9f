test "no two members want the same thing" {
  expect Set.of(Woman.all.map(woman => "{ambition(woman)}")).size == 12
  expect Set.of(Woman.all.flat_map(woman => steps(woman).map(step => step.deed))).size == 36
}

test "every pot is spent at three stalls outside the circle" {
  sellers = purchase(each(Woman.all), each(0..7)).sellers
  expect Set.of(sellers).size == 3
  expect sellers.all(seller => seller.member() is none)
}
