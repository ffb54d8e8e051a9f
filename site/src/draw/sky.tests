test "it's light at midweek, and dark when the pot is spent" {
  expect Sky.at(15_000, Dial.at(0)).night == 0
  expect Sky.at(37_000, Dial.at(0)).night == 1
}

test "each season brings its own weather, which clears for the meeting" {
  (dusty, wet) =
    (Sky.at(3 * week_length + 15_000, Dial.at(0)), Sky.at(7 * week_length + 15_000, Dial.at(0)))
  expect (dusty.dust, dusty.rain, wet.dust, wet.rain) == (1, 0, 0, 1)
  expect Sky.at(7 * week_length + 27_000, Dial.at(0)).rain == 0
}

test "the sky doesn't flicker as one week turns into the next" {
  start = each(1..12) * week_length
  expect Sky.at(start - 1, Dial.at(0)) == Sky.at(start, Dial.at(0))
}
