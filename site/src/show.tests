import shading { vec2 }

const window = vec2(1158, 762)

test "touching a woman or her stall picks her, and touching her again or the river lets go" {
  var show = Show(1, window)
  show.advance(8000, window)
  show.obey(:touch(show.camera.to_window(show.market.place_of(7))))
  expect show.focus == :woman(7)

  awning = vec2(27 + 147 * 3, 84 + 140 * 3)
  show.obey(:touch(awning))
  expect show.focus == :woman(10)
  show.obey(:touch(awning))
  expect show.focus == :nothing

  show.obey(:pick(3))
  show.obey(:touch(vec2(500, 750)))
  expect show.focus == :nothing
}

test "the pace sets how fast the market's clock runs" {
  (pace, expected) = each((Pace.paused, 20_000), (Pace.bustle, 20_300), (Pace.race, 21_000))
  var show = Show(1, window)
  show.obey(:set_pace(pace))
  show.advance(100, window)
  expect show.market.now() == expected
}

test "touching a coin has the camera follow it, and letting go draws back" {
  var show = Show(1, window)
  show.obey(:set_pace(:paused))
  show.obey(:touch(vec2(27 + 108.5 * 3, 84 + 49.5 * 3)))
  :coin(coin) = show.focus else panic("no coin was picked")
  expect show.market.money.holder_of(coin) == Stall.tailoring.purse()

  show.advance(5000, window)
  expect (show.camera.to_window(show.market.money.place_of(coin)) - window / 2).length() < 1
  expect 7.9 < show.camera.scale() < 8.1

  show.obey(:let_go)
  show.advance(5000, window)
  expect show.market.followed is none and show.camera.scale() < 3.01
}

test "a coin in the light round a woman who's still waiting can be followed" {
  var show = Show(1, window)
  show.obey(:pick(3))
  show.obey(:touch(show.camera.to_window(Stall.dried_fish.block().mat_center())))
  expect show.focus is :coin(coin) and show.market.money.holder_of(coin) == Stall.dried_fish.purse()
}
