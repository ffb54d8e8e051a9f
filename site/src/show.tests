import shading { vec2 }

const window = vec2(1158, 762)

test "touching a woman or her stall picks her, and touching her again or the river lets go" {
  var show = Show(1, window)
  show.advance(8000, window)
  show.obey(:touch(show.camera.to_window(show.market.place_of(7))))
  expect show.focus == :woman(7)

  awning = vec2(27 + 147 * 3, 84 + 140 * 3)
  show.obey(:touch(awning))
  expect show.focus == :woman(10)
  show.obey(:touch(awning))
  expect show.focus == :nothing

  show.obey(:pick(3))
  show.obey(:touch(vec2(500, 750)))
  expect show.focus == :nothing
}

test "the pace sets how fast the market's clock runs" {
  (pace, expected) = each((Pace.paused, 20_000), (Pace.bustle, 20_300), (Pace.race, 21_000))
  var show = Show(1, window)
  show.obey(:set_pace(pace))
  show.advance(100, window)
  expect show.market.now() == expected
}
