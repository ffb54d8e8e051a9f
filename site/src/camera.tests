import ./helpers { window }

test "a pinch keeps the same place under the fingers" {
  var camera = Camera(window)
  held = camera.to_market(vec2(400, 300))
  camera.drag(vec2(400, 300), vec2(450, 320), 3)
  expect camera.scale() == 9
  expect (camera.to_window(held) - vec2(450, 320)).length() < 0.01
}

test "no gestures lose the market" (drags: List<(i16, i16, u8)>) {
  var camera = Camera(window)
  for (x, y, growth) in drags {
    camera.drag(window / 2, vec2(F32(x), F32(y)), F32(growth) / 50)
    expect (camera.center - plan.center).abs().max_abs_component() < 193
    expect 2.99 < camera.scale() < 32.01
  }

  camera.zoom_by(0)
  camera.glide(10, none)
  expect (camera.center - plan.center).length() < 0.01
}

test "a window with no size still has a scale" {
  expect Camera(vec2(0, 0)).to_market(vec2(0, 0)).is_finite()
}

test "a window that grows doesn't end up closer than the limit" {
  var camera = Camera(window / 4)
  camera.zoom_by(1000)
  camera.resize(window)
  camera.glide(10, none)
  expect camera.scale() < 32.01
}
