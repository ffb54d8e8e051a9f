test "a walk waits, turns its corner and stops at its end" {
  walk = Walk([vec2(0, 0), vec2(30, 0), vec2(30, 10)], 1000, 10)
  expect walk.ends_at == 5000
  expect walk.pose(0) == Pose { at: vec2(0, 0), facing: vec2(1, 0) }
  expect walk.pose(4500) == Pose { at: vec2(30, 5), facing: vec2(0, 1) }
  expect walk.pose(9000).at == vec2(30, 10)
}
