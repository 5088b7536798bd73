import ./sketch { at, double_of }

test "points are near enough up to the distance, measured in a straight line" {
  origin = at(0, 0)
  expect Weld.of(origin, at(6, -8), 10) succeeds
  expect Weld.of(origin, at(7, -8), 10) fails :too_far_apart
  expect Weld.of(origin, double_of(origin), 0) succeeds
  expect Weld.of(origin, origin, 10) fails :same_point
}
