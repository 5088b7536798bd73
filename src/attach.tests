import ./sketch { at, double_of }

test "a point is beside an edge up to the distance, and only between its ends" {
  (from, to) = each((at(0, 0), at(80, 60)), (at(80, 60), at(0, 0)))
  for point in [at(34, 38), at(46, 22), at(40, 30), at(-2, 3)] {
    expect Attachment.of(point, from, to, true, 10) succeeds
  }

  for point in [at(34, 39), at(46, 21), at(-3, 4), at(83, 56), at(84, 63), double_of(from)] {
    expect Attachment.of(point, from, to, true, 10) fails :not_beside_edge
  }

  expect is_beside(at(40, 30), from, to, 0) and not is_beside(at(41, 31), from, to, 0)
}

test "nothing is beside an edge whose ends are in one place" {
  expect not is_beside(each(at(0, 0), at(1, 0)), at(0, 0), double_of(at(0, 0)), 10)
}

test "the distance from an edge is exact across the whole grid" {
  far = 10_000_000
  (low, high) = (at(-far, -far), at(far, far))
  expect is_beside(at(0, 14), low, high, 10) and not is_beside(at(0, 15), low, high, 10)
  expect not is_beside(at(far, -far), low, high, grid.max_distance)

  // These miss the limit by less than a millionth of a step, one on each side of it.
  (point, west) = (at(1 - far, 10), at(-far, 0))
  expect is_beside(point, west, at(far, 1), 10) and not is_beside(point, west, at(far, -1), 10)
}

test "a repeated point is refused first, and then an edge that no shape has" {
  (a, b, distant) = (at(0, 0), at(20, 0), at(10, 50))
  for (point, from, to) in [(a, a, b), (b, a, b), (distant, a, a)] {
    expect Attachment.of(point, from, to, each(true, false), 10) fails :same_point
  }

  expect Attachment.of(distant, a, b, false, 10) fails :no_such_edge
}
