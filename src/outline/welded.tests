import ../sketch { at, through }

fn weld_of(keep: Point, remove: Point) -> Weld { Weld.of(keep, remove, 100) }

test "welding the ends of a wall removes it, even if it's the one that closes the outline" {
  ring = through([(0, 0), (9, 0), (9, 8), (8, 9), (0, 9)])
  start = each(0..5)
  welded = Outline.of(ring[start..] + ring[..start]).welded(weld_of(at(9, 8), at(8, 9)))
  expect welded.corners.size == 4 and twice_area(welded.corners) == 153
}

test "a weld may not pinch, cross, flatten or collapse an outline" {
  notched = traced([(0, 0), (8, 0), (8, 8), (4, 1), (0, 8)])
  expect notched.welded(weld_of(at(0, 0), at(8, 8))) fails :crosses_itself
  expect notched.welded(weld_of(at(4, -1), at(4, 1))) fails :crosses_itself
  expect notched.welded(weld_of(at(4, 0), at(4, 1))) fails :crosses_itself

  triangle = traced([(0, 0), (8, 0), (4, 1)])
  expect triangle.welded(weld_of(at(4, 0), at(4, 1))) fails :crosses_itself
  expect triangle.welded(weld_of(at(0, 0), at(4, 1))) fails :too_few_corners
}

test "a weld may not turn an outline over, wherever and whichever way it was traced" {
  shed = through([(0, 0), (10, 2), (20, 0), (4, 6)])
  start = each(0..4)
  ring = shed[start..] + shed[..start]
  shape = Outline.of(if each(true, false) { ring } else { ring.reversed() })
  expect shape.welded(weld_of(each(at(0, 0), at(4, -6)), at(4, 6))) fails :turns_over
  expect twice_area(shape.welded(weld_of(at(4, 6), at(0, 0))).corners) == 28
}

test "an outline that a weld would cross is refused for that, even if most of it turns over" {
  square = traced([(0, 0), (4, 0), (4, 4), (0, 4)])
  expect twice_area(through([(0, 0), (4, 0), (-9, 1), (0, 4)])) < 0
  expect square.welded(weld_of(at(-9, 1), at(4, 4))) fails :crosses_itself
}
