import ./sketch { at, through }

test "a track may loop, but not stay on one point" {
  expect Track.of(through([(0, 0), (1, 0), (1, 1), (0, 0)])).points.size == 4
  expect Track.of(through([(0, 0), (1, 0), (1, 0)])) fails :repeats_a_point
}

test "a track has 2 to 1,000 points" {
  expect Track.of([at(0, 0)]) fails :too_few_points
  expect Track.of(List.filled_by(each(2, 1000), i => at(i, 0))) succeeds
  expect Track.of(List.filled_by(1001, i => at(i, 0))) fails :too_many_points
}

test "a weld moves every visit to a point, and drops a step that it closes" {
  weld = Weld.of(at(0, 0), at(1, 0), 1)
  welded = Track.of(through([(1, 0), (5, 5), (0, 0), (1, 0), (9, 0)])).welded(weld)
  expect welded.points == through([(0, 0), (5, 5), (0, 0), (9, 0)])
  expect Track.of(through([(1, 0), (0, 0), (1, 0)])).welded(weld) fails :too_few_points
}
