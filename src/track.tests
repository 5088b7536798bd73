import ./sketch { at, through }

test "a track may loop, but not stay on one point" {
  expect Track.of(through([(0, 0), (1, 0), (1, 1), (0, 0)])).points.size == 4
  expect Track.of(through([(0, 0), (1, 0), (1, 0)])) fails :repeats_a_point
}

test "a track has 2 to 1,000 points" {
  expect Track.of([at(0, 0)]) fails :too_few_points
  expect Track.of(List.filled_by(each(2, 1000), i => at(i, 0))) succeeds
  expect Track.of(List.filled_by(1001, i => at(i, 0))) fails :too_many_points
}

test "a weld replaces every visit to a point, and drops a step that it closes" {
  weld = Weld.of(at(0, 0), at(1, 0), 1)
  welded = Track.of(through([(1, 0), (5, 5), (0, 0), (1, 0), (9, 0)])).welded(weld)
  expect welded.points == through([(0, 0), (5, 5), (0, 0), (9, 0)])
  expect Track.of(through([(1, 0), (0, 0), (1, 0)])).welded(weld) fails :too_few_points
}

test "a track gets an attached point each time that it takes the step, in either direction" {
  attachment = Attachment.of(at(2, 1), at(0, 0), at(4, 0), true, 1)
  attached =
    Track.of(through([(2, 1), (0, 0), (4, 0), (0, 0), (9, 9), (4, 0)])).attached(attachment)
  expect attached.points
    == through([(2, 1), (0, 0), (2, 1), (4, 0), (2, 1), (0, 0), (9, 9), (4, 0)])
}

test "attached points count toward a track's 1,000" {
  attachment = Attachment.of(at(2, 1), at(0, 0), at(4, 0), true, 1)
  pacing = List.filled_by(501, i => at(i % 2 * 4, 0))
  expect Track.of(pacing[..500] + [at(9, 9)]).attached(attachment).points.size == 1000
  expect Track.of(pacing).attached(attachment) fails :too_many_points
}
