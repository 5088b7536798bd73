import ./sketch { at, double_of, through }

fn traced(places: [(Int, Int)]) -> Outline { Outline.of(through(places)) }

test "an outline is kept counterclockwise, whichever way it was traced" {
  ell = through([(0, 0), (2, 0), (4, 0), (4, 1), (1, 1), (1, 3), (0, 3)])
  expect Outline.of(ell).corners == ell
  expect Outline.of(ell.reversed()).corners == ell
  expect twice_area(ell) == 12 and twice_area(ell.reversed()) == -12
}

test "an outline may not cross or touch itself, wherever the tracing starts" {
  crossing = through([(0, 0), (6, 0), (0, 2), (1, 3)])
  even_crossing = through([(0, 0), (2, 2), (2, 0), (0, 2)])
  corner_on_wall = through([(0, 0), (4, 0), (4, 4), (2, 0), (0, 4)])
  pinched = through([(0, 0), (4, 0), (2, 2), (4, 4), (0, 4), (2, 2)])
  spike = through([(0, 0), (6, 0), (4, 0), (4, 4)])
  flat = through([(0, 0), (1, 1), (2, 2)])
  twice_around = through([(0, 0), (4, 0), (0, 4), (0, 0), (4, 0), (0, 4)])
  doubled_corner = [at(0, 0), at(4, 0), double_of(at(4, 0)), at(0, 4)]
  rings: List<List<Point>> = [
    crossing,
    even_crossing,
    corner_on_wall,
    pinched,
    spike,
    flat,
    twice_around,
    copy doubled_corner[..],
  ]
  for ring in rings {
    for start in 0..ring.size {
      expect Outline.of(ring[start..] + ring[..start]) fails :crosses_itself
    }
  }
}

test "an outline has 3 to 1,000 corners" {
  expect traced([]) fails :too_few_corners
  expect traced([(0, 0), (1, 0)]) fails :too_few_corners
  expect twice_area(traced([(0, 0), (1, 0), (0, 1)]).corners) == 1
  expect Outline.of(List.filled_by(1000, i => at(i, i * i))).corners.size == 1000
  expect Outline.of(List.filled_by(1001, i => at(i, i * i))) fails :too_many_corners
}

test "an outline can cover the whole grid" {
  far = 10_000_000
  whole = traced([(-far, -far), (far, -far), (far, far), (-far, far)])
  expect twice_area(whole.corners) == 800_000_000_000_000
}

test "a list that circles the grid too often to measure is refused" {
  far = 10_000_000
  lap = through([(-far, -far), (far, -far), (far, far), (-far, far)])
  expect Outline.of(List.filled_by(50_000, i => lap[i % 4])) fails :too_many_corners
}
