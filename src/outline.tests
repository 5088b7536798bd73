import ./sketch { at, double_of, through }

fn traced(places: [(Int, Int)]) -> Outline { Outline.of(through(places)) }

// ## Tracing

test "an outline is kept counterclockwise, whichever way it was traced" {
  ell = through([(0, 0), (2, 0), (4, 0), (4, 1), (1, 1), (1, 3), (0, 3)])
  expect Outline.of(ell).corners == ell
  expect Outline.of(ell.reversed()).corners == ell
  expect twice_area(ell) == 12 and twice_area(ell.reversed()) == -12
}

test "an outline may not cross or touch itself, wherever the tracing starts" {
  crossing = through([(0, 0), (6, 0), (0, 2), (1, 3)])
  even_crossing = through([(0, 0), (2, 2), (2, 0), (0, 2)])
  corner_on_wall = through([(0, 0), (4, 0), (4, 4), (2, 0), (0, 4)])
  pinched = through([(0, 0), (4, 0), (2, 2), (4, 4), (0, 4), (2, 2)])
  spike = through([(0, 0), (6, 0), (4, 0), (4, 4)])
  flat = through([(0, 0), (1, 1), (2, 2)])
  twice_around = through([(0, 0), (4, 0), (0, 4), (0, 0), (4, 0), (0, 4)])
  doubled_corner = [at(0, 0), at(4, 0), double_of(at(4, 0)), at(0, 4)]
  rings: List<List<Point>> = [
    crossing,
    even_crossing,
    corner_on_wall,
    pinched,
    spike,
    flat,
    twice_around,
    copy doubled_corner[..],
  ]
  for ring in rings {
    for start in 0..ring.size {
      expect Outline.of(ring[start..] + ring[..start]) fails :crosses_itself
    }
  }
}

test "an outline has 3 to 1,000 corners" {
  expect traced([]) fails :too_few_corners
  expect traced([(0, 0), (1, 0)]) fails :too_few_corners
  expect twice_area(traced([(0, 0), (1, 0), (0, 1)]).corners) == 1
  expect Outline.of(List.filled_by(1000, i => at(i, i * i))).corners.size == 1000
  expect Outline.of(List.filled_by(1001, i => at(i, i * i))) fails :too_many_corners
}

test "an outline can cover the whole grid" {
  far = 10_000_000
  whole = traced([(-far, -far), (far, -far), (far, far), (-far, far)])
  expect twice_area(whole.corners) == 800_000_000_000_000
}

test "a list that circles the grid too often to measure is refused" {
  far = 10_000_000
  lap = through([(-far, -far), (far, -far), (far, far), (-far, far)])
  expect Outline.of(List.filled_by(50_000, i => lap[i % 4])) fails :too_many_corners
}

// ## Welding

fn weld_of(keep: Point, remove: Point) -> Weld { Weld.of(keep, remove, 100) }

test "welding the ends of a wall removes it, even if it's the one that closes the outline" {
  ring = through([(0, 0), (9, 0), (9, 8), (8, 9), (0, 9)])
  start = each(0..5)
  welded = Outline.of(ring[start..] + ring[..start]).welded(weld_of(at(9, 8), at(8, 9)))
  expect welded.corners.size == 4 and twice_area(welded.corners) == 153
}

test "a weld may not pinch, cross, flatten or collapse an outline" {
  notched = traced([(0, 0), (8, 0), (8, 8), (4, 1), (0, 8)])
  expect notched.welded(weld_of(at(0, 0), at(8, 8))) fails :crosses_itself
  expect notched.welded(weld_of(at(4, -1), at(4, 1))) fails :crosses_itself
  expect notched.welded(weld_of(at(4, 0), at(4, 1))) fails :crosses_itself

  triangle = traced([(0, 0), (8, 0), (4, 1)])
  expect triangle.welded(weld_of(at(4, 0), at(4, 1))) fails :crosses_itself
  expect triangle.welded(weld_of(at(0, 0), at(4, 1))) fails :too_few_corners
}

test "a weld may not turn an outline over, wherever and whichever way it was traced" {
  shed = through([(0, 0), (10, 2), (20, 0), (4, 6)])
  start = each(0..4)
  ring = shed[start..] + shed[..start]
  shape = Outline.of(if each(true, false) { ring } else { ring.reversed() })
  expect shape.welded(weld_of(each(at(0, 0), at(4, -6)), at(4, 6))) fails :turns_over
  expect twice_area(shape.welded(weld_of(at(4, 6), at(0, 0))).corners) == 28
}

test "an outline that a weld would cross is refused for that, even if most of it turns over" {
  square = traced([(0, 0), (4, 0), (4, 4), (0, 4)])
  expect twice_area(through([(0, 0), (4, 0), (-9, 1), (0, 4)])) < 0
  expect square.welded(weld_of(at(-9, 1), at(4, 4))) fails :crosses_itself
}

// ## Attaching

fn attaching(point: Point, from: Point, to: Point) -> Attachment {
  Attachment.of(point, from, to, true, 10)
}

test "any wall can be bent, even the last, and the corners keep their order" {
  square = through([(0, 0), (20, 0), (20, 20), (0, 20)])
  start = each(0..4)
  ring = square[start..] + square[..start]
  (from, to) = each((at(20, 0), at(20, 20)), (at(20, 20), at(20, 0)))
  (point, twice) = each((at(23, 5), 860), (at(20, 5), 800), (at(17, 5), 740))
  bent = Outline.of(ring).attached(attaching(point, from, to)).corners
  expect bent.filter(corner => corner != point) == ring and bent[0] == ring[0]
  expect bent.find(point) == (ring.find(at(20, 0)) else panic("it's a corner")) + 1
  expect twice_area(bent) == twice
}

test "an attachment may not make an outline touch itself, or turn it over" {
  kiosk = traced([(0, 0), (20, 0), (10, 4)])
  (from, to) = (at(0, 0), at(20, 0))
  for point in [at(4, 6), at(5, 2), at(10, 4), double_of(at(10, 4))] {
    expect kiosk.attached(attaching(point, from, to)) fails :crosses_itself
  }

  expect kiosk.attached(attaching(at(10, 5), from, to)) fails :turns_over
  expect twice_area(kiosk.attached(attaching(at(10, 3), from, to)).corners) == 20
}

test "a full outline refuses an attachment for its size, even one that would cross it" {
  ring = List.filled_by(999, i => at(2 * i, 0)) + [at(0, 5)]
  expect Outline.of(ring[1..]).attached(attaching(at(3, 0), at(2, 0), at(4, 0))).corners.size
    == 1000
  expect Outline.of(ring)
    .attached(attaching(each(at(3, 0), at(3, 9)), at(2, 0), at(4, 0))) fails :too_many_corners
}

// ## Moving

fn moved_to(point: Point, x: Int, y: Int) -> Point { Point { id: point.id, x, y } }

test "a moved corner keeps its id and its position in the list, wherever the tracing starts" {
  kiosk = through([(0, 0), (20, 0), (10, 4)])
  start = each(0..3)
  ring = kiosk[start..] + kiosk[..start]
  (y, twice) = each((1, 20), (4, 80), (10_000_000, 200_000_000))
  corners = Outline.of(ring).moved(moved_to(at(10, 4), 10, y)).corners
  expect corners.map(corner => corner.id) == ring.map(corner => corner.id)
  expect twice_area(corners) == twice
}

test "a move may not make an outline cross or touch itself, or turn it over" {
  square = traced([(0, 0), (20, 0), (20, 20), (0, 20)])
  for (x, y) in [(-5, 10), (0, 10), (10, 0), (0, 0), (20, 0), (-90, 1)] {
    expect square.moved(moved_to(at(20, 20), x, y)) fails :crosses_itself
  }

  kiosk = traced([(0, 0), (20, 0), (10, 4)])
  expect kiosk.moved(moved_to(at(10, 4), each(10, 30), 0)) fails :crosses_itself
  expect kiosk.moved(moved_to(at(10, 4), 10, -1)) fails :turns_over
}
