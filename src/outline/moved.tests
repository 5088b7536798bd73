import ../sketch { at, through }

fn moved_to(point: Point, x: Int, y: Int) -> Point { Point { id: point.id, x, y } }

test "a moved corner keeps its id and its position in the list, wherever the tracing starts" {
  kiosk = through([(0, 0), (20, 0), (10, 4)])
  start = each(0..3)
  ring = kiosk[start..] + kiosk[..start]
  (y, twice) = each((1, 20), (4, 80), (10_000_000, 200_000_000))
  corners = Outline.of(ring).moved(moved_to(at(10, 4), 10, y)).corners
  expect corners.map(corner => corner.id) == ring.map(corner => corner.id)
  expect twice_area(corners) == twice
}

test "a move may not make an outline cross or touch itself, or turn it over" {
  square = traced([(0, 0), (20, 0), (20, 20), (0, 20)])
  for (x, y) in [(-5, 10), (0, 10), (10, 0), (0, 0), (20, 0), (-90, 1)] {
    expect square.moved(moved_to(at(20, 20), x, y)) fails :crosses_itself
  }

  kiosk = traced([(0, 0), (20, 0), (10, 4)])
  expect kiosk.moved(moved_to(at(10, 4), each(10, 30), 0)) fails :crosses_itself
  expect kiosk.moved(moved_to(at(10, 4), 10, -1)) fails :turns_over
}
