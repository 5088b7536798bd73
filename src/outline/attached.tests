import ../sketch { at, double_of, through }

fn attaching(point: Point, from: Point, to: Point) -> Attachment {
  Attachment.of(point, from, to, true, 10)
}

test "any wall can be bent, even the last, and the corners keep their order" {
  square = through([(0, 0), (20, 0), (20, 20), (0, 20)])
  start = each(0..4)
  ring = square[start..] + square[..start]
  (from, to) = each((at(20, 0), at(20, 20)), (at(20, 20), at(20, 0)))
  (point, twice) = each((at(23, 5), 860), (at(20, 5), 800), (at(17, 5), 740))
  bent = Outline.of(ring).attached(attaching(point, from, to)).corners
  expect bent.filter(corner => corner != point) == ring and bent[0] == ring[0]
  expect bent.find(point) == (ring.find(at(20, 0)) else panic("it's a corner")) + 1
  expect twice_area(bent) == twice
}

test "an attachment may not make an outline touch itself, or turn it over" {
  kiosk = traced([(0, 0), (20, 0), (10, 4)])
  (from, to) = (at(0, 0), at(20, 0))
  for point in [at(4, 6), at(5, 2), at(10, 4), double_of(at(10, 4))] {
    expect kiosk.attached(attaching(point, from, to)) fails :crosses_itself
  }

  expect kiosk.attached(attaching(at(10, 5), from, to)) fails :turns_over
  expect twice_area(kiosk.attached(attaching(at(10, 3), from, to)).corners) == 20
}

test "a full outline refuses an attachment for its size, even one that would cross it" {
  ring = List.filled_by(999, i => at(2 * i, 0)) + [at(0, 5)]
  expect Outline.of(ring[1..]).attached(attaching(at(3, 0), at(2, 0), at(4, 0))).corners.size
    == 1000
  expect Outline.of(ring)
    .attached(attaching(each(at(3, 0), at(3, 9)), at(2, 0), at(4, 0))) fails :too_many_corners
}
