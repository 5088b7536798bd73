// Areas, by the shoelace formula. They're kept doubled, since on the grid that's always a whole
// number.
import ./grid { Point }
import ./lines { rotated }

// Twice the signed area of the triangle from the origin to a and b.
pub spec fn wedge(a: Point, b: Point) -> Int { a.x * b.y - b.x * a.y }

// The sum of the wedges along a line that isn't closed.
pub spec fn swept(line: [Point]) -> Int {
  if line.size < 2 { return 0 }
  swept(line[..line.size - 1]) + wedge(line[line.size - 2], line[line.size - 1])
}

// It's positive if the ring runs counterclockwise, and negative if it runs clockwise.
pub spec fn twice_enclosed(ring: [Point]) -> Int {
  if ring.is_empty() { 0 } else { swept(ring) + wedge(ring[ring.size - 1], ring[0]) }
}

pub fn twice_area(ring: [Point]) -> Int {
  claim result == twice_enclosed(ring)

  var previous = ring.last() else return 0
  var total = 0
  for at, corner in ring {
    invariant total
      == if at == 0 { 0 } else { swept(ring[..at]) + wedge(ring[ring.size - 1], ring[0]) }

    total += previous.x * corner.y - corner.x * previous.y
    previous = corner
  }

  total
}

// Putting two lines end to end adds one step, between them.
pub proof fn swept_of_two(first: [Point], second: [Point]) {
  require first.size > 0, second.size > 0
  claim swept(first + second)
    == swept(first) + wedge(first[first.size - 1], second[0]) + swept(second)

  if second.size > 1 { swept_of_two(first, second[..second.size - 1]) }
}

pub proof fn reversing_negates_area(ring: [Point]) {
  claim twice_enclosed(ring.reversed()) == -twice_enclosed(ring)

  reversing_negates_swept(ring)
}

proof fn reversing_negates_swept(line: [Point]) {
  claim swept(line.reversed()) == -swept(line)

  if line.size >= 2 {
    rest = line[..line.size - 1]
    reversing_negates_swept(rest)
    swept_of_two([line[line.size - 1]], rest.reversed())
  }
}

// The same ring, listed from another corner.
pub fn starting_at(ring: [Point], start: Size) -> List<Point> {
  require start < ring.size
  claim result == rotated(ring, start)
  claim twice_enclosed(result) == twice_enclosed(ring)
  claim every corner: Point { result.has(corner) == ring.has(corner) }

  prove twice_enclosed(ring[start..] + ring[..start]) == twice_enclosed(ring) by {
    // Both orders have the same two pieces, and the same two steps between them.
    if start > 0 {
      swept_of_two(ring[start..], ring[..start])
      swept_of_two(ring[..start], ring[start..])
    }
  }

  ring[start..] + ring[..start]
}

// The two parts walk the cut in opposite directions, so its wedges cancel.
pub proof fn cut_keeps_area(ring: [Point], end: Int) {
  require 0 < end < ring.size
  claim twice_enclosed(ring[..end + 1]) + twice_enclosed(ring[end..] + [ring[0]])
    == twice_enclosed(ring)
}

// Two rings leave one corner along the same `shared` walls, the first forward and the second
// backward. The ring that goes around both has their total area, since those walls' wedges cancel.
pub proof fn splice_keeps_area(first: [Point], second: [Point], shared: Int) {
  require 0 <= shared < first.size, shared < second.size, first[0] == second[0]
  require every i in 1..=shared { first[i] == second[second.size - i] }
  claim twice_enclosed(first[shared..] + second[..second.size - shared])
    == twice_enclosed(first) + twice_enclosed(second)

  if shared > 0 {
    splice_keeps_area(first, second, shared - 1)
    swept_of_two(first[shared - 1..], second[..second.size - shared + 1])
    swept_of_two([first[shared - 1]], first[shared..])
  }
}
