// Areas, by the shoelace formula. They're kept doubled, since on the grid that's always a whole
// number.
part proofs/area

import ./grid { Point }
import ./lines { rotated }

// Twice the signed area of the triangle from the origin to a and b.
pub spec fn wedge(a: Point, b: Point) -> Int { a.x * b.y - b.x * a.y }

// The sum of the wedges along a line that isn't closed.
pub spec fn swept(line: [Point]) -> Int {
  if line.size < 2 { return 0 }
  swept(line[..line.size - 1]) + wedge(line[line.size - 2], line[line.size - 1])
}

// It's positive if the ring runs counterclockwise, and negative if it runs clockwise.
pub spec fn twice_enclosed(ring: [Point]) -> Int {
  if ring.is_empty() { 0 } else { swept(ring) + wedge(ring[ring.size - 1], ring[0]) }
}

pub fn twice_area(ring: [Point]) -> Int {
  claim result == twice_enclosed(ring)

  var previous = ring.last() else return 0
  var total = 0
  for at, corner in ring {
    invariant total
      == if at == 0 { 0 } else { swept(ring[..at]) + wedge(ring[ring.size - 1], ring[0]) }

    total += previous.x * corner.y - corner.x * previous.y
    previous = corner
  }

  total
}

// The same ring, listed from another corner.
pub fn starting_at(ring: [Point], start: Size) -> List<Point> {
  require start < ring.size
  claim result == rotated(ring, start)
  claim twice_enclosed(result) == twice_enclosed(ring)
  claim every corner: Point { result.has(corner) == ring.has(corner) }

  prove twice_enclosed(ring[start..] + ring[..start]) == twice_enclosed(ring) by {
    // Both orders have the same two pieces, and the same two steps between them.
    if start > 0 {
      swept_of_two(ring[start..], ring[..start])
      swept_of_two(ring[..start], ring[start..])
    }
  }

  ring[start..] + ring[..start]
}
