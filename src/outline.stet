// A building's outline. Only this module can make one, so every outline obeys the claims below.
import ./area { twice_area, twice_enclosed }
import ./grid { Point }
import ./segments { Spots, meet_at }
import ./weld { Weld, has_step }

pub const max_corners = 1000

// Wall i runs from corner i to the next one, and the last wall returns to the first corner.
pub type Outline { pub readonly corners: List<Point> }
  claim 3 <= @corners.size <= max_corners
  claim never_crosses(@corners)
  claim twice_enclosed(@corners) > 0  // It runs counterclockwise.

pub type Flaw = too_few_corners | too_many_corners | crosses_itself

// No two walls have any spot in common, except the corner where one ends and the next begins.
pub spec fn never_crosses(ring: [Point]) -> Bool {
  every j in 0..ring.size {
    every i in 0..j { walls_keep_clear(ring, i, j) }
  }
}

spec fn walls_keep_clear(ring: [Point], i: Int, j: Int) -> Bool {
  require 0 <= i < j < ring.size

  is_last = j == ring.size - 1
  every at: Spots {
    if meet_at(ring[i], ring[i + 1], ring[j], ring[if is_last { 0 } else { j + 1 }], at) {
      (j == i + 1 and at.is_joint()) or (i == 0 and is_last and at.swapped().is_joint())
    }
  }
}

// Whether a wall runs from a to b.
pub spec fn has_wall(ring: [Point], a: Point, b: Point) -> Bool {
  has_step(ring, a, b) or (ring.last() == a and ring.first() == b)
}

// The corners may be traced in either direction.
pub fn Outline.of(corners: [Point]) -> Outline {
  claim if succeeds {
    result.corners == corners or result.corners == corners.reversed()
  }

  // This comes first, since the area of a long enough list could overflow.
  if corners.size > max_corners { fail Flaw.too_many_corners }
  Outline.counterclockwise(if twice_area(corners) < 0 { corners.reversed() } else { copy corners })
}

// If the weld's two points are the ends of one wall, that wall goes.
pub fn Outline.welded(self, weld: Weld) -> Outline {
  claim if succeeds { not result.corners.has(weld.remove) }
  claim if succeeds {
    every corner in @corners { result.corners.has(weld.moved(corner)) }
  }

  claim if succeeds {
    every corner in result.corners { corner == weld.keep or @corners.has(corner) }
  }

  claim every a: Point, b: Point {
    if succeeds and has_wall(@corners, a, b) and weld.moved(a) != weld.moved(b) {
      has_wall(result.corners, weld.moved(a), weld.moved(b))
        or has_wall(result.corners, weld.moved(b), weld.moved(a))
    }
  }

  var ring = weld.applied_to(@corners)
  if ring.size > 1 and ring.first() == ring.last() { _ = ring.pop() }
  Outline.of(ring)
}

// Unlike `of`, this refuses corners that run clockwise.
pub fn Outline.counterclockwise(take corners: List<Point>) -> Outline {
  claim if succeeds { result.corners == old corners }

  if corners.size < 3 { fail Flaw.too_few_corners }
  if corners.size > max_corners { fail Flaw.too_many_corners }
  if twice_area(corners) <= 0 or crosses_itself(corners) { fail Flaw.crosses_itself }
  Outline { corners }
}

fn crosses_itself(ring: [Point]) -> Bool {
  claim if not result { never_crosses(ring) }

  for j in 0..ring.size {
    for i in 0..j {
      if walls_clash(ring, i, j) { return true }
    }
  }

  false
}

fn walls_clash(ring: [Point], i: Size, j: Size) -> Bool {
  require i < j < ring.size
  claim if not result { walls_keep_clear(ring, i, j) }

  is_last = j == ring.size - 1
  (a, b, c, d) = (ring[i], ring[i + 1], ring[j], ring[if is_last { 0 } else { j + 1 }])
  if j == i + 1 { return segments.doubles_back(a, b, d) }
  if i == 0 and is_last { return segments.doubles_back(c, a, b) }

  segments.meet(a, b, c, d)
}
