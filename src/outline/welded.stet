// What a weld does to an outline.
part of outline

// If the weld's two points are the ends of one wall, that wall goes.
pub fn Outline.welded(self, weld: Weld) -> Outline {
  claim succeeds == is_sound(after_weld(weld, @corners))
  claim (fails Flaw.turns_over) == is_clockwise(after_weld(weld, @corners))
  claim if succeeds { result.corners == after_weld(weld, @corners) }
  claim if succeeds { not result.corners.has(weld.remove) }
  claim if succeeds {
    every corner in @corners { result.corners.has(weld.replaced(corner)) }
  }

  claim if succeeds {
    every corner in result.corners { corner == weld.keep or @corners.has(corner) }
  }

  // The inside is to the left of every wall, so a wall that keeps its direction has the building on
  // the same side as before.
  claim every a: Point, b: Point {
    if succeeds and has_wall(@corners, a, b) and weld.replaced(a) != weld.replaced(b) {
      has_wall(result.corners, weld.replaced(a), weld.replaced(b))
    }
  }

  // It gains no wall.
  claim every a: Point, b: Point {
    if succeeds and has_wall(result.corners, a, b) { comes_from_wall(weld, @corners, a, b) }
  }

  Outline.counterclockwise(welded_ring(weld, @corners))
}

fn welded_ring(weld: Weld, corners: [Point]) -> List<Point> {
  claim result == after_weld(weld, corners)
  claim every corner in corners { result.has(weld.replaced(corner)) }
  claim every corner in result {
    corner != weld.remove and (corner == weld.keep or corners.has(corner))
  }

  claim every a: Point, b: Point {
    if has_wall(corners, a, b) and weld.replaced(a) != weld.replaced(b) {
      has_wall(result, weld.replaced(a), weld.replaced(b))
    }
  }

  claim every a: Point, b: Point {
    if has_wall(result, a, b) { comes_from_wall(weld, corners, a, b) }
  }

  var ring = weld.applied_to(corners)
  if ring.size > 1 and ring.first() == ring.last() { _ = ring.pop() }
  ring
}

// ## For the claims

// The corners with the point replaced, without any that repeats the one before it on the way
// around.
pub spec fn after_weld(weld: Weld, ring: [Point]) -> [Point] {
  line = weld.merged(ring)
  if line.size > 1 and line.first() == line.last() { line[..line.size - 1] } else { line }
}

// A wall from a to b is one of the ring's own, as the weld leaves it.
pub spec fn comes_from_wall(weld: Weld, ring: [Point], a: Point, b: Point) -> Bool {
  weld.comes_from_step(ring, a, b)
    or (ring.size > 0 and a == weld.replaced(ring[ring.size - 1]) and b == weld.replaced(ring[0]))
}

// Whether `point` is the corner just before or just after `ring[at]`.
pub spec fn is_adjacent(ring: [Point], at: Int, point: Point) -> Bool {
  require 0 <= at < ring.size

  ring[previous_position(at, ring.size)] == point or ring[next_position(at, ring.size)] == point
}

// Which welds an outline accepts, in terms that don't follow the code.
pub proof fn accepted_welds(shape: Outline, weld: Weld) {
  // Unless both points are corners, it's those that are sound with the point replaced.
  claim if not (shape.corners.has(weld.keep) and shape.corners.has(weld.remove)) {
    is_sound(after_weld(weld, shape.corners)) == is_sound(weld.all_replaced(shape.corners))
  }

  // If they're the ends of a wall, it's those whose other corners are sound.
  claim every at in 0..shape.corners.size {
    if shape.corners[at] == weld.remove and is_adjacent(shape.corners, at, weld.keep) {
      is_sound(after_weld(weld, shape.corners)) == is_sound(shape.corners.without(at))
    }
  } by {
    weld_along_wall(weld, shape.corners, at)
  }

  // A corner can always be welded to a double of it, in the same place.
  claim if is_same_place(weld.keep, weld.remove) { is_sound(after_weld(weld, shape.corners)) }

  corners_differ(shape.corners)
  if not (shape.corners.has(weld.keep) and shape.corners.has(weld.remove)) {
    weld_of_one_corner(weld, shape.corners)
  }

  if is_same_place(weld.keep, weld.remove) {
    only_places_matter(shape.corners, weld.all_replaced(shape.corners))
  }
}
