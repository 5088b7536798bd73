// A building's outline. Only this module can make one, so every outline obeys the claims below.
part proofs/outline

import ./area { twice_area, twice_enclosed, wedge }
import ./attach { Attachment }
import ./grid { Point, is_same_place }
import ./lines {
  all_differ, has_wall, next_corner, next_position, original_position, previous_position, rotated,
}
import ./segments { Spots, meet_at, overlap }
import ./weld { Weld }

pub const max_corners = 1000

// Wall i runs from corner i to the next one, and the last wall returns to the first corner.
pub type Outline { pub readonly corners: List<Point> }
  claim 3 <= @corners.size <= max_corners
  claim never_crosses(@corners)
  claim twice_enclosed(@corners) > 0  // It runs counterclockwise.

pub type Flaw = too_few_corners | too_many_corners | crosses_itself | turns_over

// No two walls have any spot in common, except the corner where one ends and the next begins.
pub spec fn never_crosses(ring: [Point]) -> Bool {
  every j in 0..ring.size {
    every i in 0..j { walls_keep_clear(ring, i, j) }
  }
}

spec fn walls_keep_clear(ring: [Point], i: Int, j: Int) -> Bool {
  require 0 <= i < j < ring.size

  is_last = j == ring.size - 1
  every at: Spots {
    if meet_at(ring[i], ring[i + 1], ring[j], ring[next_position(j, ring.size)], at) {
      (j == i + 1 and at.is_joint()) or (i == 0 and is_last and at.swapped().is_joint())
    }
  }
}

// Whether a ring can be an outline just as it's listed.
pub spec fn is_sound(ring: [Point]) -> Bool { is_traceable(ring) and twice_enclosed(ring) > 0 }

// Whether it can be one in either direction.
pub spec fn is_traceable(ring: [Point]) -> Bool {
  3 <= ring.size <= 1000 and never_crosses(ring) and twice_enclosed(ring) != 0
}

// Whether it would be sound, but for its direction.
spec fn is_clockwise(ring: [Point]) -> Bool { is_traceable(ring) and twice_enclosed(ring) < 0 }

// The corners may be traced in either direction.
pub fn Outline.of(corners: [Point]) -> Outline {
  claim succeeds == is_traceable(corners)
  claim if succeeds {
    result.corners == corners or result.corners == corners.reversed()
  }

  proof direction_is_ignored(corners)

  // This comes first, since the area of a long enough list could overflow.
  if corners.size > max_corners { fail Flaw.too_many_corners }
  Outline.counterclockwise(if twice_area(corners) < 0 { corners.reversed() } else { copy corners })
}

// If the weld's two points are the ends of one wall, that wall goes.
pub fn Outline.welded(self, weld: Weld) -> Outline {
  claim succeeds == is_sound(after_weld(weld, @corners))
  claim (fails Flaw.turns_over) == is_clockwise(after_weld(weld, @corners))
  claim if succeeds { result.corners == after_weld(weld, @corners) }
  claim if succeeds { not result.corners.has(weld.remove) }
  claim if succeeds {
    every corner in @corners { result.corners.has(weld.replaced(corner)) }
  }

  claim if succeeds {
    every corner in result.corners { corner == weld.keep or @corners.has(corner) }
  }

  // The inside is to the left of every wall, so a wall that keeps its direction has the building on
  // the same side as before.
  claim every a: Point, b: Point {
    if succeeds and has_wall(@corners, a, b) and weld.replaced(a) != weld.replaced(b) {
      has_wall(result.corners, weld.replaced(a), weld.replaced(b))
    }
  }

  // It gains no wall.
  claim every a: Point, b: Point {
    if succeeds and has_wall(result.corners, a, b) { comes_from_wall(weld, @corners, a, b) }
  }

  Outline.counterclockwise(welded_ring(weld, @corners))
}

// A wall from a to b is one of the ring's own, as the weld leaves it.
pub spec fn comes_from_wall(weld: Weld, ring: [Point], a: Point, b: Point) -> Bool {
  weld.comes_from_step(ring, a, b)
    or (ring.size > 0 and a == weld.replaced(ring[ring.size - 1]) and b == weld.replaced(ring[0]))
}

// Whether `point` is the corner just before or just after `ring[at]`.
pub spec fn is_adjacent(ring: [Point], at: Int, point: Point) -> Bool {
  require 0 <= at < ring.size

  ring[previous_position(at, ring.size)] == point or ring[next_position(at, ring.size)] == point
}

// Which welds an outline accepts, in terms that don't follow the code.
pub proof fn accepted_welds(shape: Outline, weld: Weld) {
  // Unless both points are corners, it's those that are sound with the point replaced.
  claim if not (shape.corners.has(weld.keep) and shape.corners.has(weld.remove)) {
    is_sound(after_weld(weld, shape.corners)) == is_sound(weld.all_replaced(shape.corners))
  }

  // If they're the ends of a wall, it's those whose other corners are sound.
  claim every at in 0..shape.corners.size {
    if shape.corners[at] == weld.remove and is_adjacent(shape.corners, at, weld.keep) {
      is_sound(after_weld(weld, shape.corners)) == is_sound(shape.corners.without(at))
    }
  } by {
    weld_along_wall(weld, shape.corners, at)
  }

  // A corner can always be welded to a double of it, in the same place.
  claim if is_same_place(weld.keep, weld.remove) { is_sound(after_weld(weld, shape.corners)) }

  corners_differ(shape.corners)
  if not (shape.corners.has(weld.keep) and shape.corners.has(weld.remove)) {
    weld_of_one_corner(weld, shape.corners)
  }

  if is_same_place(weld.keep, weld.remove) {
    only_places_matter(shape.corners, weld.all_replaced(shape.corners))
  }
}

// The corners with the point replaced, without any that repeats the one before it on the way
// around.
pub spec fn after_weld(weld: Weld, ring: [Point]) -> [Point] {
  line = weld.merged(ring)
  if line.size > 1 and line.first() == line.last() { line[..line.size - 1] } else { line }
}

fn welded_ring(weld: Weld, corners: [Point]) -> List<Point> {
  claim result == after_weld(weld, corners)
  claim every corner in corners { result.has(weld.replaced(corner)) }
  claim every corner in result {
    corner != weld.remove and (corner == weld.keep or corners.has(corner))
  }

  claim every a: Point, b: Point {
    if has_wall(corners, a, b) and weld.replaced(a) != weld.replaced(b) {
      has_wall(result, weld.replaced(a), weld.replaced(b))
    }
  }

  claim every a: Point, b: Point {
    if has_wall(result, a, b) { comes_from_wall(weld, corners, a, b) }
  }

  var ring = weld.applied_to(corners)
  if ring.size > 1 and ring.first() == ring.last() { _ = ring.pop() }
  ring
}

// The edge has to be one of its walls.
pub fn Outline.attached(self, attachment: Attachment) -> Outline {
  // The point goes into that wall, and the other corners keep their order.
  claim every at in 0..@corners.size {
    if is_bent_wall(attachment, @corners, at) {
      ring = inserted_after(@corners, at, attachment.point)
      succeeds == is_sound(ring)
        and (fails Flaw.turns_over) == is_clockwise(ring)
        and (fails Flaw.too_many_corners) == (@corners.size == 1000)
        and if succeeds { result.corners == ring }
    }
  }

  claim if succeeds { is_bent_from(attachment, @corners, result.corners) }

  // It has both new walls in place of the edge, the same way round, and no other wall changes.
  claim every a: Point, b: Point {
    if succeeds {
      has_wall(result.corners, a, b) == attachment.leaves_step(
        a,
        b,
        has_wall(@corners, a, b),
        has_wall(@corners, attachment.from, attachment.to),
        has_wall(@corners, attachment.to, attachment.from),
      )
    }
  }

  claim if @corners.has(attachment.point) { fails }

  proof corners_differ(@corners)
  for at in 0..@corners.size {
    if is_bent_wall(attachment, @corners, at) {
      proof repeated_corner_touches(@corners, at, attachment.point)
      return Outline.counterclockwise(@corners[..at + 1] + [attachment.point] + @corners[at + 1..])
    }
  }

  panic("the edge is one of its walls")
}

spec fn inserted_after(ring: [Point], at: Int, point: Point) -> [Point] {
  require 0 <= at < ring.size

  ring[..at + 1] + [point] + ring[at + 1..]
}

// Whether `bent` is the ring, with the point put into a wall along the edge.
pub spec fn is_bent_from(attachment: Attachment, ring: [Point], bent: [Point]) -> Bool {
  any at in 0..ring.size {
    is_bent_wall(attachment, ring, at) and bent == inserted_after(ring, at, attachment.point)
  }
}

// What one building gains, its neighbor across the edge loses.
pub proof fn neighbors_keep_their_area(
  attachment: Attachment,
  left: Outline,
  right: Outline,
  new_left: [Point],
  new_right: [Point],
) {
  require has_wall(left.corners, attachment.from, attachment.to),
    has_wall(right.corners, attachment.to, attachment.from)
  require is_bent_from(attachment, left.corners, new_left),
    is_bent_from(attachment, right.corners, new_right)
  claim twice_enclosed(new_left) + twice_enclosed(new_right)
    == twice_enclosed(left.corners) + twice_enclosed(right.corners)

  bending_adds_triangle(attachment, left.corners, new_left)
  bending_adds_triangle(attachment, right.corners, new_right)
}

// A point that's exactly on the edge, `part / whole` of the way along it, changes no area.
pub proof fn straight_wall_keeps_area(
  attachment: Attachment,
  shape: Outline,
  bent: [Point],
  part: Int,
  whole: Int,
) {
  require is_bent_from(attachment, shape.corners, bent), whole > 0
  require (attachment.point.x - attachment.from.x) * whole
    == (attachment.to.x - attachment.from.x) * part
  require (attachment.point.y - attachment.from.y) * whole
    == (attachment.to.y - attachment.from.y) * part
  claim twice_enclosed(bent) == twice_enclosed(shape.corners)

  bending_adds_triangle(attachment, shape.corners, bent)
  prove twice_triangle(attachment) * whole == 0  // The triangle is flat.
}

// Whether the wall that starts at `ring[at]` is the attachment's edge.
fn is_bent_wall(attachment: Attachment, ring: [Point], at: Size) -> Bool {
  require at < ring.size

  attachment.is_edge(ring[at], next_corner(ring, at))
}

// `point` has the id of the corner that moves, and its new place.
pub fn Outline.moved(self, point: Point) -> Outline {
  claim succeeds == is_sound(after_move(point, @corners))
  claim (fails Flaw.turns_over) == is_clockwise(after_move(point, @corners))
  claim if succeeds { result.corners == after_move(point, @corners) }

  // A corner can always stay where it is.
  claim if @corners.all(corner => corner.id != point.id or corner == point) { succeeds }

  // It never ends up in the same place as another of the outline's corners.
  claim every corner in @corners {
    if corner.id != point.id
        and is_same_place(corner, point)
        and @corners.any(own => own.id == point.id) {
      fails
    }
  }

  proof if never_crosses(after_move(point, @corners)) {
    corners_differ(after_move(point, @corners))
  }

  Outline.counterclockwise(@corners.map(corner => if corner.id == point.id {
    point
  } else {
    corner
  }))
}

// The same corners in the same order, with one in its new place.
pub spec fn after_move(point: Point, ring: [Point]) -> [Point] {
  claim result.size == ring.size
  claim every i in 0..ring.size { result[i].id == ring[i].id }
  claim every i in 0..ring.size {
    if ring[i].id != point.id { result[i] == ring[i] }
  }

  ring.map(corner => if corner.id == point.id { point } else { corner })
}

// An outline accepts a move back to where its corner was, and is then just as it had been.
pub proof fn moving_back(shape: Outline, was: Point, moved: Point) {
  require moved.id == was.id, every corner in shape.corners { corner.id != was.id or corner == was }
  claim after_move(was, after_move(moved, shape.corners)) == shape.corners
  claim is_sound(after_move(was, after_move(moved, shape.corners)))
}

// Unlike `of`, this refuses corners that run clockwise.
pub fn Outline.counterclockwise(take corners: List<Point>) -> Outline {
  claim succeeds == is_sound(old corners)
  claim (fails Flaw.turns_over) == is_clockwise(old corners)
  claim if succeeds { result.corners == old corners }

  if corners.size < 3 { fail Flaw.too_few_corners }
  if corners.size > max_corners { fail Flaw.too_many_corners }
  enclosed = twice_area(corners)
  if enclosed == 0 or crosses_itself(corners) { fail Flaw.crosses_itself }
  if enclosed < 0 { fail Flaw.turns_over }
  Outline { corners }
}

fn crosses_itself(ring: [Point]) -> Bool {
  require ring.size >= 3
  claim result == not never_crosses(ring)

  for j in 0..ring.size {
    for i in 0..j {
      if walls_clash(ring, i, j) { return true }
    }
  }

  false
}

fn walls_clash(ring: [Point], i: Size, j: Size) -> Bool {
  require i < j < ring.size, ring.size >= 3
  claim result == not walls_keep_clear(ring, i, j)

  is_last = j == ring.size - 1
  (a, b, c, d) = (ring[i], ring[i + 1], ring[j], next_corner(ring, j))
  if j == i + 1 { return segments.doubles_back(a, b, d) }
  if i == 0 and is_last {
    prove meet_at(a, b, c, d, overlap(c, a, b).swapped()) == meet_at(c, a, a, b, overlap(c, a, b))
    return segments.doubles_back(c, a, b)
  }

  segments.meet(a, b, c, d)
}
