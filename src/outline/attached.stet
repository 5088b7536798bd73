// What an attachment does to an outline.
part of outline

// The edge has to be one of its walls.
pub fn Outline.attached(self, attachment: Attachment) -> Outline {
  // The point goes into that wall, and the other corners keep their order.
  claim every at in 0..@corners.size {
    if is_bent_wall(attachment, @corners, at) {
      ring = inserted_after(@corners, at, attachment.point)
      succeeds == is_sound(ring)
        and (fails Flaw.turns_over) == is_clockwise(ring)
        and (fails Flaw.too_many_corners) == (@corners.size == 1000)
        and if succeeds { result.corners == ring }
    }
  }

  claim if succeeds { is_bent_from(attachment, @corners, result.corners) }

  // It has both new walls in place of the edge, the same way round, and no other wall changes.
  claim every a: Point, b: Point {
    if succeeds {
      has_wall(result.corners, a, b) == attachment.leaves_step(
        a,
        b,
        has_wall(@corners, a, b),
        has_wall(@corners, attachment.from, attachment.to),
        has_wall(@corners, attachment.to, attachment.from),
      )
    }
  }

  claim if @corners.has(attachment.point) { fails }

  proof corners_differ(@corners)
  for at in 0..@corners.size {
    if is_bent_wall(attachment, @corners, at) {
      proof repeated_corner_touches(@corners, at, attachment.point)
      return Outline.counterclockwise(@corners[..at + 1] + [attachment.point] + @corners[at + 1..])
    }
  }

  panic("the edge is one of its walls")
}

// Whether the wall that starts at `ring[at]` is the attachment's edge.
fn is_bent_wall(attachment: Attachment, ring: [Point], at: Size) -> Bool {
  require at < ring.size

  attachment.is_edge(ring[at], next_corner(ring, at))
}

// ## For the claims

// The ring, with the point as a new corner just after `ring[at]`.
spec fn inserted_after(ring: [Point], at: Int, point: Point) -> [Point] {
  require 0 <= at < ring.size

  ring[..at + 1] + [point] + ring[at + 1..]
}

// Whether `bent` is the ring, with the point put into a wall along the edge.
pub spec fn is_bent_from(attachment: Attachment, ring: [Point], bent: [Point]) -> Bool {
  any at in 0..ring.size {
    is_bent_wall(attachment, ring, at) and bent == inserted_after(ring, at, attachment.point)
  }
}

// What one building gains, its neighbor across the edge loses.
pub proof fn neighbors_keep_their_area(
  attachment: Attachment,
  left: Outline,
  right: Outline,
  new_left: [Point],
  new_right: [Point],
) {
  require has_wall(left.corners, attachment.from, attachment.to),
    has_wall(right.corners, attachment.to, attachment.from)
  require is_bent_from(attachment, left.corners, new_left),
    is_bent_from(attachment, right.corners, new_right)
  claim twice_enclosed(new_left) + twice_enclosed(new_right)
    == twice_enclosed(left.corners) + twice_enclosed(right.corners)

  bending_adds_triangle(attachment, left.corners, new_left)
  bending_adds_triangle(attachment, right.corners, new_right)
}

// A point that's exactly on the edge, `part / whole` of the way along it, changes no area.
pub proof fn straight_wall_keeps_area(
  attachment: Attachment,
  shape: Outline,
  bent: [Point],
  part: Int,
  whole: Int,
) {
  require is_bent_from(attachment, shape.corners, bent), whole > 0
  require (attachment.point.x - attachment.from.x) * whole
    == (attachment.to.x - attachment.from.x) * part
  require (attachment.point.y - attachment.from.y) * whole
    == (attachment.to.y - attachment.from.y) * part
  claim twice_enclosed(bent) == twice_enclosed(shape.corners)

  bending_adds_triangle(attachment, shape.corners, bent)
  prove twice_triangle(attachment) * whole == 0  // The triangle is flat.
}
