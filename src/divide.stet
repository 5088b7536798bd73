// Dividing an outline in two, by a straight wall between two of its corners.
import ./area { twice_enclosed }
import ./grid { Point }
import ./outline { Outline, has_wall }

pub type Refusal = not_a_corner | cut_too_short | cut_not_inside

// The first part has the corners that run counterclockwise from `from` to `to`.
pub fn divide(whole: Outline, from: Point, to: Point) -> (Outline, Outline) {
  claim if succeeds {
    twice_enclosed(result.0.corners) + twice_enclosed(result.1.corners)
      == twice_enclosed(whole.corners)
  }

  claim if succeeds {
    every corner: Point {
      whole.corners.has(corner) == (result.0.corners.has(corner) or result.1.corners.has(corner))
    }
  }

  // The cut becomes a wall that they share.
  claim if succeeds {
    has_wall(result.0.corners, to, from) and has_wall(result.1.corners, from, to)
  }

  start = whole.corners.find(from) else fail Refusal.not_a_corner
  ring = area.starting_at(whole.corners, start)
  end = ring.find(to) else fail Refusal.not_a_corner
  if end < 2 or end > ring.size - 2 { fail Refusal.cut_too_short }

  // Each corner is on one side of the cut or the other.
  prove every corner: Point {
    ring.has(corner) == (ring[..end + 1].has(corner) or ring[end..].has(corner))
  }

  // If the cut crosses or touches a wall, one part crosses itself. If it runs wholly outside, one
  // part is clockwise.
  proof area.cut_keeps_area(ring, end)
  (
    Outline.counterclockwise(copy ring[..end + 1]),
    Outline.counterclockwise(ring[end..] + [from]),
  ) catch _ {
    fail Refusal.cut_not_inside
  }
}
