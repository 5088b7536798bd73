// Dividing an outline in two, by a straight wall between two of its corners.
part proofs/divide

import ./area { twice_enclosed }
import ./grid { Point }
import ./lines { all_differ, has_wall, original_position }
import ./outline { Outline, is_sound }

pub type Refusal = not_a_corner | cut_too_short | cut_not_inside

// The first part has the corners that run counterclockwise from `from` to `to`.
pub fn divide(whole: Outline, from: Point, to: Point) -> (Outline, Outline) {
  claim if succeeds {
    twice_enclosed(result.0.corners) + twice_enclosed(result.1.corners)
      == twice_enclosed(whole.corners)
  }

  claim if succeeds {
    every corner: Point {
      whole.corners.has(corner) == (result.0.corners.has(corner) or result.1.corners.has(corner))
    }
  }

  // The cut becomes a wall that they share.
  claim if succeeds {
    has_wall(result.0.corners, to, from) and has_wall(result.1.corners, from, to)
  }

  // Each wall of the whole is a wall of just one part, so its neighbors are still attached.
  claim every a: Point, b: Point {
    if succeeds and has_wall(whole.corners, a, b) {
      has_wall(result.0.corners, a, b) != has_wall(result.1.corners, a, b)
    }
  }

  // The cut is the only new wall.
  claim every a: Point, b: Point {
    if succeeds and not has_wall(whole.corners, a, b) {
      has_wall(result.0.corners, a, b) == (a == to and b == from)
        and has_wall(result.1.corners, a, b) == (a == from and b == to)
    }
  }

  // A cut between two corners is accepted exactly if it leaves a sound outline on each side.
  claim if succeeds { whole.corners.has(from) and whole.corners.has(to) }
  claim every i in 0..whole.corners.size {
    every j in 0..whole.corners.size {
      if whole.corners[i] == from and whole.corners[j] == to {
        succeeds == (is_sound(arc(whole.corners, i, j)) and is_sound(arc(whole.corners, j, i)))
      }
    }
  }

  proof outline.corners_differ(whole.corners)
  start = whole.corners.find(from) else fail Refusal.not_a_corner
  ring = area.starting_at(whole.corners, start)
  end = ring.find(to) else fail Refusal.not_a_corner
  spec stop = original_position(start, end, ring.size)
  prove whole.corners[stop] == to
  prove arc(whole.corners, start, stop) == ring[..end + 1]
  prove if end > 0 { arc(whole.corners, stop, start) == ring[end..] + [from] }
  if end < 2 or end > ring.size - 2 { fail Refusal.cut_too_short }

  // Each corner is on one side of the cut or the other.
  prove every corner: Point {
    ring.has(corner) == (ring[..end + 1].has(corner) or ring[end..].has(corner))
  }

  proof outline.rotating_keeps_walls(whole.corners, start)
  proof cut_shares_out_walls(ring, end)

  // If the cut crosses or touches a wall, one part crosses itself. If it runs wholly outside, one
  // part is clockwise.
  proof area.cut_keeps_area(ring, end)
  (
    Outline.counterclockwise(copy ring[..end + 1]),
    Outline.counterclockwise(ring[end..] + [from]),
  ) catch _ {
    fail Refusal.cut_not_inside
  }
}

// The corners from `ring[i]` onward to `ring[j]`, including both.
pub spec fn arc(ring: [Point], i: Int, j: Int) -> [Point] {
  require 0 <= i < ring.size, 0 <= j < ring.size

  if i <= j { ring[i..j + 1] } else { ring[i..] + ring[..j + 1] }
}
