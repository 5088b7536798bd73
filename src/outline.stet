// A building's outline. Only this module can make one, so every outline obeys the claims below.
// What a repair does to one is in outline/.
part outline/attached, outline/moved, outline/welded, proofs/outline

import ./area { twice_area, twice_enclosed, wedge }
import ./attach { Attachment }
import ./grid { Point, is_same_place }
import ./lines {
  all_differ, has_wall, next_corner, next_position, original_position, previous_position, rotated,
}
import ./segments { Spots, meet_at, overlap }
import ./weld { Weld }

pub const max_corners = 1000

// Wall i runs from corner i to the next one, and the last wall returns to the first corner.
pub type Outline { pub readonly corners: List<Point> }
  claim 3 <= @corners.size <= max_corners
  claim never_crosses(@corners)
  claim twice_enclosed(@corners) > 0  // It runs counterclockwise.

pub type Flaw = too_few_corners | too_many_corners | crosses_itself | turns_over

// ## What it means to be sound

// No two walls have any spot in common, except the corner where one ends and the next begins.
pub spec fn never_crosses(ring: [Point]) -> Bool {
  every j in 0..ring.size {
    every i in 0..j { walls_keep_clear(ring, i, j) }
  }
}

spec fn walls_keep_clear(ring: [Point], i: Int, j: Int) -> Bool {
  require 0 <= i < j < ring.size

  is_last = j == ring.size - 1
  every at: Spots {
    if meet_at(ring[i], ring[i + 1], ring[j], ring[next_position(j, ring.size)], at) {
      (j == i + 1 and at.is_joint()) or (i == 0 and is_last and at.swapped().is_joint())
    }
  }
}

// Whether a ring can be an outline just as it's listed.
pub spec fn is_sound(ring: [Point]) -> Bool { is_traceable(ring) and twice_enclosed(ring) > 0 }

// Whether it can be one in either direction.
pub spec fn is_traceable(ring: [Point]) -> Bool {
  3 <= ring.size <= 1000 and never_crosses(ring) and twice_enclosed(ring) != 0
}

// Whether it would be sound, but for its direction.
spec fn is_clockwise(ring: [Point]) -> Bool { is_traceable(ring) and twice_enclosed(ring) < 0 }

// ## Checking a ring

// The corners may be traced in either direction.
pub fn Outline.of(corners: [Point]) -> Outline {
  claim succeeds == is_traceable(corners)
  claim if succeeds {
    result.corners == corners or result.corners == corners.reversed()
  }

  proof direction_is_ignored(corners)

  // This comes first, since the area of a long enough list could overflow.
  if corners.size > max_corners { fail Flaw.too_many_corners }
  Outline.counterclockwise(if twice_area(corners) < 0 { corners.reversed() } else { copy corners })
}

// Unlike `of`, this refuses corners that run clockwise.
pub fn Outline.counterclockwise(take corners: List<Point>) -> Outline {
  claim succeeds == is_sound(old corners)
  claim (fails Flaw.turns_over) == is_clockwise(old corners)
  claim if succeeds { result.corners == old corners }

  if corners.size < 3 { fail Flaw.too_few_corners }
  if corners.size > max_corners { fail Flaw.too_many_corners }
  enclosed = twice_area(corners)
  if enclosed == 0 or crosses_itself(corners) { fail Flaw.crosses_itself }
  if enclosed < 0 { fail Flaw.turns_over }
  Outline { corners }
}

fn crosses_itself(ring: [Point]) -> Bool {
  require ring.size >= 3
  claim result == not never_crosses(ring)

  for j in 0..ring.size {
    for i in 0..j {
      if walls_clash(ring, i, j) { return true }
    }
  }

  false
}

fn walls_clash(ring: [Point], i: Size, j: Size) -> Bool {
  require i < j < ring.size, ring.size >= 3
  claim result == not walls_keep_clear(ring, i, j)

  is_last = j == ring.size - 1
  (a, b, c, d) = (ring[i], ring[i + 1], ring[j], next_corner(ring, j))
  if j == i + 1 { return segments.doubles_back(a, b, d) }
  if i == 0 and is_last {
    prove meet_at(a, b, c, d, overlap(c, a, b).swapped()) == meet_at(c, a, a, b, overlap(c, a, b))
    return segments.doubles_back(c, a, b)
  }

  segments.meet(a, b, c, d)
}
