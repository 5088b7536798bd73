// Joining two outlines into one, by removing the walls that they share. seam.stet decides whether
// anything is in the way.
part proofs/join

import ./area { twice_enclosed }
import ./grid { Point }
import ./lines {
  all_differ, has_wall, next_corner, next_position, previous_corner, previous_position, rotated,
  rotated_position,
}
import ./outline { Outline, is_sound }

pub type Refusal = no_shared_wall | not_one_outline | too_many_corners

// Both run counterclockwise, so neighbors walk a shared wall in opposite directions. Outlines that
// walk it the same way overlap.
pub fn join(first: Outline, second: Outline) -> Outline {
  claim if succeeds {
    twice_enclosed(result.corners) == twice_enclosed(first.corners) + twice_enclosed(second.corners)
  }

  claim if succeeds {
    every corner in result.corners { first.corners.has(corner) or second.corners.has(corner) }
  }

  // A wall that isn't between them stays, so they're still attached to their other neighbors.
  claim every a: Point, b: Point {
    if succeeds and is_outer_wall(first.corners, second.corners, a, b) {
      has_wall(result.corners, a, b)
    }
  }

  // It has no other wall.
  claim every a: Point, b: Point {
    if succeeds and has_wall(result.corners, a, b) {
      has_wall(first.corners, a, b) or has_wall(second.corners, a, b)
    }
  }

  // It's accepted if they share a run of walls, and the rest of their walls make a sound outline.
  claim every run: Run {
    if run.is_removable(first.corners, second.corners) { succeeds }
  }

  proof outline.corners_differ(second.corners)
  prove every run: Run {
    if run.is_removable(first.corners, second.corners) {
      run.is_the_only_one(first.corners, second.corners)
    }
  } by {
    removable_run_is_alone(first.corners, second.corners, run)
  }

  (i, j) = start_of_shared_walls(first.corners, second.corners) else fail Refusal.no_shared_wall

  // Starting at another corner changes no wall.
  proof outline.rotating_keeps_walls(first.corners, i)
  proof outline.rotating_keeps_walls(second.corners, j)  // The same holds of the other ring.
  ring = spliced(area.starting_at(first.corners, i), area.starting_at(second.corners, j))

  // If they also touch somewhere else, or overlap, the ring crosses or touches itself.
  Outline.counterclockwise(ring) catch flaw {
    fail if flaw is :too_many_corners { Refusal.too_many_corners } else { Refusal.not_one_outline }
  }
}

// Finds the corner at which `first` starts to follow `second`, and returns its position in each.
fn start_of_shared_walls(first: [Point], second: [Point]) -> (Size, Size)? {
  proved require all_differ(second)
  claim if result is some((i, j)) { starts_sharing(first, second, i, j) }
  claim every i in 0..first.size {
    every j in 0..second.size {
      if starts_sharing(first, second, i, j) { result is not none }
    }
  }

  for i, corner in first {
    j = second.find(corner) else continue
    if next_corner(first, i) == previous_corner(second, j)
        and previous_corner(first, i) != next_corner(second, j) {
      return (i, j)
    }
  }

  none
}

// Goes around both rings, leaving out the walls that they share from their first corner on.
fn spliced(first: [Point], second: [Point]) -> List<Point> {
  require first.size > 0, second.size > 0, first[0] == second[0]
  claim twice_enclosed(result) == twice_enclosed(first) + twice_enclosed(second)
  claim every corner in result { first.has(corner) or second.has(corner) }
  claim every a: Point, b: Point {
    if is_outer_wall(first, second, a, b) { has_wall(result, a, b) }
  }

  claim every a: Point, b: Point {
    if has_wall(result, a, b) { has_wall(first, a, b) or has_wall(second, a, b) }
  }

  claim every walls in 0..first.size {
    if share_walls(first, second, walls) and not share_walls(first, second, walls + 1) {
      result == around(first, second, walls)
    }
  }

  var shared = 0
  while shared + 1 < min(first.size, second.size)
      and first[shared + 1] == second[second.size - shared - 1] {
    // So far, `first` has followed `second` backward.
    invariant every i in 1..=shared { first[i] == second[second.size - i] }

    shared += 1
  }

  proof area.splice_keeps_area(first, second, shared)
  first[shared..] + second[..second.size - shared]
}

// ## For the claims

// Whether one of the rings has a wall from a to b that the other doesn't have on its far side.
spec fn is_outer_wall(first: [Point], second: [Point], a: Point, b: Point) -> Bool {
  (has_wall(first, a, b) and not has_wall(second, b, a))
    or (has_wall(second, a, b) and not has_wall(first, b, a))
}

// A number of walls in a row, and where they start in each of two rings.
pub spec data Run { in_first: Int, in_second: Int, walls: Int }

// Whether both rings have the run, and would make one sound outline without it.
pub spec fn Run.is_removable(self, first: [Point], second: [Point]) -> Bool {
  if not (0 <= @in_first < first.size and 0 <= @in_second < second.size) { return false }
  (one, other) = (rotated(first, @in_first), rotated(second, @in_second))
  @walls >= 1 and share_walls(one, other, @walls) and is_sound(around(one, other, @walls))
}

// Whether the first ring starts with the walls that the second ends with, walked the other way.
spec fn share_walls(first: [Point], second: [Point], walls: Int) -> Bool {
  0 <= walls < min(first.size, second.size)
    and first[0] == second[0]
    and every i in 1..=walls { first[i] == second[second.size - i] }
}

// The way around both rings without those walls.
spec fn around(first: [Point], second: [Point], walls: Int) -> [Point] {
  require 0 <= walls < min(first.size, second.size)

  first[walls..] + second[..second.size - walls]
}
