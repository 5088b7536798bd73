// Joining two outlines into one, by removing the walls that they share.
import ./area { twice_enclosed }
import ./grid { Point }
import ./outline { Outline, has_wall }

pub type Refusal = no_shared_wall | not_one_outline | too_many_corners

// Both run counterclockwise, so neighbors walk a shared wall in opposite directions. Outlines that
// walk it the same way overlap.
pub fn join(first: Outline, second: Outline) -> Outline {
  claim if succeeds {
    twice_enclosed(result.corners) == twice_enclosed(first.corners) + twice_enclosed(second.corners)
  }

  claim if succeeds {
    every corner in result.corners { first.corners.has(corner) or second.corners.has(corner) }
  }

  // A wall that isn't between them stays, so they're still attached to their other neighbors.
  claim every a: Point, b: Point {
    if succeeds and is_outer_wall(first.corners, second.corners, a, b) {
      has_wall(result.corners, a, b)
    }
  }

  (i, j) = start_of_shared_walls(first.corners, second.corners) else fail Refusal.no_shared_wall
  ring = spliced(area.starting_at(first.corners, i), area.starting_at(second.corners, j))

  // If they also touch somewhere else, or overlap, the ring crosses or touches itself.
  Outline.counterclockwise(ring) catch flaw {
    fail if flaw is :too_many_corners { Refusal.too_many_corners } else { Refusal.not_one_outline }
  }
}

// Whether one of the rings has a wall from a to b that the other doesn't have on its far side.
spec fn is_outer_wall(first: [Point], second: [Point], a: Point, b: Point) -> Bool {
  (has_wall(first, a, b) and not has_wall(second, b, a))
    or (has_wall(second, a, b) and not has_wall(first, b, a))
}

// Finds the corner at which `first` starts to follow `second`, and returns its position in each.
fn start_of_shared_walls(first: [Point], second: [Point]) -> (Size, Size)? {
  claim if result is some((i, j)) { i < first.size and j < second.size and first[i] == second[j] }

  for i, corner in first {
    j = second.find(corner) else continue
    if next(first, i) == previous(second, j) and previous(first, i) != next(second, j) {
      return (i, j)
    }
  }

  none
}

fn next(ring: [Point], at: Size) -> Point { ring[(at + 1) % ring.size] }
fn previous(ring: [Point], at: Size) -> Point { ring[(at + ring.size - 1) % ring.size] }

// Goes around both rings, leaving out the walls that they share from their first corner on.
fn spliced(first: [Point], second: [Point]) -> List<Point> {
  require first.size > 0, second.size > 0, first[0] == second[0]
  claim twice_enclosed(result) == twice_enclosed(first) + twice_enclosed(second)
  claim every corner in result { first.has(corner) or second.has(corner) }
  claim every a: Point, b: Point {
    if is_outer_wall(first, second, a, b) { has_wall(result, a, b) }
  }

  var shared = 0
  while shared + 1 < min(first.size, second.size)
      and first[shared + 1] == second[second.size - shared - 1] {
    // So far, `first` has followed `second` backward.
    invariant every i in 1..=shared { first[i] == second[second.size - i] }

    shared += 1
  }

  proof area.splice_keeps_area(first, second, shared)
  first[shared..] + second[..second.size - shared]
}
