import random
import ./area { twice_area }
import ./segments
import ./sketch { at, through }

fn horseshoe() -> Outline {
  Outline.of(through([(0, 0), (3, 0), (6, 0), (6, 4), (4, 4), (4, 2), (2, 2), (2, 4), (0, 4)]))
}

test "a cut gives two parts, which share it as a wall" {
  (first, second) = divide(horseshoe(), at(3, 0), at(4, 2))
  expect first.corners == through([(3, 0), (6, 0), (6, 4), (4, 4), (4, 2)])
  expect second.corners == through([(4, 2), (2, 2), (2, 4), (0, 4), (0, 0), (3, 0)])
  expect twice_area(first.corners) == 18 and twice_area(second.corners) == 22
}

test "a cut has to run through the inside, from one corner to another" {
  expect divide(horseshoe(), at(0, 0), at(1, 1)) fails :not_a_corner
  expect divide(horseshoe(), at(1, 1), at(0, 0)) fails :not_a_corner
  expect divide(horseshoe(), at(0, 0), each(at(0, 0), at(3, 0), at(0, 4))) fails :cut_too_short
  expect divide(horseshoe(), at(2, 4), at(4, 4)) fails :cut_not_inside  // outside
  expect divide(horseshoe(), at(0, 0), at(6, 4)) fails :cut_not_inside  // across a wall
  expect divide(horseshoe(), at(0, 0), at(6, 0)) fails :cut_not_inside  // along the walls
  expect divide(horseshoe(), at(0, 0), at(4, 4)) fails :cut_not_inside  // through a corner
}

// A cut is inside if it meets the walls only at its ends, and a ray from its middle crosses an odd
// number of them.
fn is_inside(ring: [Point], from: Point, to: Point) -> Bool {
  (x, y) = (from.x + to.x, from.y + to.y)  // the middle, doubled
  var crossings = 0
  for i, a in ring {
    b = ring[(i + 1) % ring.size]
    is_blocked = if a == from or b == from {
      segments.doubles_back(if a == from { b } else { a }, from, to)
    } else if a == to or b == to {
      segments.doubles_back(from, to, if a == to { b } else { a })
    } else {
      segments.meet(a, b, from, to)
    }

    if is_blocked { return false }
    (low, high) = if a.y < b.y { (a, b) } else { (b, a) }
    is_to_the_right = (high.x - low.x) * (y - 2 * low.y) > (high.y - low.y) * (x - 2 * low.x)
    if 2 * low.y <= y < 2 * high.y and is_to_the_right { crossings += 1 }
  }

  crossings % 2 == 1
}

test "exactly the cuts that are inside are allowed" (seed: u32) {
  var rng = random.new(seed)
  for _ in 0..100 {
    ring = List.filled_by(4 + rng.below(5), _ => at(rng.below(5), rng.below(5)))
    whole = Outline.of(ring) catch _ { continue }
    for from in ring {
      for to in ring {
        if is_inside(ring, from, to) {
          expect divide(whole, from, to) succeeds
        } else {
          expect divide(whole, from, to) fails _
        }
      }
    }
  }
}
