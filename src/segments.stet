// Whether straight segments between points meet. It's all whole numbers, so nothing is rounded.
import ./grid { Coordinate, Point }

// A spot on each of two segments. One is `first / whole` of the way along the first segment, and
// the other is `second / whole` of the way along the second. Fractions are enough, since segments
// between grid points can't meet only at an irrational spot.
pub spec data Spots { first: Int, second: Int, whole: Int }

// What it means for the segments from a to b and from c to d to meet at those spots.
pub spec fn meet_at(a: Point, b: Point, c: Point, d: Point, at: Spots) -> Bool {
  at.whole > 0
    and 0 <= at.first <= at.whole
    and 0 <= at.second <= at.whole
    and a.x * at.whole + (b.x - a.x) * at.first == c.x * at.whole + (d.x - c.x) * at.second
    and a.y * at.whole + (b.y - a.y) * at.first == c.y * at.whole + (d.y - c.y) * at.second
}

// The spot where the first segment ends and the second begins.
pub spec fn Spots.is_joint(self) -> Bool { @first == @whole and @second == 0 }

// The same spots, with the segments taken in the other order.
pub spec fn Spots.swapped(self) -> Spots { Spots { ..self, first: @second, second: @first } }

// Whether the segments from a to b and from c to d cross, touch or overlap.
pub fn meet(a: Point, b: Point, c: Point, d: Point) -> Bool {
  claim if not result {
    every at: Spots { not meet_at(a, b, c, d, at) }
  }

  prove every at: Spots {
    if meet_at(a, b, c, d, at) { not are_separated(a, b, c, d) }
  } by {
    meeting_straddles(a, b, c, d, at)
    meeting_straddles(c, d, a, b, at.swapped())
    meeting_leaves_no_gap(a.x, b.x, c.x, d.x, at)
    meeting_leaves_no_gap(a.y, b.y, c.y, d.y, at)  // The same holds along the other axis.
  }

  not are_separated(a, b, c, d)
}

// Whether going from a to b and on to c covers any spot twice, by turning back or standing still.
pub fn doubles_back(a: Point, b: Point, c: Point) -> Bool {
  claim if not result {
    every at: Spots {
      if meet_at(a, b, b, c, at) { at.is_joint() }
    }
  }

  turn(a, b, c) == 0 and (b.x - a.x) * (c.x - b.x) + (b.y - a.y) * (c.y - b.y) <= 0
}

fn are_separated(a: Point, b: Point, c: Point, d: Point) -> Bool {
  are_apart(a.x, b.x, c.x, d.x)
    or are_apart(a.y, b.y, c.y, d.y)
    or are_on_one_side(a, b, c, d)
    or are_on_one_side(c, d, a, b)
}

// Positive if c is to the left of the line from a to b, negative to its right, and zero on it.
fn turn(a: Point, b: Point, c: Point) -> Int {
  (b.x - a.x) * (c.y - a.y) - (b.y - a.y) * (c.x - a.x)
}

// Whether c and d are both strictly on one side of the line through a and b.
fn are_on_one_side(a: Point, b: Point, c: Point, d: Point) -> Bool {
  (turn(a, b, c) > 0 and turn(a, b, d) > 0) or (turn(a, b, c) < 0 and turn(a, b, d) < 0)
}

// Whether there's a gap between the numbers from a to b and those from c to d.
fn are_apart(a: Coordinate, b: Coordinate, c: Coordinate, d: Coordinate) -> Bool {
  max(a, b) < min(c, d) or max(c, d) < min(a, b)
}

// The turn changes evenly from c to d, and is zero where the segments meet.
proof fn meeting_straddles(a: Point, b: Point, c: Point, d: Point, at: Spots) {
  require meet_at(a, b, c, d, at)
  claim not are_on_one_side(a, b, c, d)

  prove turn(a, b, c) * (at.whole - at.second) + turn(a, b, d) * at.second == 0
}

// Along each axis, the spot where the segments meet is between the ends of both.
proof fn meeting_leaves_no_gap(
  a: Coordinate,
  b: Coordinate,
  c: Coordinate,
  d: Coordinate,
  at: Spots,
) {
  require at.whole > 0, 0 <= at.first <= at.whole, 0 <= at.second <= at.whole
  require a * at.whole + (b - a) * at.first == c * at.whole + (d - c) * at.second
  claim not are_apart(a, b, c, d)
}
