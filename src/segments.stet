// Whether straight segments between points meet. It's all whole numbers, so nothing is rounded.
part proofs/segments

import ./grid { Coordinate, Point, is_same_place }

// A spot on each of two segments. One is `first / whole` of the way along the first segment, and
// the other is `second / whole` of the way along the second. Fractions are enough, since segments
// between grid points can't meet only at an irrational spot.
pub spec data Spots { first: Int, second: Int, whole: Int }

// What it means for the segments from a to b and from c to d to meet at those spots.
pub spec fn meet_at(a: Point, b: Point, c: Point, d: Point, at: Spots) -> Bool {
  at.whole > 0
    and 0 <= at.first <= at.whole
    and 0 <= at.second <= at.whole
    and a.x * at.whole + (b.x - a.x) * at.first == c.x * at.whole + (d.x - c.x) * at.second
    and a.y * at.whole + (b.y - a.y) * at.first == c.y * at.whole + (d.y - c.y) * at.second
}

// The spot where the first segment ends and the second begins.
pub spec fn Spots.is_joint(self) -> Bool { @first == @whole and @second == 0 }

// The same spots, with the segments taken in the other order.
pub spec fn Spots.swapped(self) -> Spots { Spots { ..self, first: @second, second: @first } }

// The same spots, with each segment walked from its other end.
pub spec fn Spots.reversed(self) -> Spots {
  Spots { ..self, first: @whole - @first, second: @whole - @second }
}

// Whether the segments from a to b and from c to d cross, touch or overlap.
pub fn meet(a: Point, b: Point, c: Point, d: Point) -> Bool {
  claim if not result {
    every at: Spots { not meet_at(a, b, c, d, at) }
  }

  claim if result { meet_at(a, b, c, d, meeting(a, b, c, d)) }

  prove every at: Spots {
    if meet_at(a, b, c, d, at) { not are_separated(a, b, c, d) }
  } by {
    meeting_straddles(a, b, c, d, at)
    meeting_straddles(c, d, a, b, at.swapped())
    meeting_leaves_no_gap(a.x, b.x, c.x, d.x, at)  // Their ranges of x overlap.
    meeting_leaves_no_gap(a.y, b.y, c.y, d.y, at)  // The same holds along the other axis.
  }

  proof if not are_separated(a, b, c, d) { unseparated_meet(a, b, c, d) }
  not are_separated(a, b, c, d)
}

// What it means for the segment from c to d to meet a spot that's strictly between a and b.
pub spec fn meet_between_at(a: Point, b: Point, c: Point, d: Point, at: Spots) -> Bool {
  meet_at(a, b, c, d, at) and 0 < at.first < at.whole and not is_same_place(a, b)
}

// Whether the segment from c to d meets the one from a to b anywhere but at a and b.
pub fn meet_between(a: Point, b: Point, c: Point, d: Point) -> Bool {
  claim if not result {
    every at: Spots { not meet_between_at(a, b, c, d, at) }
  }

  claim if result { meet_between_at(a, b, c, d, meeting_between(a, b, c, d)) }

  prove every at: Spots {
    if meet_between_at(a, b, c, d, at) { may_pass(a, b, c, d) and may_pass(b, a, c, d) }
  } by {
    meeting_between_passes(a, b, c, d, at)
    meeting_between_passes(b, a, c, d, Spots { ..at, first: at.whole - at.first })
  }

  proof if meet(a, b, c, d) and may_pass(a, b, c, d) and may_pass(b, a, c, d) {
    passing_meets_between(a, b, c, d)
  }

  meet(a, b, c, d) and may_pass(a, b, c, d) and may_pass(b, a, c, d)
}

// Whether the segment from c to d can meet the one from a to b beyond a. It can't if it stays
// behind a, or if its line goes through a at an angle.
fn may_pass(a: Point, b: Point, c: Point, d: Point) -> Bool {
  (along(a, b, c) > 0 or along(a, b, d) > 0) and (across(c, d, a) != 0 or across(c, d, b) == 0)
}

// How far c is ahead of a on the way to b, multiplied by the distance from a to b.
fn along(a: Point, b: Point, c: Point) -> Int {
  (b.x - a.x) * (c.x - a.x) + (b.y - a.y) * (c.y - a.y)
}

// Whether going from a to b and on to c covers any spot twice, by going back or standing still.
pub fn doubles_back(a: Point, b: Point, c: Point) -> Bool {
  claim if not result {
    every at: Spots {
      if meet_at(a, b, b, c, at) { at.is_joint() }
    }
  }

  claim if result {
    meet_at(a, b, b, c, overlap(a, b, c)) and not overlap(a, b, c).is_joint()
  }

  prove every at: Spots {
    if meet_at(a, b, b, c, at) and not goes_back(a, b, c) { at.is_joint() }
  } by {
    going_on_meets_once(a, b, c, at)
  }

  proof if goes_back(a, b, c) { going_back_overlaps(a, b, c) }
  goes_back(a, b, c)
}

fn goes_back(a: Point, b: Point, c: Point) -> Bool {
  across(a, b, c) == 0 and (b.x - a.x) * (c.x - b.x) + (b.y - a.y) * (c.y - b.y) <= 0
}

fn are_separated(a: Point, b: Point, c: Point, d: Point) -> Bool {
  are_apart(a.x, b.x, c.x, d.x)
    or are_apart(a.y, b.y, c.y, d.y)
    or are_on_one_side(a, b, c, d)
    or are_on_one_side(c, d, a, b)
}

// Positive if c is to the left of the line from a to b, negative to its right, and zero on it.
fn across(a: Point, b: Point, c: Point) -> Int {
  (b.x - a.x) * (c.y - a.y) - (b.y - a.y) * (c.x - a.x)
}

// Whether c and d are both strictly on one side of the line through a and b.
fn are_on_one_side(a: Point, b: Point, c: Point, d: Point) -> Bool {
  (across(a, b, c) > 0 and across(a, b, d) > 0) or (across(a, b, c) < 0 and across(a, b, d) < 0)
}

// Whether there's a gap between the numbers from a to b and those from c to d.
fn are_apart(a: Coordinate, b: Coordinate, c: Coordinate, d: Coordinate) -> Bool {
  max(a, b) < min(c, d) or max(c, d) < min(a, b)
}

// `across` changes evenly from c to d, and is zero where the segments meet.
proof fn meeting_straddles(a: Point, b: Point, c: Point, d: Point, at: Spots) {
  require meet_at(a, b, c, d, at)
  claim not are_on_one_side(a, b, c, d)

  prove across(a, b, c) * (at.whole - at.second) + across(a, b, d) * at.second == 0
}

// A second spot would be both behind b on the way from a, and ahead of it on the way to c.
proof fn going_on_meets_once(a: Point, b: Point, c: Point, at: Spots) {
  require meet_at(a, b, b, c, at), not goes_back(a, b, c)
  claim at.is_joint()

  (behind, ahead) = (at.whole - at.first, at.second)
  (ux, uy, vx, vy) = (b.x - a.x, b.y - a.y, c.x - b.x, c.y - b.y)

  // If the walls are at an angle, that settles it.
  prove across(a, b, c) * behind == 0 and across(a, b, c) * ahead == 0
  if across(a, b, c) == 0 {
    first_is_zero(ux * vx + uy * vy, behind, vx * vx + vy * vy, ahead)

    // The same, for the other wall.
    first_is_zero(ux * vx + uy * vy, ahead, ux * ux + uy * uy, behind)
  }
}

proof fn first_is_zero(weight: Int, first: Int, other_weight: Int, other: Int) {
  require weight > 0, first >= 0, other_weight >= 0, other >= 0
  require weight * first + other_weight * other == 0
  claim first == 0
}

// Along each axis, the spot where the segments meet is between the ends of both.
proof fn meeting_leaves_no_gap(
  a: Coordinate,
  b: Coordinate,
  c: Coordinate,
  d: Coordinate,
  at: Spots,
) {
  require at.whole > 0, 0 <= at.first <= at.whole, 0 <= at.second <= at.whole
  require a * at.whole + (b - a) * at.first == c * at.whole + (d - c) * at.second
  claim not are_apart(a, b, c, d)
}

// ## Where segments meet
// A refusal is proved right by naming a spot that the two segments have in common.

// If the segments aren't parallel, it's where their lines cross. Otherwise it's an end of one.
pub spec fn meeting(a: Point, b: Point, c: Point, d: Point) -> Spots {
  opaque

  whole = across(a, b, d) - across(a, b, c)
  if whole > 0 {
    return Spots { first: across(c, d, a), second: -across(a, b, c), whole }
  }

  if whole < 0 {
    return Spots { first: -across(c, d, a), second: across(a, b, c), whole: -whole }
  }

  if is_in_box(a, b, c) { return at_start(a, b, c) }
  if is_in_box(a, b, d) { at_end(a, b, d) } else { at_start(c, d, a).swapped() }
}

// A spot that's covered twice by a line from a to b that goes back toward c.
pub spec fn overlap(a: Point, b: Point, c: Point) -> Spots {
  opaque

  if is_in_box(a, b, c) { at_end(a, b, c) } else { at_start(b, c, a).swapped() }
}

// Where the segment from a to b meets one that starts at p.
spec fn at_start(a: Point, b: Point, p: Point) -> Spots {
  if a.x != b.x {
    return Spots { first: (p.x - a.x).abs(), second: 0, whole: (b.x - a.x).abs() }
  }

  if a.y != b.y {
    return Spots { first: (p.y - a.y).abs(), second: 0, whole: (b.y - a.y).abs() }
  }

  Spots { first: 0, second: 0, whole: 1 }
}

// Where it meets one that ends at p.
spec fn at_end(a: Point, b: Point, p: Point) -> Spots {
  at = at_start(a, b, p)
  Spots { ..at, second: at.whole }
}

spec fn is_between(a: Int, b: Int, n: Int) -> Bool { a <= n <= b or b <= n <= a }

spec fn is_in_box(a: Point, b: Point, p: Point) -> Bool {
  is_between(a.x, b.x, p.x) and is_between(a.y, b.y, p.y)
}

proof fn unseparated_meet(a: Point, b: Point, c: Point, d: Point) {
  require not are_separated(a, b, c, d)
  claim meet_at(a, b, c, d, meeting(a, b, c, d))

  // Either their lines cross, or they're on one line and an end of one segment lies on the other.
  if across(a, b, c) != across(a, b, d) {
    lines_cross(a, b, c, d)
  } else if is_in_box(a, b, c) {
    lies_on(a, b, c, d)
  } else if is_in_box(a, b, d) {
    lies_on(a, b, d, c)
  } else {
    one_axis_decides(a, b, c)
    one_axis_decides(a, b, d)
    one_axis_decides(c, d, a)
    lies_on(c, d, a, b)
  }
}

proof fn going_back_overlaps(a: Point, b: Point, c: Point) {
  require goes_back(a, b, c)
  claim meet_at(a, b, b, c, overlap(a, b, c)) and not overlap(a, b, c).is_joint()

  // Either c stops short of a, or it goes past a.
  if is_in_box(a, b, c) {
    lies_on(a, b, c, b)
  } else {
    one_axis_decides(a, b, c)
    one_axis_decides(b, c, a)
    prove is_in_box(b, c, a)
    lies_on(b, c, a, b)
  }
}

// This is Cramer's rule.
proof fn lines_cross(a: Point, b: Point, c: Point, d: Point) {
  claim a.x * (across(a, b, d) - across(a, b, c)) + (b.x - a.x) * across(c, d, a)
    == c.x * (across(a, b, d) - across(a, b, c)) - (d.x - c.x) * across(a, b, c)
  claim a.y * (across(a, b, d) - across(a, b, c)) + (b.y - a.y) * across(c, d, a)
    == c.y * (across(a, b, d) - across(a, b, c)) - (d.y - c.y) * across(a, b, c)
}

// If p is on the segment from a to b, so is that end of any segment between p and q.
proof fn lies_on(a: Point, b: Point, p: Point, q: Point) {
  require across(a, b, p) == 0, is_in_box(a, b, p)
  claim meet_at(a, b, p, q, at_start(a, b, p))
  claim meet_at(a, b, q, p, at_end(a, b, p))
}

// A point on the line through a and b is between them if it is along an axis on which they differ.
proof fn one_axis_decides(a: Point, b: Point, p: Point) {
  require across(a, b, p) == 0
  claim if a.x != b.x and is_between(a.x, b.x, p.x) { is_in_box(a, b, p) }
  claim if a.y != b.y and is_between(a.y, b.y, p.y) { is_in_box(a, b, p) }
}
