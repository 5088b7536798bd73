// Whether straight segments between points meet. It's all whole numbers, so nothing is rounded.
part proofs/segments

import ./grid { Coordinate, Point, is_same_place }

// A spot on each of two segments. One is `first / whole` of the way along the first segment, and
// the other is `second / whole` of the way along the second. Fractions are enough, since segments
// between grid points can't meet only at an irrational spot.
pub spec data Spots { first: Int, second: Int, whole: Int }

// What it means for the segments from a to b and from c to d to meet at those spots.
pub spec fn meet_at(a: Point, b: Point, c: Point, d: Point, at: Spots) -> Bool {
  at.whole > 0
    and 0 <= at.first <= at.whole
    and 0 <= at.second <= at.whole
    and a.x * at.whole + (b.x - a.x) * at.first == c.x * at.whole + (d.x - c.x) * at.second
    and a.y * at.whole + (b.y - a.y) * at.first == c.y * at.whole + (d.y - c.y) * at.second
}

// The spot where the first segment ends and the second begins.
pub spec fn Spots.is_joint(self) -> Bool { @first == @whole and @second == 0 }

// The same spots, with the segments taken in the other order.
pub spec fn Spots.swapped(self) -> Spots { Spots { ..self, first: @second, second: @first } }

// The same spots, with each segment walked from its other end.
pub spec fn Spots.reversed(self) -> Spots {
  Spots { ..self, first: @whole - @first, second: @whole - @second }
}

// Whether the segments from a to b and from c to d cross, touch or overlap.
pub fn meet(a: Point, b: Point, c: Point, d: Point) -> Bool {
  claim if not result {
    every at: Spots { not meet_at(a, b, c, d, at) }
  }

  claim if result { meet_at(a, b, c, d, meeting(a, b, c, d)) }

  prove every at: Spots {
    if meet_at(a, b, c, d, at) { not are_separated(a, b, c, d) }
  } by {
    meeting_straddles(a, b, c, d, at)
    meeting_straddles(c, d, a, b, at.swapped())
    meeting_leaves_no_gap(a.x, b.x, c.x, d.x, at)  // Their ranges of x overlap.
    meeting_leaves_no_gap(a.y, b.y, c.y, d.y, at)  // The same holds along the other axis.
  }

  proof if not are_separated(a, b, c, d) { unseparated_meet(a, b, c, d) }
  not are_separated(a, b, c, d)
}

// What it means for the segment from c to d to meet a spot that's strictly between a and b.
pub spec fn meet_between_at(a: Point, b: Point, c: Point, d: Point, at: Spots) -> Bool {
  meet_at(a, b, c, d, at) and 0 < at.first < at.whole and not is_same_place(a, b)
}

// Whether the segment from c to d meets the one from a to b anywhere but at a and b.
pub fn meet_between(a: Point, b: Point, c: Point, d: Point) -> Bool {
  claim if not result {
    every at: Spots { not meet_between_at(a, b, c, d, at) }
  }

  claim if result { meet_between_at(a, b, c, d, meeting_between(a, b, c, d)) }

  prove every at: Spots {
    if meet_between_at(a, b, c, d, at) { may_pass(a, b, c, d) and may_pass(b, a, c, d) }
  } by {
    meeting_between_passes(a, b, c, d, at)
    meeting_between_passes(b, a, c, d, Spots { ..at, first: at.whole - at.first })
  }

  proof if meet(a, b, c, d) and may_pass(a, b, c, d) and may_pass(b, a, c, d) {
    passing_meets_between(a, b, c, d)
  }

  meet(a, b, c, d) and may_pass(a, b, c, d) and may_pass(b, a, c, d)
}

// Whether the segment from c to d can meet the one from a to b beyond a. It can't if it stays
// behind a, or if its line goes through a at an angle.
fn may_pass(a: Point, b: Point, c: Point, d: Point) -> Bool {
  (along(a, b, c) > 0 or along(a, b, d) > 0) and (across(c, d, a) != 0 or across(c, d, b) == 0)
}

// How far c is ahead of a on the way to b, multiplied by the distance from a to b.
fn along(a: Point, b: Point, c: Point) -> Int {
  (b.x - a.x) * (c.x - a.x) + (b.y - a.y) * (c.y - a.y)
}

// Whether going from a to b and on to c covers any spot twice, by going back or standing still.
pub fn doubles_back(a: Point, b: Point, c: Point) -> Bool {
  claim if not result {
    every at: Spots {
      if meet_at(a, b, b, c, at) { at.is_joint() }
    }
  }

  claim if result {
    meet_at(a, b, b, c, overlap(a, b, c)) and not overlap(a, b, c).is_joint()
  }

  prove every at: Spots {
    if meet_at(a, b, b, c, at) and not goes_back(a, b, c) { at.is_joint() }
  } by {
    going_on_meets_once(a, b, c, at)
  }

  proof if goes_back(a, b, c) { going_back_overlaps(a, b, c) }
  goes_back(a, b, c)
}

fn goes_back(a: Point, b: Point, c: Point) -> Bool {
  across(a, b, c) == 0 and (b.x - a.x) * (c.x - b.x) + (b.y - a.y) * (c.y - b.y) <= 0
}

fn are_separated(a: Point, b: Point, c: Point, d: Point) -> Bool {
  are_apart(a.x, b.x, c.x, d.x)
    or are_apart(a.y, b.y, c.y, d.y)
    or are_on_one_side(a, b, c, d)
    or are_on_one_side(c, d, a, b)
}

// Positive if c is to the left of the line from a to b, negative to its right, and zero on it.
fn across(a: Point, b: Point, c: Point) -> Int {
  (b.x - a.x) * (c.y - a.y) - (b.y - a.y) * (c.x - a.x)
}

// Whether c and d are both strictly on one side of the line through a and b.
fn are_on_one_side(a: Point, b: Point, c: Point, d: Point) -> Bool {
  (across(a, b, c) > 0 and across(a, b, d) > 0) or (across(a, b, c) < 0 and across(a, b, d) < 0)
}

// Whether there's a gap between the numbers from a to b and those from c to d.
fn are_apart(a: Coordinate, b: Coordinate, c: Coordinate, d: Coordinate) -> Bool {
  max(a, b) < min(c, d) or max(c, d) < min(a, b)
}
