// Why `meet_between` is exact.
part of segments

// Both `along` and `across` change evenly on the way along a segment.
proof fn meeting_between_passes(a: Point, b: Point, c: Point, d: Point, at: Spots) {
  require meet_between_at(a, b, c, d, at)
  claim may_pass(a, b, c, d)

  prove along(a, b, b) > 0
  prove along(a, b, c) * (at.whole - at.second) + along(a, b, d) * at.second
    == along(a, b, b) * at.first
  prove across(c, d, a) * (at.whole - at.first) + across(c, d, b) * at.first == 0
}

// If the segments aren't on one line, they only meet once. Otherwise it's c or d, or if neither of
// those is between a and b, the spot halfway from a to b.
pub spec fn meeting_between(a: Point, b: Point, c: Point, d: Point) -> Spots {
  opaque

  if across(c, d, a) != 0 { return meeting(a, b, c, d) }
  overlap_between(along(a, b, b), along(a, b, c), along(a, b, d))
}

// The same, on a number line, for the segments from 0 to b and from c to d.
spec fn overlap_between(b: Int, c: Int, d: Int) -> Spots {
  opaque

  claim if b > 0 and max(c, d) > 0 and min(c, d) < b {
    0 < result.first < result.whole
      and 0 <= result.second <= result.whole
      and b * result.first == c * (result.whole - result.second) + d * result.second
  }

  if 0 < c < b { return Spots { first: c, second: 0, whole: b } }
  if 0 < d < b { return Spots { first: d, second: b, whole: b } }
  if c < d {
    return Spots { first: d - c, second: b - 2 * c, whole: 2 * (d - c) }
  }

  Spots { first: c - d, second: 2 * c - b, whole: 2 * (c - d) }
}

proof fn passing_meets_between(a: Point, b: Point, c: Point, d: Point) {
  require meet(a, b, c, d), may_pass(a, b, c, d), may_pass(b, a, c, d)
  claim meet_between_at(a, b, c, d, meeting_between(a, b, c, d))

  prove not is_same_place(a, b)

  // If the segments cross at an angle, neither a nor b is on the line through c and d.
  if across(c, d, a) == 0 {
    prove across(a, b, c) == 0 and across(a, b, d) == 0
    meet_on_one_line(a, b, c, d, overlap_between(along(a, b, b), along(a, b, c), along(a, b, d)))
  }
}

// On the line through a and b, `along` is enough to tell two spots apart.
proof fn meet_on_one_line(a: Point, b: Point, c: Point, d: Point, at: Spots) {
  require across(a, b, c) == 0, across(a, b, d) == 0, along(a, b, b) > 0
  require at.whole > 0, 0 <= at.first <= at.whole, 0 <= at.second <= at.whole
  require along(a, b, b) * at.first
    == along(a, b, c) * (at.whole - at.second) + along(a, b, d) * at.second
  claim meet_at(a, b, c, d, at)

  // The gap between the two spots has no part along the line, and none across it.
  (dx, dy) = (b.x - a.x, b.y - a.y)
  gap_x = (a.x - c.x) * at.whole + dx * at.first - (d.x - c.x) * at.second
  gap_y = (a.y - c.y) * at.whole + dy * at.first - (d.y - c.y) * at.second
  gap_is_zero(dx, dy, gap_x, gap_y)
}

proof fn gap_is_zero(dx: Int, dy: Int, x: Int, y: Int) {
  require dx * dx + dy * dy > 0, dx * x + dy * y == 0, dx * y - dy * x == 0
  claim x == 0 and y == 0
}
