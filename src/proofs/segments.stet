// Why the answers in segments.stet are exact. That segments meet is proved by naming a spot that
// they have in common.
part of segments

// ## `meet`

// `across` changes evenly from c to d, and is zero where the segments meet.
proof fn meeting_straddles(a: Point, b: Point, c: Point, d: Point, at: Spots) {
  require meet_at(a, b, c, d, at)
  claim not are_on_one_side(a, b, c, d)

  prove across(a, b, c) * (at.whole - at.second) + across(a, b, d) * at.second == 0
}

// Along each axis, the spot where the segments meet is between the ends of both.
proof fn meeting_leaves_no_gap(
  a: Coordinate,
  b: Coordinate,
  c: Coordinate,
  d: Coordinate,
  at: Spots,
) {
  require at.whole > 0, 0 <= at.first <= at.whole, 0 <= at.second <= at.whole
  require a * at.whole + (b - a) * at.first == c * at.whole + (d - c) * at.second
  claim not are_apart(a, b, c, d)
}

// If the segments aren't parallel, it's where their lines cross. Otherwise it's an end of one.
pub spec fn meeting(a: Point, b: Point, c: Point, d: Point) -> Spots {
  opaque

  whole = across(a, b, d) - across(a, b, c)
  if whole > 0 {
    return Spots { first: across(c, d, a), second: -across(a, b, c), whole }
  }

  if whole < 0 {
    return Spots { first: -across(c, d, a), second: across(a, b, c), whole: -whole }
  }

  if is_in_box(a, b, c) { return at_start(a, b, c) }
  if is_in_box(a, b, d) { at_end(a, b, d) } else { at_start(c, d, a).swapped() }
}

proof fn unseparated_meet(a: Point, b: Point, c: Point, d: Point) {
  require not are_separated(a, b, c, d)
  claim meet_at(a, b, c, d, meeting(a, b, c, d))

  // Either their lines cross, or they're on one line and an end of one segment lies on the other.
  if across(a, b, c) != across(a, b, d) {
    lines_cross(a, b, c, d)
  } else if is_in_box(a, b, c) {
    lies_on(a, b, c, d)
  } else if is_in_box(a, b, d) {
    lies_on(a, b, d, c)
  } else {
    one_axis_decides(a, b, c)
    one_axis_decides(a, b, d)
    one_axis_decides(c, d, a)
    lies_on(c, d, a, b)
  }
}

// This is Cramer's rule.
proof fn lines_cross(a: Point, b: Point, c: Point, d: Point) {
  claim a.x * (across(a, b, d) - across(a, b, c)) + (b.x - a.x) * across(c, d, a)
    == c.x * (across(a, b, d) - across(a, b, c)) - (d.x - c.x) * across(a, b, c)
  claim a.y * (across(a, b, d) - across(a, b, c)) + (b.y - a.y) * across(c, d, a)
    == c.y * (across(a, b, d) - across(a, b, c)) - (d.y - c.y) * across(a, b, c)
}

// ## `doubles_back`

// A second spot would be both behind b on the way from a, and ahead of it on the way to c.
proof fn going_on_meets_once(a: Point, b: Point, c: Point, at: Spots) {
  require meet_at(a, b, b, c, at), not goes_back(a, b, c)
  claim at.is_joint()

  (behind, ahead) = (at.whole - at.first, at.second)
  (ux, uy, vx, vy) = (b.x - a.x, b.y - a.y, c.x - b.x, c.y - b.y)

  // If the walls are at an angle, that settles it.
  prove across(a, b, c) * behind == 0 and across(a, b, c) * ahead == 0
  if across(a, b, c) == 0 {
    first_is_zero(ux * vx + uy * vy, behind, vx * vx + vy * vy, ahead)

    // The same, for the other wall.
    first_is_zero(ux * vx + uy * vy, ahead, ux * ux + uy * uy, behind)
  }
}

proof fn first_is_zero(weight: Int, first: Int, other_weight: Int, other: Int) {
  require weight > 0, first >= 0, other_weight >= 0, other >= 0
  require weight * first + other_weight * other == 0
  claim first == 0
}

// A spot that's covered twice by a line from a to b that goes back toward c.
pub spec fn overlap(a: Point, b: Point, c: Point) -> Spots {
  opaque

  if is_in_box(a, b, c) { at_end(a, b, c) } else { at_start(b, c, a).swapped() }
}

proof fn going_back_overlaps(a: Point, b: Point, c: Point) {
  require goes_back(a, b, c)
  claim meet_at(a, b, b, c, overlap(a, b, c)) and not overlap(a, b, c).is_joint()

  // Either c stops short of a, or it goes past a.
  if is_in_box(a, b, c) {
    lies_on(a, b, c, b)
  } else {
    one_axis_decides(a, b, c)
    one_axis_decides(b, c, a)
    prove is_in_box(b, c, a)
    lies_on(b, c, a, b)
  }
}

// ## `meet_between`

// Both `along` and `across` change evenly on the way along a segment.
proof fn meeting_between_passes(a: Point, b: Point, c: Point, d: Point, at: Spots) {
  require meet_between_at(a, b, c, d, at)
  claim may_pass(a, b, c, d)

  prove along(a, b, b) > 0
  prove along(a, b, c) * (at.whole - at.second) + along(a, b, d) * at.second
    == along(a, b, b) * at.first
  prove across(c, d, a) * (at.whole - at.first) + across(c, d, b) * at.first == 0
}

// If the segments aren't on one line, they only meet once. Otherwise it's c or d, or if neither of
// those is between a and b, the spot halfway from a to b.
pub spec fn meeting_between(a: Point, b: Point, c: Point, d: Point) -> Spots {
  opaque

  if across(c, d, a) != 0 { return meeting(a, b, c, d) }
  overlap_between(along(a, b, b), along(a, b, c), along(a, b, d))
}

// The same, on a number line, for the segments from 0 to b and from c to d.
spec fn overlap_between(b: Int, c: Int, d: Int) -> Spots {
  opaque

  claim if b > 0 and max(c, d) > 0 and min(c, d) < b {
    0 < result.first < result.whole
      and 0 <= result.second <= result.whole
      and b * result.first == c * (result.whole - result.second) + d * result.second
  }

  if 0 < c < b { return Spots { first: c, second: 0, whole: b } }
  if 0 < d < b { return Spots { first: d, second: b, whole: b } }
  if c < d {
    return Spots { first: d - c, second: b - 2 * c, whole: 2 * (d - c) }
  }

  Spots { first: c - d, second: 2 * c - b, whole: 2 * (c - d) }
}

proof fn passing_meets_between(a: Point, b: Point, c: Point, d: Point) {
  require meet(a, b, c, d), may_pass(a, b, c, d), may_pass(b, a, c, d)
  claim meet_between_at(a, b, c, d, meeting_between(a, b, c, d))

  prove not is_same_place(a, b)

  // If the segments cross at an angle, neither a nor b is on the line through c and d.
  if across(c, d, a) == 0 {
    prove across(a, b, c) == 0 and across(a, b, d) == 0
    meet_on_one_line(a, b, c, d, overlap_between(along(a, b, b), along(a, b, c), along(a, b, d)))
  }
}

// On the line through a and b, `along` is enough to tell two spots apart.
proof fn meet_on_one_line(a: Point, b: Point, c: Point, d: Point, at: Spots) {
  require across(a, b, c) == 0, across(a, b, d) == 0, along(a, b, b) > 0
  require at.whole > 0, 0 <= at.first <= at.whole, 0 <= at.second <= at.whole
  require along(a, b, b) * at.first
    == along(a, b, c) * (at.whole - at.second) + along(a, b, d) * at.second
  claim meet_at(a, b, c, d, at)

  // The gap between the two spots has no part along the line, and none across it.
  (dx, dy) = (b.x - a.x, b.y - a.y)
  gap_x = (a.x - c.x) * at.whole + dx * at.first - (d.x - c.x) * at.second
  gap_y = (a.y - c.y) * at.whole + dy * at.first - (d.y - c.y) * at.second
  gap_is_zero(dx, dy, gap_x, gap_y)
}

proof fn gap_is_zero(dx: Int, dy: Int, x: Int, y: Int) {
  require dx * dx + dy * dy > 0, dx * x + dy * y == 0, dx * y - dy * x == 0
  claim x == 0 and y == 0
}

// ## A point on a segment

// Where the segment from a to b meets one that starts at p.
spec fn at_start(a: Point, b: Point, p: Point) -> Spots {
  if a.x != b.x {
    return Spots { first: (p.x - a.x).abs(), second: 0, whole: (b.x - a.x).abs() }
  }

  if a.y != b.y {
    return Spots { first: (p.y - a.y).abs(), second: 0, whole: (b.y - a.y).abs() }
  }

  Spots { first: 0, second: 0, whole: 1 }
}

// Where it meets one that ends at p.
spec fn at_end(a: Point, b: Point, p: Point) -> Spots {
  at = at_start(a, b, p)
  Spots { ..at, second: at.whole }
}

spec fn is_between(a: Int, b: Int, n: Int) -> Bool { a <= n <= b or b <= n <= a }

spec fn is_in_box(a: Point, b: Point, p: Point) -> Bool {
  is_between(a.x, b.x, p.x) and is_between(a.y, b.y, p.y)
}

// If p is on the segment from a to b, so is that end of any segment between p and q.
proof fn lies_on(a: Point, b: Point, p: Point, q: Point) {
  require across(a, b, p) == 0, is_in_box(a, b, p)
  claim meet_at(a, b, p, q, at_start(a, b, p))
  claim meet_at(a, b, q, p, at_end(a, b, p))
}

// A point on the line through a and b is between them if it is along an axis on which they differ.
proof fn one_axis_decides(a: Point, b: Point, p: Point) {
  require across(a, b, p) == 0
  claim if a.x != b.x and is_between(a.x, b.x, p.x) { is_in_box(a, b, p) }
  claim if a.y != b.y and is_between(a.y, b.y, p.y) { is_in_box(a, b, p) }
}
