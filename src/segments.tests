import ./sketch { at }

// Every point of a 4 by 3 grid. Segments there meet at fractions no finer than twelfths.
fn small_grid() -> List<Point> { List.filled_by(12, i => at(i % 4, i / 4)) }

// Tries every pair of spots on the two segments. It can leave out the one where b is also c, or
// those at a and b.
fn meet_slowly(
  a: Point,
  b: Point,
  c: Point,
  d: Point,
  skips_joint: Bool = false,
  skips_ends: Bool = false,
) -> Bool {
  for whole in 7..=12 {  // Each smaller number divides one of these.
    for first in 0..=whole {
      if skips_ends and (first == 0 or first == whole or a == b) { continue }
      (x, y) = (a.x * (whole - first) + b.x * first, a.y * (whole - first) + b.y * first)
      for second in 0..=whole {
        if skips_joint and first == whole and second == 0 { continue }
        if x == c.x * (whole - second) + d.x * second
            and y == c.y * (whole - second) + d.y * second {
          return true
        }
      }
    }
  }

  false
}

test "on a small grid, segments meet exactly when they have a spot in common" {
  points = small_grid()
  (a, b) = (points[each(0..12)], points[each(0..12)])
  for c in points {
    expect doubles_back(a, b, c) == meet_slowly(a, b, b, c, skips_joint: true)
    for d in points {
      expect meet(a, b, c, d) == meet_slowly(a, b, c, d)
      expect meet_between(a, b, c, d) == meet_slowly(a, b, c, d, skips_ends: true)
    }
  }
}

test "a near miss across the whole grid is still a miss" {
  (low, high) = (at(-10_000_000, -10_000_000), at(10_000_000, 9_999_999))
  expect not meet(low, high, at(9_999_999, 9_999_998), at(10_000_000, -10_000_000))
  expect meet(low, high, at(9_999_999, 9_999_999), at(10_000_000, -10_000_000))
}
