// What every shape and repair needs to say about a list of points. A line is any such list. A ring
// is one whose last point is joined to its first, and whose points are called corners.
import ./grid { Point, is_same_place }

// Whether `line` goes straight from a to b somewhere.
pub spec fn has_step(line: [Point], a: Point, b: Point) -> Bool {
  any i in 1..line.size { line[i - 1] == a and line[i] == b }
}

// Whether a wall runs from a to b.
pub spec fn has_wall(ring: [Point], a: Point, b: Point) -> Bool {
  has_step(ring, a, b) or (ring.last() == a and ring.first() == b)
}

// Whether no two corners are in one place.
pub spec fn all_differ(ring: [Point]) -> Bool {
  every j in 0..ring.size {
    every i in 0..j { not is_same_place(ring[i], ring[j]) }
  }
}

// ## Going around a ring

pub spec fn next_position(at: Int, size: Int) -> Int {
  if at == size - 1 { 0 } else { at + 1 }
}

pub spec fn previous_position(at: Int, size: Int) -> Int {
  if at == 0 { size - 1 } else { at - 1 }
}

pub fn next_corner(ring: [Point], at: Size) -> Point {
  require at < ring.size
  claim result == ring[next_position(at, ring.size)]

  ring[if at + 1 < ring.size { at + 1 } else { 0 }]
}

pub fn previous_corner(ring: [Point], at: Size) -> Point {
  require at < ring.size
  claim result == ring[previous_position(at, ring.size)]

  ring[if at > 0 { at - 1 } else { ring.size - 1 }]
}

// ## Starting at another corner

// The same ring, listed from `start`.
pub spec fn rotated(ring: [Point], start: Int) -> [Point] {
  require 0 <= start < ring.size

  ring[start..] + ring[..start]
}

// Where a ring's position `at` ends up, once it's listed from `start`.
pub spec fn rotated_position(start: Int, at: Int, size: Int) -> Int {
  if at >= start { at - start } else { at - start + size }
}

// Where the rotated ring's position `at` came from.
pub spec fn original_position(start: Int, at: Int, size: Int) -> Int {
  if start + at < size { start + at } else { start + at - size }
}
