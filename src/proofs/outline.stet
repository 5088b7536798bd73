// The lemmas behind the claims about outlines.
part of outline

// ## Tracing in the other direction

proof fn direction_is_ignored(ring: [Point]) {
  claim is_traceable(ring.reversed()) == is_traceable(ring)
  claim twice_enclosed(ring.reversed()) == -twice_enclosed(ring)

  area.reversing_negates_area(ring)
  if ring.size >= 3 and never_crosses(ring) { reversed_never_crosses(ring, ring.reversed()) }
  if ring.size >= 3 and never_crosses(ring.reversed()) {
    reversed_never_crosses(ring.reversed(), ring)
  }
}

proof fn reversed_never_crosses(ring: [Point], back: [Point]) {
  require ring.size >= 3, never_crosses(ring), back.size == ring.size
  require every i in 0..ring.size { back[i] == ring[ring.size - 1 - i] }
  claim never_crosses(back)

  prove every j in 0..ring.size {
    every i in 0..j { walls_keep_clear(back, i, j) }
  } by {
    reversed_walls_keep_clear(ring, back, i, j)
  }
}

// Each wall of `back` is one of the ring's, walked from its other end.
proof fn reversed_walls_keep_clear(ring: [Point], back: [Point], i: Int, j: Int) {
  require ring.size >= 3, never_crosses(ring), back.size == ring.size, 0 <= i < j < ring.size
  require every k in 0..ring.size { back[k] == ring[ring.size - 1 - k] }
  claim walls_keep_clear(back, i, j)

  n = ring.size
  if j == n - 1 {
    prove walls_keep_clear(ring, n - 2 - i, j)
    prove every at: Spots {
      if meet_at(back[i], back[i + 1], back[j], back[0], at) {
        meet_at(ring[n - 2 - i], ring[n - 1 - i], ring[j], ring[0], at.reversed())
      }
    }
  } else {
    prove walls_keep_clear(ring, n - 2 - j, n - 2 - i)
    prove every at: Spots {
      if meet_at(back[i], back[i + 1], back[j], back[j + 1], at) {
        meet_at(
          ring[n - 2 - j],
          ring[n - 1 - j],
          ring[n - 2 - i],
          ring[n - 1 - i],
          at.reversed().swapped(),
        )
      }
    }
  }
}

// ## No corner is repeated

// Two walls that started in the same place would meet there.
pub proof fn corners_differ(ring: [Point]) {
  require never_crosses(ring)
  claim all_differ(ring)

  prove every j in 0..ring.size {
    every i in 0..j { not is_same_place(ring[i], ring[j]) }
  } by {
    prove not meet_at(ring[i], ring[i + 1], ring[j], ring[next_position(j, ring.size)], Spots {
      first: 0,
      second: 0,
      whole: 1,
    })
  }
}

// ## Starting at another corner

pub proof fn start_is_ignored(ring: [Point], start: Int) {
  require 0 <= start < ring.size
  claim is_traceable(rotated(ring, start)) == is_traceable(ring)
  claim twice_enclosed(rotated(ring, start)) == twice_enclosed(ring)

  other = rotated(ring, start)
  if start > 0 {
    // Both orders have the same two pieces, and the same two steps between them.
    area.swept_of_two(ring[..start], ring[start..])
    area.swept_of_two(ring[start..], ring[..start])
    if never_crosses(ring) { rotated_never_crosses(ring, other, start) }
    if never_crosses(other) { rotated_never_crosses(other, ring, ring.size - start) }
  }
}

pub proof fn rotating_keeps_walls(ring: [Point], start: Int) {
  require 0 <= start < ring.size
  claim every a: Point, b: Point { has_wall(rotated(ring, start), a, b) == has_wall(ring, a, b) }
}

proof fn rotated_never_crosses(ring: [Point], other: [Point], start: Int) {
  require never_crosses(ring), other.size == ring.size, 0 < start < ring.size
  require every k in 0..ring.size { other[k] == ring[original_position(start, k, ring.size)] }
  claim never_crosses(other)

  prove every j in 0..ring.size {
    every i in 0..j { walls_keep_clear(other, i, j) }
  } by {
    rotated_walls_keep_clear(ring, other, start, i, j)
  }
}

proof fn rotated_walls_keep_clear(ring: [Point], other: [Point], start: Int, i: Int, j: Int) {
  require never_crosses(ring),
    other.size == ring.size,
    0 < start < ring.size,
    0 <= i < j < ring.size
  require every k in 0..ring.size { other[k] == ring[original_position(start, k, ring.size)] }
  claim walls_keep_clear(other, i, j)

  n = ring.size
  (p, q) = (original_position(start, i, n), original_position(start, j, n))
  (a, b, c, d) = (ring[p], ring[next_position(p, n)], ring[q], ring[next_position(q, n)])

  // Walls i and j of the other ring are walls p and q of this one.
  prove other[i] == a and other[i + 1] == b and other[j] == c and other[next_position(j, n)] == d

  // If the two walls have changed places, so have the spots on them.
  if q < p {
    prove walls_keep_clear(ring, q, p)
    prove every at: Spots {
      if meet_at(a, b, c, d, at) { meet_at(c, d, a, b, at.swapped()) }
    }
  }
}

// ## Welding

proof fn weld_of_one_corner(weld: Weld, ring: [Point]) {
  require all_differ(ring), not (ring.has(weld.keep) and ring.has(weld.remove))
  claim after_weld(weld, ring) == weld.all_replaced(ring)

  weld.closing_no_step(ring)  // No two corners become one.
}

proof fn weld_along_wall(weld: Weld, ring: [Point], at: Int) {
  require ring.size >= 3, never_crosses(ring), 0 <= at < ring.size
  require ring[at] == weld.remove, is_adjacent(ring, at, weld.keep)
  claim is_sound(after_weld(weld, ring)) == is_sound(ring.without(at))

  corners_differ(ring)
  rest = ring.without(at)
  if at > 0 and ring[at - 1] == weld.keep {
    weld.closing_one_step(ring, at)
    prove weld.merged(ring) == rest
  } else if at < ring.size - 1 and ring[at + 1] == weld.keep {
    weld.closing_one_step(ring, at + 1)
    prove weld.merged(ring) == rest
  } else if at > 0 {
    weld.closing_no_step(ring)  // It's the last wall, which isn't a step of the list.
    prove after_weld(weld, ring) == rest
  } else {
    weld.closing_no_step(ring)
    prove after_weld(weld, ring) == rotated(rest, rest.size - 1)
    start_is_ignored(rest, rest.size - 1)
  }
}

proof fn only_places_matter(ring: [Point], double: [Point]) {
  require is_sound(ring), double.size == ring.size
  require every i in 0..ring.size { is_same_place(ring[i], double[i]) }
  claim is_sound(double)

  prove every j in 0..ring.size {
    every i in 0..j { walls_keep_clear(double, i, j) }
  }
}

// ## Attaching

// The area between the edge and the two that replace it, doubled and with a sign.
spec fn twice_triangle(attachment: Attachment) -> Int {
  wedge(attachment.from, attachment.point)
    + wedge(attachment.point, attachment.to)
    - wedge(attachment.from, attachment.to)
}

proof fn bending_adds_triangle(attachment: Attachment, ring: [Point], bent: [Point]) {
  require ring.size >= 3, never_crosses(ring), is_bent_from(attachment, ring, bent)

  spec gain = twice_enclosed(bent) - twice_enclosed(ring)
  claim gain == twice_triangle(attachment) or gain == -twice_triangle(attachment)
  claim if has_wall(ring, attachment.from, attachment.to) { gain == twice_triangle(attachment) }
  claim if has_wall(ring, attachment.to, attachment.from) { gain == -twice_triangle(attachment) }

  corners_differ(ring)
  prove every at in 0..ring.size {
    twice_enclosed(inserted_after(ring, at, attachment.point)) - twice_enclosed(ring)
      == wedge(ring[at], attachment.point)
        + wedge(attachment.point, ring[next_position(at, ring.size)])
        - wedge(ring[at], ring[next_position(at, ring.size)])
  } by {
    if at < ring.size - 1 {
      area.swept_of_two(ring[..at + 1], ring[at + 1..])
      area.swept_of_two(ring[..at + 1] + [attachment.point], ring[at + 1..])
    }
  }
}

proof fn repeated_corner_touches(ring: [Point], at: Int, point: Point) {
  require 0 <= at < ring.size
  claim if ring.has(point) { not never_crosses(inserted_after(ring, at, point)) }

  bent = inserted_after(ring, at, point)
  if never_crosses(bent) { corners_differ(bent) }
}
