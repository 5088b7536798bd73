// Why `join` finds the run of walls that it has to remove.
part of join

// Whether the rings have a corner here, from which they share the next wall but not the last one.
spec fn starts_sharing(first: [Point], second: [Point], i: Int, j: Int) -> Bool {
  0 <= i < first.size
    and 0 <= j < second.size
    and first[i] == second[j]
    and first[next_position(i, first.size)] == second[previous_position(j, second.size)]
    and first[previous_position(i, first.size)] != second[next_position(j, second.size)]
}

// The rings start to share walls where the run starts and nowhere else, and stop where it stops.
spec fn Run.is_the_only_one(self, first: [Point], second: [Point]) -> Bool {
  starts_sharing(first, second, @in_first, @in_second)
    and not share_walls(rotated(first, @in_first), rotated(second, @in_second), @walls + 1)
    and every i in 0..first.size {
      every j in 0..second.size {
        if starts_sharing(first, second, i, j) { i == @in_first and j == @in_second }
      }
    }
}

// Any other corner that the rings had in common would be in the joined outline twice.
proof fn removable_run_is_alone(first: [Point], second: [Point], run: Run) {
  require is_sound(first), is_sound(second), run.is_removable(first, second)
  claim run.is_the_only_one(first, second)

  (one, other) = (rotated(first, run.in_first), rotated(second, run.in_second))

  // None of the three rings repeats a corner.
  outline.start_is_ignored(first, run.in_first)
  outline.start_is_ignored(second, run.in_second)  // as for the first
  outline.corners_differ(one)
  outline.corners_differ(other)                          // as for the first
  outline.corners_differ(around(one, other, run.walls))  // the joined one

  only_start_is_first(one, other, run.walls)
  rotating_shifts_start(first, second, run.in_first, run.in_second, run.in_first, run.in_second)
  prove every i in 0..first.size {
    every j in 0..second.size {
      if starts_sharing(first, second, i, j) { i == run.in_first and j == run.in_second }
    }
  } by {
    rotating_shifts_start(first, second, run.in_first, run.in_second, i, j)
  }
}

proof fn only_start_is_first(one: [Point], other: [Point], walls: Int) {
  require one.size >= 3, other.size >= 3, walls >= 1, share_walls(one, other, walls)
  require all_differ(one), all_differ(other)
  require around(one, other, walls).size >= 3, all_differ(around(one, other, walls))
  claim not share_walls(one, other, walls + 1)
  claim every i in 0..one.size {
    every j in 0..other.size { starts_sharing(one, other, i, j) == (i == 0 and j == 0) }
  }
}

proof fn rotating_shifts_start(first: [Point], second: [Point], p: Int, q: Int, i: Int, j: Int) {
  require 0 <= p < first.size, 0 <= i < first.size, 0 <= q < second.size, 0 <= j < second.size
  claim starts_sharing(first, second, i, j) == starts_sharing(
    rotated(first, p),
    rotated(second, q),
    rotated_position(p, i, first.size),
    rotated_position(q, j, second.size),
  )
}
