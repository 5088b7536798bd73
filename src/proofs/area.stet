// How reversing, cutting and splicing rings affect their area.
part of area

// Putting two lines end to end adds one step, between them.
pub proof fn swept_of_two(first: [Point], second: [Point]) {
  require first.size > 0, second.size > 0
  claim swept(first + second)
    == swept(first) + wedge(first[first.size - 1], second[0]) + swept(second)

  if second.size > 1 { swept_of_two(first, second[..second.size - 1]) }
}

pub proof fn reversing_negates_area(ring: [Point]) {
  claim twice_enclosed(ring.reversed()) == -twice_enclosed(ring)

  reversing_negates_swept(ring)
}

proof fn reversing_negates_swept(line: [Point]) {
  claim swept(line.reversed()) == -swept(line)

  if line.size >= 2 {
    rest = line[..line.size - 1]
    reversing_negates_swept(rest)
    swept_of_two([line[line.size - 1]], rest.reversed())
  }
}

// The two parts walk the cut in opposite directions, so its wedges cancel.
pub proof fn cut_keeps_area(ring: [Point], end: Int) {
  require 0 < end < ring.size
  claim twice_enclosed(ring[..end + 1]) + twice_enclosed(ring[end..] + [ring[0]])
    == twice_enclosed(ring)
}

// Two rings leave one corner along the same `shared` walls, the first forward and the second
// backward. The ring that goes around both has their total area, since those walls' wedges cancel.
pub proof fn splice_keeps_area(first: [Point], second: [Point], shared: Int) {
  require 0 <= shared < first.size, shared < second.size, first[0] == second[0]
  require every i in 1..=shared { first[i] == second[second.size - i] }
  claim twice_enclosed(first[shared..] + second[..second.size - shared])
    == twice_enclosed(first) + twice_enclosed(second)

  if shared > 0 {
    splice_keeps_area(first, second, shared - 1)
    swept_of_two(first[shared - 1..], second[..second.size - shared + 1])
    swept_of_two([first[shared - 1]], first[shared..])
  }
}
