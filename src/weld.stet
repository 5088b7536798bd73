// A weld, which replaces one point by another that's near it.
part proofs/weld

import ./grid { Distance, Point }
import ./lines { has_step }

pub type Weld { pub readonly keep: Point, pub readonly remove: Point }
  claim @keep.id != @remove.id

pub type Refusal = same_point | too_far_apart

pub fn Weld.of(keep: Point, remove: Point, reach: Distance) -> Weld {
  claim succeeds == (keep.id != remove.id and are_within(keep, remove, reach))
  claim if succeeds { result.keep == keep and result.remove == remove }

  if keep.id == remove.id { fail Refusal.same_point }
  if not are_within(keep, remove, reach) { fail Refusal.too_far_apart }
  Weld { keep, remove }
}

fn are_within(a: Point, b: Point, reach: Distance) -> Bool {
  (a.x - b.x) * (a.x - b.x) + (a.y - b.y) * (a.y - b.y) <= reach * reach
}

// Where a use of `point` ends up.
pub fn Weld.replaced(self, point: Point) -> Point {
  claim result != @remove
  claim result == point or (point == @remove and result == @keep)

  if point == @remove { @keep } else { point }
}

// Replaces the removed point along the line, and leaves out any step from the kept point to itself.
pub fn Weld.applied_to(self, line: [Point]) -> List<Point> {
  claim result.size <= line.size
  claim every point in line { result.has(@replaced(point)) }
  claim every point in result {
    any was in line { point == @replaced(was) }
  }

  claim if line.size > 0 {
    result.first() == @replaced(line[0]) and result.last() == @replaced(line[line.size - 1])
  }

  claim every i in 1..result.size { result[i - 1] != result[i] }
  claim every i in 1..line.size { @keeps_step(line[i - 1], line[i], result) }
  claim every i in 1..result.size { @comes_from_step(line, result[i - 1], result[i]) }
  claim result == @merged(line)

  var welded = List<Point>()
  for at, point in line {
    invariant if at > 0 {
      welded.size > 0 and welded[welded.size - 1] == @replaced(line[at - 1])
    }

    next = @replaced(point)
    if welded.last() != next { welded.push(next) }
  }

  welded
}

// The step from a to b is still in `welded`, unless the weld made its ends one point.
pub spec fn Weld.keeps_step(self, a: Point, b: Point, welded: [Point]) -> Bool {
  @replaced(a) == @replaced(b) or has_step(welded, @replaced(a), @replaced(b))
}

// A step from a to b is one of the line's own, as the weld leaves it.
pub spec fn Weld.comes_from_step(self, line: [Point], a: Point, b: Point) -> Bool {
  any i in 1..line.size { a == @replaced(line[i - 1]) and b == @replaced(line[i]) }
}

// ## What a weld makes of a line

// The line with the removed point replaced, and no point left out.
pub spec fn Weld.all_replaced(self, line: [Point]) -> [Point] {
  line.map(point => @replaced(point))
}

// The same, without any point that repeats the one before it.
pub spec fn Weld.merged(self, line: [Point]) -> [Point] {
  last = line.last() else return []
  before = @merged(line[..line.size - 1])
  if before.last() == @replaced(last) { before } else { before + [@replaced(last)] }
}
