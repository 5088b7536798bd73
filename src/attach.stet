// An attachment, which bends an edge through a point that's beside it.
part proofs/attach

import ./grid { Distance, Point, is_same_place }
import ./lines { has_step }

// It makes no difference which end of the edge is `from`.
pub type Attachment { pub readonly point: Point, pub readonly from: Point, pub readonly to: Point }
  claim all_different(@point, @from, @to)

pub type Refusal = same_point | no_such_edge | not_beside_edge

// `is_on_map` says whether any building or footpath has the edge.
pub fn Attachment.of(
  point: Point,
  from: Point,
  to: Point,
  is_on_map: Bool,
  reach: Distance,
) -> Attachment {
  claim succeeds
    == (all_different(point, from, to) and is_on_map and is_beside(point, from, to, reach))
  claim (fails Refusal.same_point) == not all_different(point, from, to)
  claim (fails Refusal.no_such_edge) == (all_different(point, from, to) and not is_on_map)
  claim if succeeds {
    result.point == point and result.from == from and result.to == to
  }

  if point.id == from.id or point.id == to.id or from.id == to.id { fail Refusal.same_point }
  if not is_on_map { fail Refusal.no_such_edge }
  if not is_beside(point, from, to, reach) { fail Refusal.not_beside_edge }
  Attachment { point, from, to }
}

spec fn all_different(a: Point, b: Point, c: Point) -> Bool {
  a.id != b.id and a.id != c.id and b.id != c.id
}

// Whether the edge's nearest spot to the point is strictly between its ends, and within reach.
fn is_beside(point: Point, from: Point, to: Point, reach: Distance) -> Bool {
  claim if result { is_beside_at(point, from, to, reach, foot(point, from, to)) }
  claim every spot: Spot {
    if is_beside_at(point, from, to, reach, spot) { result }
  }

  proof beside_by_measures(point, from, to, reach)
  (dx, dy) = (to.x - from.x, to.y - from.y)
  length_squared = dx * dx + dy * dy

  // These two distances are multiplied by the edge's length, which keeps them whole.
  along = dx * (point.x - from.x) + dy * (point.y - from.y)
  across = dx * (point.y - from.y) - dy * (point.x - from.x)
  0 < along < length_squared
    and i128(across) * i128(across) <= i128(reach * reach) * i128(length_squared)
}

// A spot that's `part / whole` of the way along an edge. Fractions are enough, since the nearest
// spot to a grid point is always at one.
spec data Spot { part: Int, whole: Int }

// What it means to be beside an edge, with that spot as the nearest.
spec fn is_beside_at(point: Point, from: Point, to: Point, reach: Int, spot: Spot) -> Bool {
  not is_same_place(from, to)
    and 0 < spot.part < spot.whole
    and gap(point, from, to, spot) <= reach * reach * spot.whole * spot.whole
    and every other: Spot {
      if 0 <= other.part <= other.whole { is_as_near(point, from, to, spot, other) }
    }
}

spec fn is_as_near(point: Point, from: Point, to: Point, spot: Spot, other: Spot) -> Bool {
  gap(point, from, to, spot) * other.whole * other.whole
    <= gap(point, from, to, other) * spot.whole * spot.whole
}

// The distance from the point to the spot, multiplied by the spot's `whole` and then squared.
spec fn gap(point: Point, from: Point, to: Point, spot: Spot) -> Int {
  x = (from.x - point.x) * spot.whole + (to.x - from.x) * spot.part
  y = (from.y - point.y) * spot.whole + (to.y - from.y) * spot.part
  x * x + y * y
}

// Whether a step from a to b is along the edge, in either direction.
pub fn Attachment.is_edge(self, a: Point, b: Point) -> Bool {
  (a == @from and b == @to) or (a == @to and b == @from)
}

// Puts the point between the ends of each of the line's steps along the edge.
pub fn Attachment.applied_to(self, line: [Point]) -> List<Point> {
  claim result == @bent(line)

  var attached = List<Point>()
  for at, point in line {
    if at > 0 and @is_edge(line[at - 1], point) { attached.push(@point) }
    attached.push(point)
  }

  attached
}

// What an attachment makes of a line.
pub spec fn Attachment.bent(self, line: [Point]) -> [Point] {
  claim result.size == line.size + @times_taken(line)
  claim result.first() == line.first() and result.last() == line.last()
  claim every a: Point, b: Point {
    has_step(result, a, b) == @leaves_step(
      a,
      b,
      has_step(line, a, b),
      has_step(line, @from, @to),
      has_step(line, @to, @from),
    )
  }

  if line.size < 2 { return line }
  (rest, last) = (line[..line.size - 1], line[line.size - 1])
  @bent(rest) + if @is_edge(rest[rest.size - 1], last) { [@point, last] } else { [last] }
}

// Whether a shape has a step from a to b once it's bent, given which of the edge's two directions
// it had, and whether it had that step itself.
pub spec fn Attachment.leaves_step(
  self,
  a: Point,
  b: Point,
  had_step: Bool,
  went_out: Bool,
  came_back: Bool,
) -> Bool {
  (had_step and not @is_edge(a, b))
    or (went_out and ((a == @from and b == @point) or (a == @point and b == @to)))
    or (came_back and ((a == @to and b == @point) or (a == @point and b == @from)))
}

// How many of the line's steps are along the edge.
pub spec fn Attachment.times_taken(self, line: [Point]) -> Int {
  range_list(1, line.size).count(i => @is_edge(line[i - 1], line[i]))
}
