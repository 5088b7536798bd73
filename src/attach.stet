// An attachment, which bends an edge through a point that's beside it.
import ./grid { Point }
import ./weld { Distance }

// It makes no difference which end of the edge is `from`.
pub type Attachment { pub readonly point: Point, pub readonly from: Point, pub readonly to: Point }
  claim all_different(@point, @from, @to)

pub type Refusal = same_point | no_such_edge | not_beside_edge

// `is_on_map` says whether any building or footpath has the edge.
pub fn Attachment.of(
  point: Point,
  from: Point,
  to: Point,
  is_on_map: Bool,
  reach: Distance,
) -> Attachment {
  claim succeeds
    == (all_different(point, from, to) and is_on_map and is_beside(point, from, to, reach))
  claim (fails Refusal.same_point) == not all_different(point, from, to)
  claim (fails Refusal.no_such_edge) == (all_different(point, from, to) and not is_on_map)
  claim if succeeds {
    result.point == point and result.from == from and result.to == to
  }

  if point.id == from.id or point.id == to.id or from.id == to.id { fail Refusal.same_point }
  if not is_on_map { fail Refusal.no_such_edge }
  if not is_beside(point, from, to, reach) { fail Refusal.not_beside_edge }
  Attachment { point, from, to }
}

spec fn all_different(a: Point, b: Point, c: Point) -> Bool {
  a.id != b.id and a.id != c.id and b.id != c.id
}

// Whether the edge's nearest spot to the point is strictly between its ends, and within reach.
fn is_beside(point: Point, from: Point, to: Point, reach: Distance) -> Bool {
  (dx, dy) = (to.x - from.x, to.y - from.y)
  length_squared = dx * dx + dy * dy

  // These two distances are multiplied by the edge's length, which keeps them whole.
  along = dx * (point.x - from.x) + dy * (point.y - from.y)
  across = dx * (point.y - from.y) - dy * (point.x - from.x)
  0 < along < length_squared
    and i128(across) * i128(across) <= i128(reach * reach) * i128(length_squared)
}

// Whether a step from a to b is along the edge, in either direction.
pub fn Attachment.is_edge(self, a: Point, b: Point) -> Bool {
  (a == @from and b == @to) or (a == @to and b == @from)
}

// Puts the point in the middle of each of the line's steps along the edge.
pub fn Attachment.applied_to(self, line: [Point]) -> List<Point> {
  claim result == @bent(line)

  var attached = List<Point>()
  for at, point in line {
    invariant attached == @bent(line[..at])

    if at > 0 and @is_edge(line[at - 1], point) { attached.push(@point) }
    attached.push(point)
  }

  attached
}

pub spec fn Attachment.bent(self, line: [Point]) -> [Point] {
  if line.size < 2 { return line }
  (rest, last) = (line[..line.size - 1], line[line.size - 1])
  @bent(rest) + if @is_edge(rest[rest.size - 1], last) { [@point, last] } else { [last] }
}
