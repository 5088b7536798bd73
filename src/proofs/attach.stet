// The lemmas behind the claims about attachments.
part of attach

// ## The nearest spot

// Where the edge's line is nearest to the point.
spec fn foot(point: Point, from: Point, to: Point) -> Spot {
  (dx, dy) = (to.x - from.x, to.y - from.y)
  Spot { part: dx * (point.x - from.x) + dy * (point.y - from.y), whole: dx * dx + dy * dy }
}

// The point's distance from that line, multiplied by the edge's length and then squared.
spec fn height(point: Point, from: Point, to: Point) -> Int {
  across = (to.x - from.x) * (point.y - from.y) - (to.y - from.y) * (point.x - from.x)
  across * across
}

proof fn beside_by_measures(point: Point, from: Point, to: Point, reach: Int) {
  spec near = foot(point, from, to)
  spec passes = 0 < near.part < near.whole and height(point, from, to) <= reach * reach * near.whole
  claim if passes { is_beside_at(point, from, to, reach, near) }
  claim every spot: Spot {
    if is_beside_at(point, from, to, reach, spot) { passes }
  } by {
    if is_beside_at(point, from, to, reach, spot) { nearest_is_foot(point, from, to, reach, spot) }
  }

  if passes {
    prove gap(point, from, to, near) == height(point, from, to) * near.whole
    prove every other: Spot { is_as_near(point, from, to, near, other) } by {
      pythagoras(point, from, to, other)
    }
  }
}

// A spot's distance is made of its distance from the foot, and the point's height above that.
proof fn pythagoras(point: Point, from: Point, to: Point, spot: Spot) {
  spec near = foot(point, from, to)
  spec off = near.whole * spot.part - near.part * spot.whole
  claim near.whole * gap(point, from, to, spot)
    == off * off + height(point, from, to) * spot.whole * spot.whole
}

proof fn nearest_is_foot(point: Point, from: Point, to: Point, reach: Int, spot: Spot) {
  require is_beside_at(point, from, to, reach, spot)

  spec near = foot(point, from, to)
  claim 0 < near.part < near.whole
  claim height(point, from, to) <= reach * reach * near.whole

  (start, end) = (Spot { part: 0, whole: 1 }, Spot { part: 1, whole: 1 })
  prove is_as_near(point, from, to, spot, start) and is_as_near(point, from, to, spot, end)
  pythagoras(point, from, to, spot)  // The two lemmas below start from this.

  (above, own) = (height(point, from, to), gap(point, from, to, spot))
  foot_is_past_end(near, spot, above, own, gap(point, from, to, start))
  foot_is_past_end(near.reversed(), spot.reversed(), above, own, gap(point, from, to, end))
  foot_is_within_reach(
    near.whole,
    spot.whole,
    near.whole * spot.part - near.part * spot.whole,
    above,
    own,
    reach * reach,
  )
}

// The same spot, measured from the edge's other end.
spec fn Spot.reversed(self) -> Spot { Spot { part: @whole - @part, whole: @whole } }

// If the foot were at the end or behind it, that end would be nearer than the spot.
proof fn foot_is_past_end(near: Spot, spot: Spot, above: Int, own: Int, at_end: Int) {
  spec off = near.whole * spot.part - near.part * spot.whole

  require near.whole > 0, spot.part > 0, spot.whole > 0, own <= at_end * spot.whole * spot.whole
  require near.whole * own == off * off + above * spot.whole * spot.whole
  require near.whole * at_end == near.part * near.part + above

  claim near.part > 0
}

proof fn foot_is_within_reach(length: Int, whole: Int, off: Int, above: Int, own: Int, limit: Int) {
  require length > 0, whole > 0, own <= limit * whole * whole
  require length * own == off * off + above * whole * whole
  claim above <= limit * length
}
