// Points on the whole-number grid.
import json { Json }
import sql { Row }

// With this range every area is exact, even for a client that reads JSON numbers as floats.
pub type Coordinate = Int where -10_000_000 <= it <= 10_000_000

// In grid steps.
pub const max_distance = 1_000_000
pub type Distance = Int where 0 <= it <= max_distance

// Two points may be in the same place and still be different points, until they're welded.
pub data Point is Json, Row { id: Int, x: Coordinate, y: Coordinate }

// An upright rectangle, including its sides.
pub data Bounds { left: Coordinate, right: Coordinate, bottom: Coordinate, top: Coordinate }

pub spec fn Bounds.has(self, point: Point) -> Bool {
  @left <= point.x <= @right and @bottom <= point.y <= @top
}

pub fn Bounds.around(points: [Point]) -> Bounds {
  claim every point in points { result.has(point) }

  Point { x, y, .. } = points.first() else panic("there's a point")
  var bounds = Bounds { left: x, right: x, bottom: y, top: y }
  for point in points {
    bounds = Bounds {
      left: min(bounds.left, point.x),
      right: max(bounds.right, point.x),
      bottom: min(bounds.bottom, point.y),
      top: max(bounds.top, point.y),
    }
  }

  bounds
}

pub spec fn is_same_place(a: Point, b: Point) -> Bool { a.x == b.x and a.y == b.y }
