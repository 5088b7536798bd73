// Points on the whole-number grid.
import json { Json }
import sql { Row }

// With this range every area is exact, even for a client that reads JSON numbers as floats.
pub type Coordinate = Int where -10_000_000 <= it <= 10_000_000

// Two points may be in the same place and still be different points, until they're welded.
pub data Point is Json, Row { id: Int, x: Coordinate, y: Coordinate }

pub spec fn is_same_place(a: Point, b: Point) -> Bool { a.x == b.x and a.y == b.y }
