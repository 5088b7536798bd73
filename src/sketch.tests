// Points for the tests of the geometry. Each place has one point, so shapes share their corners.
import ./grid { Coordinate, Point }

pub fn at(x: Coordinate, y: Coordinate) -> Point { Point { id: x * 100_000_000 + y, x, y } }

pub fn through(places: [(Int, Int)]) -> List<Point> { places.map(((x, y)) => at(x, y)) }

// Another survey's point in the same place.
pub fn double_of(point: Point) -> Point { Point { ..point, id: point.id + 50_000_000 } }
