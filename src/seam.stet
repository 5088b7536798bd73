// What a join takes off two outlines, and leaves indoors. Whatever touches it is in the join's way.
import ./grid { Bounds, Point }
import ./lines { has_wall, next_corner }
import ./segments { Spots, meet_at, meet_between_at }

// The shared wall's two ends stay, so they aren't among its corners.
pub data Seam { corners: List<Point>, walls: List<(Point, Point)> }

pub fn Seam.of(first: [Point], second: [Point], joined: [Point]) -> Seam {
  claim result.is_left_by(first, second, joined)

  // What both rings have is only listed once, since each is compared with every step that's near.
  kept_walls = walls_of(joined)
  corners = first.filter(corner => not joined.has(corner))
  walls = walls_of(first).filter(wall => not kept_walls.has(wall))
  Seam {
    corners: corners + second.filter(corner => not joined.has(corner) and not first.has(corner)),
    walls: walls
      + walls_of(second).filter(((a, b)) => not kept_walls.has((a, b)) and not walls.has((b, a))),
  }
}

fn walls_of(ring: [Point]) -> List<(Point, Point)> {
  claim every a: Point, b: Point { result.has((a, b)) == has_wall(ring, a, b) }

  List.filled_by(ring.size, at => (ring[at], next_corner(ring, at)))
}

// Whether the segment from c to d touches, crosses or runs along it. They may be the same point.
pub fn Seam.is_touched(self, c: Point, d: Point) -> Bool {
  claim result == not @is_clear_of(c, d)

  @corners.any(corner => segments.meet(c, d, corner, corner))
    or @walls.any(wall => segments.meet_between(wall.0, wall.1, c, d))
}

// Whether any of the line's steps does.
pub fn Seam.is_touched_along(self, line: [Point]) -> Bool {
  claim result == not every i in 1..line.size { @is_clear_of(line[i - 1], line[i]) }

  for i in 1..line.size {
    if @is_touched(line[i - 1], line[i]) { return true }
  }

  false
}

pub fn Seam.bounds(self) -> Bounds {
  claim @is_within(result)

  Bounds.around(@corners + @walls.map(wall => wall.0) + @walls.map(wall => wall.1))
}

// ## For the claims

// Whether the seam has just the corners and the walls that either ring has, and the joined one
// doesn't. A wall may be listed in either direction.
pub spec fn Seam.is_left_by(self, first: [Point], second: [Point], joined: [Point]) -> Bool {
  has_inner_corners = every corner: Point {
    @corners.has(corner) == ((first.has(corner) or second.has(corner)) and not joined.has(corner))
  }

  has_inner_corners and every a: Point, b: Point {
    if (has_wall(first, a, b) or has_wall(second, a, b)) and not has_wall(joined, a, b) {
      @walls.has((a, b)) or @walls.has((b, a))
    } else {
      not @walls.has((a, b))
    }
  }
}

// Whether the segment from c to d has no spot at any of its corners, or in any of its walls.
pub spec fn Seam.is_clear_of(self, c: Point, d: Point) -> Bool {
  every at: Spots {
    @corners.all(corner => not meet_at(c, d, corner, corner, at))
      and @walls.all(wall => not meet_between_at(wall.0, wall.1, c, d, at))
  }
}

pub spec fn Seam.is_within(self, bounds: Bounds) -> Bool {
  @corners.all(corner => bounds.has(corner))
    and @walls.all(wall => bounds.has(wall.0) and bounds.has(wall.1))
}
