// What a move does to an outline.
part of outline

// `point` has the id of the corner that moves, and its new place.
pub fn Outline.moved(self, point: Point) -> Outline {
  claim succeeds == is_sound(after_move(point, @corners))
  claim (fails Flaw.turns_over) == is_clockwise(after_move(point, @corners))
  claim if succeeds { result.corners == after_move(point, @corners) }

  // A corner can always stay where it is.
  claim if @corners.all(corner => corner.id != point.id or corner == point) { succeeds }

  // It never ends up in the same place as another of the outline's corners.
  claim every corner in @corners {
    if corner.id != point.id
        and is_same_place(corner, point)
        and @corners.any(own => own.id == point.id) {
      fails
    }
  }

  proof if never_crosses(after_move(point, @corners)) {
    corners_differ(after_move(point, @corners))
  }

  Outline.counterclockwise(@corners.map(corner => if corner.id == point.id {
    point
  } else {
    corner
  }))
}

// ## For the claims

// The same corners in the same order, with one in its new place.
pub spec fn after_move(point: Point, ring: [Point]) -> [Point] {
  claim result.size == ring.size
  claim every i in 0..ring.size { result[i].id == ring[i].id }
  claim every i in 0..ring.size {
    if ring[i].id != point.id { result[i] == ring[i] }
  }

  ring.map(corner => if corner.id == point.id { point } else { corner })
}

// An outline accepts a move back to where its corner was, and is then just as it had been.
pub proof fn moving_back(shape: Outline, was: Point, moved: Point) {
  require moved.id == was.id, every corner in shape.corners { corner.id != was.id or corner == was }
  claim after_move(was, after_move(moved, shape.corners)) == shape.corners
  claim is_sound(after_move(was, after_move(moved, shape.corners)))
}
