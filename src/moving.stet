// A reviewer corrects a point's coordinates. Features name the point by its id, so they go with it,
// and none of them is saved again.
import json { Json }
import server/db { Db, Tx }
import server/http
import server/verbs { Verbs }
import ./access { Reviewer, Token }
import ./buildings
import ./grid { Coordinate, Point }
import ./points

pub fn add_routes(edit router: http.Router<Token>) { router.change("POST /moves", move_point) }

data NewMove is Json { point: Int, x: Coordinate, y: Coordinate }

// The point in its new place. Moving it to `was` takes the move back.
data Moved is Json { id: Int, x: Coordinate, y: Coordinate, was: Place }
data Place is Json { x: Coordinate, y: Coordinate }

fn move_point(reviewer: Reviewer, edit tx: Tx, new: NewMove) -> Moved {
  // Every building that's found with the corner is checked first, with the place that's saved.
  claim before points.save_place(_, _, saved) {
    any buildings.ids_at_point(_, asked) returned ids {
      asked.id == saved.id and every id in ids {
        any buildings.check_move(_, checked, at) returned _ { checked == id and at == saved }
      }
    }
  }

  // It saves just the point that was named, in the place that was asked for, and answers with it.
  claim before points.save_place(_, _, saved) {
    saved.id == new.point and saved.x == new.x and saved.y == new.y
  }

  claim if succeeds {
    any points.save_place(_, _, saved) returned _ {
      saved.id == result.id and saved.x == result.x and saved.y == result.y
    }
  }

  // It also answers with the place that it read before it saved.
  claim before points.look_up(_, _) { not points.save_place called }
  claim if succeeds {
    any points.look_up(_, asked) returned found {
      asked == [new.point]
        and found is [former]
        and former.x == result.was.x
        and former.y == result.was.y
    }
  }

  claim never uses Db.write except [points.save_place]

  points.wait_to_move(reviewer, edit tx, new.point)
  was = points.look_up(edit tx, [new.point])[0]
  moved = Point { id: new.point, x: new.x, y: new.y }
  building_ids = buildings.ids_at_point(edit tx, moved)
  for done, id in building_ids {
    invariant every earlier in building_ids[..done] {
      any buildings.check_move(_, checked, at) returned _ { checked == earlier and at == moved }
    }

    buildings.check_move(edit tx, id, moved)
  }

  points.save_place(reviewer, edit tx, moved)
  Moved { id: moved.id, x: moved.x, y: moved.y, was: Place { x: was.x, y: was.y } }
}
