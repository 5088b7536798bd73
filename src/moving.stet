// A reviewer corrects a point's coordinates. Features name the point by its id, so they go with it,
// and none of them is saved again.
import json { Json }
import server/db { Tx }
import server/http
import server/verbs { Verbs }
import ./access { Reviewer, Token }
import ./buildings
import ./grid { Coordinate, Point }
import ./points

pub fn add_routes(edit router: http.Router<Token>) { router.change("POST /moves", move_point) }

data NewMove is Json { point: Int, x: Coordinate, y: Coordinate }

fn move_point(reviewer: Reviewer, edit tx: Tx, new: NewMove) -> Point {
  _ = points.look_up(edit tx, [new.point])
  moved = Point { id: new.point, x: new.x, y: new.y }
  for id in buildings.with_corner(edit tx, moved) { buildings.check_move(edit tx, id, moved) }
  points.save_place(reviewer, edit tx, moved)
  moved
}
