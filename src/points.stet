// The points that every other feature is drawn through.
import json { Json }
import server/db { Tx }
import server/http { Created }
import server/row
import server/verbs { Verbs }
import ./access { Volunteer }
import ./grid { Coordinate, Point }

pub fn add_routes(edit router: http.Router<Text>) { router.change("POST /points", add_point) }

data NewPoint is Json { x: Coordinate, y: Coordinate }

fn add_point(_: Volunteer, edit tx: Tx, new: NewPoint) -> Created<Point> {
  Created(
    row.required(
      tx.execute_one<Point>(
        "insert into {access.points()} (x, y) values ({new.x}, {new.y}) returning *"
      )
    )
  )
}
