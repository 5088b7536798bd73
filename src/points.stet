// The points that every other feature is drawn through.
import error
import json { Json }
import server/db { Page, Tx }
import server/http { Created }
import server/owned
import server/row
import server/verbs { Verbs }
import ./access { Volunteer }
import ./grid { Coordinate, Point }

pub fn add_routes(edit router: http.Router<Text>) {
  router.change("POST /points", add_point)
  router.read("GET /points", list_points)
  router.query("GET /points/:id", show_point)
  router.change("DELETE /points/:id", delete_point)
}

data NewPoint is Json { x: Coordinate, y: Coordinate }

fn add_point(_: Volunteer, edit tx: Tx, new: NewPoint) -> Created<Point> {
  added = tx.execute_one<Point>(
    "insert into {access.points()} (x, y) values ({new.x}, {new.y}) returning *"
  )
  Created(row.required(added))
}

fn list_points(_: Volunteer, paging: owned.Wanted<1000>) -> Page<Point> {
  db.page<Point>(access.points(), "id", paging.page())
}

fn show_point(_: Volunteer, edit tx: Tx, id: Int) -> Point {
  error.found(tx.find<Point>(access.points(), id))
}

fn delete_point(_: Volunteer, edit tx: Tx, id: Int) {
  tx.must_change("delete from {access.points()} where id = {id}")
}
