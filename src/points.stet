// The points that every other feature is drawn through.
import error
import json { Json }
import sql { Row }
import server/db { Db, Page, Tx }
import server/http { Created }
import server/owned
import server/row
import server/verbs { Verbs }
import ./access { Reviewer, Token, Volunteer }
import ./grid { Coordinate, Point }

pub fn add_routes(edit router: http.Router<Token>) {
  router.change("POST /points", add_point)
  router.read("GET /points", list_points)
  router.query("GET /points/:id", show_point)
  router.change("DELETE /points/:id", delete_point)
}

data NewPoint is Json { x: Coordinate, y: Coordinate }

fn add_point(_: Volunteer, edit tx: Tx, new: NewPoint) -> Created<Point> {
  added = tx.execute_one<Point>(
    "insert into {access.writable_points()} (x, y) values ({new.x}, {new.y}) returning *"
  )
  Created(row.required(added))
}

fn list_points(_: Volunteer, paging: owned.Wanted<1000>) -> Page<Point> {
  db.page<Point>(access.points(), "id", paging.page())
}

fn show_point(_: Volunteer, edit tx: Tx, id: Int) -> Point {
  error.found(tx.find<Point>(access.points(), id))
}

// The foreign keys decide whether the point is in use, so no kind of feature can be overlooked.
fn delete_point(_: Volunteer, edit tx: Tx, id: Int) {
  deleted = tx.try_execute(
    "delete from {access.writable_points()} where id = {id}"
  ) catch error.Error { cause: :foreign_key(_), .. } {
    fail error.conflict("Point {id} is still used by another feature.", code: "point_in_use")
  }

  if deleted == 0 { fail error.not_found() }
}

// ## Repairs

// Waits for any other move of this point to end. Only one of them could be saved, and if they all
// checked its buildings at once, they might all run out of time.
pub fn wait_to_move(_: Reviewer, edit tx: Tx, id: Int) {
  claim never uses Db.write

  _ = tx.one<Int>("select id from {access.writable_points()} where id = {id} for no key update")
}

// Gives the point with this id its new coordinates.
pub fn save_place(_: Reviewer, edit tx: Tx, moved: Point) {
  tx.must_change(
    "update {access.writable_points()} set x = {moved.x}, y = {moved.y} where id = {moved.id}"
  )
}

pub fn remove_welded(edit tx: Tx, point: Point) {
  tx.must_change("delete from {access.writable_points()} where id = {point.id}")
}

// ## For the features that use points

// Narrows a list to the features that use one point.
pub data PointFilter is http.Query { point: Int? = none }

// Returns the points that a request's body names, in its order.
pub fn look_up(edit tx: Tx, ids: [Int]) -> List<Point> {
  rows = tx.all<Point>("select * from {access.points()} where id = any({ids})")
  found = Map.of(rows, point => (point.id, point))
  ids.map(
    id => found.get(id) else fail error.new(422, "There's no point {id}.", code: "no_such_point")
  )
}

// One point of a building or a footpath.
pub data PointOf is Row { shape_id: Int, point: Point }

// One wall of a building, or one step of a footpath.
pub data EdgeOf is Row { shape_id: Int, from_id: Int, to_id: Int }

// Gathers each shape's points, keeping their order.
pub fn by_shape(rows: [PointOf]) -> Map<Int, List<Point>> {
  var shapes = Map<Int, List<Point>>()
  for found in rows { shapes.get_or_insert(found.shape_id, []).push(found.point) }
  shapes
}
