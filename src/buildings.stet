// Buildings. Only this module writes their corners, and it takes those from an Outline.
import error
import json { Json }
import sql { Row }
import server/db { Page, Tx }
import server/http { Created }
import server/owned
import server/row
import server/row_ids { Id }
import server/verbs { Verbs }
import ./access { Buildings, Corners, Token, Volunteer }
import ./area { twice_area, twice_enclosed }
import ./attach { Attachment }
import ./grid { Point }
import ./names { Name }
import ./outline { Flaw, Outline }
import ./points { EdgeOf, PointFilter, PointOf }
import ./weld { Weld }

pub fn add_routes(edit router: http.Router<Token>) {
  router.change("POST /buildings", trace_building)
  router.query("GET /buildings", list_buildings)
  router.query("GET /buildings/:id", show_building)
  router.change("DELETE /buildings/:id", delete_building)
}

// In grid squares. It's always a whole number or a half.
pub type Area = Decimal(1)

pub data Building is Json { id: Id<Buildings>, name: Text, area: Area, corners: List<Point> }

// ## Routes

data NewBuilding is Json { name: Name, corners: List<Int> }

fn trace_building(_: Volunteer, edit tx: Tx, new: NewBuilding) -> Created<Building> {
  corners = points.look_up(edit tx, new.corners)
  traced = Outline.of(corners) catch flaw {
    fail error.new(422, "The outline {describe(flaw)}.", code: "{flaw}")
  }

  Created(add(edit tx, new.name, traced))
}

fn list_buildings(
  _: Volunteer,
  edit tx: Tx,
  filter: PointFilter,
  paging: owned.Wanted<100>,
) -> Page<Building> {
  var rows = all_buildings()
  if filter.point is some(id) {
    rows = rows.where(
      "id in (select corner.building_id from {all_corners()} where corner.point_id = {id})"
    )
  }

  page = tx.page<BuildingRow>(rows, "id", paging.page())
  Page { items: load(edit tx, page.items), next: page.next }
}

fn show_building(_: Volunteer, edit tx: Tx, id: Int) -> Building { error.found(find(edit tx, id)) }

// Its points stay on the map.
fn delete_building(_: Volunteer, edit tx: Tx, id: Int) { remove(edit tx, id) }

// ## Finding the buildings that a repair affects

// The ids of the buildings that have this point as a corner.
pub fn ids_at_point(edit tx: Tx, point: Point) -> List<Int> {
  tx.all<Int>(
    "select building_id from {all_corners()} where point_id = {point.id} order by building_id"
  )
}

// The ids of the buildings that have a wall between these points, in either direction.
pub fn ids_along_edge(edit tx: Tx, a: Point, b: Point) -> List<Int> {
  // Its corners are either next to each other in the list, or the first and the last.
  tx.all<Int>("""
    select here.building_id
    from {all_corners()} here join {all_corners()} there on there.building_id = here.building_id
    where here.point_id = {a.id} and there.point_id = {b.id}
      and abs(here.position - there.position) in (1, (
        select max(own.position) from {all_corners()} own where own.building_id = here.building_id))
    order by here.building_id
    """)
}

// ## Repairs
// The handler finds the buildings, and each of these takes one.

// Fails unless the building would still be sound, with that corner in its new place.
pub fn check_move(edit tx: Tx, id: Int, moved: Point) {
  claim if succeeds {
    any look_up(_, asked) returned found {
      asked == id and outline.is_sound(outline.after_move(moved, found.corners))
    }
  }

  building = look_up(edit tx, id)
  _ = building.outline().moved(moved) catch flaw { fail refusal(id, flaw) }
}

// Repairs a building that has the removed point as a corner.
pub fn apply_weld(edit tx: Tx, id: Int, weld: Weld) {
  // It's saved with its corners in the order that they had. An Outline runs counterclockwise, so it
  // hasn't turned over.
  claim before reshape(_, building, shape) {
    shape.corners == outline.after_weld(weld, building.corners) and was_read(id, building)
  }

  claim if succeeds { reshape returned _ }

  building = look_up(edit tx, id)
  shape = building.outline().welded(weld) catch flaw { fail refusal(id, flaw) }
  _ = reshape(edit tx, building, shape)
}

// Adds the point to a building that has the edge as a wall.
pub fn apply_attachment(edit tx: Tx, id: Int, attachment: Attachment) {
  // It's saved with its corners in the order that they had, and so hasn't turned over.
  claim before reshape(_, building, shape) {
    outline.is_bent_from(attachment, building.corners, shape.corners) and was_read(id, building)
  }

  claim if succeeds { reshape returned _ }

  building = look_up(edit tx, id)
  shape = building.outline().attached(attachment) catch flaw { fail refusal(id, flaw) }
  _ = reshape(edit tx, building, shape)
}

// Gives `whole` the first outline, and adds a building with the second. It returns the two.
pub fn save_division(
  edit tx: Tx,
  whole: Building,
  first: Outline,
  second: Outline,
  name: Str,
) -> (Building, Building) {
  proved require twice_enclosed(first.corners) + twice_enclosed(second.corners)
    == twice_enclosed(whole.corners)
  claim before reshape(_, building, shape) {
    building.id == whole.id and shape.corners == first.corners
  }

  claim before add(_, _, shape) { shape.corners == second.corners }
  claim if succeeds {
    reshape returned _ and add returned _ and add.calls.size == 1
  }

  claim remove never called

  (reshape(edit tx, whole, first), add(edit tx, name, second))
}

// Deletes `removed`, which must have no entrances left, and gives `kept` the joined outline.
pub fn save_join(edit tx: Tx, kept: Building, removed: Building, joined: Outline) -> Building {
  require kept.id != removed.id
  proved require twice_enclosed(joined.corners)
    == twice_enclosed(kept.corners) + twice_enclosed(removed.corners)
  claim before remove(_, id) { id == removed.id.value }
  claim before reshape(_, building, shape) {
    building.id == kept.id and shape.corners == joined.corners
  }

  claim if succeeds { remove returned _ and reshape returned _ }
  claim add never called

  remove(edit tx, removed.id.value)
  reshape(edit tx, kept, joined)
}

pub fn Building.outline(self) -> Outline {
  claim result.corners == @corners

  Outline.counterclockwise(@corners) catch _ { panic("saved corners came from an outline") }
}

fn reshape(edit tx: Tx, building: Building, shape: Outline) -> Building {
  claim before delete_corners(_, id) { id == building.id.value }
  claim before insert_corners(_, id, saved) {
    id == building.id.value and saved.corners == shape.corners and delete_corners called
  }

  claim if succeeds { insert_corners returned _ }

  delete_corners(edit tx, building.id.value)
  insert_corners(edit tx, building.id.value, shape)
  BuildingRow { id: building.id, name: building.name }.with(shape.corners)
}

// ## Refusals

fn refusal(id: Int, flaw: Flaw) -> error.Error {
  error.conflict("Building {id} {describe(flaw)}.", code: "{flaw}")
}

fn describe(flaw: Flaw) -> error.Sentence {
  match flaw {
    :too_few_corners => "would have fewer than 3 corners"
    :too_many_corners => "would have more than {outline.max_corners} corners"
    :crosses_itself => "would cross or touch itself"
    :turns_over => "would turn over"
  }
}

// ## Storage

data BuildingRow is Row { id: Id<Buildings>, name: Text }
data CornerRow is Row { building_id: Int, position: Int, point_id: Int }

// Reads go through these, so that main's claims can name every function that writes.
fn all_buildings() -> sql.Rows<Buildings> { access.buildings().read_only() }
fn all_corners() -> sql.Rows<Corners> { access.corners().read_only() }

// Every building's walls, including the one from its last corner back to its first.
pub fn all_walls() -> sql.Rows<EdgeOf> {
  """
    select building_id as shape_id, point_id as from_id,
      coalesce(lead(point_id) over ring, first_value(point_id) over ring) as to_id
    from {all_corners()} window ring as (partition by building_id order by position)
    """
}

fn BuildingRow.with(self, corners: [Point]) -> Building {
  claim result.corners == corners and 2 * result.area.units == 10 * twice_enclosed(corners)

  Building {
    id: @id,
    name: @name,
    area: Area.units(twice_area(corners) * 5),
    corners: copy corners,
  }
}

fn load(edit tx: Tx, rows: [BuildingRow]) -> List<Building> {
  ids = rows.map(found => found.id.value)
  corners = points.by_shape(tx.all<PointOf>("""
    select corner.building_id as shape_id, point.*
    from {all_corners()} join {access.points()} on point.id = corner.point_id
    where corner.building_id = any({ids}) order by corner.building_id, corner.position
    """))
  rows.map(found => found.with(corners.get(found.id.value) else panic("a building has corners")))
}

fn find(edit tx: Tx, id: Int) -> Building? {
  found = try tx.find<BuildingRow>(all_buildings(), id)
  load(edit tx, [found])[0]
}

// Returns a building that a request's body names.
pub fn look_up(edit tx: Tx, id: Int) -> Building {
  find(edit tx, id) else fail error.new(422, "There's no building {id}.", code: "no_such_building")
}

// Whether this is the building with that id, just as the database returned it.
pub spec fn was_read(id: Int, building: Building) -> Bool {
  any look_up(_, asked) returned found { asked == id and found == building }
}

fn add(edit tx: Tx, name: Str, shape: Outline) -> Building {
  claim before insert_corners(_, _, saved) { saved.corners == shape.corners }
  claim if succeeds { insert_corners.calls.size == 1 and insert_corners returned _ }

  added = row.required(
    tx.execute_one<BuildingRow>(
      "insert into {access.buildings()} (name) values ({name}) returning *"
    )
  )
  insert_corners(edit tx, added.id.value, shape)
  added.with(shape.corners)
}

fn remove(edit tx: Tx, id: Int) {
  deleted = tx.try_execute("delete from {access.buildings()} where id = {id}") catch error.Error {
    cause: :foreign_key(_),
    ..,
  } {
    fail error.conflict("Building {id} still has entrances.", code: "has_entrances")
  }

  if deleted == 0 { fail error.not_found() }
}

fn delete_corners(edit tx: Tx, building_id: Int) {
  tx.execute("delete from {access.corners()} where building_id = {building_id}")
}

fn insert_corners(edit tx: Tx, building_id: Int, shape: Outline) {
  claim before Tx.insert_all<Corners, sql.Everyone, CornerRow>(_, _, sent, _) {
    are_sound_corners(sent, building_id, shape.corners)
  }

  claim if succeeds { Tx.insert_all returned _ }

  rows = List.filled_by(shape.corners.size, position => CornerRow {
    building_id,
    position,
    point_id: shape.corners[position].id,
  })

  _ = tx.insert_all(access.corners(), rows)
}

// Whether the rows give one building all the corners of a sound ring, in order.
spec fn are_sound_corners(rows: [CornerRow], building_id: Int, ring: [Point]) -> Bool {
  outline.is_sound(ring) and rows.size == ring.size and every i in 0..ring.size {
    rows[i].building_id == building_id and rows[i].position == i and rows[i].point_id == ring[i].id
  }
}
