// Water points and other facilities, and their entrances.
import error
import json { Json }
import sql { Row }
import server/db { Page, Tx }
import server/http { Created }
import server/owned
import server/row
import server/row_ids { Id }
import server/verbs { Verbs }
import ./access { Facilities, Token, Volunteer }
import ./buildings { Building }
import ./footpaths
import ./grid { Bounds, Point }
import ./names { Name }
import ./points { PointFilter }
import ./weld { Weld }

pub fn add_routes(edit router: http.Router<Token>) {
  router.change("POST /facilities", add_facility)
  router.query("GET /facilities", list_facilities)
  router.query("GET /facilities/:id", show_facility)
  router.change("DELETE /facilities/:id", delete_facility)
  router.change("POST /entrances", add_entrance)
  router.change("DELETE /entrances/:id", delete_entrance)
  router.query("GET /reports/unreached-facilities", list_unreached)
}

type Kind = water_point | toilet | clinic | school | market | other
Kind is Json
Kind is Row

// Only a water point has a `point`. The others are located by their entrances.
data Facility is Json {
  id: Id<Facilities>,
  name: Text,
  kind: Kind,
  point: Int?,
  entrances: List<Entrance>,
}

// A door has a `building`, and is at one of its corners. A gate has none.
pub data Entrance is Json { id: Int, facility: Int, point: Int, building: Int? }

Entrance is Row {
  facility as "facility_id"
  point as "point_id"
  building as "building_id"
}

// ## Facilities

data NewFacility is Json { name: Name, kind: Kind, point: Int? }

fn add_facility(_: Volunteer, edit tx: Tx, new: NewFacility) -> Created<Facility> {
  error.check(
    (new.kind == :water_point) == (new.point is not none),
    "A water point needs a point, and no other kind has one.",
  )
  if new.point is some(id) { _ = points.look_up(edit tx, [id]) }

  added = tx.execute_one<FacilityRow>("""
    insert into {access.facilities()} (name, kind, point_id)
    values ({new.name}, {new.kind}, {new.point}) returning *
    """)
  Created(row.required(added).with([]))
}

fn list_facilities(
  _: Volunteer,
  edit tx: Tx,
  filter: PointFilter,
  paging: Paging,
) -> Page<Facility> {
  var rows = access.facilities().read_only()
  if filter.point is some(id) {
    rows = rows.where_any([
      "point_id = {id}",
      "id in (select entrance.facility_id from {access.entrances()} where entrance.point_id = {id})",
    ])
  }

  page_of(edit tx, rows, paging)
}

fn show_facility(_: Volunteer, edit tx: Tx, id: Int) -> Facility {
  found = error.found(tx.find<FacilityRow>(access.facilities(), id))
  load(edit tx, [found])[0]
}

// Its entrances go with it.
fn delete_facility(_: Volunteer, edit tx: Tx, id: Int) {
  tx.must_change("delete from {access.facilities()} where id = {id}")
}

// ## Entrances

// So that a page of facilities has a limited size.
const max_entrances = 100

data NewEntrance is Json { facility: Int, point: Int, building: Int? }

fn add_entrance(_: Volunteer, edit tx: Tx, new: NewEntrance) -> Created<Entrance> {
  found = tx.find<FacilityRow>(access.facilities(), new.facility)
    else fail error.new(422, "There's no facility {new.facility}.", code: "no_such_facility")
  point = points.look_up(edit tx, [new.point])[0]
  if new.building is some(id) and not buildings.look_up(edit tx, id).corners.has(point) {
    fail error.new(422, "Point {point.id} isn't a corner of building {id}.", code: "not_a_corner")
  }

  if load(edit tx, [found])[0].entrances.size >= max_entrances {
    fail error.conflict(
      "A facility can have {max_entrances} entrances.",
      code: "too_many_entrances",
    )
  }

  Created(row.required(tx.execute_one<Entrance>("""
    insert into {access.entrances()} (facility_id, point_id, building_id)
    values ({new.facility}, {new.point}, {new.building}) returning *
    """)))
}

fn delete_entrance(_: Volunteer, edit tx: Tx, id: Int) {
  tx.must_change("delete from {access.entrances()} where id = {id}")
}

// ## The report

// The facilities that have no entrance on a footpath, which includes those with no entrance at all.
// A water point is also reached by a footpath through its own point. A footpath of no length
// doesn't count.
fn list_unreached(_: Volunteer, edit tx: Tx, paging: Paging) -> Page<Facility> {
  waypoints = footpaths.walkable_waypoints(edit tx)
  rows = access.facilities().read_only().where("""
    not exists (select 1 from {waypoints} where waypoint.point_id = facility.point_id)
    and not exists (
      select 1 from {access.entrances()} join {waypoints} on waypoint.point_id = entrance.point_id
      where entrance.facility_id = facility.id)
    """)
  page_of(edit tx, rows, paging)
}

// ## Repairs

// Returns the ids of the water points that stood at the removed point.
pub fn weld_water_points(edit tx: Tx, weld: Weld) -> List<Int> {
  tx.execute_all<Int>("""
    update {access.facilities()} set point_id = {weld.keep.id}
    where point_id = {weld.remove.id} returning id
    """)
    .sorted()
}

// Returns the ids of the entrances that stood at the removed point.
pub fn weld_entrances(edit tx: Tx, weld: Weld) -> List<Int> {
  tx.execute_all<Int>("""
    update {access.entrances()} set point_id = {weld.keep.id}
    where point_id = {weld.remove.id} returning id
    """)
    .sorted()
}

// The ids of the doors and gates that stand within these bounds.
pub fn entrances_within(edit tx: Tx, bounds: Bounds) -> List<Int> {
  tx.all<Int>("""
    select entrance.id
    from {access.entrances()} join {access.points()} on point.id = entrance.point_id
    where point.x between {bounds.left} and {bounds.right}
      and point.y between {bounds.bottom} and {bounds.top}
    order by entrance.id
    """)
}

// Where an entrance stands. It has to have been found in this transaction.
pub fn point_of_entrance(edit tx: Tx, id: Int) -> Point {
  row.required(tx.one<Point>("""
    select point.* from {access.entrances()} join {access.points()} on point.id = entrance.point_id
    where entrance.id = {id}
    """))
}

// Gives one building's entrances at these corners to another.
pub fn hand_over_entrances(edit tx: Tx, from: Building, to: Building, at: [Point]) {
  point_ids = at.map(corner => corner.id)
  tx.execute("""
    update {access.entrances()} set building_id = {to.id}
    where building_id = {from.id} and point_id = any({point_ids})
    """)
}

// ## Storage

type Paging = owned.Wanted<100>

data FacilityRow is Row { id: Id<Facilities>, name: Text, kind: Kind, point_id: Int? }

fn FacilityRow.with(self, take entrances: List<Entrance>) -> Facility {
  Facility { id: @id, name: @name, kind: @kind, point: @point_id, entrances }
}

fn page_of(edit tx: Tx, rows: sql.Rows<Facilities>, paging: Paging) -> Page<Facility> {
  page = tx.page<FacilityRow>(rows, "id", paging.page())
  Page { items: load(edit tx, page.items), next: page.next }
}

fn load(edit tx: Tx, rows: [FacilityRow]) -> List<Facility> {
  ids = rows.map(found => found.id.value)
  entrances = tx.all<Entrance>(
    "select * from {access.entrances()} where facility_id = any({ids}) order by id"
  )
  rows.map(found => found.with(entrances.filter(entrance => entrance.facility == found.id.value)))
}
