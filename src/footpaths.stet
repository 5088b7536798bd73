// Footpaths. Only this module writes their waypoints, and it takes those from a Track.
import error
import json { Json }
import sql { Row }
import server/db { Page, Tx }
import server/http { Created }
import server/owned
import server/row
import server/row_ids { Id }
import server/verbs { Verbs }
import ./access { Footpaths, Token, Volunteer, Waypoints }
import ./attach { Attachment }
import ./grid { Bounds, Point }
import ./names { Name }
import ./points { EdgeOf, PointFilter, PointOf }
import ./track { Flaw, Track }
import ./weld { Weld }

pub fn add_routes(edit router: http.Router<Token>) {
  router.change("POST /footpaths", trace_footpath)
  router.query("GET /footpaths", list_footpaths)
  router.query("GET /footpaths/:id", show_footpath)
  router.change("DELETE /footpaths/:id", delete_footpath)
}

pub data Footpath is Json { id: Id<Footpaths>, name: Text, points: List<Point> }

// ## Routes

data NewFootpath is Json { name: Name, points: List<Int> }

fn trace_footpath(_: Volunteer, edit tx: Tx, new: NewFootpath) -> Created<Footpath> {
  line = points.look_up(edit tx, new.points)
  traced = Track.of(line) catch flaw {
    fail error.new(422, "The footpath {describe(flaw)}.", code: "{flaw}")
  }

  added = row.required(
    tx.execute_one<FootpathRow>(
      "insert into {access.footpaths()} (name) values ({new.name}) returning *"
    )
  )
  insert_waypoints(edit tx, added.id.value, traced)
  Created(added.with(traced.points))
}

fn list_footpaths(
  _: Volunteer,
  edit tx: Tx,
  filter: PointFilter,
  paging: owned.Wanted<100>,
) -> Page<Footpath> {
  var rows = all_footpaths()
  if filter.point is some(id) {
    rows = rows.where(
      "id in (select waypoint.footpath_id from {all_waypoints()} where waypoint.point_id = {id})"
    )
  }

  page = tx.page<FootpathRow>(rows, "id", paging.page())
  Page { items: load(edit tx, page.items), next: page.next }
}

fn show_footpath(_: Volunteer, edit tx: Tx, id: Int) -> Footpath { error.found(find(edit tx, id)) }

// Its points stay on the map.
fn delete_footpath(_: Volunteer, edit tx: Tx, id: Int) {
  tx.must_change("delete from {access.footpaths()} where id = {id}")
}

// ## Finding the footpaths that a repair affects

// The ids of the footpaths that list this point.
pub fn ids_at_point(edit tx: Tx, point: Point) -> List<Int> {
  tx.all<Int>("""
    select distinct footpath_id from {all_waypoints()} where point_id = {point.id}
    order by footpath_id
    """)
}

// The ids of the footpaths that step between these points, in either direction.
pub fn ids_along_edge(edit tx: Tx, a: Point, b: Point) -> List<Int> {
  // The subquery finds the next point by its key. If the table were joined to itself, the database
  // might compare every two visits that a footpath makes to the two points.
  tx.all<Int>("""
    select distinct here.footpath_id from {all_waypoints()} here
    where here.point_id in ({a.id}, {b.id})
      and case when here.point_id = {a.id} then {b.id} else {a.id} end = (
        select onward.point_id from {all_waypoints()} onward
        where onward.footpath_id = here.footpath_id and onward.position = here.position + 1)
    order by here.footpath_id
    """)
}

// The ids of the footpaths that may enter these bounds, since they aren't wholly to one side. A
// step's ends may be any distance away, so this looks at every footpath.
pub fn ids_that_may_enter(edit tx: Tx, bounds: Bounds) -> List<Int> {
  tx.all<Int>("""
    select id from {extents()} extent
    where min_x <= {bounds.right} and max_x >= {bounds.left}
      and min_y <= {bounds.top} and max_y >= {bounds.bottom}
    order by id
    """)
}

// ## Repairs
// The handler finds the footpaths, and each of these takes one.

// Repairs a footpath that lists the removed point.
pub fn apply_weld(edit tx: Tx, id: Int, weld: Weld) {
  claim before reroute(_, saved_id, line) {
    saved_id == id and any points_of(_, asked) returned loaded {
      asked == id and line.points == weld.merged(loaded)
    }
  }

  claim if succeeds { reroute returned _ }

  found = points_of(edit tx, id)
  line = saved_track(found).welded(weld) catch flaw { fail refusal(id, flaw) }
  reroute(edit tx, id, line)
}

// Adds the point to a footpath that steps along the edge.
pub fn apply_attachment(edit tx: Tx, id: Int, attachment: Attachment) {
  claim before reroute(_, saved_id, line) {
    saved_id == id and any points_of(_, asked) returned loaded {
      asked == id and line.points == attachment.bent(loaded)
    }
  }

  claim if succeeds { reroute returned _ }

  found = points_of(edit tx, id)
  line = saved_track(found).attached(attachment) catch flaw { fail refusal(id, flaw) }
  reroute(edit tx, id, line)
}

fn saved_track(line: [Point]) -> Track {
  claim result.points == line

  Track.of(line) catch _ { panic("saved waypoints came from a track") }
}

fn reroute(edit tx: Tx, id: Int, line: Track) {
  tx.execute("delete from {access.waypoints()} where footpath_id = {id}")
  insert_waypoints(edit tx, id, line)
}

// ## Refusals

fn refusal(id: Int, flaw: Flaw) -> error.Error {
  error.conflict("Footpath {id} {describe(flaw)}.", code: "{flaw}")
}

fn describe(flaw: Flaw) -> error.Sentence {
  match flaw {
    :too_few_points => "would have fewer than 2 points"
    :too_many_points => "would have more than {track.max_points} points"
    :repeats_a_point => "would have the same point twice in a row"
  }
}

// ## Storage

data FootpathRow is Row { id: Id<Footpaths>, name: Text }
data WaypointRow is Row { footpath_id: Int, position: Int, point_id: Int }

// Reads go through these, so that only writes name the tables themselves.
fn all_footpaths() -> sql.Rows<Footpaths> { access.footpaths().read_only() }
fn all_waypoints() -> sql.Rows<Waypoints> { access.waypoints().read_only() }

data ListedPoint is Row { shape_id: Int, position: Int, point: Point }

// Every footpath's points. This module's other reads get their coordinates from here.
fn all_points() -> sql.Rows<ListedPoint> {
  """
    select waypoint.footpath_id as shape_id, waypoint.position, point.*
    from {all_waypoints()} join {access.points()} on point.id = waypoint.point_id
    """
}

// Every footpath's steps.
pub fn all_steps() -> sql.Rows<EdgeOf> {
  """
    select * from (
      select footpath_id as shape_id, point_id as from_id,
        lead(point_id) over (partition by footpath_id order by position) as to_id
      from {all_waypoints()}
    ) onward where to_id is not null
    """
}

// The waypoints of the footpaths that someone could walk, whose points aren't all in one place.
pub fn walkable_waypoints(edit tx: Tx) -> sql.Rows<Waypoints> {
  // As a subquery, this might be worked out again for each waypoint.
  of_no_length =
    tx.all<Int>("select id from {extents()} extent where min_x = max_x and min_y = max_y")
  all_waypoints().where("footpath_id <> all({of_no_length})")
}

data Extent is Row { id: Int, min_x: Int, max_x: Int, min_y: Int, max_y: Int }

// How far each footpath goes in each direction.
fn extents() -> sql.Rows<Extent> {
  """
    select shape_id as id, min(x) as min_x, max(x) as max_x, min(y) as min_y, max(y) as max_y
    from {all_points()} listed group by shape_id
    """
}

fn FootpathRow.with(self, line: [Point]) -> Footpath {
  Footpath { id: @id, name: @name, points: copy line }
}

fn load(edit tx: Tx, rows: [FootpathRow]) -> List<Footpath> {
  ids = rows.map(found => found.id.value)
  lines = points.by_shape(tx.all<PointOf>("""
    select shape_id, id, x, y from {all_points()} listed
    where shape_id = any({ids}) order by shape_id, position
    """))
  rows.map(found => found.with(lines.get(found.id.value) else panic("a footpath has points")))
}

// This doesn't go through `load`, since a join may ask it of hundreds of footpaths in turn. Even
// sending the footpath's id with each point makes that slower.
pub fn points_of(edit tx: Tx, id: Int) -> List<Point> {
  tx.all<Point>(
    "select id, x, y from {all_points()} listed where shape_id = {id} order by position"
  )
}

fn find(edit tx: Tx, id: Int) -> Footpath? {
  found = try tx.find<FootpathRow>(all_footpaths(), id)
  load(edit tx, [found])[0]
}

fn insert_waypoints(edit tx: Tx, footpath_id: Int, line: Track) {
  rows = List.filled_by(line.points.size, position => WaypointRow {
    footpath_id,
    position,
    point_id: line.points[position].id,
  })

  _ = tx.insert_all(access.waypoints(), rows)
}
