// Footpaths. Only this module writes their waypoints, and it takes those from a Track.
import error
import json { Json }
import sql { Row }
import server/db { Page, Tx }
import server/http { Created }
import server/owned
import server/row
import server/row_ids { Id }
import server/verbs { Verbs }
import ./access { Footpaths, Token, Volunteer, Waypoints }
import ./attach { Attachment }
import ./grid { Bounds, Point }
import ./names { Name }
import ./points { EdgeOf, PointFilter, PointOf }
import ./track { Flaw, Track }
import ./weld { Weld }

pub fn add_routes(edit router: http.Router<Token>) {
  router.change("POST /footpaths", trace_footpath)
  router.query("GET /footpaths", list_footpaths)
  router.query("GET /footpaths/:id", show_footpath)
  router.change("DELETE /footpaths/:id", delete_footpath)
}

pub data Footpath is Json { id: Id<Footpaths>, name: Text, points: List<Point> }

// ## Routes

data NewFootpath is Json { name: Name, points: List<Int> }

fn trace_footpath(_: Volunteer, edit tx: Tx, new: NewFootpath) -> Created<Footpath> {
  line = points.look_up(edit tx, new.points)
  traced = Track.of(line) catch flaw {
    fail error.new(422, "The footpath {describe(flaw)}.", code: "{flaw}")
  }

  added = row.required(
    tx.execute_one<FootpathRow>(
      "insert into {access.footpaths()} (name) values ({new.name}) returning *"
    )
  )
  insert_waypoints(edit tx, added.id.value, traced)
  Created(added.with(traced.points))
}

pub fn describe(flaw: Flaw) -> error.Sentence {
  match flaw {
    :too_few_points => "would have fewer than 2 points"
    :too_many_points => "would have more than {track.max_points} points"
    :repeats_a_point => "would have the same point twice in a row"
  }
}

fn list_footpaths(
  _: Volunteer,
  edit tx: Tx,
  filter: PointFilter,
  paging: owned.Wanted<100>,
) -> Page<Footpath> {
  rows = if filter.point is some(id) { passing_through(id) } else { access.footpaths().read_only() }
  page = tx.page<FootpathRow>(rows, "id", paging.page())
  Page { items: load(edit tx, page.items), next: page.next }
}

fn show_footpath(_: Volunteer, edit tx: Tx, id: Int) -> Footpath { error.found(find(edit tx, id)) }

// Its points stay on the map.
fn delete_footpath(_: Volunteer, edit tx: Tx, id: Int) {
  tx.must_change("delete from {access.footpaths()} where id = {id}")
}

// ## Repairs

// Repairs each footpath that passes through the removed point, and returns their ids.
pub fn apply_weld(edit tx: Tx, weld: Weld) -> List<Int> {
  rows = tx.all<FootpathRow>("select * from {passing_through(weld.remove.id)} order by id")
  for found in rows {
    id = found.id.value
    before = load(edit tx, [found])[0].track()
    line = before.welded(weld) catch flaw {
      fail error.conflict("Footpath {id} {describe(flaw)}.", code: "{flaw}")
    }

    reroute(edit tx, id, line)
  }

  rows.map(found => found.id.value)
}

// Adds the point to a footpath that steps along the edge.
pub fn apply_attachment(edit tx: Tx, id: Int, attachment: Attachment) {
  claim before reroute(_, saved_id, line) {
    saved_id == id and any find(_, asked) returned found {
      asked == id and found is some(footpath) and line.points == attachment.bent(footpath.points)
    }
  }

  claim if succeeds { reroute returned _ }

  footpath = find(edit tx, id) else panic("it was found in this transaction")
  line = footpath.track().attached(attachment) catch flaw {
    fail error.conflict("Footpath {id} {describe(flaw)}.", code: "{flaw}")
  }

  reroute(edit tx, id, line)
}

// The ids of the footpaths that may enter these bounds, since they aren't wholly to one side. A
// step's ends may be any distance away, so this looks at every footpath.
pub fn ids_that_may_enter(edit tx: Tx, bounds: Bounds) -> List<Int> {
  tx.all<Int>("""
    select id from {extents()} extent
    where min_x <= {bounds.right} and max_x >= {bounds.left}
      and min_y <= {bounds.top} and max_y >= {bounds.bottom}
    order by id
    """)
}

// A footpath's points, in order.
pub fn points_of(edit tx: Tx, id: Int) -> List<Point> {
  tx.all<Point>("""
    select point.* from {waypoints()} join {access.points()} on point.id = waypoint.point_id
    where waypoint.footpath_id = {id} order by waypoint.position
    """)
}

// The ids of the footpaths that step between these points, in either direction.
pub fn ids_along_edge(edit tx: Tx, a: Point, b: Point) -> List<Int> {
  // The subquery finds the next point by its key. If the table were joined to itself, the database
  // might compare every two visits that a footpath makes to the two points.
  tx.all<Int>("""
    select distinct here.footpath_id from {waypoints()} here
    where here.point_id in ({a.id}, {b.id})
      and case when here.point_id = {a.id} then {b.id} else {a.id} end = (
        select onward.point_id from {waypoints()} onward
        where onward.footpath_id = here.footpath_id and onward.position = here.position + 1)
    order by here.footpath_id
    """)
}

fn Footpath.track(self) -> Track {
  claim result.points == @points

  Track.of(@points) catch _ { panic("saved waypoints came from a track") }
}

fn reroute(edit tx: Tx, id: Int, line: Track) {
  tx.execute("delete from {access.waypoints()} where footpath_id = {id}")
  insert_waypoints(edit tx, id, line)
}

// ## Storage

data FootpathRow is Row { id: Id<Footpaths>, name: Text }
data WaypointRow is Row { footpath_id: Int, position: Int, point_id: Int }

fn FootpathRow.with(self, line: [Point]) -> Footpath {
  Footpath { id: @id, name: @name, points: copy line }
}

fn waypoints() -> sql.Rows<Waypoints> { access.waypoints().read_only() }

// The waypoints of the footpaths that someone could walk, whose points aren't all in one place.
pub fn walkable_waypoints(edit tx: Tx) -> sql.Rows<Waypoints> {
  // As a subquery, this might be worked out again for each waypoint.
  of_no_length =
    tx.all<Int>("select id from {extents()} extent where min_x = max_x and min_y = max_y")
  waypoints().where("footpath_id <> all({of_no_length})")
}

data Extent is Row { id: Int, min_x: Int, max_x: Int, min_y: Int, max_y: Int }

// How far each footpath goes in each direction.
fn extents() -> sql.Rows<Extent> {
  """
    select waypoint.footpath_id as id, min(point.x) as min_x, max(point.x) as max_x,
      min(point.y) as min_y, max(point.y) as max_y
    from {waypoints()} join {access.points()} on point.id = waypoint.point_id
    group by waypoint.footpath_id
    """
}

// Every footpath's steps.
pub fn all_steps() -> sql.Rows<EdgeOf> {
  """
    select * from (
      select footpath_id as shape_id, point_id as from_id,
        lead(point_id) over (partition by footpath_id order by position) as to_id
      from {waypoints()}
    ) onward where to_id is not null
    """
}

fn passing_through(point_id: Int) -> sql.Rows<Footpaths> {
  access.footpaths().read_only().where("""
    id in (select waypoint.footpath_id from {access.waypoints()} where waypoint.point_id = {point_id})
    """)
}

fn load(edit tx: Tx, rows: [FootpathRow]) -> List<Footpath> {
  ids = rows.map(found => found.id.value)
  lines = points.by_shape(tx.all<PointOf>("""
    select waypoint.footpath_id as shape_id, point.*
    from {access.waypoints()} join {access.points()} on point.id = waypoint.point_id
    where waypoint.footpath_id = any({ids}) order by waypoint.footpath_id, waypoint.position
    """))
  rows.map(found => found.with(lines.get(found.id.value) else panic("a footpath has points")))
}

fn find(edit tx: Tx, id: Int) -> Footpath? {
  found = try tx.find<FootpathRow>(access.footpaths(), id)
  load(edit tx, [found])[0]
}

fn insert_waypoints(edit tx: Tx, footpath_id: Int, line: Track) {
  rows = List.filled_by(line.points.size, position => WaypointRow {
    footpath_id,
    position,
    point_id: line.points[position].id,
  })

  _ = tx.insert_all(access.waypoints(), rows)
}
