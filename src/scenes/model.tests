// A slow, plain model of the map, written from NOTES.md and README.md. It calls none of the
// server's geometry.
import json { Json }
import ../buildings { Area }
import ../grid { Point }

pub data SeenBuilding is Json { id: Int, name: Text, area: Area, corners: List<Point> }
pub data SeenFootpath is Json { id: Int, name: Text, points: List<Point> }
pub data SeenEntrance is Json { id: Int, facility: Int, point: Int, building: Int? }

pub data SeenFacility is Json {
  id: Int,
  name: Text,
  kind: Text,
  point: Int?,
  entrances: List<SeenEntrance>,
}

pub data SeenEdge is Json { from: Point, to: Point, buildings: List<Int>, footpaths: List<Int> }

// The whole map, as a client reads it.
pub data SeenMap {
  points: List<Point>,
  buildings: List<SeenBuilding>,
  footpaths: List<SeenFootpath>,
  facilities: List<SeenFacility>,
}

pub type Edit =
  | move(point: Int, x: Int, y: Int)
  | weld(keep: Int, remove: Int)
  | attach(point: Int, from: Int, to: Int)
  | join(keep: Int, remove: Int)
  | divide(building: Int, from: Int, to: Int)
  | delete_point(Int)

// A status and a code, such as "409 point_in_use". If there are culprits, the error has to name
// one, as in "Footpath 3".
pub data Refused { reply: Text, culprits: List<Text> = [] }

// The map after an edit. A division's new building gets `new_id`.
pub fn SeenMap.after(self, change: Edit, new_id: Int) -> SeenMap {
  var map = copy self
  match change {
    :move(point, x, y) => map.move(@point(point), x, y)
    :weld(keep, remove) => map.weld(@point(keep), @point(remove))
    :attach(point, from, to) => map.attach(@point(point), @point(from), @point(to))
    :join(keep, remove) => map.join(keep, remove)
    :divide(building, from, to) => map.divide(@building(building), @point(from), @point(to), new_id)
    :delete_point(id) => map.delete_point(id)
  }

  map.from_lowest_corners()
}

// The rules don't say which corner of a repaired building is listed first.
pub fn SeenMap.from_lowest_corners(self) -> SeenMap {
  SeenMap {
    ..copy self,
    buildings: @buildings.map(building => {
      start = building.corners.find_min_by(corner => corner.id) else panic("it has corners")
      SeenBuilding { ..building, corners: building.corners[start..] + building.corners[..start] }
    }),
  }
}

// The database chooses the id of a division's new building, which is then the last one.
pub fn SeenMap.last_id(self) -> Int { @buildings[@buildings.size - 1].id }

pub fn SeenMap.total_area(self) -> Area { @buildings.sum(building => building.area) }

// Each feature, and a point that it uses.
pub fn SeenMap.point_uses(self) -> List<(Text, Int)> {
  var found = List<(Text, Int)>()
  for building in @buildings {
    for corner in building.corners { found.push(("building {building.id}", corner.id)) }
  }

  for footpath in @footpaths {
    for point in footpath.points { found.push(("footpath {footpath.id}", point.id)) }
  }

  for facility in @facilities {
    if facility.point is some(point) { found.push(("water point {facility.id}", point)) }
    for entrance in facility.entrances { found.push(("entrance {entrance.id}", entrance.point)) }
  }

  found
}

// Every edge once, in the order that they're listed.
pub fn SeenMap.edges(self) -> List<SeenEdge> {
  var ends = (
    @buildings.flat_map(building => walls(building.corners))
      + @footpaths.flat_map(footpath => steps(footpath.points))
  )
    .map(((a, b)) => (min(a.id, b.id), max(a.id, b.id)))
    .sorted()
  ends.dedup()
  ends.map(((from, to)) => @edge(@point(from), @point(to)))
}

pub fn SeenMap.edges_near(self, point: Point) -> List<SeenEdge> {
  @edges().filter(edge => is_beside(point, edge.from, edge.to))
}

// Its lists are empty if no shape has it.
pub fn SeenMap.edge(self, from: Point, to: Point) -> SeenEdge {
  SeenEdge {
    from,
    to,
    buildings: @buildings
      .filter(building => walls(building.corners).any(wall => runs_between(wall, from, to)))
      .map(building => building.id),
    footpaths: @footpaths
      .filter(footpath => steps(footpath.points).any(step => runs_between(step, from, to)))
      .map(footpath => footpath.id),
  }
}

// ## Edits

fn SeenMap.move(edit self, point: Point, x: Int, y: Int) {
  moved = Point { id: point.id, x, y }
  for edit building in @buildings {
    ring = replaced(building.corners, point, moved)
    culprits: List<Text> = ["Building {building.id}"]
    if not is_simple(ring) { fail Refused { reply: "409 crosses_itself", culprits } }
    if area_of(ring) < 0 { fail Refused { reply: "409 turns_over", culprits } }
    building = building.redrawn(ring)
  }

  for edit footpath in @footpaths { footpath.points = replaced(footpath.points, point, moved) }
  @points = replaced(@points, point, moved)
}

fn SeenMap.weld(edit self, keep: Point, remove: Point) {
  if keep == remove { fail Refused { reply: "422 same_point" } }
  if (keep.x - remove.x).pow(2) + (keep.y - remove.y).pow(2) > 10 * 10 {
    fail Refused { reply: "422 too_far_apart" }
  }

  for edit building in @buildings {
    var ring = replaced(building.corners, remove, keep)
    if ring.first() == ring.last() { _ = ring.pop() }
    if ring.size < 3 { fail Refused { reply: "409 too_few_corners" } }
    if not is_simple(ring) { fail Refused { reply: "409 crosses_itself" } }
    if area_of(ring) < 0 {
      fail Refused { reply: "409 turns_over", culprits: ["Building {building.id}"] }
    }

    building = building.redrawn(ring)
  }

  for edit footpath in @footpaths {
    footpath.points = replaced(footpath.points, remove, keep)
    if footpath.points.size < 2 { fail Refused { reply: "409 too_few_points" } }
  }

  for edit facility in @facilities {
    if facility.point == remove.id { facility.point = keep.id }
    for edit entrance in facility.entrances {
      if entrance.point == remove.id { entrance.point = keep.id }
    }
  }

  @points.retain(point => point != remove)
}

fn SeenMap.attach(edit self, point: Point, from: Point, to: Point) {
  if Set.of([point.id, from.id, to.id]).size < 3 { fail Refused { reply: "422 same_point" } }
  edge = @edge(from, to)
  if edge.buildings.is_empty() and edge.footpaths.is_empty() {
    fail Refused { reply: "422 no_such_edge" }
  }

  if not is_beside(point, from, to) { fail Refused { reply: "422 not_beside_edge" } }

  for edit building in @buildings {
    ring = starts_by_way_of(walls(building.corners), point, from, to)
    culprits: List<Text> = ["Building {building.id}"]
    if not is_simple(ring) { fail Refused { reply: "409 crosses_itself", culprits } }
    if area_of(ring) < 0 { fail Refused { reply: "409 turns_over", culprits } }
    building = building.redrawn(ring)
  }

  for edit footpath in @footpaths {
    footpath.points =
      starts_by_way_of(steps(footpath.points), point, from, to) + footpath.points.last_items(1)
  }
}

fn SeenMap.join(edit self, keep: Int, remove: Int) {
  if keep == remove { fail Refused { reply: "422 same_building" } }
  both = walls(@building(keep).corners) + walls(@building(remove).corners)
  outer = both.filter(((a, b)) => not both.has((b, a)))
  if outer.size == both.size { fail Refused { reply: "409 no_shared_wall" } }

  // Follow the walls that are left. If they make several loops, this repeats a corner.
  var ring: List<Point> = [outer[0].0]
  while ring.size < outer.size {
    ring.push((outer.first_where(wall => wall.0 == ring.last()) else panic("walls lead on")).1)
  }

  if not is_simple(ring) { fail Refused { reply: "409 not_one_outline" } }
  shared = both.filter(wall => not outer.has(wall))
  ends = shared.map(wall => wall.0).filter(corner => ring.has(corner))
  entrances = @facilities
    .flat_map(facility => facility.entrances)
    .filter(entrance => stands_on(@point(entrance.point), shared, ends))
    .map(entrance => "Entrance {entrance.id}")
  if entrances.size > 0 {
    fail Refused { reply: "409 entrance_in_shared_wall", culprits: entrances }
  }

  footpaths = @footpaths
    .filter(footpath => steps(footpath.points).any(((c, d)) => passes_over(c, d, shared, ends)))
    .map(footpath => "Footpath {footpath.id}")
  if footpaths.size > 0 {
    fail Refused { reply: "409 footpath_in_shared_wall", culprits: footpaths }
  }

  for edit facility in @facilities {
    for edit entrance in facility.entrances {
      if entrance.building == remove { entrance.building = keep }
    }
  }

  @buildings.retain(building => building.id != remove)
  @redraw(keep, ring)
}

fn SeenMap.divide(edit self, whole: SeenBuilding, from: Point, to: Point, new_id: Int) {
  if not whole.corners.has(from) or not whole.corners.has(to) {
    fail Refused { reply: "422 not_a_corner" }
  }

  (kept, added) = (walk(whole.corners, from, to), walk(whole.corners, to, from))
  if kept.size < 3 or added.size < 3 { fail Refused { reply: "422 cut_too_short" } }
  if not (is_simple(kept) and is_simple(added) and area_of(kept) > 0 and area_of(added) > 0) {
    fail Refused { reply: "422 cut_not_inside" }
  }

  @redraw(whole.id, kept)
  @buildings.push(SeenBuilding { ..whole.redrawn(added), id: new_id })
  for edit facility in @facilities {
    for edit entrance in facility.entrances {
      if entrance.building == whole.id and not has_id(kept, entrance.point) {
        entrance.building = new_id
      }
    }
  }
}

fn SeenMap.delete_point(edit self, id: Int) {
  if @point_uses().any(((_, used)) => used == id) { fail Refused { reply: "409 point_in_use" } }
  @points.retain(point => point.id != id)
}

pub fn SeenMap.point(self, id: Int) -> Point {
  @points.first_where(point => point.id == id) else fail Refused { reply: "422 no_such_point" }
}

fn SeenMap.building(self, id: Int) -> SeenBuilding {
  @buildings.first_where(building => building.id == id)
    else fail Refused { reply: "422 no_such_building" }
}

fn SeenMap.redraw(edit self, id: Int, ring: [Point]) {
  for edit building in @buildings {
    if building.id == id { building = building.redrawn(ring) }
  }
}

// ## Geometry

fn SeenBuilding.redrawn(self, ring: [Point]) -> SeenBuilding {
  SeenBuilding { id: @id, name: @name, area: area_of(ring), corners: copy ring }
}

fn has_id(ring: [Point], id: Int) -> Bool { ring.any(corner => corner.id == id) }

fn replaced(line: [Point], remove: Point, keep: Point) -> List<Point> {
  var changed = line.map(point => if point == remove { keep } else { point })
  changed.dedup()
  changed
}

pub fn walls(ring: [Point]) -> List<(Point, Point)> {
  List.filled_by(ring.size, i => (ring[i], ring[(i + 1) % ring.size]))
}

pub fn steps(line: [Point]) -> List<(Point, Point)> {
  List.filled_by(line.size - 1, i => (line[i], line[i + 1]))
}

fn runs_between(step: (Point, Point), from: Point, to: Point) -> Bool {
  step == (from, to) or step == (to, from)
}

// Where each step starts, once those between `from` and `to` go by way of the point.
fn starts_by_way_of(line: [(Point, Point)], point: Point, from: Point, to: Point) -> List<Point> {
  var starts = List<Point>()
  for step in line {
    starts.push(step.0)
    if runs_between(step, from, to) { starts.push(point) }
  }

  starts
}

// The triangle has a sharp angle at each end of the edge, and by Heron's formula it's at most 10
// high. The three lengths are squared.
fn is_beside(point: Point, from: Point, to: Point) -> Bool {
  (base, p, q) =
    (squared_distance(from, to), squared_distance(point, from), squared_distance(point, to))
  (p - q).abs() < base and 4 * p * q - (p + q - base).pow(2) <= 4 * base * 10 * 10
}

fn squared_distance(a: Point, b: Point) -> Int { (a.x - b.x).pow(2) + (a.y - b.y).pow(2) }

fn walk(ring: [Point], from: Point, to: Point) -> List<Point> {
  var at = ring.find(from) else panic("it's a corner")
  var passed: List<Point> = [from]
  while ring[at] != to {
    at = (at + 1) % ring.size
    passed.push(ring[at])
  }

  passed
}

// It adds up the trapezoids under the walls, and is negative for a clockwise ring.
fn area_of(ring: [Point]) -> Area {
  Area.units(5 * walls(ring).sum(((a, b)) => (a.x - b.x) * (a.y + b.y)))
}

// No corner lies on a wall other than its own two, and no two walls cross.
fn is_simple(ring: [Point]) -> Bool {
  for i, (a, b) in walls(ring) {
    for j, (c, d) in walls(ring) {
      if j != i and j != (i + 1) % ring.size and lies_on(c, a, b) { return false }
      if cross(a, b, c, d) { return false }
    }
  }

  true
}

// Whether the point is on one of the walls, and not where either of `ends` is.
fn stands_on(point: Point, shared: [(Point, Point)], ends: [Point]) -> Bool {
  shared.any(((a, b)) => lies_on(point, a, b)) and ends.all(end => squared_distance(point, end) > 0)
}

// The step stops on a wall, crosses one, covers one, or goes through a corner between two.
fn passes_over(c: Point, d: Point, shared: [(Point, Point)], ends: [Point]) -> Bool {
  stands_on(c, shared, ends) or stands_on(d, shared, ends) or shared.any(((a, b)) => {
    cross(a, b, c, d) or (lies_on(a, c, d) and (lies_on(b, c, d) or not ends.has(a)))
  })
}

fn cross(a: Point, b: Point, c: Point, d: Point) -> Bool {
  side(a, b, c) * side(a, b, d) < 0 and side(c, d, a) * side(c, d, b) < 0
}

fn side(a: Point, b: Point, p: Point) -> Int {
  ((a.x - p.x) * (b.y - p.y) - (a.y - p.y) * (b.x - p.x)).sign()
}

pub fn lies_on(p: Point, a: Point, b: Point) -> Bool {
  side(a, b, p) == 0 and (a.x - p.x) * (b.x - p.x) + (a.y - p.y) * (b.y - p.y) <= 0
}
