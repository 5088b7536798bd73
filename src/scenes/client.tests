// The requests that scenes send. They come from the admin, unless another client is given.
import json { Json }
import server/scenarios { Reply, TestClient, as_user }
import ../access { Role }
import ../grid { Point }
import ../main { admin_token }
import ./model { Edit, SeenBuilding, SeenEdge, SeenFacility, SeenFootpath, SeenMap }

// ## Callers

pub fn with_token(name: Str, token: Str) -> TestClient {
  as_user(name).with_header("authorization", "Bearer {token}")
}

pub fn admin() -> TestClient { with_token("admin", admin_token) }

pub fn add_member(role: Role, name: Str) -> TestClient {
  id = admin()
    .post("/accounts", json.object().put("name", name).put("role", role).finish())
    .int_at("id")
  with_token(name, admin().post("/accounts/{id}/token", "").text_at("token"))
}

// ## Adding features
// These expect to succeed, except the `trace_` and `mark_` functions, which return the reply.

// On an empty map, the points get the ids 1, 2, 3 and so on.
pub fn add_points(places: [(Int, Int)]) {
  for (x, y) in places { _ = new_point_at(x, y) }
}

pub fn new_point_at(x: Int, y: Int, client: TestClient = admin()) -> Int {
  added = client.post("/points", json.object().put("x", x).put("y", y).finish())
  expect added.status() == 201
  added.int_at("id")
}

// The id of the point in this place, which is added if there's none yet.
pub fn point_at(x: Int, y: Int) -> Int {
  known = read_list<Point>("/points")
  if known.first_where(point => point.x == x and point.y == y) is some(found) { return found.id }
  new_point_at(x, y)
}

pub fn points_at(places: [(Int, Int)]) -> List<Int> { places.map(((x, y)) => point_at(x, y)) }

pub fn trace_building(corners: [Int], name: Str = "House") -> Reply {
  admin().post("/buildings", json.object().put("name", name).put("corners", corners).finish())
}

pub fn add_building(corners: [Int], name: Str = "House") -> Int {
  trace_building(corners, name).int_at("id")
}

pub fn trace_footpath(line: [Int]) -> Reply {
  admin().post("/footpaths", json.object().put("name", "Lane").put("points", line).finish())
}

pub fn add_footpath(line: [Int]) -> Int { trace_footpath(line).int_at("id") }

// For any kind but a water point.
pub fn add_facility(kind: Str) -> Int {
  admin()
    .post("/facilities", json.object().put("name", kind).put("kind", kind).finish())
    .int_at("id")
}

pub fn add_water_point(point: Int) -> Int {
  body = json.object().put("name", "Kiosk").put("kind", "water_point").put("point", point)
  admin().post("/facilities", body.finish()).int_at("id")
}

pub fn mark_entrance(facility: Int, point: Int, building: Int? = none) -> Reply {
  body = json.object().put("facility", facility).put("point", point).put("building", building)
  admin().post("/entrances", body.finish())
}

pub fn add_entrance(facility: Int, point: Int, building: Int? = none) -> Int {
  mark_entrance(facility, point, building).int_at("id")
}

// ## Repairs

pub fn move(point: Int, x: Int, y: Int, client: TestClient = admin()) -> Reply {
  client.post("/moves", json.object().put("point", point).put("x", x).put("y", y).finish())
}

pub fn weld(keep: Int, remove: Int, client: TestClient = admin()) -> Reply {
  client.post("/welds", json.object().put("keep", keep).put("remove", remove).finish())
}

pub fn attach(point: Int, from: Int, to: Int, client: TestClient = admin()) -> Reply {
  client.post(
    "/attachments",
    json.object().put("point", point).put("from", from).put("to", to).finish(),
  )
}

pub fn attach_at(
  place: (Int, Int),
  from: (Int, Int),
  to: (Int, Int),
  client: TestClient = admin(),
) -> Reply {
  named = points_at([place, from, to])
  attach(named[0], named[1], named[2], client)
}

pub fn divide(building: Int, from: Int, to: Int, client: TestClient = admin()) -> Reply {
  body = json.object().put("building", building).put("from", from).put("to", to)
  client.post("/divisions", body.finish())
}

pub fn join(keep: Int, remove: Int, client: TestClient = admin()) -> Reply {
  client.post("/joins", json.object().put("keep", keep).put("remove", remove).finish())
}

pub fn send(change: Edit, client: TestClient = admin()) -> Reply {
  match change {
    :move(point, x, y) => move(point, x, y, client)
    :weld(keep, remove) => weld(keep, remove, client)
    :attach(point, from, to) => attach(point, from, to, client)
    :join(keep, remove) => join(keep, remove, client)
    :divide(building, from, to) => divide(building, from, to, client)
    :delete_point(id) => client.delete("/points/{id}")
  }
}

// Expects a refusal that changes nothing, and returns its code and its error.
pub fn refused_join(keep: Int, remove: Int) -> (Text, Text) {
  before = read_map()
  reply = join(keep, remove)
  expect reply.status() == 409 and read_map() == before
  (reply.text_at("code"), reply.text_at("error"))
}

// ## Reading replies

// The ids in one of a reply's lists.
pub fn ids(reply: Reply, list: Str = "items") -> List<Int> {
  List.filled_by(reply.int_at("{list}.size"), i => reply.int_at("{list}.{i}.id"))
}

pub fn refusal(reply: Reply) -> Text { "{reply.status()} {reply.text_at("code")}" }

pub fn former_place(moved: Reply) -> (Int, Int) { (moved.int_at("was.x"), moved.int_at("was.y")) }

// The buildings and the footpaths that an attachment changed, as in "[1, 2] []".
pub fn changed_by(reply: Reply) -> Text {
  expect reply.status() == 200
  "{json.decode<List<Int>>(reply.json_at("buildings"))} {json.decode<List<Int>>(reply.json_at("footpaths"))}"
}

// Each edge of a page, as in "(0,0) to (20,0): [1, 2] []", with its buildings and its footpaths.
pub fn edges_in(page: Reply) -> List<Text> {
  json.decode<List<SeenEdge>>(page.json_at("items")).map(edge => {
    "({edge.from.x},{edge.from.y}) to ({edge.to.x},{edge.to.y}): {edge.buildings} {edge.footpaths}"
  })
}

// ## Reading the map

pub fn place_of(point: Int) -> (Int, Int) {
  shown = admin().get("/points/{point}")
  (shown.int_at("x"), shown.int_at("y"))
}

pub fn edges_near(x: Int, y: Int) -> List<Text> {
  edges_in(admin().get("/points/{point_at(x, y)}/nearby-edges"))
}

pub fn corners_of(building: Int) -> List<Int> {
  ids(admin().get("/buildings/{building}"), "corners")
}

pub fn area_of(building: Int) -> Text { admin().get("/buildings/{building}").json_at("area") }

pub fn points_of(footpath: Int) -> List<Int> { ids(admin().get("/footpaths/{footpath}"), "points") }

pub fn route_of(footpath: Int) -> List<(Int, Int)> {
  json.decode<List<Point>>(admin().get("/footpaths/{footpath}").json_at("points"))
    .map(point => (point.x, point.y))
}

// The building that each of a facility's entrances is in.
pub fn buildings_entered(facility: Int) -> List<Int> {
  shown = admin().get("/facilities/{facility}")
  List.filled_by(shown.int_at("entrances.size"), i => shown.int_at("entrances.{i}.building"))
}

pub fn unreached() -> List<Int> { ids(admin().get("/reports/unreached-facilities")) }

// Two of these are equal only if the server shows the same map, down to every field.
pub fn read_map() -> SeenMap {
  SeenMap {
    points: read_list<Point>("/points"),
    buildings: read_list<SeenBuilding>("/buildings"),
    footpaths: read_list<SeenFootpath>("/footpaths"),
    facilities: read_list<SeenFacility>("/facilities"),
  }
}

// It fails if the list has a second page, or a field that T would leave out.
fn read_list<T: Json + Owned>(path: Str) -> List<T> {
  page = admin().get(path)
  expect not page.body.contains(`"next"`)
  json.decode_strict<List<T>>(page.json_at("items"))
}
