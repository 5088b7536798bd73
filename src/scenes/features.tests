// Adding, listing and deleting each kind of feature.
import json
import server/scenarios { anonymous }
import ../main { with_server }
import ./client {
  add_building, add_entrance, add_facility, add_footpath, add_points, add_water_point, admin,
  corners_of, ids, mark_entrance, points_of, refusal, trace_building, trace_footpath,
}
import ./maps { add_two_surveys }

with main

// ## Points

test "a point has whole coordinates on the grid" {
  with_server(() => {
    added = admin().post("/points", `{"x":-10000000,"y":10000000}`)
    expect added.status() == 201 and added.body == `{"id":1,"x":-10000000,"y":10000000}`
    for body in [`{"x":1.5,"y":0}`, `{"x":10000001,"y":0}`, `{"x":0,"y":-10000001}`, `{"x":0}`] {
      expect admin().post("/points", body).status() == 400
    }

    expect anonymous().post("/points", `{"x":0,"y":0}`).status() == 401
  })
}

test "points are listed in pages, shown and deleted" {
  with_server(() => {
    add_points([(0, 0), (0, 0), (3, 4)])
    first = admin().get("/points?limit=2")
    expect first.int_at("items.size") == 2
    rest = admin().get("/points?after={first.text_at("next")}")
    expect rest.json_at("items") == `[{"id":3,"x":3,"y":4}]`

    expect admin().get("/points/3").body == `{"id":3,"x":3,"y":4}`
    expect admin().delete("/points/3").status() == 204
    expect admin().get("/points/3").status() == 404
    expect admin().delete("/points/3").status() == 404
  })
}

// ## Buildings

test "a building is shown counterclockwise, with its exact area" {
  with_server(() => {
    add_points([(0, 0), (0, 3), (3, 0)])
    traced = trace_building([1, 2, 3])
    corners = `[{"id":3,"x":3,"y":0},{"id":2,"x":0,"y":3},{"id":1,"x":0,"y":0}]`
    expect traced.status() == 201
    expect traced.body == `{"id":1,"name":"House","area":4.5,"corners":` + corners + "}"
    expect admin().get("/buildings/1").body == traced.body
    expect admin().get("/buildings/2").status() == 404
  })
}

test "a bad outline is refused, and nothing is saved" {
  with_server(() => {
    add_two_surveys()
    expect refusal(trace_building([1, 3, 2, 4])) == "422 crosses_itself"
    expect refusal(trace_building([1, 2, 3, 1])) == "422 crosses_itself"
    expect refusal(trace_building([1, 2])) == "422 too_few_corners"
    expect refusal(trace_building([])) == "422 too_few_corners"
    expect refusal(trace_building([1, 2, 99])) == "422 no_such_point"
    expect ids(admin().get("/buildings")) == []
  })
}

test "a corner can't be deleted until every building that shares it has gone" {
  with_server(() => {
    add_two_surveys()
    (west, east) = (add_building([1, 2, 3, 4]), add_building([2, 5, 6, 3]))
    expect ids(admin().get("/buildings?point=2")) == [west, east]
    expect ids(admin().get("/buildings?point=5")) == [east]
    for building in [west, east] {
      expect refusal(admin().delete("/points/2")) == "409 point_in_use"
      expect corners_of(east) == [2, 5, 6, 3]
      expect admin().delete("/buildings/{building}").status() == 204
    }

    expect admin().delete("/points/2").status() == 204
  })
}

// ## Footpaths

test "a footpath keeps its points, in the order that they were traced" {
  with_server(() => {
    add_two_surveys()
    (lane, circuit) = (add_footpath([5, 2, 1]), add_footpath([3, 2, 4, 3]))
    expect points_of(lane) == [5, 2, 1] and points_of(circuit) == [3, 2, 4, 3]
    expect ids(admin().get("/footpaths")) == [lane, circuit]
    expect ids(admin().get("/footpaths?point=3")) == [circuit]

    expect refusal(admin().delete("/points/5")) == "409 point_in_use"
    expect admin().delete("/footpaths/{lane}").status() == 204
    expect admin().get("/footpaths/{lane}").status() == 404
    expect admin().delete("/points/5").status() == 204
  })
}

test "a bad footpath is refused, and nothing is saved" {
  with_server(() => {
    add_two_surveys()
    expect refusal(trace_footpath([1])) == "422 too_few_points"
    expect refusal(trace_footpath([1, 2, 2])) == "422 repeats_a_point"
    expect refusal(trace_footpath([1, 99])) == "422 no_such_point"
    expect ids(admin().get("/footpaths")) == []
  })
}

// ## Facilities

test "a water point stands at a point, which can't be deleted under it" {
  with_server(() => {
    add_two_surveys()
    for body in [`{"name":"A","kind":"water_point"}`, `{"name":"A","kind":"school","point":1}`] {
      expect admin().post("/facilities", body).status() == 400
    }

    nowhere = admin().post("/facilities", `{"name":"A","kind":"water_point","point":99}`)
    expect refusal(nowhere) == "422 no_such_point"

    kiosk = add_water_point(1)
    expect admin().get("/facilities/{kiosk}").body
      == `{"id":1,"name":"Kiosk","kind":"water_point","point":1,"entrances":[]}`
    expect ids(admin().get("/facilities?point=1")) == [kiosk]
    expect refusal(admin().delete("/points/1")) == "409 point_in_use"
    expect admin().delete("/facilities/{kiosk}").status() == 204
    expect admin().delete("/points/1").status() == 204
  })
}

test "an entrance is on its building's outline, and keeps the building and the point" {
  with_server(() => {
    add_two_surveys()
    (house, clinic) = (add_building([1, 2, 3, 4]), add_facility("clinic"))
    expect refusal(mark_entrance(clinic, 5, house)) == "422 not_a_corner"
    expect refusal(mark_entrance(clinic, 1, 99)) == "422 no_such_building"
    expect refusal(mark_entrance(clinic, 99)) == "422 no_such_point"
    expect refusal(mark_entrance(99, 1)) == "422 no_such_facility"

    (door, _gate) = (add_entrance(clinic, 1, house), add_entrance(clinic, 5))
    expect admin().get("/facilities/{clinic}").json_at("entrances")
      == `[{"id":1,"facility":1,"point":1,"building":1},{"id":2,"facility":1,"point":5}]`
    expect ids(admin().get("/facilities?point=5")) == [clinic]
    expect ids(admin().get("/facilities?point=2")) == []

    expect refusal(admin().delete("/buildings/{house}")) == "409 has_entrances"
    expect admin().delete("/entrances/{door}").status() == 204
    expect admin().delete("/buildings/{house}").status() == 204

    expect refusal(admin().delete("/points/5")) == "409 point_in_use"
    expect admin().delete("/facilities/{clinic}").status() == 204
    expect admin().delete("/points/5").status() == 204
  })
}

test "a facility has at most 100 entrances" {
  with_server(() => {
    add_points([(0, 0)])
    clinic = add_facility("clinic")
    for _ in 0..100 { _ = add_entrance(clinic, 1) }
    expect refusal(mark_entrance(clinic, 1)) == "409 too_many_entrances"
  })
}

// ## Names

test "a building, a footpath, a facility and an account each have a name of 1 to 200 characters" {
  with_server(() => {
    add_two_surveys()
    for (length, status) in [(0, 400), (200, 201), (201, 400)] {
      named = json.object().put("name", "é".repeat(length))
      expect admin().post("/buildings", named.put("corners", [1, 2, 3]).finish()).status() == status
      expect admin().post("/footpaths", named.put("points", [1, 2]).finish()).status() == status
      expect admin().post("/facilities", named.put("kind", "clinic").finish()).status() == status
      expect admin().post("/accounts", named.put("role", "volunteer").finish()).status() == status
    }
  })
}
