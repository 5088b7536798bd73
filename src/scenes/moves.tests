// Moving a point, along with whatever uses it.
import ../main { with_server }
import ./client {
  add_building, add_entrance, add_facility, add_footpath, add_member, add_points, add_water_point,
  admin, area_of, attach_at, edges_near, ids, join, move, place_of, point_at, points_at, read_map,
  refusal, route_of, unreached, weld,
}
import ./maps { add_kiosk, add_west_and_east }

with main

test "a tap that a reviewer moves onto a lane isn't reached until it's attached" {
  with_server(() => {
    lane = add_footpath(points_at([(0, 0), (100, 0)]))
    point = point_at(50, 40)
    tap = add_water_point(point)
    expect edges_near(50, 40) == []
    expect move(point, 50, 0, add_member(:volunteer, "amina")).status() == 403
    expect place_of(point) == (50, 40)

    moved = move(point, 50, 0, add_member(:reviewer, "baraka"))
    expect moved.status() == 200 and moved.body == `{"id":3,"x":50,"y":0,"was":{"x":50,"y":40}}`
    expect route_of(lane) == [(0, 0), (100, 0)] and unreached() == [tap]
    expect point_at(50, 0) == point and edges_near(50, 0) == ["(0,0) to (100,0): [] [{lane}]"]
    expect attach_at((50, 0), (0, 0), (100, 0)).status() == 200 and unreached() == []
  })
}

test "both buildings, an alley and a door go with a corner that's moved" {
  with_server(() => {
    (west, east) = add_west_and_east(middle: [])
    (corner, clinic) = (point_at(20, 20), add_facility("clinic"))
    alley = add_footpath(points_at([(20, 30), (20, 20)]))
    _ = add_entrance(clinic, corner, west)
    with_door = admin().get("/facilities/{clinic}")

    expect move(corner, 30, 20).status() == 200
    expect area_of(west) == "500.0" and area_of(east) == "300.0"
    expect route_of(alley) == [(20, 30), (30, 20)]
    expect admin().get("/facilities/{clinic}").body == with_door.body and unreached() == []
    expect join(west, east).json_at("area") == "800.0"
  })
}

test "a move may go any distance, and one to the same place changes nothing" {
  with_server(() => {
    (kiosk, tip) = (add_kiosk(), point_at(10, 4))
    expect move(tip, 10, 500).status() == 200 and area_of(kiosk) == "5000.0"
    before = read_map()
    expect move(tip, 10, 500).status() == 200 and read_map() == before
  })
}

test "a point that's moved onto another stays a different point until they're welded" {
  with_server(() => {
    add_points([(0, 0), (40, 0), (90, 0), (130, 0)])
    _ = (add_footpath([1, 2]), add_footpath([3, 4]))
    expect ids(admin().get("/points/3/nearby")) == []
    expect move(3, 40, 0).status() == 200 and ids(admin().get("/points")) == [1, 2, 3, 4]
    expect ids(admin().get("/points/2/nearby")) == [3]
      and ids(admin().get("/points/3/nearby")) == [2]
    expect weld(2, 3).status() == 200 and ids(admin().get("/points")) == [1, 2, 4]
  })
}

test "a move needs a point that's there, and a place on the grid" {
  with_server(() => {
    add_points([(0, 0)])
    expect move(1, 10_000_001, 0).status() == 400 and move(1, 0, -10_000_001).status() == 400
    for body in [`{"point":1,"x":5}`, `{"point":1,"x":1.5,"y":0}`, `{"x":5,"y":5}`] {
      expect admin().post("/moves", body).status() == 400
    }

    expect place_of(1) == (0, 0)
    expect move(1, 10_000_000, -10_000_000).status() == 200
    expect place_of(1) == (10_000_000, -10_000_000)
    expect admin().delete("/points/1").status() == 204
    expect refusal(move(1, 0, 0)) == "422 no_such_point"
  })
}

test "a mistyped move can be taken back, since its answer says where the point was" {
  with_server(() => {
    (west, _) = add_west_and_east(middle: [])
    (corner, before) = (point_at(0, 20), read_map())
    keyed = admin().with_header("idempotency-key", "k")
    mistyped = move(corner, 0, 200, keyed)
    expect mistyped.body == `{"id":4,"x":0,"y":200,"was":{"x":0,"y":20}}`
    expect area_of(west) == "2200.0"

    expect move(corner, 0, 20).json_at("was") == `{"x":0,"y":200}`
    expect area_of(west) == "400.0" and read_map() == before
    expect move(corner, 0, 20).json_at("was") == `{"x":0,"y":20}`
    expect move(corner, 0, 200, keyed).body == mistyped.body and read_map() == before
  })
}

test "a move that would break either of its buildings changes nothing" {
  with_server(() => {
    (west, east) = add_west_and_east(middle: [])
    (corner, before) = (point_at(20, 20), read_map())

    // These go through a far wall, onto it, and onto another corner.
    for (x, y, culprit) in [(-5, 10, west), (45, 10, east), (40, 10, east), (0, 20, west)] {
      refused = move(corner, x, y)
      expect refusal(refused) == "409 crosses_itself" and read_map() == before
      expect refused.text_at("error") == "Building {culprit} would cross or touch itself."
    }

    expect move(corner, 39, 10).status() == 200
  })
}

test "a move may not flatten a kiosk, or turn it over" {
  with_server(() => {
    (kiosk, tip) = (add_kiosk(), point_at(10, 4))
    before = read_map()
    expect refusal(move(tip, 30, 0)) == "409 crosses_itself"
    refused = move(tip, 10, -4)
    expect refusal(refused) == "409 turns_over" and read_map() == before
    expect refused.text_at("error") == "Building {kiosk} would turn over."
  })
}

test "a move may make buildings overlap, or put both ends of a footpath in one place" {
  with_server(() => {
    (kiosk, tip) = (add_kiosk(), point_at(10, 4))
    _ = add_building(points_at([(0, 10), (20, 10), (20, 30), (0, 30)]))
    lane = add_footpath([tip, point_at(10, 20)])
    expect move(tip, 10, 20).status() == 200
    expect area_of(kiosk) == "200.0" and route_of(lane) == [(10, 20), (10, 20)]
  })
}
