// Finding nearby points, and welding them.
import ../main { with_server }
import ./client {
  add_building, add_entrance, add_facility, add_footpath, add_member, add_points, add_water_point,
  admin, area_of, attach, attach_at, corners_of, ids, join, point_at, points_at, points_of,
  read_map, refusal, unreached, weld,
}
import ./maps { add_hall_and_lean_to, add_kiosk, add_two_surveys }

with main

test "a weld repairs every feature that used the removed point" {
  with_server(() => {
    add_two_surveys()
    (west, east) = (add_building([1, 2, 3, 4]), add_building([7, 5, 6, 8]))
    (west_lane, east_lane) = (add_footpath([1, 2]), add_footpath([2, 7, 5]))
    (clinic, kiosk) = (add_facility("clinic"), add_water_point(7))
    _ = add_entrance(clinic, 7, east)

    expect weld(2, 7).body
      == `{"point":{"id":2,"x":20,"y":0},`
        + `"buildings":[2],"footpaths":[2],"water_points":[2],"entrances":[1]}`
    expect corners_of(west) == [1, 2, 3, 4] and corners_of(east) == [2, 5, 6, 8]
    expect points_of(west_lane) == [1, 2] and points_of(east_lane) == [2, 5]
    expect admin().get("/facilities/{kiosk}").int_at("point") == 2
    expect admin().get("/facilities/{clinic}").int_at("entrances.0.point") == 2
    expect admin().get("/points/7").status() == 404
  })
}

test "welding a door to a path that almost meets it takes the facility off the report" {
  with_server(() => {
    add_two_surveys()
    clinic = add_facility("clinic")
    _ = (add_entrance(clinic, 3, add_building([1, 2, 3, 4])), add_footpath([6, 8]))
    expect unreached() == [clinic]
    (keep, remove) = each((3, 8), (8, 3))
    expect weld(keep, remove).status() == 200
    expect unreached() == []
  })
}

test "a weld that one shape refuses changes nothing" {
  with_server(() => {
    add_two_surveys()
    _ = (add_building([7, 5, 6, 8]), add_water_point(8))

    pinched = add_building([1, 3, 5, 6, 8, 4])
    before = read_map()
    expect weld(3, 8).text_at("error") == "Building {pinched} would cross or touch itself."
    expect refusal(weld(3, 8)) == "409 crosses_itself" and read_map() == before
    _ = admin().delete("/buildings/{pinched}")

    _ = add_footpath([3, 8])
    with_footpath = read_map()
    expect refusal(weld(3, 8)) == "409 too_few_points" and read_map() == with_footpath
  })
}

test "a weld may not turn a kiosk over, into the house next door" {
  with_server(() => {
    house = add_building(points_at([(0, -20), (20, -20), (20, 0), (0, 0)]))
    (kiosk, tip, in_house) = (add_kiosk(), point_at(10, 4), point_at(10, -4))
    before = read_map()
    refused = weld(in_house, tip)
    expect refused.status() == 409 and refused.text_at("code") == "turns_over"
    expect refused.text_at("error") == "Building {kiosk} would turn over."
    expect read_map() == before
    expect join(house, kiosk).json_at("area") == "440.0"
  })
}

test "a weld may bring a corner close to the far wall, but not onto it" {
  with_server(() => {
    (kiosk, tip) = (add_kiosk(), point_at(10, 4))
    expect refusal(weld(point_at(10, 0), tip)) == "409 crosses_itself"
    expect weld(point_at(10, 1), tip).status() == 200
    expect area_of(kiosk) == "10.0"
  })
}

test "a weld of two of a building's own corners may not turn it over" {
  with_server(() => {
    shed = add_building(points_at([(0, 0), (10, 2), (20, 0), (4, 6)]))
    expect area_of(shed) == "40.0"
    before = read_map()
    refused = weld(point_at(0, 0), point_at(4, 6))
    expect refused.status() == 409 and refused.text_at("code") == "turns_over"
    expect read_map() == before

    expect weld(point_at(4, 6), point_at(0, 0)).status() == 200
    expect corners_of(shed).size == 3 and area_of(shed) == "14.0"
  })
}

test "a weld can push a wall into a neighbor whose corner wasn't attached to it" {
  with_server(() => {
    (hall, lean_to) = add_hall_and_lean_to()
    expect weld(point_at(68, 60), point_at(60, 60)).status() == 200 and area_of(hall) == "3840.0"
    expect refusal(join(hall, lean_to)) == "409 no_shared_wall"
  })
}

test "a neighbor whose corner was attached to a wall still shares it after a weld" {
  with_server(() => {
    (hall, lean_to) = add_hall_and_lean_to()
    expect attach_at((60, 30), (60, 0), (60, 60)).status() == 200
    expect weld(point_at(68, 60), point_at(60, 60)).status() == 200
    expect area_of(hall) == "3720.0" and area_of(lean_to) == "1200.0"
    joined = join(hall, lean_to)
    expect joined.status() == 200 and joined.json_at("area") == "4920.0"
  })
}

test "a gate that's welded to a door, or attached to a wall, is still a gate" {
  with_server(() => {
    add_points([(0, 0), (20, 0), (20, 20), (0, 20), (-3, -4), (10, -2)])
    (west, clinic) = (add_building([1, 2, 3, 4]), add_facility("clinic"))
    _ = (add_entrance(clinic, 1, west), add_entrance(clinic, 5), add_entrance(clinic, 6))
    expect weld(1, 5).body
      == `{"point":{"id":1,"x":0,"y":0},`
        + `"buildings":[],"footpaths":[],"water_points":[],"entrances":[2]}`
    expect attach(6, 1, 2).status() == 200 and area_of(west) == "420.0"
    expect admin().get("/facilities/{clinic}").json_at("entrances")
      == `[{"id":1,"facility":1,"point":1,"building":1},`
        + `{"id":2,"facility":1,"point":1},{"id":3,"facility":1,"point":6}]`
  })
}

test "only two different points that are near each other can be welded" {
  with_server(() => {
    add_points([(0, 0), (6, 8), (7, 8), (0, 0), (-10, 0), (0, -11)])
    expect ids(admin().get("/points/1/nearby")) == [2, 4, 5]
    expect admin().get("/points/99/nearby").status() == 404
    expect refusal(weld(1, 3)) == "422 too_far_apart"
    expect refusal(weld(1, 1)) == "422 same_point"
    expect refusal(weld(1, 99)) == "422 no_such_point"
    expect weld(1, 2).status() == 200
  })
}

test "WELD_DISTANCE says how near two points have to be for a weld" {
  with_server(settings: ["WELD_DISTANCE=0"], () => {
    add_points([(0, 0), (0, 1), (0, 0)])
    expect ids(admin().get("/points/1/nearby")) == [3]
    expect refusal(weld(1, 2)) == "422 too_far_apart" and weld(1, 3).status() == 200
  })
}

test "a reviewer may weld, and a volunteer may not" {
  with_server(() => {
    add_two_surveys()
    expect weld(2, 7, add_member(:volunteer, "amina")).status() == 403
    expect weld(2, 7, add_member(:reviewer, "baraka")).status() == 200
  })
}
