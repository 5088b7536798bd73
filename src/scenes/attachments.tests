// Finding the edges that a point is beside, and attaching it to one.
import sql
import ../main { with_server }
import ./client {
  add_building, add_facility, add_footpath, add_member, add_points, add_water_point, admin, area_of,
  attach, attach_at, buildings_entered, changed_by, corners_of, edges_in, edges_near, join,
  mark_entrance, point_at, points_at, points_of, read_map, refusal, refused_join, unreached,
}
import ./maps { add_hall_and_lean_to, add_kiosk, add_west_and_east }

with main

// ## Finding an edge

test "a nearby edge is listed once, from its lower id, with each shape that has it" {
  with_server(() => {
    add_points([(0, 0), (40, 0), (40, 40), (40, -40), (20, 1)])
    _ = (add_building([2, 3, 1]), add_building([1, 4, 2]))  // It's the last wall of each.
    _ = (add_footpath([2, 1, 2, 1]), add_footpath([1, 3, 2]), add_footpath([3, 1, 2]))
    expect admin().get("/points/5/nearby-edges").body
      == `{"items":[{"from":{"id":1,"x":0,"y":0},"to":{"id":2,"x":40,"y":0},`
        + `"buildings":[1,2],"footpaths":[1,3]}]}`
    expect admin().get("/points/99/nearby-edges").status() == 404
  })
}

test "a footpath's ends, a building's diagonal and a step between doubles aren't nearby edges" {
  with_server(() => {
    add_points([(0, 0), (60, 0), (60, 60), (0, 60), (30, 30), (30, 30)])
    _ = (
      add_building([1, 2, 3, 4]),
      add_footpath([1, 2, 3]),
      add_footpath([1, 4]),
      add_footpath([5, 6]),
    )
    expect edges_near(30, 30) == [] and edges_near(31, 29) == []
  })
}

test "nearby edges are paged by both of their ids" {
  with_server(() => {
    add_points([(0, 0), (0, 1), (40, 0), (40, 1), (20, 0)])
    _ = add_footpath([4, 2, 3, 1, 4])
    var listed = List<Text>(), after = ""
    for at in 0..4 {
      page = admin().get("/points/5/nearby-edges?limit=1&after={after}")
      listed += edges_in(page)
      expect page.contains("next") == (at < 3)
      if at < 3 { after = page.text_at("next") }
    }

    expect listed == [
      "(0,0) to (40,0): [] [1]",
      "(0,0) to (40,1): [] [1]",
      "(0,1) to (40,0): [] [1]",
      "(0,1) to (40,1): [] [1]",
    ]
  })
}

// ## Attaching

test "a tap halfway along a lane is reached once it's attached" {
  with_server(() => {
    lane = add_footpath(points_at([(0, 0), (100, 0)]))
    tap = add_water_point(point_at(50, 4))
    expect unreached() == [tap] and edges_near(50, 4) == ["(0,0) to (100,0): [] [{lane}]"]
    expect attach_at((50, 4), (100, 0), (0, 0), add_member(:volunteer, "amina")).status() == 403

    reviewer = add_member(:reviewer, "baraka")
    attached = attach_at((50, 4), (100, 0), (0, 0), reviewer)
    expect attached.status() == 200
    expect attached.body == `{"point":{"id":3,"x":50,"y":4},"buildings":[],"footpaths":[1]}`
    expect points_of(lane) == points_at([(0, 0), (50, 4), (100, 0)])
    expect admin().get("/footpaths/{lane}").text_at("name") == "Lane"
    expect unreached() == [] and edges_near(50, 4) == []
    expect refusal(attach_at((50, 4), (100, 0), (0, 0), reviewer)) == "422 no_such_edge"
  })
}

test "attached points let a lean-to be joined, and a door go in the middle of a wall" {
  with_server(() => {
    (hall, lean_to) = add_hall_and_lean_to()
    (code, why) = refused_join(hall, lean_to)
    expect code == "no_shared_wall" and why.contains("Weld") and why.contains("attach")
    expect changed_by(attach_at((60, 30), (60, 0), (60, 60))) == "[{hall}] []"
    expect area_of(hall) == "3600.0"

    expect changed_by(attach_at((0, 30), (0, 0), (0, 60))) == "[{hall}] []"
    clinic = add_facility("clinic")
    expect mark_entrance(clinic, point_at(0, 30), hall).status() == 201
    expect join(hall, lean_to).json_at("area") == "4800.0"
    expect buildings_entered(clinic) == [hall] and corners_of(hall).has(point_at(0, 30))
  })
}

test "an attachment bends a shared wall for both buildings, and for the alley along it" {
  with_server(() => {
    (west, east) = add_west_and_east(middle: [])
    alley = add_footpath(points_at([(20, 30), (20, 20), (20, 0)]))
    edges: List<Text> = [
      "(20,0) to (20,20): [{west}, {east}] [{alley}]",
      "(20,0) to (40,0): [{east}] []",
    ]
    expect edges_near(23, 5) == edges

    path = "/points/{point_at(23, 5)}/nearby-edges?limit=1"
    first = admin().get(path)
    expect edges_in(first) == edges[..1]
    expect edges_in(admin().get("{path}&after={first.text_at("next")}")) == edges[1..]

    expect changed_by(attach_at((23, 5), (20, 0), (20, 20))) == "[{west}, {east}] [{alley}]"
    expect area_of(west) == "430.0" and area_of(east) == "370.0"
    expect points_of(alley) == points_at([(20, 30), (20, 20), (23, 5), (20, 0)])
    expect refusal(join(west, east)) == "409 footpath_in_shared_wall"
    expect admin().delete("/footpaths/{alley}").status() == 204
    expect join(west, east).json_at("area") == "800.0"
  })
}

test "an attachment that one building refuses changes nothing" {
  with_server(() => {
    // If the house is first, it has been saved by the time that the kiosk refuses.
    house_corners = points_at([(0, -20), (20, -20), (20, 0), (0, 0)])
    (house, kiosk) = if each(true, false) {
      (add_building(house_corners), add_kiosk())
    } else {
      first = add_kiosk()
      (add_building(house_corners), first)
    }

    _ = (add_footpath(points_at([(0, 0), (20, 0)])), points_at([(10, 8), (4, 6)]))
    before = read_map()
    for (place, code, why) in [
      ((10, 8), "turns_over", "turn over"),
      ((4, 6), "crosses_itself", "cross or touch itself"),
      ((10, 4), "crosses_itself", "cross or touch itself"),
    ] {
      refused = attach_at(place, (0, 0), (20, 0))
      expect refusal(refused) == "409 {code}" and read_map() == before
      expect refused.text_at("error") == "Building {kiosk} would {why}."
    }

    expect changed_by(attach_at((10, 2), (0, 0), (20, 0))) == "[1, 2] [1]"
    expect area_of(kiosk) == "20.0" and area_of(house) == "420.0"
  })
}

fn expect_not_beside(place: (Int, Int), from: (Int, Int), to: (Int, Int)) {
  expect edges_near(place.0, place.1) == []
  expect refusal(attach_at(place, from, to)) == "422 not_beside_edge"
}

test "a point has to be within the distance of an edge, and between its ends" {
  with_server(() => {
    from = (0, 0)
    to = (80, 60)
    _ = add_footpath(points_at([from, to]))
    for place in [(34, 39), (-3, 4), (84, 63), (83, 56)] { expect_not_beside(place, from, to) }
    expect refusal(attach_at((0, 0), from, to)) == "422 same_point"
    expect edges_near(34, 38) == ["(0,0) to (80,60): [] [1]"]
    expect attach_at((34, 38), from, to).status() == 200
  })
}

test "whether a point is beside an edge is exact, even for an edge across the whole grid" {
  with_server(() => {
    far = 10_000_000
    from = (-far, -far)
    to = (far, far)
    _ = add_footpath(points_at([from, to]))
    for place in [(0, 15), (far, -far)] { expect_not_beside(place, from, to) }
    expect edges_near(0, 14) == ["({-far},{-far}) to ({far},{far}): [] [1]"]
    expect attach_at((0, 14), from, to).status() == 200
  })
}

test "WELD_DISTANCE says how far from an edge a point may be" {
  (steps, far) = (each(0, 1_000_000), 10_000_000)
  with_server(settings: ["WELD_DISTANCE={steps}"], () => {
    place = (1 - far, steps)
    west = (-far, 0)
    level = (far, 0)
    sloping = (far, -1)
    _ = add_footpath(points_at([west, sloping]))
    expect_not_beside(place, west, sloping)  // It's less than a millionth of a step too far.

    _ = add_footpath(points_at([west, level]))
    expect edges_near(place.0, place.1) == ["({-far},0) to ({far},0): [] [2]"]
    expect attach_at(place, west, level).status() == 200
  })
}

test "a footpath gets the point each time that it takes the step, even if it already lists it" {
  with_server(() => {
    back = add_footpath(points_at([(0, 0), (40, 0), (0, 0)]))
    circuit = add_footpath(points_at([(0, 0), (40, 0), (40, 40), (20, 2)]))
    expect refusal(attach_at((20, 2), (0, 0), (40, 40))) == "422 no_such_edge"
    expect edges_near(20, 2) == ["(0,0) to (40,0): [] [{back}, {circuit}]"]
    expect changed_by(attach_at((20, 2), (0, 0), (40, 0))) == "[] [{back}, {circuit}]"
    expect points_of(back) == points_at([(0, 0), (20, 2), (40, 0), (20, 2), (0, 0)])
    expect points_of(circuit) == points_at([(0, 0), (20, 2), (40, 0), (40, 40), (20, 2)])
  })
}

test "an attachment may not take a shape past 1,000 points" {
  inserts: [Sql] = [
    "insert into point (x, y) values (0, 0), (40, 0)",
    "insert into point (x, y) select 0, generate_series(20, 19920, 20)",  // These are 3 to 998.
    "insert into point (x, y) select generate_series(100, 2096, 2), 0",   // 999 to 1,997
    "insert into point (x, y) values (100, 50), (20, 0), (0, 30), (101, 0)",
  ]
  with_server(inserts: inserts, () => {
    lane = add_footpath([1, 2, 1] + List.filled_by(996, i => 3 + i))
    too_long = attach(1999, 1, 2)
    expect refusal(too_long) == "409 too_many_points" and points_of(lane).size == 999
    expect too_long.text_at("error") == "Footpath {lane} would have more than 1000 points."
    expect attach(2000, 3, 4).status() == 200 and points_of(lane).size == 1000

    hall = add_building(List.filled_by(1000, i => 999 + i))
    too_large = attach(2001, 999, 1000)
    expect refusal(too_large) == "409 too_many_corners"
    expect too_large.text_at("error") == "Building {hall} would have more than 1000 corners."
  })
}

test "an attachment gets the first refusal that applies" {
  with_server(() => {
    add_points([(0, 0), (20, 0), (20, 20), (0, 20), (10, 50), (0, 0), (1, 0)])
    _ = (add_building([1, 2, 3, 4]), add_footpath([1, 6]))
    before = read_map()
    for (point, from, to, code) in [
      (99, 1, 1, "no_such_point"),
      (1, 99, 99, "no_such_point"),
      (5, 1, 99, "no_such_point"),
      (5, 1, 1, "same_point"),
      (3, 1, 3, "same_point"),
      (5, 1, 3, "no_such_edge"),
      (3, 1, 2, "not_beside_edge"),  // The building would refuse it too.
      (7, 1, 6, "not_beside_edge"),  // Its ends are in one place.
    ] {
      expect refusal(attach(point, from, to)) == "422 {code}"
    }

    expect read_map() == before
  })
}
