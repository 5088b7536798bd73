// Joining two buildings that share a wall.
import ../main { with_server }
import ./client {
  add_building, add_entrance, add_facility, add_footpath, add_member, add_points, add_water_point,
  admin, area_of, buildings_entered, corners_of, ids, join, new_point_at, point_at, points_at,
  points_of, read_map, refusal, refused_join, unreached, weld,
}
import ./maps { add_two_surveys, add_west_and_east }

with main

test "two surveys are welded and then joined, and their entrances and footpaths stay attached" {
  with_server(() => {
    add_two_surveys()
    (west, east) = (add_building([1, 2, 3, 4]), add_building([7, 5, 6, 8]))
    (clinic, lane) = (add_facility("clinic"), add_footpath([7, 5]))
    _ = (
      add_entrance(clinic, 4, west),
      add_entrance(clinic, 7, east),
      add_entrance(clinic, 6, east),
    )
    for (keep, remove) in [(2, 7), (3, 8)] {
      expect refusal(join(west, east)) == "409 no_shared_wall"
      expect weld(keep, remove).status() == 200
    }

    joined = join(west, east)
    expect joined.body == admin().get("/buildings/{west}").body
    expect joined.json_at("area") == "800.0" and corners_of(west) == [3, 4, 1, 2, 5, 6]
    expect ids(admin().get("/buildings")) == [west]
    expect buildings_entered(clinic) == [west, west, west]
    expect points_of(lane) == [2, 5] and unreached() == []
  })
}

test "a join that's refused changes nothing" {
  with_server(() => {
    add_two_surveys()
    add_points([(10, 10)])
    (west, east) = (add_building([1, 2, 3, 4]), add_building([2, 5, 6, 3]))
    overlapping = add_building([2, 5, 6, 8, 4, 9, 3])
    before = read_map()
    expect refusal(join(west, west)) == "422 same_building"
    expect refusal(join(west, 99)) == "422 no_such_building"
    expect refusal(join(west, overlapping)) == "409 not_one_outline"
    expect join(west, east, add_member(:volunteer, "amina")).status() == 403
    expect read_map() == before
    expect join(west, east, add_member(:reviewer, "baraka")).status() == 200
  })
}

test "a joined building has the id and the name of the one that's kept, even after a weld" {
  with_server(() => {
    west = add_building(points_at([(0, 0), (20, 0), (20, 20), (0, 20)]), "Clinic")
    east = add_building(points_at([(20, 0), (40, 0), (40, 20), (20, 20)]), "Annex")
    joined = join(east, west)
    expect joined.int_at("id") == east and joined.text_at("name") == "Annex"
    expect joined.json_at("area") == "800.0"
    expect admin().get("/buildings/{west}").status() == 404

    expect weld(point_at(0, 21), point_at(0, 20)).status() == 200
    expect admin().get("/buildings/{east}").text_at("name") == "Annex" and area_of(east) == "810.0"
  })
}

test "a join that would enclose a courtyard is refused for that, ahead of what's in its walls" {
  with_server(() => {
    horseshoe = add_building(points_at([
      (0, 0),
      (30, 0),
      (30, 30),
      (20, 30),
      (20, 10),
      (10, 10),
      (10, 30),
      (0, 30),
    ]))
    lid = add_building(points_at([(0, 30), (10, 30), (20, 30), (30, 30), (30, 40), (0, 40)]))
    _ = add_entrance(add_facility("toilet"), point_at(5, 30))
    _ = add_footpath(points_at([(25, 25), (25, 35)]))
    expect refused_join(horseshoe, lid).0 == "not_one_outline"
    expect refused_join(lid, horseshoe).0 == "not_one_outline"
  })
}

// ## What's in the way

fn stopped_by_entrance(id: Int) -> (Text, Text) {
  ("entrance_in_shared_wall", "Entrance {id} is in the wall that would be removed.")
}

fn stopped_by_footpath(id: Int) -> (Text, Text) {
  ("footpath_in_shared_wall", "Footpath {id} is in the wall that would be removed.")
}

test "a join is refused while an entrance is in the wall that it would remove" {
  with_server(() => {
    add_two_surveys()
    add_points([(25, 10)])
    (west, east) = (add_building([1, 2, 9, 3, 4]), add_building([2, 5, 6, 3, 9]))
    door = add_entrance(add_facility("clinic"), 9, each(west, east))
    before = read_map()
    expect refusal(join(west, east)) == "409 entrance_in_shared_wall" and read_map() == before

    _ = admin().delete("/entrances/{door}")
    expect ids(join(west, east), "corners") == [3, 4, 1, 2, 5, 6]
    expect admin().get("/points/9").status() == 200
  })
}

test "a join may not build over an alley, or a gate on it" {
  with_server(() => {
    (west, east) = add_west_and_east()
    alley = add_footpath(points_at([(20, -10), (20, 0), (20, 10), (20, 20), (20, 30)]))
    gate = add_entrance(add_facility("toilet"), point_at(20, 10))
    expect refused_join(west, east) == stopped_by_entrance(gate)
    expect admin().delete("/entrances/{gate}").status() == 204
    expect refused_join(west, east) == stopped_by_footpath(alley)
    expect admin().delete("/footpaths/{alley}").status() == 204
    expect join(west, east).json_at("area") == "800.0"
  })
}

test "a third building's door stops a join, at a corner that would be indoors" {
  with_server(() => {
    (west, east) = add_west_and_east()
    third = add_building(points_at([(20, 10), (25, 8), (25, 12)]))
    door = add_entrance(add_facility("clinic"), point_at(20, 10), third)
    expect refused_join(west, east) == stopped_by_entrance(door)
  })
}

test "a footpath stops a join if it only ends at a corner that would be indoors" {
  with_server(() => {
    (west, east) = add_west_and_east()
    lane = add_footpath(points_at([(10, 10), (20, 10)]))
    expect refused_join(west, east) == stopped_by_footpath(lane)
  })
}

test "a footpath along a single shared wall stops a join, in either direction" {
  with_server(() => {
    (west, east) = add_west_and_east(middle: [])
    line = points_at([(20, 20), (20, 0)])
    alley = add_footpath(if each(true, false) { line } else { line.reversed() })
    expect refused_join(west, east) == stopped_by_footpath(alley)
    expect refused_join(east, west) == stopped_by_footpath(alley)
  })
}

test "a join isn't stopped by what's at the ends of the shared wall, or by a water point in it" {
  with_server(() => {
    (west, east) = add_west_and_east()
    _ = add_footpath(points_at([(0, 0), (20, 0), (40, 0)]))
    _ = add_footpath(points_at([(20, 30), (20, 20)]))
    _ = add_entrance(add_facility("toilet"), point_at(20, 0))
    tap = add_water_point(point_at(20, 10))
    before = read_map()
    expect unreached() == [tap]

    expect join(west, east).json_at("area") == "800.0"
    after = read_map()
    expect after.footpaths == before.footpaths and after.facilities == before.facilities
    expect unreached() == [tap]
  })
}

test "a footpath between the ends of the shared wall doesn't stop a join, along a wall that stays" {
  with_server(() => {
    hall = add_building(points_at([
      (0, 0),
      (10, 0),
      (10, 10),
      (20, 10),
      (20, 0),
      (30, 0),
      (30, 20),
      (0, 20),
    ]))
    stall = add_building(points_at([(10, 0), (20, 0), (20, 10), (10, 10)]))
    _ = add_footpath(points_at([(10, 0), (20, 0)]))
    expect join(hall, stall).json_at("area") == "600.0"
  })
}

test "a join may not build over an alley or a gate that have points of their own" {
  with_server(() => {
    (west, east) = add_west_and_east(middle: [])
    alley = add_footpath(points_at([(20, -5), (20, 10), (20, 25)]))
    gate = add_entrance(add_facility("toilet"), point_at(20, 10))
    expect refused_join(west, east) == stopped_by_entrance(gate)
    expect admin().delete("/entrances/{gate}").status() == 204
    expect refused_join(west, east) == stopped_by_footpath(alley)
    expect admin().delete("/footpaths/{alley}").status() == 204
    expect join(west, east).json_at("area") == "800.0"
  })
}

test "a footpath stops a join if it touches, crosses or runs along the wall, whatever it lists" {
  with_server(() => {
    (west, east) = add_west_and_east(middle: if each(true, false) { [(20, 10)] } else { [] })
    lines: List<List<(Int, Int)>> = [
      [(20, -10), (20, 0), (20, 20), (20, 30)],
      [(20, -10), (20, 30)],
      [(10, 5), (20, 5)],
      [(19, 5), (21, 6)],
      [(19, 9), (21, 11)],
      [(20, 0), (20, 20)],
      [(20, 0), (20, 10), (20, 20)],
      [(20, -10), (20, 1)],
      [(20, 5), (20, 5)],
    ]
    for line in lines {
      alley = add_footpath(line.map(((x, y)) => new_point_at(x, y)))
      expect refused_join(west, east) == stopped_by_footpath(alley)
      expect refused_join(east, west) == stopped_by_footpath(alley)
      expect admin().delete("/footpaths/{alley}").status() == 204
    }

    alley = add_footpath(points_at(lines[0]))  // This lists both ends of the wall.
    expect refused_join(west, east) == stopped_by_footpath(alley)
    expect refused_join(east, west) == stopped_by_footpath(alley)
  })
}

test "a join isn't stopped by a near miss, or by other points at the ends of the shared wall" {
  with_server(() => {
    (west, east) = add_west_and_east(middle: [])
    _ = add_footpath(points_at([(0, 0), (40, 0)]))
    _ = add_footpath(points_at([(20, 30), (20, 20)]))
    _ = add_footpath(points_at([(21, -5), (21, 25)]))
    _ = add_footpath([point_at(20, 20), new_point_at(20, 20)])
    toilet = add_facility("toilet")
    _ = (add_entrance(toilet, point_at(19, 10)), add_entrance(toilet, new_point_at(20, 0)))
    _ = add_water_point(point_at(20, 10))
    expect join(west, east).json_at("area") == "800.0"
  })
}

test "what stops a join is exact for a wall across the whole grid" {
  with_server(() => {
    m = 10_000_000
    upper = add_building(points_at([(-m, -m), (m, m), (-m, m)]))
    lower = add_building(points_at([(-m, -m), (m, -m), (m, m)]))
    toilet = add_facility("toilet")
    gate = add_entrance(toilet, point_at(7, 7))
    expect refused_join(upper, lower) == stopped_by_entrance(gate)
    expect admin().delete("/entrances/{gate}").status() == 204

    lane = add_footpath(points_at([(m - 1, m), (m, m - 1)]))
    expect refused_join(upper, lower) == stopped_by_footpath(lane)
    expect admin().delete("/footpaths/{lane}").status() == 204

    _ = (add_entrance(toilet, point_at(7, 8)), add_footpath(points_at([(-m, 1 - m), (m - 1, m)])))
    expect join(upper, lower).json_at("area") == "400000000000000.0"
  })
}
