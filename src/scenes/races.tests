// Two requests that are sent at once end as if one had come first.
import tasks
import server/scenarios { Reply }
import ../main { with_server }
import ./client {
  add_building, add_entrance, add_facility, add_footpath, add_member, add_points, add_water_point,
  admin, attach, buildings_entered, changed_by, corners_of, divide, former_place, join,
  mark_entrance, move, place_of, point_at, points_of, read_map, send, trace_building,
  trace_footpath, weld, with_token,
}
import ./maps {
  a_division, a_join, a_move, a_weld, add_block, add_block_with_doors, add_kiosk, add_two_surveys,
  add_west_and_east, an_attachment,
}
import ./model { Edit }
import ./modeled { in_order }
import ./rules { expect_sound }

with main

// Sends both requests at once, in a different order in each run, and returns their replies.
fn race(first: concurrent fn() -> Reply, second: concurrent fn() -> Reply) -> (Reply, Reply) {
  replies =
    simulate(only: [], () => tasks.map_index(2, i => if i == 0 { first() } else { second() }))
  (replies[0], replies[1])
}

fn race_statuses(first: concurrent fn() -> Reply, second: concurrent fn() -> Reply) -> (Int, Int) {
  replies = race(first, second)
  (replies.0.status(), replies.1.status())
}

// The map and both statuses are what the model gives for one order of the two, or the other.
fn expect_one_comes_first(first: Edit, second: Edit) {
  before = read_map()
  statuses = race_statuses(() => send(first), () => send(second))
  expect statuses is (200, 200 | 409 | 422) | (409 | 422, 200)

  after = read_map()
  (map, made) = (after.from_lowest_corners(), [statuses.0 == 200, statuses.1 == 200])
  expect in_order(before, [first, second], after.last_id()) == (copy map, copy made[..])
    or in_order(before, [second, first], after.last_id()) == (copy map, made.reversed())
}

// ## Two repairs

test "of two welds that would cross a building's walls together, only one is made" {
  with_server(() => {
    // An hourglass, whose waist is between 2 and 5. Each weld moves one of them past the middle.
    add_points([(0, 0), (20, 16), (40, 0), (40, 40), (20, 24), (0, 40), (20, 21), (20, 19)])
    _ = add_building([1, 2, 3, 4, 5, 6])
    expect race_statuses(() => weld(7, 2), () => weld(8, 5)) is (200, 409) | (409, 200)
    expect_sound(read_map())
  })
}

test "two reviewers can't each weld away the point that the other keeps" {
  with_server(() => {
    add_two_surveys()
    _ = (add_water_point(2), add_water_point(7))
    expect race_statuses(() => weld(2, 7), () => weld(7, 2)) is (200, 422) | (422, 200)
    map = read_map()
    expect map.points.size == 7 and map.facilities[0].point == map.facilities[1].point
  })
}

test "a building that two neighbors join at once is only counted once" {
  with_server(() => {
    add_block()
    expect admin().delete("/footpaths/1").status() == 204  // It crosses between rooms 1 and 3.
    expect race_statuses(() => join(2, 1), () => join(3, 1)) is (200, 422) | (422, 200)
    map = read_map()
    expect_sound(map)
    expect map.buildings.size == 3 and map.total_area() == 256
  })
}

test "a footpath that's welded to a wall during its join stops the join, unless it comes too late" {
  with_server(() => {
    (west, east) = add_west_and_east()
    (middle, end) = (point_at(20, 10), point_at(21, 10))
    _ = add_footpath([point_at(30, 10), end])
    (before, both) = (read_map(), [Edit.join(west, east), Edit.weld(end, middle)])
    (joined, welded) = race(() => send(both[0]), () => send(both[1]))

    // The weld only finds buildings to repair if it's first.
    is_weld_first = welded.int_at("buildings.size") > 0
    expect joined.status() == if is_weld_first { 409 } else { 200 }
    expect read_map().from_lowest_corners()
      == in_order(before, if is_weld_first { both.reversed() } else { copy both[..] }, east).0
  })
}

test "a join and a repair that puts something in its wall end as if one had come first" {
  with_server(() => {
    (west, east) = add_west_and_east(middle: [])
    stray = point_at(25, 10)
    _ = if each(true, false) {
      add_entrance(add_facility("toilet"), stray)
    } else {
      add_footpath([stray, point_at(30, 10)])
    }

    // Each of these brings it and the wall together.
    second = each(Edit.move(stray, 20, 10), Edit.move(3, 30, 20), Edit.attach(stray, 2, 3))
    expect_one_comes_first(Edit.join(west, east), second)
  })
}

test "two different repairs of one building end as if one had come first" {
  with_server(() => {
    add_block_with_doors()
    (first, second) = each((a_weld, a_join), (a_join, a_division), (a_division, a_weld))
    expect_one_comes_first(first, second)
  })
}

test "an attachment and another repair of its shapes end as if one had come first" {
  set_time_limit(120s)
  with_server(() => {
    add_block_with_doors()
    _ = add_footpath([10, 6])
    expect_one_comes_first(
      an_attachment,
      each(
        Edit.attach(10, 5, 6),  // The same edge.
        Edit.attach(13, 2, 3),  // Either is fine alone, but together they'd pinch room 2.
        Edit.weld(10, 5),       // This takes an end of the edge away.
        Edit.weld(5, 10),       // This gives the edge to another footpath.
        Edit.weld(10, 13),      // This takes the point away.
        Edit.join(1, 2),
        Edit.divide(2, 3, 5),  // The cut runs through the point.
      ),
    )
  })
}

test "a move and another repair of its shapes end as if one had come first" {
  set_time_limit(120s)
  with_server(() => {
    add_block_with_doors()

    // In the first four pairs, either is fine alone, but together they'd break a room.
    (first, second) = each(
      (Edit.move(1, 6, 1), Edit.move(2, 2, 1)),
      (Edit.move(10, 0, 4), a_weld),
      (Edit.move(13, 12, -1), an_attachment),
      (Edit.move(5, 3, 3), a_division),
      (a_move, a_join),
      (a_move, a_weld),  // This takes the point away.
      (a_move, Edit.move(5, 7, 10)),
    )
    expect_one_comes_first(first, second)
    expect_sound(read_map())
  })
}

test "of two moves of one point at once, the later one says that it was where the other put it" {
  with_server(() => {
    (_, tip) = (add_kiosk(), point_at(10, 4))
    (to_five, to_six) = race(() => move(tip, 10, 5), () => move(tip, 10, 6))
    places = (former_place(to_five), former_place(to_six), place_of(tip))
    expect places is ((10, 4), (10, 5), (10, 6)) | ((10, 6), (10, 4), (10, 5))
  })
}

// ## A repair and an addition

test "a footpath that's traced during a weld is either repaired or refused" {
  with_server(() => {
    add_two_surveys()
    statuses = race_statuses(() => weld(2, 7), () => trace_footpath([7, 5]))
    expect statuses is (200, 201) | (200, 422)
    lines = read_map().footpaths.map(footpath => footpath.points.map(point => point.id))
    expect if statuses.1 == 201 { lines.size == 1 and lines[0] == [2, 5] } else { lines.is_empty() }
  })
}

test "an entrance that's marked during a division ends up on the right part, or is refused" {
  with_server(() => {
    add_two_surveys()
    (hall, clinic) = (add_building([1, 2, 5, 6, 3, 4]), add_facility("clinic"))
    statuses = race_statuses(() => divide(hall, 3, 2), () => mark_entrance(clinic, 5, hall))
    expect statuses is (200, 201) | (200, 422)
    expect_sound(read_map())
    expect buildings_entered(clinic).size == if statuses.1 == 201 { 1 } else { 0 }
  })
}

test "a door that's marked in a wall during its join either stops the join, or is refused" {
  with_server(() => {
    ((west, east), clinic) = (add_west_and_east(), add_facility("clinic"))
    middle = point_at(20, 10)
    statuses = race_statuses(() => join(west, east), () => mark_entrance(clinic, middle, west))
    expect statuses is (200, 422) | (409, 201)
    expect read_map().buildings.size == if statuses.0 == 200 { 1 } else { 2 }
  })
}

test "a shape that's traced during an attachment is either bent and listed, or left as traced" {
  with_server(() => {
    add_points([(0, 0), (20, 0), (10, 20), (10, 2)])
    _ = add_footpath([1, 2])
    is_building = each(true, false)
    (attached, tracing) = race(
      () => attach(4, 1, 2),
      () => if is_building { trace_building([1, 2, 3]) } else { trace_footpath([1, 2, 3]) },
    )

    expect tracing.status() == 201 and points_of(1) == [1, 4, 2]
    traced = if is_building { corners_of(1) } else { points_of(2) }
    if changed_by(attached) == "[] [1]" {
      expect traced == [1, 2, 3]
    } else {
      expect changed_by(attached) == if is_building { "[1] [1]" } else { "[] [1, 2]" }
      expect traced == [1, 4, 2, 3]
    }
  })
}

test "a building that's traced during a move that would cross it either stops the move, or is refused" {
  with_server(() => {
    add_two_surveys()
    statuses = race_statuses(() => move(3, -5, 10), () => trace_building([1, 2, 3, 4]))
    expect statuses is (200, 422) | (409, 201)
    expect place_of(3) == if statuses.0 == 200 { (-5, 10) } else { (20, 20) }
    expect_sound(read_map())
  })
}

// ## A deletion and another edit

test "a point is either deleted or traced through, and never both" {
  with_server(() => {
    add_two_surveys()
    statuses = race_statuses(() => admin().delete("/points/1"), () => trace_building([1, 2, 3, 4]))
    expect statuses is (204, 422) | (409, 201)
    expect read_map().buildings.size == if statuses.1 == 201 { 1 } else { 0 }
  })
}

test "a point is either deleted or attached, and never both" {
  with_server(() => {
    add_points([(0, 0), (20, 0), (10, 2)])
    lane = add_footpath([1, 2])
    statuses = race_statuses(() => admin().delete("/points/3"), () => attach(3, 1, 2))
    expect statuses is (204, 422) | (409, 200)
    expect points_of(lane).size == if statuses.1 == 200 { 3 } else { 2 }
  })
}

test "a footpath that's deleted during an attachment stays deleted" {
  with_server(() => {
    add_points([(0, 0), (20, 0), (10, 2)])
    lane = add_footpath([1, 2])
    expect race_statuses(() => admin().delete("/footpaths/{lane}"), () => attach(3, 1, 2))
      is (204, 200 | 422)
    expect read_map().footpaths.is_empty() and admin().delete("/points/3").status() == 204
  })
}

test "a point that's deleted during a move stays deleted" {
  with_server(() => {
    add_points([(0, 0)])
    expect race_statuses(() => admin().delete("/points/1"), () => move(1, 5, 5)) is (204, 200 | 422)
    expect read_map().points.is_empty()
  })
}

// ## Tokens

test "the admin's replacement of a token wins a race with that token's holder" {
  with_server(() => {
    holder = add_member(:admin, "amina")
    (by_holder, by_admin) =
      race(() => holder.post("/accounts/1/token", ""), () => admin().post("/accounts/1/token", ""))
    expect by_holder.status() is 201 | 401
    expect with_token("amina", by_admin.text_at("token")).get("/accounts").status() == 200
  })
}
