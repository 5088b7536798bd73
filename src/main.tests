// These tests run the real server beside an empty database, on a simulated network and clock.
import error
import sql
import tasks
import server/access_test { Customer }
import server/db { Schema }
import server/scenarios { Reply, anonymous, served_routes }
import server/test_db
import ./scenes/client {
  add_building, add_entrance, add_facility, add_footpath, add_member, add_points, add_water_point,
  admin, area_of, attach, buildings_entered, changed_by, corners_of, divide, former_place, join,
  mark_entrance, move, new_point_at, place_of, point_at, points_of, read_map, refusal, send,
  send_slowly, trace_building, trace_footpath, weld, with_token,
}
import ./scenes/maps {
  a_division, a_join, a_move, a_weld, add_block, add_block_with_doors, add_kiosk, add_two_surveys,
  add_west_and_east, an_attachment,
}
import ./scenes/model { Edit }
import ./scenes/modeled { in_order }
import ./scenes/rules { expect_sound }

with main

// ## Accounts

test "only an admin manages accounts" {
  with_server(() => {
    member = add_member(each(Role.volunteer, Role.reviewer), "amina")
    expect member.get("/accounts").status() == 403
    expect member.post("/accounts", `{"name":"eve","role":"admin"}`).status() == 403
    expect member.post("/accounts/1/token", "").status() == 403
    expect member.delete("/accounts/1").status() == 403
    expect admin().get("/accounts").text_at("items.0.name") == "amina"
  })
}

test "a token stops working once it's replaced, or its account is removed" {
  with_server(() => {
    (amina, baraka) = (add_member(:volunteer, "amina"), add_member(:volunteer, "baraka"))
    origin = `{"x":0,"y":0}`
    expect admin().post("/accounts/1/token", "").status() == 201
    expect amina.post("/points", origin).status() == 401
    expect baraka.post("/points", origin).status() == 201
    expect admin().delete("/accounts/2").status() == 204
    expect baraka.post("/points", origin).status() == 401
  })
}

test "whoever has a leaked token can't take its account back once it's replaced" {
  with_server(() => {
    thief = add_member(:admin, "amina")
    (held, replaced) = send_slowly(
      thief,
      slow => slow.post("/accounts/1/token", `{}`),
      () => admin().post("/accounts/1/token", ""),
    )
    expect held.status() == 401
    expect with_token("amina", replaced.text_at("token")).get("/accounts").status() == 200
  })
}

// ## Races and failures

// Sends both requests at once, in a different order in each run, and returns their statuses.
fn race_of(first: concurrent fn() -> Reply, second: concurrent fn() -> Reply) -> (Int, Int) {
  statuses = simulate(only: [], () => tasks.map_index(2, i => if i == 0 {
    first().status()
  } else {
    second().status()
  }))

  (statuses[0], statuses[1])
}

test "of two welds that would cross a building's walls together, only one is made" {
  with_server(() => {
    // An hourglass, whose waist is between 2 and 5. Each weld moves one of them past the middle.
    add_points([(0, 0), (20, 16), (40, 0), (40, 40), (20, 24), (0, 40), (20, 21), (20, 19)])
    _ = add_building([1, 2, 3, 4, 5, 6])
    expect race_of(() => weld(7, 2), () => weld(8, 5)) is (200, 409) | (409, 200)
    expect_sound(read_map())
  })
}

test "two reviewers can't each weld away the point that the other keeps" {
  with_server(() => {
    add_two_surveys()
    _ = (add_water_point(2), add_water_point(7))
    expect race_of(() => weld(2, 7), () => weld(7, 2)) is (200, 422) | (422, 200)
    map = read_map()
    expect map.points.size == 7 and map.facilities[0].point == map.facilities[1].point
  })
}

test "a footpath that's traced during a weld is either repaired or refused" {
  with_server(() => {
    add_two_surveys()
    statuses = race_of(() => weld(2, 7), () => trace_footpath([7, 5]))
    expect statuses is (200, 201) | (200, 422)
    lines = read_map().footpaths.map(footpath => footpath.points.map(point => point.id))
    expect if statuses.1 == 201 { lines.size == 1 and lines[0] == [2, 5] } else { lines.is_empty() }
  })
}

test "a point is either deleted or traced through, and never both" {
  with_server(() => {
    add_two_surveys()
    statuses = race_of(() => admin().delete("/points/1"), () => trace_building([1, 2, 3, 4]))
    expect statuses is (204, 422) | (409, 201)
    expect read_map().buildings.size == if statuses.1 == 201 { 1 } else { 0 }
  })
}

test "a building that two neighbors join at once is only counted once" {
  with_server(() => {
    add_block()
    expect admin().delete("/footpaths/1").status() == 204  // It crosses between rooms 1 and 3.
    expect race_of(() => join(2, 1), () => join(3, 1)) is (200, 422) | (422, 200)
    map = read_map()
    expect_sound(map)
    expect map.buildings.size == 3 and map.total_area() == 256
  })
}

test "an entrance that's marked during a division ends up on the right part, or is refused" {
  with_server(() => {
    add_two_surveys()
    (hall, clinic) = (add_building([1, 2, 5, 6, 3, 4]), add_facility("clinic"))
    statuses = race_of(() => divide(hall, 3, 2), () => mark_entrance(clinic, 5, hall))
    expect statuses is (200, 201) | (200, 422)
    expect_sound(read_map())
    expect buildings_entered(clinic).size == if statuses.1 == 201 { 1 } else { 0 }
  })
}

test "a door that's marked in a wall during its join either stops the join, or is refused" {
  with_server(() => {
    ((west, east), clinic) = (add_west_and_east(), add_facility("clinic"))
    middle = point_at(20, 10)
    statuses = race_of(() => join(west, east), () => mark_entrance(clinic, middle, west))
    expect statuses is (200, 422) | (409, 201)
    expect read_map().buildings.size == if statuses.0 == 200 { 1 } else { 2 }
  })
}

test "a footpath that's welded to a wall during its join stops the join, unless it comes too late" {
  with_server(() => {
    (west, east) = add_west_and_east()
    (middle, end) = (point_at(20, 10), point_at(21, 10))
    _ = add_footpath([point_at(30, 10), end])
    (before, both) = (read_map(), [Edit.join(west, east), Edit.weld(end, middle)])
    replies = simulate(only: [], () => tasks.map_index(2, i => send(both[i])))

    // The weld only finds buildings to repair if it's first.
    is_weld_first = replies[1].int_at("buildings.size") > 0
    expect replies[0].status() == if is_weld_first { 409 } else { 200 }
    expect read_map().from_lowest_corners()
      == in_order(before, if is_weld_first { both.reversed() } else { copy both[..] }, east).0
  })
}

test "a join and a repair that puts something in its wall end as if one had come first" {
  with_server(() => {
    (west, east) = add_west_and_east(middle: [])
    stray = point_at(25, 10)
    _ = if each(true, false) {
      add_entrance(add_facility("toilet"), stray)
    } else {
      add_footpath([stray, point_at(30, 10)])
    }

    // Each of these brings it and the wall together.
    second = each(Edit.move(stray, 20, 10), Edit.move(3, 30, 20), Edit.attach(stray, 2, 3))
    expect_one_comes_first(Edit.join(west, east), second)
  })
}

test "the admin's replacement of a token wins a race with that token's holder" {
  with_server(() => {
    clients = [add_member(:admin, "amina"), admin()]
    replies =
      simulate(only: [], () => tasks.map_index(2, i => clients[i].post("/accounts/1/token", "")))
    expect replies[0].status() is 201 | 401
    expect with_token("amina", replies[1].text_at("token")).get("/accounts").status() == 200
  })
}

test "two different repairs of one building end as if one had come first" {
  with_server(() => {
    add_block_with_doors()
    (first, second) = each((a_weld, a_join), (a_join, a_division), (a_division, a_weld))
    expect_one_comes_first(first, second)
  })
}

fn expect_one_comes_first(first: Edit, second: Edit) {
  before = read_map()
  statuses = race_of(() => send(first), () => send(second))
  expect statuses is (200, 200 | 409 | 422) | (409 | 422, 200)

  after = read_map()
  (map, made) = (after.from_lowest_corners(), [statuses.0 == 200, statuses.1 == 200])
  expect in_order(before, [first, second], after.last_id()) == (copy map, copy made[..])
    or in_order(before, [second, first], after.last_id()) == (copy map, made.reversed())
}

test "an attachment and another repair of its shapes end as if one had come first" {
  set_time_limit(120s)
  with_server(() => {
    add_block_with_doors()
    _ = add_footpath([10, 6])
    expect_one_comes_first(
      an_attachment,
      each(
        Edit.attach(10, 5, 6),  // The same edge.
        Edit.attach(13, 2, 3),  // Either is fine alone, but together they'd pinch room 2.
        Edit.weld(10, 5),       // This takes an end of the edge away.
        Edit.weld(5, 10),       // This gives the edge to another footpath.
        Edit.weld(10, 13),      // This takes the point away.
        Edit.join(1, 2),
        Edit.divide(2, 3, 5),  // The cut runs through the point.
      ),
    )
  })
}

test "a shape that's traced during an attachment is either bent and listed, or left as traced" {
  with_server(() => {
    add_points([(0, 0), (20, 0), (10, 20), (10, 2)])
    _ = add_footpath([1, 2])
    is_building = each(true, false)
    replies = simulate(only: [], () => tasks.map_index(2, i => {
      if i == 0 { return attach(4, 1, 2) }
      if is_building { trace_building([1, 2, 3]) } else { trace_footpath([1, 2, 3]) }
    }))

    expect replies[1].status() == 201 and points_of(1) == [1, 4, 2]
    traced = if is_building { corners_of(1) } else { points_of(2) }
    if changed_by(replies[0]) == "[] [1]" {
      expect traced == [1, 2, 3]
    } else {
      expect changed_by(replies[0]) == if is_building { "[1] [1]" } else { "[] [1, 2]" }
      expect traced == [1, 4, 2, 3]
    }
  })
}

test "a point is either deleted or attached, and never both" {
  with_server(() => {
    add_points([(0, 0), (20, 0), (10, 2)])
    lane = add_footpath([1, 2])
    statuses = race_of(() => admin().delete("/points/3"), () => attach(3, 1, 2))
    expect statuses is (204, 422) | (409, 200)
    expect points_of(lane).size == if statuses.1 == 200 { 3 } else { 2 }
  })
}

test "a footpath that's deleted during an attachment stays deleted" {
  with_server(() => {
    add_points([(0, 0), (20, 0), (10, 2)])
    lane = add_footpath([1, 2])
    expect race_of(() => admin().delete("/footpaths/{lane}"), () => attach(3, 1, 2))
      is (204, 200 | 422)
    expect read_map().footpaths.is_empty() and admin().delete("/points/3").status() == 204
  })
}

test "a move and another repair of its shapes end as if one had come first" {
  set_time_limit(120s)
  with_server(() => {
    add_block_with_doors()

    // In the first four pairs, either is fine alone, but together they'd break a room.
    (first, second) = each(
      (Edit.move(1, 6, 1), Edit.move(2, 2, 1)),
      (Edit.move(10, 0, 4), a_weld),
      (Edit.move(13, 12, -1), an_attachment),
      (Edit.move(5, 3, 3), a_division),
      (a_move, a_join),
      (a_move, a_weld),  // This takes the point away.
      (a_move, Edit.move(5, 7, 10)),
    )
    expect_one_comes_first(first, second)
    expect_sound(read_map())
  })
}

test "a building that's traced during a move that would cross it either stops the move, or is refused" {
  with_server(() => {
    add_two_surveys()
    statuses = race_of(() => move(3, -5, 10), () => trace_building([1, 2, 3, 4]))
    expect statuses is (200, 422) | (409, 201)
    expect place_of(3) == if statuses.0 == 200 { (-5, 10) } else { (20, 20) }
    expect_sound(read_map())
  })
}

test "of two moves of one point at once, the later one says that it was where the other put it" {
  with_server(() => {
    (_, tip) = (add_kiosk(), point_at(10, 4))
    replies = simulate(only: [], () => tasks.map_index(2, i => move(tip, 10, 5 + i)))
    expect (former_place(replies[0]), former_place(replies[1]), place_of(tip)) is (
      (10, 4),
      (10, 5),
      (10, 6),
    ) | ((10, 6), (10, 4), (10, 5))
  })
}

test "a point that's deleted during a move stays deleted" {
  with_server(() => {
    add_points([(0, 0)])
    expect race_of(() => admin().delete("/points/1"), () => move(1, 5, 5)) is (204, 200 | 422)
    expect read_map().points.is_empty()
  })
}

// ## Rules that cover every route

test "the map is closed to strangers" {
  with_server(() => {
    add_block()
    stranger = if each(true, false) {
      anonymous()
    } else {
      with_token("eve", "a token nobody was given")
    }

    for path in [
      "/points/1/nearby", "/points/1/nearby-edges", "/reports/unreached-facilities", "/accounts",
    ] {
      expect stranger.get(path).status() == 401
    }

    for path in ["/points", "/buildings", "/footpaths", "/facilities"] {
      expect stranger.get(path).status() == 401 and stranger.get("{path}/1").status() == 401
      expect stranger.post(path, `{}`).status() == 401
      expect stranger.delete("{path}/1").status() == 401
    }

    for path in [
      "/entrances", "/moves", "/welds", "/attachments", "/joins", "/divisions", "/accounts",
      "/accounts/1/token",
    ] {
      expect stranger.post(path, `{}`).status() == 401
    }

    expect stranger.delete(each("/entrances/1", "/accounts/1")).status() == 401
  })
}

// Everyone shares the map, so this is for the roles. It finds the routes by itself.
test "no route lets a role do more than it may" {
  set_time_limit(5m)
  access_test.run(with_server, set_up_team, [:shared("/*")], read_rows: test_db.rows)
}

fn set_up_team(name: Str) -> Customer {
  (reviewer, volunteer) = (add_member(:reviewer, name), add_member(:volunteer, "{name}'s helper"))
  at = [(0, 0), (20, 0), (20, 20), (0, 20), (1, 0), (9, 9), (10, 21)].map(
    ((x, y)) => new_point_at(x, y, volunteer)
  )

  (house, _lane) = (add_building(at[..4]), add_footpath([at[4], at[1]]))
  _ = add_entrance(add_facility("clinic"), at[2], house)
  expect volunteer.delete("/points/{at[5]}").status() == 204
  expect move(at[4], 2, 0, reviewer).status() == 200
  expect weld(at[0], at[4], reviewer).status() == 200
  expect attach(at[6], at[2], at[3], reviewer).status() == 200
  added = divide(house, at[0], at[2], reviewer).int_at("added.id")
  expect join(house, added, reviewer).status() == 200

  Customer {
    people: [reviewer, volunteer],
    staff: [admin()],
    staff_only: ["/accounts/*"],
    refused: [
      (volunteer, "POST PUT PATCH /* except /points /buildings /footpaths /facilities /entrances"),
    ],
    never_changes: [
      ([reviewer, volunteer], "select id, name, role, token_hash::text from account"),
    ],
  }
}

// The test above can't check this of a request that only works once.
test "a join changes no account" {
  with_server(() => {
    ((west, east), reviewer) = (add_west_and_east(), add_member(:reviewer, "baraka"))
    before = test_db.rows("select id, name, role, token_hash::text from account")
    expect join(west, east, reviewer).status() == 200
    expect test_db.rows("select id, name, role, token_hash::text from account") == before
  })
}

test "no route serves a request whose token ended while it was being sent" {
  with_server(() => {
    add_block()
    before = read_map()
    is_removed = each(true, false)
    routes = served_routes().filter(((_, pattern)) => pattern != "/healthz")
    expect routes.size >= 29
    for at, (method, pattern) in routes {
      account = "/accounts/{at + 1}"
      (held, ending) = send_slowly(
        add_member(:admin, "amina"),
        slow => slow.call(method, pattern.replace(":id", "1"), `{}`),
        () => if is_removed {
          admin().delete(account)
        } else {
          admin().post("{account}/token", "")
        },
      )
      expect ending.status() == if is_removed { 204 } else { 201 }
      expect held.status() == 401
    }

    expect read_map() == before
  })
}

test "a slow request is served if only someone else's token ends" {
  with_server(() => {
    (amina, _baraka) = (add_member(:volunteer, "amina"), add_member(:volunteer, "baraka"))
    (held, removal) = send_slowly(
      if each(true, false) { amina } else { admin() },
      slow => slow.post("/points", `{"x":0,"y":0}`),
      () => admin().delete("/accounts/2"),
    )
    expect removal.status() == 204 and held.status() == 201
  })
}

test "a volunteer may add, read and delete every kind of feature" {
  with_server(() => {
    add_two_surveys()
    amina = add_member(:volunteer, "amina")
    additions = [
      ("/points", `{"x":1,"y":1}`),
      ("/buildings", `{"name":"House","corners":[1,2,3]}`),
      ("/footpaths", `{"name":"Lane","points":[1,2]}`),
      ("/facilities", `{"name":"Clinic","kind":"clinic"}`),
      ("/entrances", `{"facility":1,"point":1,"building":1}`),
    ]
    for (path, body) in additions { expect amina.post(path, body).status() == 201 }

    for path in ["/points", "/buildings", "/footpaths", "/facilities"] {
      expect amina.get(path).status() == 200 and amina.get("{path}/1").status() == 200
    }

    expect amina.get("/points/1/nearby").status() == 200
    expect amina.get("/points/1/nearby-edges").status() == 200
    expect amina.get("/reports/unreached-facilities").status() == 200
    for (path, _) in additions.reversed() { expect amina.delete("{path}/1").status() == 204 }
  })
}

test "the database itself refuses to leave an entrance off its building's outline" {
  with_server(() => {
    add_block()
    with db.Pool = db.new_pool(), db.Db = test_db.of_scene() {
      expect db.execute(
        "update {access.entrances()} set point_id = 9 where id = 1"
      ) fails error.Error { cause: :foreign_key("entrance_on_outline"), .. }
      expect db.execute("delete from {access.corners()} where point_id = 1") fails error.Error {
        cause: :foreign_key("entrance_on_outline"),
        ..,
      }
    }
  })
}

fn database_refusal(statement: sql.Statement) -> Text {
  send_to_database(statement) catch e { return "{e.reason}" }
  "it was saved"
}

test "the database itself refuses to put a point off the grid, or to break an outline open" {
  with_server(() => {
    add_two_surveys()
    _ = add_building([1, 2, 3, 4])
    before = read_map()
    broken = "it broke the rule building_is_closed"
    expect database_refusal("update point set x = 10000001 where id = 4") == "a value is invalid"
    expect database_refusal("update point set y = -10000001 where id = 4") == "a value is invalid"
    expect database_refusal("insert into building (name) values ('Bare')") == broken
    expect database_refusal("update corner set position = -1 where position = 1") == broken
    for (first, last) in [(0, 0), (1, 1), (2, 3), (0, 3)] {
      expect database_refusal("delete from corner where position between {first} and {last}")
        == broken
    }

    expect read_map() == before
  })
}

test "a map that was saved before those rules can still be repaired" {
  old_steps = database.Migrations.steps[..7]
  inserts: [Sql] = [
    "insert into point (x, y) values (0, 0), (8, 0), (8, 8), (0, 8)",
    "insert into building (name) values ('House')",
    "insert into corner select 1, id - 1, id from point",
  ]
  with_server(migrations: old_steps, inserts: inserts, () => {
    expect divide(1, 1, 3).status() == 200 and join(1, 2).json_at("area") == "64.0"
    expect database_refusal("delete from corner") == "it broke the rule building_is_closed"
  })
}

test "a point that was saved while points couldn't move can be moved" {
  old_steps = database.Migrations.steps[..9]
  inserts: [Sql] = [
    "insert into point (x, y) values (0, 0), (8, 0), (8, 8), (0, 8)",
    """
      with added as (insert into building (name) values ('House') returning id)
      insert into corner select added.id, point.id - 1, point.id from added, point
      """,
  ]
  with_server(migrations: old_steps, inserts: inserts, () => {
    expect refusal(move(3, -2, 4)) == "409 crosses_itself"
    expect move(3, 12, 8).status() == 200 and area_of(1) == "80.0"
  })
}
