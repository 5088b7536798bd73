// Who may call each route, and for how long a token works.
import tasks
import server/access_test { Customer }
import server/scenarios { Reply, TestClient, anonymous, served_routes, wait }
import server/test_db
import ../access { Role }
import ../main { with_server }
import ./client {
  add_building, add_entrance, add_facility, add_footpath, add_member, admin, attach, divide, join,
  move, new_point_at, read_map, weld, with_token,
}
import ./maps { add_block, add_two_surveys, add_west_and_east }

with main

// ## Roles

test "the map is closed to strangers" {
  with_server(() => {
    add_block()
    stranger = if each(true, false) {
      anonymous()
    } else {
      with_token("eve", "a token nobody was given")
    }

    for path in [
      "/points/1/nearby", "/points/1/nearby-edges", "/reports/unreached-facilities", "/accounts",
    ] {
      expect stranger.get(path).status() == 401
    }

    for path in ["/points", "/buildings", "/footpaths", "/facilities"] {
      expect stranger.get(path).status() == 401 and stranger.get("{path}/1").status() == 401
      expect stranger.post(path, `{}`).status() == 401
      expect stranger.delete("{path}/1").status() == 401
    }

    for path in [
      "/entrances", "/moves", "/welds", "/attachments", "/joins", "/divisions", "/accounts",
      "/accounts/1/token",
    ] {
      expect stranger.post(path, `{}`).status() == 401
    }

    expect stranger.delete(each("/entrances/1", "/accounts/1")).status() == 401
  })
}

test "a volunteer may add, read and delete every kind of feature" {
  with_server(() => {
    add_two_surveys()
    amina = add_member(:volunteer, "amina")
    additions = [
      ("/points", `{"x":1,"y":1}`),
      ("/buildings", `{"name":"House","corners":[1,2,3]}`),
      ("/footpaths", `{"name":"Lane","points":[1,2]}`),
      ("/facilities", `{"name":"Clinic","kind":"clinic"}`),
      ("/entrances", `{"facility":1,"point":1,"building":1}`),
    ]
    for (path, body) in additions { expect amina.post(path, body).status() == 201 }

    for path in ["/points", "/buildings", "/footpaths", "/facilities"] {
      expect amina.get(path).status() == 200 and amina.get("{path}/1").status() == 200
    }

    expect amina.get("/points/1/nearby").status() == 200
    expect amina.get("/points/1/nearby-edges").status() == 200
    expect amina.get("/reports/unreached-facilities").status() == 200
    for (path, _) in additions.reversed() { expect amina.delete("{path}/1").status() == 204 }
  })
}

test "only an admin manages accounts" {
  with_server(() => {
    member = add_member(each(Role.volunteer, Role.reviewer), "amina")
    expect member.get("/accounts").status() == 403
    expect member.post("/accounts", `{"name":"eve","role":"admin"}`).status() == 403
    expect member.post("/accounts/1/token", "").status() == 403
    expect member.delete("/accounts/1").status() == 403
    expect admin().get("/accounts").text_at("items.0.name") == "amina"
  })
}

// Everyone shares the map, so this is for the roles. It finds the routes by itself.
test "no route lets a role do more than it may" {
  set_time_limit(5m)
  access_test.run(with_server, set_up_team, [:shared("/*")], read_rows: test_db.rows)
}

fn set_up_team(name: Str) -> Customer {
  (reviewer, volunteer) = (add_member(:reviewer, name), add_member(:volunteer, "{name}'s helper"))
  at = [(0, 0), (20, 0), (20, 20), (0, 20), (1, 0), (9, 9), (10, 21)].map(
    ((x, y)) => new_point_at(x, y, volunteer)
  )

  (house, _lane) = (add_building(at[..4]), add_footpath([at[4], at[1]]))
  _ = add_entrance(add_facility("clinic"), at[2], house)
  expect volunteer.delete("/points/{at[5]}").status() == 204
  expect move(at[4], 2, 0, reviewer).status() == 200
  expect weld(at[0], at[4], reviewer).status() == 200
  expect attach(at[6], at[2], at[3], reviewer).status() == 200
  added = divide(house, at[0], at[2], reviewer).int_at("added.id")
  expect join(house, added, reviewer).status() == 200

  Customer {
    people: [reviewer, volunteer],
    staff: [admin()],
    staff_only: ["/accounts/*"],
    refused: [
      (volunteer, "POST PUT PATCH /* except /points /buildings /footpaths /facilities /entrances"),
    ],
    never_changes: [
      ([reviewer, volunteer], "select id, name, role, token_hash::text from account"),
    ],
  }
}

// `access_test.run` can't check this of a request that only works once.
test "a join changes no account" {
  with_server(() => {
    ((west, east), reviewer) = (add_west_and_east(), add_member(:reviewer, "baraka"))
    before = test_db.rows("select id, name, role, token_hash::text from account")
    expect join(west, east, reviewer).status() == 200
    expect test_db.rows("select id, name, role, token_hash::text from account") == before
  })
}

// ## Tokens that end

test "a token stops working once it's replaced, or its account is removed" {
  with_server(() => {
    (amina, baraka) = (add_member(:volunteer, "amina"), add_member(:volunteer, "baraka"))
    origin = `{"x":0,"y":0}`
    expect admin().post("/accounts/1/token", "").status() == 201
    expect amina.post("/points", origin).status() == 401
    expect baraka.post("/points", origin).status() == 201
    expect admin().delete("/accounts/2").status() == 204
    expect baraka.post("/points", origin).status() == 401
  })
}

// Sends a request whose body takes two seconds to arrive, and does something else halfway through.
// The library itself signs in a much slower one again.
fn send_slowly(
  client: TestClient,
  request: concurrent fn(TestClient) -> Reply,
  halfway: concurrent fn() -> Reply,
) -> (Reply, Reply) {
  replies = tasks.map_index(2, i => {
    if i == 0 { return request(client.with_slow_body(2s)) }
    wait(1s)
    halfway()
  })

  (replies[0], replies[1])
}

test "whoever has a leaked token can't take its account back once it's replaced" {
  with_server(() => {
    thief = add_member(:admin, "amina")
    (held, replaced) = send_slowly(
      thief,
      slow => slow.post("/accounts/1/token", `{}`),
      () => admin().post("/accounts/1/token", ""),
    )
    expect held.status() == 401
    expect with_token("amina", replaced.text_at("token")).get("/accounts").status() == 200
  })
}

test "no route serves a request whose token ended while it was being sent" {
  with_server(() => {
    add_block()
    before = read_map()
    is_removed = each(true, false)
    routes = served_routes().filter(((_, pattern)) => pattern != "/healthz")
    expect routes.size >= 29
    for at, (method, pattern) in routes {
      account = "/accounts/{at + 1}"
      (held, ending) = send_slowly(
        add_member(:admin, "amina"),
        slow => slow.call(method, pattern.replace(":id", "1"), `{}`),
        () => if is_removed {
          admin().delete(account)
        } else {
          admin().post("{account}/token", "")
        },
      )
      expect ending.status() == if is_removed { 204 } else { 201 }
      expect held.status() == 401
    }

    expect read_map() == before
  })
}

test "a slow request is served if only someone else's token ends" {
  with_server(() => {
    (amina, _baraka) = (add_member(:volunteer, "amina"), add_member(:volunteer, "baraka"))
    (held, removal) = send_slowly(
      if each(true, false) { amina } else { admin() },
      slow => slow.post("/points", `{"x":0,"y":0}`),
      () => admin().delete("/accounts/2"),
    )
    expect removal.status() == 204 and held.status() == 201
  })
}
