// These tests run the real server beside an empty database, on a simulated network and clock.
import json
import keys { FakeKeys }
import server/db { Schema }
import server/scenarios { TestClient, anonymous, as_user }
import server/test_db

with scenarios

const admin_token: Str = "the admin's token for tests"

// The test database accepts any client, so its password is empty.
with Keys, KeyChecks =
  FakeKeys.with_keys([("DATABASE_URL", "".bytes), ("ADMIN_TOKEN", admin_token.bytes)])

fn with_server(scene: fn()) { test_db.run(main, database.Migrations.steps, scene) }

fn with_token(name: Str, token: Str) -> TestClient {
  as_user(name).with_header("authorization", "Bearer {token}")
}

fn admin() -> TestClient { with_token("admin", admin_token) }

fn join_as(role: Role, name: Str) -> TestClient {
  id = admin()
    .post("/accounts", json.object().put("name", name).put("role", role).finish())
    .int_at("id")
  with_token(name, admin().post("/accounts/{id}/token", "").text_at("token"))
}

// On an empty map, the points get the ids 1, 2, 3 and so on.
fn add_points(places: [(Int, Int)]) {
  for (x, y) in places {
    expect admin().post("/points", json.object().put("x", x).put("y", y).finish()).status() == 201
  }
}

// ## Accounts

test "only an admin manages accounts" {
  with_server(() => {
    member = join_as(each(Role.volunteer, Role.reviewer), "amina")
    expect member.get("/accounts").status() == 403
    expect member.post("/accounts", `{"name":"eve","role":"admin"}`).status() == 403
    expect member.post("/accounts/1/token", "").status() == 403
    expect member.delete("/accounts/1").status() == 403
    expect admin().get("/accounts").text_at("items.0.name") == "amina"
  })
}

test "a token stops working once it's replaced, or its account is removed" {
  with_server(() => {
    (amina, baraka) = (join_as(:volunteer, "amina"), join_as(:volunteer, "baraka"))
    origin = `{"x":0,"y":0}`
    expect admin().post("/accounts/1/token", "").status() == 201
    expect amina.post("/points", origin).status() == 401
    expect baraka.post("/points", origin).status() == 201
    expect admin().delete("/accounts/2").status() == 204
    expect baraka.post("/points", origin).status() == 401
  })
}

// ## Points

test "a point has whole coordinates on the grid" {
  with_server(() => {
    added = admin().post("/points", `{"x":-10000000,"y":10000000}`)
    expect added.status() == 201 and added.body == `{"id":1,"x":-10000000,"y":10000000}`
    for body in [`{"x":1.5,"y":0}`, `{"x":10000001,"y":0}`, `{"x":0,"y":-10000001}`, `{"x":0}`] {
      expect admin().post("/points", body).status() == 400
    }

    expect anonymous().post("/points", `{"x":0,"y":0}`).status() == 401
  })
}

test "points are listed in pages, shown and deleted" {
  with_server(() => {
    add_points([(0, 0), (0, 0), (3, 4)])
    first = admin().get("/points?limit=2")
    expect first.int_at("items.size") == 2
    rest = admin().get("/points?after={first.text_at("next")}")
    expect rest.json_at("items") == `[{"id":3,"x":3,"y":4}]`

    expect admin().get("/points/3").body == `{"id":3,"x":3,"y":4}`
    expect admin().delete("/points/3").status() == 204
    expect admin().get("/points/3").status() == 404
    expect admin().delete("/points/3").status() == 404
  })
}
