// These tests run the real server beside an empty database, on a simulated network and clock.
import keys { FakeKeys }
import server/db { Schema }
import server/scenarios { TestClient, anonymous, as_user }
import server/test_db

with scenarios

const admin_token: Str = "the admin's token for tests"

// The test database accepts any client, so its password is empty.
with Keys, KeyChecks =
  FakeKeys.with_keys([("DATABASE_URL", "".bytes), ("ADMIN_TOKEN", admin_token.bytes)])

fn with_server(scene: fn()) { test_db.run(main, database.Migrations.steps, scene) }

fn with_token(name: Str, token: Str) -> TestClient {
  as_user(name).with_header("authorization", "Bearer {token}")
}

fn admin() -> TestClient { with_token("admin", admin_token) }

// ## Points

test "a point has whole coordinates on the grid" {
  with_server(() => {
    added = admin().post("/points", `{"x":-10000000,"y":10000000}`)
    expect added.status() == 201 and added.body == `{"id":1,"x":-10000000,"y":10000000}`
    for body in [`{"x":1.5,"y":0}`, `{"x":10000001,"y":0}`, `{"x":0,"y":-10000001}`, `{"x":0}`] {
      expect admin().post("/points", body).status() == 400
    }

    expect anonymous().post("/points", `{"x":0,"y":0}`).status() == 401
  })
}
