// Runs the real server for a scene, beside an empty database, on a simulated network and clock.
// A file of scenes says `with main` to get these fakes.
import keys { FakeKeys }
import sql
import server/db { Schema }
import server/scenarios
import server/test_db

with scenarios

pub const admin_token: Str = "the admin's token for tests"

// The test database accepts any client, so its password is empty.
with Keys, KeyChecks =
  FakeKeys.with_keys([("DATABASE_URL", "".bytes), ("ADMIN_TOKEN", admin_token.bytes)])

// The database starts with `migrations` and then `inserts`, and the server runs any later steps.
pub fn with_server(
  settings: [Str] = [],
  migrations: [db.Step] = database.Migrations.steps,
  inserts: [Sql] = [],
  autostart: Bool = true,
  scene: fn(),
) {
  test_db.run(main, migrations, autostart: autostart, settings: settings, inserts: inserts, scene)
}

// Writes as another program would, without asking the server.
pub fn send_to_database(statement: sql.Statement) {
  with db.Pool = db.new_pool(), db.Db = test_db.of_scene() { _ = db.execute(statement) }
}
