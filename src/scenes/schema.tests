// What the database enforces by itself, and maps that an older server saved.
import error
import sql
import server/db { Schema }
import server/test_db
import ../access
import ../database
import ../main { send_to_database, with_server }
import ./client { add_building, area_of, divide, join, move, read_map, refusal }
import ./maps { add_block, add_two_surveys }

with main

// ## Writes by another program

fn database_refusal(statement: sql.Statement) -> Text {
  send_to_database(statement) catch e { return "{e.reason}" }
  "it was saved"
}

test "the database itself refuses to leave an entrance off its building's outline" {
  with_server(() => {
    add_block()
    with db.Pool = db.new_pool(), db.Db = test_db.of_scene() {
      expect db.execute(
        "update {access.entrances()} set point_id = 9 where id = 1"
      ) fails error.Error { cause: :foreign_key("entrance_on_outline"), .. }
      expect db.execute("delete from {access.corners()} where point_id = 1") fails error.Error {
        cause: :foreign_key("entrance_on_outline"),
        ..,
      }
    }
  })
}

test "the database itself refuses to put a point off the grid, or to break an outline open" {
  with_server(() => {
    add_two_surveys()
    _ = add_building([1, 2, 3, 4])
    before = read_map()
    broken = "it broke the rule building_is_closed"
    expect database_refusal("update point set x = 10000001 where id = 4") == "a value is invalid"
    expect database_refusal("update point set y = -10000001 where id = 4") == "a value is invalid"
    expect database_refusal("insert into building (name) values ('Bare')") == broken
    expect database_refusal("update corner set position = -1 where position = 1") == broken
    for (first, last) in [(0, 0), (1, 1), (2, 3), (0, 3)] {
      expect database_refusal("delete from corner where position between {first} and {last}")
        == broken
    }

    expect read_map() == before
  })
}

// ## Older databases
// Each of these is how many of the migrations in database.stet an older server had. The scene's
// server runs the rest as it starts.

// Those up to `create_facility`, which make the tables.
const steps_before_rules = 7

// Those up to `building_is_closed`. They add `point_never_moves`, and don't yet drop it.
const steps_before_moves = 9

test "a map that was saved before the database checked outlines can still be repaired" {
  inserts: [Sql] = [
    "insert into point (x, y) values (0, 0), (8, 0), (8, 8), (0, 8)",
    "insert into building (name) values ('House')",
    "insert into corner select 1, id - 1, id from point",
  ]
  with_server(migrations: database.Migrations.steps[..steps_before_rules], inserts: inserts, () => {
    expect divide(1, 1, 3).status() == 200 and join(1, 2).json_at("area") == "64.0"
    expect database_refusal("delete from corner") == "it broke the rule building_is_closed"
  })
}

test "a point that was saved while points couldn't move can be moved" {
  inserts: [Sql] = [
    "insert into point (x, y) values (0, 0), (8, 0), (8, 8), (0, 8)",
    """
      with added as (insert into building (name) values ('House') returning id)
      insert into corner select added.id, point.id - 1, point.id from added, point
      """,
  ]
  with_server(migrations: database.Migrations.steps[..steps_before_moves], inserts: inserts, () => {
    expect refusal(move(3, -2, 4)) == "409 crosses_itself"
    expect move(3, 12, 8).status() == 200 and area_of(1) == "80.0"
  })
}
