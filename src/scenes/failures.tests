// A repair is made in full or not at all, whatever fails, and a retry doesn't make it twice.
import sql
import server/scenarios { TestClient, kill, start }
import ../main { send_to_database, with_server }
import ./client {
  add_building, add_footpath, add_member, add_points, add_water_point, admin, changed_by, divide,
  move, place_of, read_map, refusal, send, with_token,
}
import ./maps {
  a_division, a_join, a_move, a_weld, add_block, add_block_with_doors, add_two_surveys,
  an_attachment,
}
import ./model { Edit, SeenMap }
import ./modeled { expect_made }
import ./rules { uses_after_weld }

with main

// ## Faults and crashes

// Sends a repair while anything may fail, restarts the server, and returns the map as it then is.
fn expect_all_or_nothing(before: SeenMap, change: Edit, client: TestClient) -> SeenMap {
  reply = simulate(() => send(change, client))
  kill()
  start([])

  after = read_map()
  if reply.end is :status(200) or after != before { expect_made(before, change, after) }
  after
}

// The others below have an idempotency key, and this one doesn't.
test "whatever fails during a weld, it's made in full or not at all" {
  set_time_limit(120s)
  with_server(() => {
    add_block()
    before = read_map()
    after = expect_all_or_nothing(before, :weld(10, 5), admin())
    if after != before {
      expect after.point_uses() == uses_after_weld(before, keep: 10, remove: 5)
      expect after.points.size == before.points.size - 1
    }
  })
}

// Whether or not the first try was made, the repair has been made once after a retry.
fn expect_retry_makes_it_once(change: Edit) {
  with_server(() => {
    add_block_with_doors()
    (before, reviewer) = (read_map(), admin().with_header("idempotency-key", "k"))
    _ = expect_all_or_nothing(before, change, reviewer)
    expect send(change, reviewer).status() == 200
    expect_made(before, change, read_map())
  })
}

test "whatever fails during a join, it's made in full or not at all" {
  set_time_limit(120s)
  expect_retry_makes_it_once(a_join)
}

test "whatever fails during a division, it's made in full or not at all" {
  set_time_limit(120s)
  expect_retry_makes_it_once(a_division)
}

test "whatever fails during an attachment, it's made in full or not at all" {
  set_time_limit(120s)
  expect_retry_makes_it_once(an_attachment)
}

test "whatever fails during a move, it's made in full or not at all" {
  set_time_limit(120s)
  expect_retry_makes_it_once(a_move)
}

// ## Writes that the database rejects

// While the table `broken` lists a kind of write, such as "UPDATE entrance", the database rejects
// it.
const breakable_writes: Sql = """
  create table broken (write text);
  grant all on broken to public;
  create function fail_if_broken() returns trigger language plpgsql as $$
    begin
      if tg_op || ' ' || tg_table_name in (select write from broken) then raise 'broken'; end if;
      return null;
    end $$;
  do $$
    declare name text;
    begin
      foreach name in array array['point', 'building', 'corner', 'waypoint', 'facility', 'entrance'] loop
        execute 'create trigger breakable after insert or update or delete on ' || name
          || ' for each row execute function fail_if_broken()';
      end loop;
    end $$
  """

test "whichever of a repair's writes the database rejects, none of them is kept" {
  with_server(inserts: [breakable_writes], () => {
    add_block_with_doors()
    _ = (add_footpath([1, 5]), add_water_point(5))
    (before, change) = (read_map(), each(a_weld, an_attachment, a_join, a_division))
    own_writes: List<Text> = match change {
      :weld(_, _) => [
        "DELETE waypoint", "INSERT waypoint", "UPDATE facility", "DELETE point", "UPDATE entrance",
      ]
      :attach(_, _, _) => ["DELETE waypoint", "INSERT waypoint"]
      :join(_, _) => ["DELETE building", "UPDATE entrance"]
      else => ["INSERT building", "UPDATE entrance"]
    }

    for write in own_writes + ["DELETE corner", "INSERT corner"] {
      send_to_database("insert into broken values ({write})")
      expect send(change).status() == 500 and read_map() == before
      send_to_database("delete from broken")
    }

    expect send(change).status() == 200
    expect_made(before, change, read_map())
  })
}

test "a move that the database rejects isn't answered as made" {
  with_server(inserts: [breakable_writes], () => {
    add_block_with_doors()
    before = read_map()
    send_to_database("insert into broken values ('UPDATE point')")
    expect send(a_move).status() == 500 and read_map() == before
  })
}

// ## Retries

test "a retry of a move gets the first answer, and doesn't undo a later move" {
  with_server(() => {
    add_points([(0, 0)])
    keyed = admin().with_header("idempotency-key", "k")
    expect move(1, 5, 5, keyed).status() == 200 and move(1, 9, 9).status() == 200
    again = move(1, 5, 5, keyed)
    expect again.status() == 200 and again.body == `{"id":1,"x":5,"y":5,"was":{"x":0,"y":0}}`
    expect place_of(1) == (9, 9)
  })
}

test "a retry of an attachment gets the first answer" {
  with_server(() => {
    add_block_with_doors()
    reviewer = add_member(:reviewer, "baraka").with_header("idempotency-key", "k")
    first = send(an_attachment, reviewer)
    after = read_map()
    expect changed_by(first) == "[2, 4] [3]"
    expect send(an_attachment, reviewer).body == first.body and read_map() == after
  })
}

test "a retry doesn't divide a building again, even if a reply is lost" {
  with_server(() => {
    add_two_surveys()
    hall = add_building([1, 2, 5, 6, 3, 4])
    reviewer = add_member(:reviewer, "baraka").with_header("idempotency-key", "k")
    _ = simulate(only: [:lost_reply], () => divide(hall, 3, 2, reviewer))
    expect divide(hall, 3, 2, reviewer).status() == 200
    map = read_map()
    expect map.buildings.size == 2 and map.total_area() == 800
  })
}

test "a key that's used again for a different request is refused" {
  with_server(() => {
    keyed = admin().with_header("idempotency-key", "k")
    (first, again) =
      (keyed.post("/points", `{"x":1,"y":1}`), keyed.post("/points", `{"x":1,"y":1}`))
    expect first.status() == 201 and again.status() == 201 and again.body == first.body
    expect refusal(keyed.post("/points", `{"x":2,"y":1}`)) == "409 key_reused"
    expect read_map().points.size == 1
  })
}

test "a retry of a request for a token gets a new one, and only that one works" {
  with_server(() => {
    _ = add_member(:volunteer, "amina")
    keyed = admin().with_header("idempotency-key", "k")
    first = keyed.post("/accounts/1/token", "").text_at("token")
    second = keyed.post("/accounts/1/token", "").text_at("token")
    expect first != second
    expect with_token("amina", first).get("/points").status() == 401
    expect with_token("amina", second).get("/points").status() == 200
  })
}
