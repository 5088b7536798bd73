// Compares what the server did with what the model does.
import server/scenarios { Reply }
import ./client { changed_by, former_place, move, read_map, refusal, send }
import ./model { Edit, Refused, SeenMap }
import ./rules { expect_nothing_lost }

// Makes one edit, expects just what the model does, and returns the map as it then is.
pub fn edit_as_modeled(before: SeenMap, change: Edit) -> SeenMap {
  reply = send(change)
  after = read_map()
  expected = before.after(change, after.last_id()) catch Refused(refused) {
    expect refusal(reply) == refused.reply and after == before
    expect refused.culprits.is_empty()
      or refused.culprits.any(culprit => reply.text_at("error").starts_with("{culprit} "))
    return after
  }

  expect reply.status() == if change is :delete_point(_) { 204 } else { 200 }
  expect after.from_lowest_corners() == expected
  if change is :attach(_, from, to) {
    edge = before.edge(before.point(from), before.point(to))
    expect changed_by(reply) == "{edge.buildings} {edge.footpaths}"
  }

  // A move is taken back with nothing but its answer, and then that's taken back too.
  if change is :move(_, _, _) {
    back = move_back(reply)
    expect back.status() == 200 and read_map() == before
    expect move_back(back).body == reply.body and read_map() == after
  }

  after
}

fn move_back(moved: Reply) -> Reply {
  (x, y) = former_place(moved)
  move(moved.int_at("id"), x, y)
}

// The edit has been made, exactly once.
pub fn expect_made(before: SeenMap, change: Edit, after: SeenMap) {
  expect after.from_lowest_corners() == before.after(change, after.last_id())
  expect_nothing_lost(before, change, after)
}

// The map after the edits in this order, and which of them were made.
pub fn in_order(before: SeenMap, changes: [Edit], new_id: Int) -> (SeenMap, List<Bool>) {
  var map = before.from_lowest_corners(), made = List<Bool>()
  for change in changes {
    map = map.after(change, new_id) catch Refused(_) {
      made.push(false)
      continue
    }

    made.push(true)
  }

  (map, made)
}
