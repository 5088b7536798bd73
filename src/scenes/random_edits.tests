// Random maps and edits. After each edit, the whole map is compared with the model's, and the rules
// are checked on it.
import json
import random
import ../grid { Point }
import ../main { with_server }
import ./client {
  add_building, add_entrance, add_facility, add_footpath, add_points, add_water_point, admin,
  new_point_at, points_at, read_map, trace_building, trace_footpath,
}
import ./maps { add_block }
import ./model { Edit, SeenEdge, SeenMap }
import ./modeled { edit_as_modeled }
import ./rules { expect_nothing_lost, expect_sound }

with main

// ## Choosing edits

fn pick<T: Copy + Owned>(edit rng: random.Rng, choices: [T]) -> T {
  choices[rng.below(choices.size)]
}

// Half of the welds and joins name things that are close together, since few others can be made.
fn random_edit(edit rng: random.Rng, map: SeenMap) -> Edit {
  (building, point) = (pick(edit rng, map.buildings), pick(edit rng, map.points))
  reach = pick(edit rng, [8, 100])
  points = map.points.filter(other => is_within(reach, point, other))
  neighbors =
    map.buildings.filter(other => other.corners.count(corner => building.corners.has(corner)) >= 2)
  match rng.below(11) {
    0 | 1 => :weld(pick(edit rng, points).id, point.id)
    2 => :join(building.id, pick(edit rng, map.buildings).id)
    3 => :join(building.id, pick(edit rng, neighbors).id)
    4 | 5 =>
      :divide(building.id, pick(edit rng, building.corners).id, pick(edit rng, building.corners).id)
    6 | 7 => random_attachment(edit rng, map, point)
    8 | 9 => random_move(edit rng, map, point)
    else => :delete_point(point.id)
  }
}

// It lands on another point or near one, on a grid so coarse that it's often on a wall.
fn random_move(edit rng: random.Rng, map: SeenMap, point: Point) -> Edit {
  (near, step) = (pick(edit rng, map.points), pick(edit rng, [0, 1, 4, 5, 1000]))
  :move(point.id, near.x + step * (rng.below(5) - 2), near.y + step * (rng.below(5) - 2))
}

// Most name an edge that the point is beside, and a few name any two points.
fn random_attachment(edit rng: random.Rng, map: SeenMap, point: Point) -> Edit {
  if rng.below(8) == 0 {
    return :attach(point.id, pick(edit rng, map.points).id, pick(edit rng, map.points).id)
  }

  near = map.edges_near(point)
  edge = pick(edit rng, if near.is_empty() or rng.below(6) == 0 { map.edges() } else { near })
  if rng.below(2) == 0 {
    :attach(point.id, edge.from.id, edge.to.id)
  } else {
    :attach(point.id, edge.to.id, edge.from.id)
  }
}

fn is_within(reach: Int, a: Point, b: Point) -> Bool {
  (a.x - b.x).abs() <= reach and (a.y - b.y).abs() <= reach
}

// ## Series of edits

test "no series of edits breaks a rule, and each is made or refused as the model says" (seed: u32) {
  set_time_limit(120s)
  with_server(() => {
    add_block()
    var rng = random.new(seed), map = read_map()
    for _ in 0..40 {
      change = random_edit(edit rng, map)
      after = edit_as_modeled(map, change)
      expect_nothing_lost(map, change, after)
      expect_sound(after)
      map = after
    }
  })
}

test "whatever is drawn, a point's nearby edges and its attachments are as the model says" (
  seed: u32,
) {
  set_time_limit(120s)
  with_server(() => {
    var rng = random.new(seed)

    // On so coarse a grid, many points are level with an end, on an edge or just 10 from one.
    add_points(
      [(0, 0), (20, 0), (10, 5), (10, -15)]
        + List.filled_by(6, _ => (5 * rng.below(7) - 5, 5 * rng.below(7) - 15))
    )
    _ = (add_building([1, 2, 3]), add_building([1, 4, 2]))
    _ = (
      add_entrance(add_facility("clinic"), 1, 1),
      add_entrance(add_facility("clinic"), 5),
      add_water_point(6),
    )
    for _ in 0..3 {
      // A tracing that's refused just leaves fewer shapes.
      _ = trace_building(List.filled_by(3 + rng.below(2), _ => 1 + rng.below(10)))
      _ = trace_footpath(List.filled_by(2 + rng.below(4), _ => 1 + rng.below(6)))
    }

    var map = read_map()
    for round in 0..14 {
      // The last rounds begin with a move, which the edges have to follow.
      if round >= 10 {
        shift = random_move(edit rng, map, pick(edit rng, map.points))
        map = edit_as_modeled(map, shift)
      }

      point = pick(edit rng, map.points)
      listed = admin().get("/points/{point.id}/nearby-edges").json_at("items")
      expect json.decode<List<SeenEdge>>(listed) == map.edges_near(point)

      change = random_attachment(edit rng, map, point)
      after = edit_as_modeled(map, change)
      expect_nothing_lost(map, change, after)
      expect_sound(after)
      map = after
    }
  })
}

test "however points come together and part, only footpaths of some length shorten the report" (
  seed: u32,
) {
  set_time_limit(120s)
  with_server(() => {
    var rng = random.new(seed)

    // There are only three places, so many footpaths have all of their points in one.
    places = [(0, 0), (0, 0), (0, 0), (0, 1), (1, 0)]
    add_points(List.filled_by(6, _ => pick(edit rng, places)))
    _ = add_building(points_at([(50, 50), (60, 50), (50, 60)]))  // The model needs one.
    toilet = add_facility("toilet")
    _ = (add_entrance(toilet, 1), add_entrance(toilet, 2))
    for point in 1..=6 {
      _ = if rng.below(2) == 0 {
        add_water_point(point)
      } else {
        add_entrance(add_facility("clinic"), point)
      }
    }

    for _ in 0..3 {
      _ = trace_footpath(List.filled_by(2 + rng.below(3), _ => 1 + rng.below(6)))
    }

    var map = read_map()
    expect_sound(map)
    for _ in 0..8 {
      (point, other, (x, y)) = (1 + rng.below(6), 1 + rng.below(6), pick(edit rng, places))
      map = edit_as_modeled(
        map,
        if rng.below(4) == 0 { :weld(point, other) } else { :move(point, x, y) },
      )
      expect_sound(map)
    }
  })
}

// ## Joins

// Two buildings whose shared wall may bend at 7, or at 7 and 8. Each starts at a random corner.
//   4---5---6
//   |  7    |
//   |  8    |
//   1---2---3
fn add_neighbors(edit rng: random.Rng) {
  add_points([(0, 0), (9, 0), (18, 0), (0, 9), (9, 9), (18, 9), (7, 6), (7, 3)])
  bends = List.filled_by(rng.below(3), i => 7 + i)
  for ring in [[5, 4, 1, 2] + bends.reversed(), [2, 3, 6, 5] + bends] {
    first = rng.below(ring.size)
    _ = add_building(ring[first..] + ring[..first])
  }
}

// Adds a footpath or an entrance, most often by the shared wall, and returns its path.
fn add_obstacle(edit rng: random.Rng, map: SeenMap) -> Text {
  choices = [2, 2, 2, 5, 5, 5, 7, 8, 1, 6]
  if rng.below(4) == 0 {
    (point, building) = (pick(edit rng, choices), pick(edit rng, map.buildings))
    is_door = building.corners.any(corner => corner.id == point) and rng.below(2) == 0
    return "/entrances/{add_entrance(add_facility("clinic"), point, if is_door { building.id } else { none })}"
  }

  var line: List<Int> = [pick(edit rng, choices)]
  for _ in 0..=rng.below(3) {
    line.push(pick(edit rng, choices.filter(id => id != line.last())))
  }

  "/footpaths/{add_footpath(line)}"
}

test "whatever is drawn by a shared wall, a join waits for just what it would build over" (
  seed: u32,
) {
  set_time_limit(120s)
  with_server(() => {
    var rng = random.new(seed)
    add_neighbors(edit rng)
    _ = (add_building([7, 8, 3]), add_water_point(7))
    bare = read_map()
    var obstacles = List.filled_by(4, _ => add_obstacle(edit rng, bare))
    change: Edit = if rng.below(2) == 0 { :join(1, 2) } else { :join(2, 1) }
    loop {
      before = read_map()
      after = edit_as_modeled(before, change)
      expect_nothing_lost(before, change, after)
      if after != before { break }
      expect admin().delete(obstacles.pop() else panic("nothing is left in the way")).status()
        == 204
    }
  })
}

// A new point on a coarse grid around the wall from (0,0) to (0,8). Half are in line with the wall.
fn new_point_by_wall(edit rng: random.Rng) -> Int {
  new_point_at(pick(edit rng, [-4, -2, 0, 0, 0, 0, 2, 4]), 2 * rng.below(9) - 4)
}

test "whatever another survey leaves by a shared wall, a join goes by its place" (seed: u32) {
  set_time_limit(120s)
  with_server(() => {
    var rng = random.new(seed)
    bends = [2, 4, 6].filter(_ => rng.below(2) == 0).map(y => (pick(edit rng, [-2, 0, 0, 2]), y))
    wall = points_at([(0, 0)] + bends + [(0, 8)])
    (tips, toilet) = (points_at([(-20, 4), (20, 4)]), add_facility("toilet"))

    // Each is deleted if it stops the join. Otherwise it stays, and the two are traced again.
    var pair = tips.map(tip => add_building(wall + [tip]))
    for _ in 0..8 {
      line = List.filled_by(1 + rng.below(3), _ => new_point_by_wall(edit rng))
      obstacle = if line is [gate] {
        "/entrances/{add_entrance(toilet, gate)}"
      } else {
        "/footpaths/{add_footpath(line)}"
      }

      if rng.below(2) == 0 { pair.reverse() }
      (before, change) = (read_map(), Edit.join(pair[0], pair[1]))
      after = edit_as_modeled(before, change)
      expect_nothing_lost(before, change, after)
      if after == before {
        expect admin().delete(obstacle).status() == 204
      } else {
        expect admin().delete("/buildings/{pair[0]}").status() == 204
        pair = tips.map(tip => add_building(wall + [tip]))
      }
    }
  })
}
