// Checks of the rules that must always hold. They don't ask the model what an edit should do, so
// they'd notice a mistake that it shared with the server.
import ../outline { Outline }
import ./client { unreached }
import ./model { Edit, SeenMap }

// Every outline is sound, every door is on its outline, and the report is right.
pub fn expect_sound(map: SeenMap) {
  for building in map.buildings { expect Outline.counterclockwise(building.corners) succeeds }

  walkable = map.footpaths.filter(
    footpath => model.steps(footpath.points).any(((a, b)) => (a.x, a.y) != (b.x, b.y))
  )
  var cut_off = List<Int>()
  for facility in map.facilities {
    for entrance in facility.entrances {
      id = entrance.building else continue
      expect map.point_uses().has(("building {id}", entrance.point))
    }

    is_reached = walkable.any(footpath => footpath.points.any(point => {
      facility.point == point.id or facility.entrances.any(entrance => entrance.point == point.id)
    }))

    if not is_reached { cut_off.push(facility.id) }
  }

  expect unreached() == cut_off
}

// Whether it's made or refused, an edit disconnects nothing, and keeps any area that it has to.
pub fn expect_nothing_lost(before: SeenMap, change: Edit, after: SeenMap) {
  if change is :join(keep, remove) {
    expect after.along_outlines([keep, remove]) == before.along_outlines([keep, remove])
  }

  match change {
    :move(id, _, _) => {
      expect after.point_uses() == before.point_uses() and after.facilities == before.facilities
      expect after.points.filter(point => point.id != id)
        == before.points.filter(point => point.id != id)
    }
    :weld(keep, remove) => if after != before {
      expect Set.of(after.point_uses()) == Set.of(uses_after_weld(before, keep, remove))
    }
    :attach(point, from, to) => if after != before { expect_no_gap(before, point, from, to, after) }
    :join(_, _) | :divide(_, _, _) => {
      expect after.total_area() == before.total_area()
      expect after.uses_outside_buildings() == before.uses_outside_buildings()
    }
    :delete_point(_) => { expect after.point_uses() == before.point_uses() }
  }
}

// Each feature, and a point that it has to use once the two are welded.
pub fn uses_after_weld(before: SeenMap, keep: Int, remove: Int) -> List<(Text, Int)> {
  before.point_uses().map(((feature, id)) => (feature, if id == remove { keep } else { id }))
}

fn expect_no_gap(before: SeenMap, point: Int, from: Int, to: Int, after: SeenMap) {
  var bent = List<(Text, Int, Int)>()
  for (shape, a, b) in before.strokes() {
    if (a, b) == (from, to) or (a, b) == (to, from) {
      bent.push((shape, a, point))
      bent.push((shape, point, b))
    } else {
      bent.push((shape, a, b))
    }
  }

  expect after.strokes() == bent
  expect after.points == before.points and after.facilities == before.facilities

  // If the edge has as many buildings on each side, what those on one gain the others lose.
  walls =
    before.strokes().filter(stroke => stroke.0.starts_with("building")).map(((_, a, b)) => (a, b))
  if walls.count(wall => wall == (from, to)) == walls.count(wall => wall == (to, from)) {
    expect after.total_area() == before.total_area()
  }
}

// Each shape's walls or steps, in order, by the ids of their ends.
fn SeenMap.strokes(self) -> List<(Text, Int, Int)> {
  of_buildings = @buildings.flat_map(
    building => model.walls(building.corners)
      .map(((a, b)) => ("building {building.id}", a.id, b.id))
  )
  of_buildings + @footpaths.flat_map(
    footpath => model.steps(footpath.points).map(((a, b)) => ("footpath {footpath.id}", a.id, b.id))
  )
}

fn SeenMap.uses_outside_buildings(self) -> List<(Text, Int)> {
  @point_uses().filter(((feature, _)) => not feature.starts_with("building"))
}

// The entrances, and the points and steps of footpaths, that are on these buildings' outlines. A
// point counts by its place, even if no outline lists it.
fn SeenMap.along_outlines(self, building_ids: [Int]) -> Set<Text> {
  var found = Set<Text>()
  for building in @buildings.filter(building => building_ids.has(building.id)) {
    ring = building.corners.map(corner => corner.id)
    for (feature, id) in @uses_outside_buildings() {
      is_on_wall = model.walls(building.corners).any(((a, b)) => model.lies_on(@point(id), a, b))
      if is_on_wall and not feature.starts_with("water point") { found.add("{feature} at {id}") }
    }

    for footpath in @footpaths {
      for step in 1..footpath.points.size {
        from = ring.find(footpath.points[step - 1].id) else continue
        to = ring.find(footpath.points[step].id) else continue
        if (from - to).abs() == 1 or (from - to).abs() == ring.size - 1 {
          found.add("step {step} of footpath {footpath.id}")
        }
      }
    }
  }

  found
}
