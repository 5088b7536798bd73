// A reviewer divides a building, or joins two. No point moves or goes, so neighbors, footpaths and
// water points stay connected, and only entrances have to be given to the right building. A join is
// refused if it would build over a footpath or an entrance.
import error
import json { Json }
import server/db { Tx }
import server/http
import server/verbs { Verbs }
import ./access { Reviewer, Token }
import ./buildings { Building }
import ./divide
import ./facilities
import ./footpaths
import ./join
import ./names { Name }
import ./outline
import ./points
import ./seam { Seam }

pub fn add_routes(edit router: http.Router<Token>) {
  router.change("POST /divisions", divide_building)
  router.change("POST /joins", join_buildings)
}

// ## Dividing

// `name` is for the added building, which otherwise has the same one.
data NewDivision is Json { building: Int, from: Int, to: Int, name: Name? }
data Divided is Json { kept: Building, added: Building }

fn divide_building(_: Reviewer, edit tx: Tx, new: NewDivision) -> Divided {
  // It divides the building that it read, once.
  claim before buildings.save_division(_, saved, _, _, _) {
    buildings.was_read(new.building, saved)
  }

  claim buildings.save_division.calls.size <= 1
  claim if succeeds { buildings.save_division returned _ }

  whole = buildings.look_up(edit tx, new.building)
  ends = points.look_up(edit tx, [new.from, new.to])
  (first, second) = divide.divide(whole.outline(), ends[0], ends[1]) catch refusal {
    fail error.new(422, why_not_divided(refusal), code: "{refusal}")
  }

  (kept, added) = buildings.save_division(edit tx, whole, first, second, new.name else whole.name)

  // An entrance at an end of the cut is on both parts, and stays where it was.
  handed_over = second.corners.filter(corner => not first.corners.has(corner))
  facilities.hand_over_entrances(edit tx, from: whole, to: added, at: handed_over)
  Divided { kept, added }
}

fn why_not_divided(refusal: divide.Refusal) -> error.Sentence {
  match refusal {
    :not_a_corner => "Both ends of the cut have to be corners of the building."
    :cut_too_short => "The ends of the cut are one corner, or already have a wall between them."
    :cut_not_inside => "The cut has to stay inside the building, and touch it only at its ends."
  }
}

// ## Joining

// The joined building has the id and the name of `keep`.
data NewJoin is Json { keep: Int, remove: Int }

fn join_buildings(_: Reviewer, edit tx: Tx, new: NewJoin) -> Building {
  // It joins the buildings that it read, once.
  claim before buildings.save_join(_, first, second, _) {
    buildings.was_read(new.keep, first) and buildings.was_read(new.remove, second)
  }

  // Each corner and wall that goes was checked, and nothing was found there.
  claim before buildings.save_join(_, first, second, joined) {
    any check_clear(_, seam) returned _ {
      seam.is_left_by(first.corners, second.corners, joined.corners)
    }
  }

  claim buildings.save_join.calls.size <= 1
  claim if succeeds { buildings.save_join returned _ }

  if new.keep == new.remove {
    fail error.new(422, "A building can't be joined to itself.", code: "same_building")
  }

  kept = buildings.look_up(edit tx, new.keep)
  removed = buildings.look_up(edit tx, new.remove)
  shape = join.join(kept.outline(), removed.outline()) catch refusal {
    fail error.conflict(why_not_joined(refusal), code: "{refusal}")
  }

  check_clear(edit tx, Seam.of(kept.corners, removed.corners, shape.corners))
  facilities.hand_over_entrances(edit tx, from: removed, to: kept, at: removed.corners)
  buildings.save_join(edit tx, kept, removed, shape)
}

// This goes by place, whichever points are listed. A water point isn't looked for, since a tap may
// be indoors. Each feature is read by itself, so that however many are near, they don't fill the
// memory or hold up other requests.
fn check_clear(edit tx: Tx, seam: Seam) {
  claim if succeeds {
    any facilities.entrances_within(_, bounds) returned ids {
      seam.is_within(bounds) and every id in ids { was_entrance_clear(seam, id) }
    }
  }

  claim if succeeds {
    any footpaths.ids_that_may_enter(_, bounds) returned ids {
      seam.is_within(bounds) and every id in ids { was_footpath_clear(seam, id) }
    }
  }

  bounds = seam.bounds()
  entrance_ids = facilities.entrances_within(edit tx, bounds)
  for done, id in entrance_ids {
    invariant every earlier in entrance_ids[..done] { was_entrance_clear(seam, earlier) }

    point = facilities.point_of_entrance(edit tx, id)
    if seam.is_touched(point, point) {
      fail error.conflict(
        "Entrance {id} is in the wall that would be removed.",
        code: "entrance_in_shared_wall",
      )
    }
  }

  footpath_ids = footpaths.ids_that_may_enter(edit tx, bounds)
  for done, id in footpath_ids {
    invariant every earlier in footpath_ids[..done] { was_footpath_clear(seam, earlier) }

    if seam.is_touched_along(footpaths.points_of(edit tx, id)) {
      fail error.conflict(
        "Footpath {id} is in the wall that would be removed.",
        code: "footpath_in_shared_wall",
      )
    }
  }
}

spec fn was_entrance_clear(seam: Seam, id: Int) -> Bool {
  any facilities.point_of_entrance(_, asked) returned point {
    asked == id and seam.is_clear_of(point, point)
  }
}

spec fn was_footpath_clear(seam: Seam, id: Int) -> Bool {
  any footpaths.points_of(_, asked) returned line {
    asked == id and every i in 1..line.size { seam.is_clear_of(line[i - 1], line[i]) }
  }
}

fn why_not_joined(refusal: join.Refusal) -> error.Sentence {
  match refusal {
    :no_shared_wall => "The buildings have no wall between them. Weld any doubled corners, or attach a corner to a wall."
    :not_one_outline => "The buildings overlap, or also touch away from their shared wall."
    :too_many_corners => "The joined building would have more than {outline.max_corners} corners."
  }
}
