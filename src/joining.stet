// A reviewer joins two buildings that share a wall, unless that would build over a footpath or an
// entrance. No point moves or goes, so only the removed building's entrances have to be handed
// over.
import error
import json { Json }
import server/db { Tx }
import server/http
import server/verbs { Verbs }
import ./access { Reviewer, Token }
import ./buildings { Building }
import ./facilities
import ./footpaths
import ./join
import ./outline
import ./seam { Seam }

pub fn add_routes(edit router: http.Router<Token>) { router.change("POST /joins", join_buildings) }

// The joined building has the id and the name of `keep`.
data NewJoin is Json { keep: Int, remove: Int }

fn join_buildings(_: Reviewer, edit tx: Tx, new: NewJoin) -> Building {
  // It joins the buildings that it read, once.
  claim before buildings.save_join(_, first, second, _) {
    buildings.was_read(new.keep, first) and buildings.was_read(new.remove, second)
  }

  // Each corner and wall that goes was checked, and nothing was found there.
  claim before buildings.save_join(_, first, second, joined) {
    any check_clear(_, seam) returned _ {
      seam.is_left_by(first.corners, second.corners, joined.corners)
    }
  }

  claim buildings.save_join.calls.size <= 1
  claim if succeeds { buildings.save_join returned _ }

  if new.keep == new.remove {
    fail error.new(422, "A building can't be joined to itself.", code: "same_building")
  }

  kept = buildings.look_up(edit tx, new.keep)
  removed = buildings.look_up(edit tx, new.remove)
  shape = join.join(kept.outline(), removed.outline()) catch refusal {
    fail error.conflict(why_not_joined(refusal), code: "{refusal}")
  }

  check_clear(edit tx, Seam.of(kept.corners, removed.corners, shape.corners))
  facilities.hand_over_entrances(edit tx, from: removed, to: kept, at: removed.corners)
  buildings.save_join(edit tx, kept, removed, shape)
}

fn why_not_joined(refusal: join.Refusal) -> error.Sentence {
  match refusal {
    :no_shared_wall => "The buildings have no wall between them. Weld any doubled corners, or attach a corner to a wall."
    :not_one_outline => "The buildings overlap, or also touch away from their shared wall."
    :too_many_corners => "The joined building would have more than {outline.max_corners} corners."
  }
}

// ## What's in the way

// Fails if an entrance or a footpath touches the seam, whichever points they list. A water point
// isn't looked for, since a tap may be indoors. Each feature is read by itself, so that however
// many there are, they don't fill the memory or hold up other requests.
fn check_clear(edit tx: Tx, seam: Seam) {
  claim if succeeds {
    any facilities.entrances_within(_, bounds) returned ids {
      seam.is_within(bounds) and every id in ids { was_entrance_clear(seam, id) }
    }
  }

  claim if succeeds {
    any footpaths.ids_that_may_enter(_, bounds) returned ids {
      seam.is_within(bounds) and every id in ids { was_footpath_clear(seam, id) }
    }
  }

  bounds = seam.bounds()
  entrance_ids = facilities.entrances_within(edit tx, bounds)
  for done, id in entrance_ids {
    invariant every earlier in entrance_ids[..done] { was_entrance_clear(seam, earlier) }

    point = facilities.point_of_entrance(edit tx, id)
    if seam.is_touched(point, point) {
      fail error.conflict(
        "Entrance {id} is in the wall that would be removed.",
        code: "entrance_in_shared_wall",
      )
    }
  }

  footpath_ids = footpaths.ids_that_may_enter(edit tx, bounds)
  for done, id in footpath_ids {
    invariant every earlier in footpath_ids[..done] { was_footpath_clear(seam, earlier) }

    if seam.is_touched_along(footpaths.points_of(edit tx, id)) {
      fail error.conflict(
        "Footpath {id} is in the wall that would be removed.",
        code: "footpath_in_shared_wall",
      )
    }
  }
}

spec fn was_entrance_clear(seam: Seam, id: Int) -> Bool {
  any facilities.point_of_entrance(_, asked) returned point {
    asked == id and seam.is_clear_of(point, point)
  }
}

spec fn was_footpath_clear(seam: Seam, id: Int) -> Bool {
  any footpaths.points_of(_, asked) returned line {
    asked == id and every i in 1..line.size { seam.is_clear_of(line[i - 1], line[i]) }
  }
}
