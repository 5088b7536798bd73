// A reviewer finds doubled points and welds them. A weld is one transaction, so if any shape
// refuses it, none changes.
import error
import json { Json }
import server/db { Page, Tx }
import server/http
import server/owned
import server/verbs { Verbs }
import ./access { Reviewer, Token, Volunteer }
import ./buildings
import ./facilities
import ./footpaths
import ./grid { Point }
import ./points
import ./reach
import ./weld { Weld }

pub fn add_routes(edit router: http.Router<Token>) {
  router.query("GET /points/:id/nearby", list_nearby)
  router.change("POST /welds", weld_points)
}

// The points that are near enough to be welded to this one.
fn list_nearby(_: Volunteer, edit tx: Tx, id: Int, paging: owned.Wanted<1000>) -> Page<Point> {
  Point { x, y, .. } = error.found(tx.find<Point>(access.points(), id))
  steps = reach.distance()

  // The square around the point is only there so that an index can be used.
  rows = access.points().where("""
    id <> {id} and x between {x - steps} and {x + steps} and y between {y - steps} and {y + steps}
    and (x - {x}) * (x - {x}) + (y - {y}) * (y - {y}) <= {steps * steps}
    """)
  tx.page<Point>(rows, "id", paging.page())
}

data NewWeld is Json { keep: Int, remove: Int }

// The kept point, and the ids of the features that were repaired.
data Welded is Json {
  point: Point,
  buildings: List<Int>,
  footpaths: List<Int>,
  water_points: List<Int>,
  entrances: List<Int>,
}

fn weld_points(_: Reviewer, edit tx: Tx, new: NewWeld) -> Welded {
  // Every shape that's found with the removed point is repaired, and is in the answer.
  claim if succeeds {
    any buildings.ids_at_point(_, _) returned ids { ids == result.buildings }
      and every id in result.buildings {
        any buildings.apply_weld(_, repaired, _) returned _ { repaired == id }
      }
  }

  claim if succeeds {
    any footpaths.ids_at_point(_, _) returned ids { ids == result.footpaths }
      and every id in result.footpaths {
        any footpaths.apply_weld(_, repaired, _) returned _ { repaired == id }
      }
  }

  pair = points.look_up(edit tx, [new.keep, new.remove])
  steps = reach.distance()
  planned = Weld.of(pair[0], pair[1], steps) catch refusal {
    fail error.new(
      422,
      match refusal {
        :same_point => "A point can't be welded to itself."
        :too_far_apart => "The points are more than {steps} steps apart."
      },
      code: "{refusal}",
    )
  }

  building_ids = buildings.ids_at_point(edit tx, planned.remove)
  for id in building_ids { buildings.apply_weld(edit tx, id, planned) }
  footpath_ids = footpaths.ids_at_point(edit tx, planned.remove)
  for id in footpath_ids { footpaths.apply_weld(edit tx, id, planned) }
  welded = Welded {
    point: planned.keep,
    buildings: building_ids,
    footpaths: footpath_ids,
    water_points: facilities.weld_water_points(edit tx, planned),
    entrances: facilities.weld_entrances(edit tx, planned),
  }

  // If a feature had been missed, its foreign key would refuse this.
  points.remove_welded(edit tx, planned.remove)
  welded
}
