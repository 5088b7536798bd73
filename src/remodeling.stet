// A reviewer divides a building, or joins two. No point moves or goes, so neighbors, footpaths and
// water points stay connected, and only entrances have to be given to the right building.
import error
import json { Json }
import server/db { Tx }
import server/http
import server/verbs { Verbs }
import ./access { Reviewer }
import ./buildings { Building }
import ./divide
import ./facilities
import ./names { Name }
import ./points

pub fn add_routes(edit router: http.Router<Text>) {
  router.change("POST /divisions", divide_building)
}

// ## Dividing

// `name` is for the added building, which otherwise has the same one.
data NewDivision is Json { building: Int, from: Int, to: Int, name: Name? }
data Divided is Json { kept: Building, added: Building }

fn divide_building(_: Reviewer, edit tx: Tx, new: NewDivision) -> Divided {
  whole = buildings.look_up(edit tx, new.building)
  ends = points.look_up(edit tx, [new.from, new.to])
  (first, second) = divide.divide(whole.outline(), ends[0], ends[1]) catch refusal {
    fail error.new(422, why_not_divided(refusal), code: "{refusal}")
  }

  kept = buildings.reshape(edit tx, whole, first)
  added = buildings.add(edit tx, new.name else whole.name, second)

  // An entrance at an end of the cut is on both parts, and stays where it was.
  moving = second.corners.filter(corner => not first.corners.has(corner))
  facilities.hand_over_entrances(edit tx, from: whole, to: added, at: moving)
  Divided { kept, added }
}

fn why_not_divided(refusal: divide.Refusal) -> error.Sentence {
  match refusal {
    :not_a_corner => "Both ends of the cut have to be corners of the building."
    :cut_too_short => "The ends of the cut are one corner, or already have a wall between them."
    :cut_not_inside => "The cut has to stay inside the building, and touch it only at its ends."
  }
}
