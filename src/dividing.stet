// A reviewer divides a building between two of its corners. No point moves or goes, so neighbors,
// footpaths and water points stay connected, and only entrances have to be given to the right part.
import error
import json { Json }
import server/db { Tx }
import server/http
import server/verbs { Verbs }
import ./access { Reviewer, Token }
import ./buildings { Building }
import ./divide
import ./facilities
import ./names { Name }
import ./points

pub fn add_routes(edit router: http.Router<Token>) {
  router.change("POST /divisions", divide_building)
}

// `name` is for the added building, which otherwise has the same one.
data NewDivision is Json { building: Int, from: Int, to: Int, name: Name? }
data Divided is Json { kept: Building, added: Building }

fn divide_building(_: Reviewer, edit tx: Tx, new: NewDivision) -> Divided {
  // It divides the building that it read, once.
  claim before buildings.save_division(_, saved, _, _, _) {
    buildings.was_read(new.building, saved)
  }

  claim buildings.save_division.calls.size <= 1
  claim if succeeds { buildings.save_division returned _ }

  whole = buildings.look_up(edit tx, new.building)
  ends = points.look_up(edit tx, [new.from, new.to])
  (first, second) = divide.divide(whole.outline(), ends[0], ends[1]) catch refusal {
    fail error.new(422, why_not_divided(refusal), code: "{refusal}")
  }

  (kept, added) = buildings.save_division(edit tx, whole, first, second, new.name else whole.name)

  // An entrance at an end of the cut is on both parts, and stays where it was.
  handed_over = second.corners.filter(corner => not first.corners.has(corner))
  facilities.hand_over_entrances(edit tx, from: whole, to: added, at: handed_over)
  Divided { kept, added }
}

fn why_not_divided(refusal: divide.Refusal) -> error.Sentence {
  match refusal {
    :not_a_corner => "Both ends of the cut have to be corners of the building."
    :cut_too_short => "The ends of the cut are one corner, or already have a wall between them."
    :cut_not_inside => "The cut has to stay inside the building, and touch it only at its ends."
  }
}
