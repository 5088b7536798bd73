// A reviewer finds the edges that a point is beside, and attaches it to one. An attachment is one
// transaction, so if any shape refuses it, none changes.
import error
import json { Json }
import sql { Row }
import server/db { Page, Tx }
import server/http
import server/owned
import server/verbs { Verbs }
import ./access { Reviewer, Token, Volunteer }
import ./attach { Attachment }
import ./buildings
import ./footpaths
import ./grid { Coordinate, Point }
import ./points
import ./reach

pub fn add_routes(edit router: http.Router<Token>) {
  router.query("GET /points/:id/nearby-edges", list_nearby_edges)
  router.change("POST /attachments", attach_point)
}

// ## Finding the edge

// `from` has the lower id. The lists have the ids of the shapes that have the edge.
data Edge is Json { from: Point, to: Point, buildings: List<Int>, footpaths: List<Int> }

data EdgeRow is Row {
  from_id: Int,
  from_x: Coordinate,
  from_y: Coordinate,
  to_id: Int,
  to_x: Coordinate,
  to_y: Coordinate,
  buildings: List<Int>,
  footpaths: List<Int>,
}

fn EdgeRow.edge(self) -> Edge {
  Edge {
    from: Point { id: @from_id, x: @from_x, y: @from_y },
    to: Point { id: @to_id, x: @to_x, y: @to_y },
    buildings: @buildings,
    footpaths: @footpaths,
  }
}

// The edges that this point is beside.
fn list_nearby_edges(_: Volunteer, edit tx: Tx, id: Int, paging: owned.Wanted<1000>) -> Page<Edge> {
  Point { x, y, .. } = error.found(tx.find<Point>(access.points(), id))
  steps = reach.distance()

  // An edge's ends may be any distance away, so this looks at every edge. Its test is the one in
  // `attach.is_beside`, whose last two products don't fit in a bigint.
  rows: sql.Rows<EdgeRow> = """
    select a.id as from_id, a.x as from_x, a.y as from_y, b.id as to_id, b.x as to_x, b.y as to_y,
      array_remove(array_agg(distinct building_id order by building_id), null) as buildings,
      array_remove(array_agg(distinct footpath_id order by footpath_id), null) as footpaths
    from (
        select from_id, to_id, shape_id as building_id, null::bigint as footpath_id
        from {buildings.all_walls()} wall
        union all
        select from_id, to_id, null, shape_id from {footpaths.all_steps()} step
      ) edge
      join {access.points()} a on a.id = least(edge.from_id, edge.to_id)
      join {access.points()} b on b.id = greatest(edge.from_id, edge.to_id)
      cross join lateral (
        select (b.x - a.x) * (b.x - a.x) + (b.y - a.y) * (b.y - a.y) as length_squared,
          (b.x - a.x) * ({x} - a.x) + (b.y - a.y) * ({y} - a.y) as along,
          (b.x - a.x) * ({y} - a.y) - (b.y - a.y) * ({x} - a.x) as across
      ) measured
    where 0 < along and along < length_squared
      and across::numeric * across <= length_squared::numeric * {steps * steps}
    group by a.id, a.x, a.y, b.id, b.x, b.y
    """
  page = tx.page<EdgeRow>(rows, "from_id, to_id", paging.page())
  Page { items: page.items.map(found => found.edge()), next: page.next }
}

// ## Attaching

data NewAttachment is Json { point: Int, from: Int, to: Int }

// The point, and the ids of the shapes that gained it.
data Attached is Json { point: Point, buildings: List<Int>, footpaths: List<Int> }

fn attach_point(_: Reviewer, edit tx: Tx, new: NewAttachment) -> Attached {
  // Every shape that's found with the edge is bent, and is in the answer.
  claim if succeeds {
    any buildings.ids_along_edge(_, _, _) returned ids { ids == result.buildings }
      and every id in result.buildings {
        any buildings.apply_attachment(_, bent, _) returned _ { bent == id }
      }
  }

  claim if succeeds {
    any footpaths.ids_along_edge(_, _, _) returned ids { ids == result.footpaths }
      and every id in result.footpaths {
        any footpaths.apply_attachment(_, bent, _) returned _ { bent == id }
      }
  }

  named = points.look_up(edit tx, [new.point, new.from, new.to])
  (point, from, to) = (named[0], named[1], named[2])
  building_ids = buildings.ids_along_edge(edit tx, from, to)
  footpath_ids = footpaths.ids_along_edge(edit tx, from, to)
  is_on_map = building_ids.size + footpath_ids.size > 0
  steps = reach.distance()
  planned = Attachment.of(point, from, to, is_on_map, steps) catch refusal {
    fail error.new(
      422,
      match refusal {
        :same_point => "An attachment needs three different points."
        :no_such_edge => "No wall or footpath runs straight between points {from.id} and {to.id}."
        :not_beside_edge =>
          "The point has to be between the edge's ends, and within {steps} steps of it."
      },
      code: "{refusal}",
    )
  }

  for id in building_ids { buildings.apply_attachment(edit tx, id, planned) }
  for id in footpath_ids { footpaths.apply_attachment(edit tx, id, planned) }
  Attached { point, buildings: building_ids, footpaths: footpath_ids }
}
