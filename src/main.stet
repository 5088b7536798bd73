// A community map of buildings, footpaths and facilities, which share their points. Any number of
// copies can share the database. NOTES.md lists the rules that must always hold.
import cores
import keys
import settings
import system
import server/config
import server/db { Db }
import server/http
import ./access { Role, Token }
import ./accounts
import ./attach
import ./attaching
import ./buildings
import ./database
import ./dividing
import ./facilities
import ./footpaths
import ./joining
import ./moving
import ./outline
import ./points
import ./reach { Reach }
import ./weld
import ./welding

// ## Rules for every route, including those that are added later

// Corners are only added by the function that's proved to send a sound outline, and only removed to
// make way for another, or along with their building.
claim never uses access.corners except [
  buildings.all_corners,
  buildings.insert_corners,
  buildings.delete_corners,
]

claim never uses buildings.delete_corners except [buildings.reshape]

// The saved area only changes when a building is traced, deleted, welded or attached to, or has a
// corner moved. Any other write goes through `save_join` or `save_division`, whose callers have to
// prove that they keep the area.
claim never uses access.buildings except [buildings.all_buildings, buildings.add, buildings.remove]
claim never uses buildings.remove except [buildings.delete_building, buildings.save_join]
claim never uses buildings.add except [buildings.trace_building, buildings.save_division]

claim never uses buildings.insert_corners except [
  buildings.trace_building,
  buildings.apply_weld,
  buildings.apply_attachment,
  buildings.save_join,
  buildings.save_division,
]

// Of the functions that write a point, only `save_place` updates one.
claim never uses access.writable_points except [
  points.add_point,
  points.delete_point,
  points.remove_welded,
  points.save_place,
  points.wait_to_move,  // It only takes a lock.
]

// Only a tracing may be reversed to make it counterclockwise. A repair that did that would put the
// building on the other side of its walls.
claim never uses outline.Outline.of except [buildings.trace_building]

// Only the five handlers that take a Reviewer make repairs.
claim never uses points.save_place except [moving.move_point]
claim never uses buildings.save_join except [joining.join_buildings]
claim never uses buildings.save_division except [dividing.divide_building]
claim never uses weld.Weld.of except [welding.weld_points]
claim never uses attach.Attachment.of except [attaching.attach_point]

// A repair may check any number of large shapes. By default only a few requests at once may need
// much CPU time in all, and the rest get 500. With a time limit of its own, a route is only limited
// in what it computes between two statements, and gets 503 if its time runs out. The longest such
// stretch takes about 100 ms in a development build, so `cpu` leaves room for a slower machine.
const repair_limits = http.Options { time_limit: 30s, cpu: 1s }

fn add_routes(edit router: http.Router<Token>) {
  points.add_routes(edit router)
  accounts.add_routes(edit router)
  buildings.add_routes(edit router)
  footpaths.add_routes(edit router)
  facilities.add_routes(edit router)
  router.with(repair_limits, repairs => {
    moving.add_routes(edit repairs)
    welding.add_routes(edit repairs)
    attaching.add_routes(edit repairs)
    dividing.add_routes(edit repairs)
    joining.add_routes(edit repairs)
  })

  router.health("/healthz", () => true)
}

// HOSTS lists the names that the server answers to, and DATABASE_URL names the database.
fn main() {
  system.private_file_modes()
  host = settings.host("HOST") else "127.0.0.1"
  port = settings.port("PORT") else 8080
  admin_token = Keys.get("ADMIN_TOKEN") else fail config.invalid("ADMIN_TOKEN", "it isn't set")
  if not keys.has_min_size(admin_token, 16) {
    fail config.invalid("ADMIN_TOKEN", "it's under 16 bytes, so it could be guessed")
  }

  weld_distance = Reach.from_settings()
  http_config = http.Config { max_body: 65_536, staff_role: Int(Role.admin) }

  // Check the settings first, since a migration can't be undone.
  http_config.validate(host)

  // Transactions behave as if they ran one at a time, across all copies of the server. So what a
  // handler has checked is still true when it commits.
  var opened = db.open_from_settings(db.all_serializable())
  opened.migrate<database.Migrations>()

  cores.each(config.core_count(port), _ => {
    with Db = opened, settings.Given = settings.give(weld_distance) {
      http.serve(
        host,
        port,
        http_config,
        request => access.sign_in(request, admin_token),
        http.json_errors,
        add_routes,
      )
    }
  })
}
