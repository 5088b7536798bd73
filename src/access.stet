// Who is calling, and the tables that they reach.
import json { Json }
import keys
import sql { Row }
import server/auth
import server/http
import server/row_ids
import server/tables
import server/verbs

// ## Callers

// In order of rank, since the library knows a role by its number.
pub type Role = volunteer | reviewer | admin
pub Role is Json
pub Role is Row

const reviewer_rank = 1
expect Int(Role.reviewer) == reviewer_rank

// A handler's first parameter is the lowest role that may call it.
pub type Volunteer = http.SignedIn<Text>
pub type Reviewer = verbs.HasRole<Text, reviewer_rank>
pub type Admin = http.Staff<Text>

data TokenOwner is Row { id: Int, role: Role }

// The first admin's token is a setting. Every other is stored, as its hash.
pub fn sign_in(request: http.SignInRequest, admin_token: keys.Key) -> auth.SignIn<Text> {
  proof = auth.verify_key("ADMIN_TOKEN", request.bearer(), admin_token) catch e {
    return auth.key_unavailable(e)
  }

  if proof is not none { return auth.by_proof(proof, Int(Role.admin)) }

  auth.by_hash(request.bearer(), hash => {
    owner = Accounts.whole().find_by_token<TokenOwner>("token_hash", hash) else return :unknown
    :found("{owner.id}", Int(owner.role))
  })
}

// ## Accounts

pub type Accounts {}

Accounts is tables.OfMember {
  name = "account"
  member_column = "id"
}

pub fn accounts(admin: Admin) -> sql.Writable<Accounts, sql.Everyone> {
  Accounts.whole().for_staff(admin)
}

// ## The map
// There's one map, which everyone shares.

pub type Points {}

// A point never moves, so an outline can't come to cross itself without being saved again.
Points is tables.Shared {
  name = "point"
  fixed = ["x", "y"]
}

pub fn points() -> sql.Writable<Points, sql.Everyone> { Points.rows() }

pub type Buildings {}
Buildings is tables.Shared { name = "building" }

// This allows an `Id<Buildings>`, which keeps a retry from being shown a row that's been deleted.
pub Buildings is row_ids.Table {
  Key = Int
  fn column() -> row_ids.Column { Buildings.whole().ids_in("id") }
}

pub fn buildings() -> sql.Writable<Buildings, sql.Everyone> { Buildings.rows() }

pub type Corners {}
Corners is tables.Shared { name = "corner" }

pub fn corners() -> sql.Writable<Corners, sql.Everyone> { Corners.rows() }

pub type Footpaths {}
Footpaths is tables.Shared { name = "footpath" }

pub Footpaths is row_ids.Table {
  Key = Int
  fn column() -> row_ids.Column { Footpaths.whole().ids_in("id") }
}

pub fn footpaths() -> sql.Writable<Footpaths, sql.Everyone> { Footpaths.rows() }

pub type Waypoints {}
Waypoints is tables.Shared { name = "waypoint" }

pub fn waypoints() -> sql.Writable<Waypoints, sql.Everyone> { Waypoints.rows() }

pub type Facilities {}
Facilities is tables.Shared { name = "facility" }

pub Facilities is row_ids.Table {
  Key = Int
  fn column() -> row_ids.Column { Facilities.whole().ids_in("id") }
}

pub fn facilities() -> sql.Writable<Facilities, sql.Everyone> { Facilities.rows() }

pub type Entrances {}

Entrances is tables.Shared {
  name = "entrance"
  fixed = ["facility_id"]
}

pub fn entrances() -> sql.Writable<Entrances, sql.Everyone> { Entrances.rows() }
