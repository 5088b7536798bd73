// Who is calling, and the tables that they reach.
import error
import json { Json }
import keys
import sql { Row }
import server/auth
import server/db { Tx }
import server/http
import server/row_ids
import server/tables
import server/verbs

// ## Callers

// In order of rank, since the library knows a role by its number.
pub type Role = volunteer | reviewer | admin
pub Role is Json
pub Role is Row

// The token that a request came with. The first admin's is a setting. Every other is stored, as its
// hash.
pub type Token = from_setting | issued(account_id: Int, hash: [u8; 32])

fn Token.owner_id(self) -> Text {
  match self {
    :from_setting => "ADMIN_TOKEN"
    :issued(account_id, _) => "{account_id}"
  }
}

data TokenOwner is Row { id: Int, role: Role }

pub fn sign_in(request: http.SignInRequest, admin_token: keys.Key) -> auth.SignIn<Token> {
  proof = auth.verify_key("ADMIN_TOKEN", request.bearer(), admin_token) catch e {
    return auth.key_unavailable(e)
  }

  if proof is not none {
    return auth.by_proof_lookup_with_id(
      proof,
      _ => :found(Token.from_setting, Int(Role.admin)),
      token => token.owner_id(),
    )
  }

  auth.by_hash_with_id(
    request.bearer(),
    hash => {
      owner = Accounts.whole().find_by_token<TokenOwner>("token_hash", hash) else return :unknown
      :found(Token.issued(owner.id, hash), Int(owner.role))
    },
    token => token.owner_id(),
  )
}

// A token can end between `sign_in` and the handler, as while a body arrives, so each caller below
// looks it up again in the handler's transaction. That takes no lock, or someone could hold off
// their own removal by keeping requests running.
fn confirm_token(edit tx: Tx, by: http.SignedIn<Token>) {
  :issued(_, hash) = by.id else return
  own = Accounts.readable(by.owner())
  if tx.one<Int>("select id from {own} where token_hash = {hash}") is none {
    fail error.new(401, "sign in to do this")
  }
}

// A handler's first parameter is the lowest role that may call it.
pub check Volunteer {}
pub check Reviewer {}
pub check Admin { staff: http.Staff<Token> }

pub Volunteer is verbs.Caller<Token> {
  checks = ["token"]
  fn admit(take by: http.SignedIn<Token>, _: (), edit tx: Tx) -> Volunteer {
    confirm_token(edit tx, by)
    Volunteer {}
  }
}

pub Reviewer is verbs.Caller<Token> {
  checks = ["token"]
  role = Int(Role.reviewer)
  fn admit(take by: http.SignedIn<Token>, _: (), edit tx: Tx) -> Reviewer {
    confirm_token(edit tx, by)
    Reviewer {}
  }
}

pub Admin is verbs.Caller<Token> {
  checks = ["token"]
  fn admit(take by: http.Staff<Token>, _: (), edit tx: Tx) -> Admin {
    confirm_token(edit tx, http.caller_of_staff(by))
    Admin { staff: by }
  }
}

// ## Accounts

pub type Accounts {}

Accounts is tables.OfMember {
  name = "account"
  member_column = "id"
}

pub fn accounts(admin: Admin) -> sql.Writable<Accounts, sql.Everyone> {
  Accounts.whole().for_staff(admin.staff)
}

// ## The map
// There's one map, which everyone shares.

pub type Points {}
Points is tables.Shared { name = "point" }

// A write to a point can bend an outline, so main's claims name every function that makes one.
pub fn points() -> sql.Rows<Points> { Points.rows().read_only() }
pub fn writable_points() -> sql.Writable<Points, sql.Everyone> { Points.rows() }

pub type Buildings {}
Buildings is tables.Shared { name = "building" }

// This allows an `Id<Buildings>`, which keeps a retry from being shown a row that's been deleted.
pub Buildings is row_ids.Table {
  Key = Int
  fn column() -> row_ids.Column { Buildings.whole().ids_in("id") }
}

pub fn buildings() -> sql.Writable<Buildings, sql.Everyone> { Buildings.rows() }

pub type Corners {}
Corners is tables.Shared { name = "corner" }

pub fn corners() -> sql.Writable<Corners, sql.Everyone> { Corners.rows() }

pub type Footpaths {}
Footpaths is tables.Shared { name = "footpath" }

pub Footpaths is row_ids.Table {
  Key = Int
  fn column() -> row_ids.Column { Footpaths.whole().ids_in("id") }
}

pub fn footpaths() -> sql.Writable<Footpaths, sql.Everyone> { Footpaths.rows() }

pub type Waypoints {}
Waypoints is tables.Shared { name = "waypoint" }

pub fn waypoints() -> sql.Writable<Waypoints, sql.Everyone> { Waypoints.rows() }

pub type Facilities {}
Facilities is tables.Shared { name = "facility" }

pub Facilities is row_ids.Table {
  Key = Int
  fn column() -> row_ids.Column { Facilities.whole().ids_in("id") }
}

pub fn facilities() -> sql.Writable<Facilities, sql.Everyone> { Facilities.rows() }

pub type Entrances {}

Entrances is tables.Shared {
  name = "entrance"
  fixed = ["facility_id"]
}

pub fn entrances() -> sql.Writable<Entrances, sql.Everyone> { Entrances.rows() }
