// Who is calling, and the tables that they reach.
import keys
import sql
import server/auth
import server/http
import server/tables

// ## Callers

pub fn sign_in(request: http.SignInRequest, admin_token: keys.Key) -> auth.SignIn<Text> {
  proof = auth.verify_key("ADMIN_TOKEN", request.bearer(), admin_token) catch e {
    return auth.key_unavailable(e)
  }

  auth.by_proof(proof, 0)
}

// ## Tables
// There's one map, which everyone shares.

pub type Points {}

// A point never moves, so an outline can't come to cross itself without being saved again.
Points is tables.Shared {
  name = "point"
  fixed = ["x", "y"]
}

pub fn points() -> sql.Writable<Points, sql.Everyone> { Points.rows() }
