// Who is calling, and which rows they may reach. A statement can only take a table from one of
// these functions, so a handler can't forget whose rows it's reading.

import keys
import sql
import server/auth
import server/http { Staff }
import server/row_ids { Id }
import server/tables

pub fn sign_in(request: http.SignInRequest, admin_token: keys.Key) -> auth.SignIn<Text> {
  proof = auth.verify_key("ADMIN_TOKEN", request.bearer(), admin_token) catch e {
    return auth.key_unavailable(e)
  }

  auth.by_proof_lookup(proof, _ => :found("1", 1))
}

// ## Offices

pub type Offices {}
pub type OfficeId = Id<Offices>
Offices is tables.Shared { name = "office" }

pub Offices is row_ids.Table {
  Key = Int
  fn column() -> row_ids.Column { Offices.whole().ids_in("id") }
}

pub fn offices(_: Staff<Text>) -> sql.Writable<Offices, sql.Everyone> { Offices.rows() }
