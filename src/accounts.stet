// Coordinators add accounts, and hand out their tokens.
import error
import json { Json }
import sql { Row }
import server/auth
import server/db { Page, Tx }
import server/http { Created }
import server/row
import server/verbs { Verbs }
import ./access { AccountId, Coordinator, OfficeId, Recruiter, Role }
import ./inputs { Label, Paging }
import ./offices

pub fn add_routes(edit router: http.Router<access.Credential>) {
  router.query("GET /accounts", list_accounts)
  router.change("POST /accounts", add_account)

  // A token is never stored, so a retry can't be sent the same one. It gets a new one.
  router.change("POST /accounts/:id/token", replace_token, key: :ignored)
  router.change("DELETE /accounts/:id/token", revoke_token)
}

pub data Account is Json, Row { id: AccountId, name: Text, role: Role, office_id: OfficeId? }

fn list_accounts(recruiter: Recruiter, edit tx: Tx, paging: Paging) -> Page<Account> {
  tx.page<Account>(recruiter.accounts(), "id", paging.page())
}

data NewAccount is Json { name: Label, role: Role, office_id: OfficeId? }

fn add_account(coordinator: Coordinator, edit tx: Tx, new: NewAccount) -> Created<Account> {
  error.check(
    (new.role is :recruiter) == (new.office_id is not none),
    "a recruiter needs an office_id, and nobody else has one",
  )
  if new.office_id is some(id) { offices.check_exists(edit tx, coordinator.recruiter, id) }
  Created(row.required(tx.execute_one<Account>("""
    insert into {coordinator.accounts()} (name, role, office_id)
    values ({new.name}, {new.role}, {new.office_id}) returning *
    """)))
}

fn replace_token(coordinator: Coordinator, edit tx: Tx, id: Int) -> http.Response {
  token = auth.new_token()
  coordinator.set_token(edit tx, id, token.hash)
  http.json_with_token(201, "token", token)
}

fn revoke_token(coordinator: Coordinator, edit tx: Tx, id: Int) {
  coordinator.set_token(edit tx, id, none)
}
