// The field offices that advertise vacancies.
import error
import json { Json }
import sql { Row }
import server/db { Page, Tx }
import server/http { Created }
import server/verbs { Verbs }
import ./access { Coordinator, OfficeId, Recruiter }
import ./inputs { Label, Paging }

pub fn add_routes(edit router: http.Router<access.Credential>) {
  router.query("GET /offices", list_offices)
  router.change("POST /offices", add_office)
}

data Office is Json, Row { id: OfficeId, name: Text }

fn list_offices(recruiter: Recruiter, edit tx: Tx, paging: Paging) -> Page<Office> {
  tx.page<Office>(recruiter.offices(), "id", paging.page())
}

pub fn check_exists(edit tx: Tx, recruiter: Recruiter, id: OfficeId) {
  _ = error.check_field("office_id", tx.find<Office>(recruiter.offices(), id), "isn't an office")
}

data NewOffice is Json { name: Label }

fn add_office(coordinator: Coordinator, edit tx: Tx, new: NewOffice) -> Created<Office> {
  added = tx.execute_one<Office>("""
    insert into {coordinator.offices()} (name) values ({new.name})
    on conflict (name) do nothing returning *
    """)
  Created(added else fail error.conflict("an office already has that name", code: "name_taken"))
}
