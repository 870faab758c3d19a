// The field offices that advertise vacancies.
import error
import json { Json }
import sql { Row }
import server/db { Tx }
import server/http { Created, Staff }
import server/verbs { Verbs }
import ./access { OfficeId }
import ./label { Label }

pub fn add_routes(edit router: http.Router<Text>) { router.change("POST /offices", add_office) }

data Office is Json, Row { id: OfficeId, name: Text }
data NewOffice is Json { name: Label }

fn add_office(staff: Staff<Text>, edit tx: Tx, new: NewOffice) -> Created<Office> {
  added = tx.execute_one<Office>("""
    insert into {access.offices(staff)} (name) values ({new.name})
    on conflict (name) do nothing returning *
    """)
  Created(added else fail error.conflict("an office already has that name", code: "name_taken"))
}
