// The catalog of steps that every office builds its vacancies from.
import error
import server/db { Page, Tx }
import server/http { Created }
import server/verbs { Verbs }
import ./access { Coordinator, Recruiter }
import ./inputs { Paging }
import ./rules/steps { Step }

pub fn add_routes(edit router: http.Router<access.Credential>) {
  router.query("GET /steps", list_steps)
  router.change("POST /steps", add_step)
}

fn list_steps(recruiter: Recruiter, edit tx: Tx, paging: Paging) -> Page<Step> {
  tx.page<Step>(recruiter.catalog(), "name", paging.page())
}

fn add_step(coordinator: Coordinator, edit tx: Tx, new: Step) -> Created<Step> {
  added = tx.execute_one<Step>("""
    insert into {coordinator.catalog()} (name, is_required_check)
    values ({new.name}, {new.is_required_check}) on conflict (name) do nothing returning *
    """)
  Created(added else fail error.conflict("a step already has that name", code: "name_taken"))
}

pub fn find_step(edit tx: Tx, recruiter: Recruiter, name: Str) -> Step {
  found = tx.one<Step>("select * from {recruiter.catalog()} where name = {name}")
  error.check_field("steps", found, "has a step that isn't in the catalog")
}
