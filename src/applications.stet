// Recruiters enter and withdraw applications.
import error
import json { Json }
import server/db { Page, Tx }
import server/http
import server/row
import server/verbs { Verbs }
import ./access { ApplicationId, Coordinator, Recruiter, User, VacancyId }
import ./inputs { Label, Paging }
import ./rules/application { Application }
import ./rules/contact { Contact }

pub fn add_routes(edit router: http.Router<Text>) {
  router.query("GET /applications", list_applications)
  router.query("GET /applications/:id", show_application)
  router.change("POST /vacancies/:id/applications", apply)
  router.change("PUT /applications/:id/candidate", correct_candidate)
  router.change("POST /applications/:id/withdraw", withdraw)
}

data Filter is http.Query { vacancy_id: VacancyId? = none }

fn list_applications(user: User, edit tx: Tx, filter: Filter, paging: Paging) -> Page<Application> {
  var rows = user.applications()
  if filter.vacancy_id is some(id) { rows = rows.where("vacancy_id = {id}") }
  tx.page<Application>(rows, "id", paging.page())
}

fn show_application(user: User, edit tx: Tx, id: ApplicationId) -> Application {
  error.found(tx.find<Application>(user.applications(), id))
}

data Candidate is Json { name: Label, contact: Contact }

// Someone who applies again gets the application that they already have, even if they'd withdrawn
// it, so that applying again never clears a result.
fn apply(recruiter: Recruiter, edit tx: Tx, id: VacancyId, candidate: Candidate) -> Application {
  locked = recruiter.lock(edit tx, id)
  locked.vacancy.check_open()
  added = row.required(tx.execute_one<ApplicationId>("""
    insert into {locked.applications()} (vacancy_id, name, contact)
    values ({id}, {candidate.name}, {candidate.contact})
    on conflict (contact, vacancy_id) do update set is_withdrawn = false returning id
    """))
  show_application(recruiter.user, edit tx, added)
}

// This is only for coordinators, since it could hand one person's checks to another.
fn correct_candidate(
  coordinator: Coordinator,
  edit tx: Tx,
  id: ApplicationId,
  candidate: Candidate,
) -> Application {
  user = coordinator.recruiter.user
  locked = user.lock_vacancy_of(edit tx, id)
  locked.vacancy.check_open()
  other = tx.one<Int>(
    "select id from {locked.applications()} where contact = {candidate.contact} and id <> {id}"
  )
  if other is not none {
    fail error.conflict("that candidate has another application", code: "already_applied")
  }

  tx.must_change("""
    update {locked.applications()} set name = {candidate.name}, contact = {candidate.contact}
    where id = {id}
    """)
  show_application(user, edit tx, id)
}

fn withdraw(recruiter: Recruiter, edit tx: Tx, id: ApplicationId) -> Application {
  locked = recruiter.user.lock_vacancy_of(edit tx, id)
  locked.vacancy.check_open()
  tx.must_change("update {locked.applications()} set is_withdrawn = true where id = {id}")
  show_application(recruiter.user, edit tx, id)
}
