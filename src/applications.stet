// Showing, entering, correcting and withdrawing applications.
import error
import format
import json { Json }
import server/db { Page, Tx }
import server/http
import server/row
import server/verbs { Verbs }
import ./access { ApplicationId, Coordinator, Recruiter, User, VacancyId }
import ./batches
import ./inputs { Paging }
import ./loading
import ./rules/application { Application, Standing }
import ./rules/contact { Contact }
import ./rules/pair { CheckedPair, Name }
import ./saving

pub fn add_routes(edit router: http.Router<access.Credential>) {
  router.query("GET /applications", list_applications)
  router.query("GET /applications/:id", show_application)
  router.change("POST /vacancies/:id/applications", apply)
  router.change("PUT /applications/:id/candidate", correct_candidate)
  router.change("POST /applications/:id/withdraw", withdraw)
}

pub data View is Json { application: format.Flat<Application>, standing: Standing }

fn views(edit tx: Tx, user: User, rows: [Application]) -> List<View> {
  vacancies = loading.vacancies_of(edit tx, user.vacancies(), rows)
  loading.with_details(edit tx, user, rows).map(each => {
    standing = each.standing(vacancies[each.vacancy_id].steps.value)
    View { application: format.Flat(each), standing }
  })
}

pub fn view(edit tx: Tx, user: User, id: ApplicationId) -> View {
  found = error.found(tx.find<Application>(user.applications(), id))
  views(edit tx, user, [found])[0]
}

data Filter is http.Query { vacancy_id: VacancyId? = none }

fn list_applications(user: User, edit tx: Tx, filter: Filter, paging: Paging) -> Page<View> {
  var rows = user.applications()
  if filter.vacancy_id is some(id) { rows = rows.where("vacancy_id = {id}") }
  page = batches.page_that_fits(edit tx, user, rows, paging.page())
  Page { items: views(edit tx, user, page.items), next: page.next }
}

// Panels have old ids in their paperwork, so reading follows a removed id. Writing never does.
fn show_application(user: User, edit tx: Tx, id: ApplicationId) -> View {
  if tx.find<Application>(user.applications(), id) is some(found) {
    return views(edit tx, user, [found])[0]
  }

  current = error.found(user.successor_of(edit tx, id))
  view(edit tx, user, current)
}

// Someone who applies again gets the application that they already have, even if they'd withdrawn
// it, so that applying again never clears a result.
fn apply(recruiter: Recruiter, edit tx: Tx, id: VacancyId, candidate: CheckedPair) -> View {
  locked = recruiter.lock(edit tx, id)
  locked.vacancy.check_open()
  known = loading.pairs_with(edit tx, recruiter.user, id, [candidate.contact])
  earlier = known.first()?.application_id else {
    added = row.required(tx.execute_one<ApplicationId>("""
      insert into {locked.applications()} (vacancy_id, name, contact)
      values ({id}, {candidate.name}, {candidate.contact}) returning id
      """))
    return view(edit tx, recruiter.user, added)
  }

  key = candidate.pair().key()
  if not known.any(each => each.pair.key() == key) {
    fail error.conflict(
      "application {Int(earlier)} has that contact, under another name",
      code: "names_differ",
    )
  }

  tx.must_change("update {locked.applications()} set is_withdrawn = false where id = {earlier}")
  view(edit tx, recruiter.user, earlier)
}

// A CheckedPair's fields, and its aliases. With a `format.Flat`, a bad body would get other errors.
data Correction is Json { name: Name, contact: Contact, aliases: List<CheckedPair>? = none }

// This is only for coordinators, since it could hand one person's checks to another.
fn correct_candidate(
  coordinator: Coordinator,
  edit tx: Tx,
  id: ApplicationId,
  correction: Correction,
) -> View {
  user = coordinator.recruiter.user
  (locked, found) = loading.lock(edit tx, user, id)
  locked.vacancy.check_open()
  var corrected = Application { ..found, name: correction.name, contact: correction.contact }
  if correction.aliases is some(given) { corrected.aliases = given.map(each => each.pair()) }
  corrected.aliases = pair.others(corrected.pair(), corrected.aliases)

  contacts = corrected.pairs().map(each => each.contact)
  if loading.pairs_with(edit tx, user, locked.vacancy.id, contacts)
      .any(each => each.application_id != id) {
    fail error.conflict("that candidate has another application", code: "already_applied")
  }

  tx.must_change("""
    update {locked.applications()} set name = {corrected.name}, contact = {corrected.contact}
    where id = {id}
    """)
  tx.execute("delete from {locked.aliases()} where application_id = {id}")
  saving.add_aliases(edit tx, locked.aliases(), [corrected])
  view(edit tx, user, id)
}

fn withdraw(recruiter: Recruiter, edit tx: Tx, id: ApplicationId) -> View {
  (locked, found) = loading.lock(edit tx, recruiter.user, id)
  locked.vacancy.check_open()
  found.check_can_withdraw()
  tx.must_change("update {locked.applications()} set is_withdrawn = true where id = {id}")
  view(edit tx, recruiter.user, id)
}
