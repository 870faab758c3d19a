// Recruiters enter and withdraw applications.
import error
import format
import json { Json }
import sql
import server/db { Page, Tx }
import server/http
import server/row
import server/verbs { Verbs }
import ./access { AccountId, ApplicationId, Coordinator, Locked, Recruiter, User, VacancyId }
import ./inputs { Paging }
import ./rules/application { Application, Standing }
import ./rules/assessment { Assessment }
import ./rules/contact { Contact }
import ./rules/offer { Offer }
import ./rules/pair { Name, Pair }
import ./rules/people { Group, Known }
import ./rules/vacancy { Vacancy }

pub fn add_routes(edit router: http.Router<access.Credential>) {
  router.query("GET /applications", list_applications)
  router.query("GET /applications/:id", show_application)
  router.change("POST /vacancies/:id/applications", apply)
  router.change("PUT /applications/:id/candidate", correct_candidate)
  router.change("POST /applications/:id/withdraw", withdraw)
}

// ## Loading

pub data Assignment is sql.Row { application_id: ApplicationId, member_id: AccountId }

pub data Alias is sql.Row {
  application_id: ApplicationId,
  position: Int,
  vacancy_id: VacancyId,
  pair: Pair,
}

pub fn alias_rows(owner: Application) -> List<Alias> {
  List.filled_by(owner.aliases.size, position => {
    Alias {
      application_id: owner.id,
      position,
      vacancy_id: owner.vacancy_id,
      pair: owner.aliases[position],
    }
  })
}

// Fills in what other tables hold for these rows. If it sorted by id alone, Postgres might walk a
// whole table in that order.
pub fn with_details(edit tx: Tx, user: User, rows: [Application]) -> List<Application> {
  var by_id = Map.of(rows, each => (each.id, each))
  ids = by_id.keys()
  aliases = tx.all<Alias>(
    "select * from {user.aliases()} where application_id = any({ids}) order by application_id, position"
  )
  for each in take aliases { by_id[each.application_id].aliases.push(each.pair) }

  assessments = tx.all<Assessment>(
    "select * from {user.assessments()} where application_id = any({ids}) order by application_id, id"
  )
  for each in take assessments { by_id[each.application_id].assessments.push(each) }

  offers = tx.all<Offer>(
    "select * from {user.offers()} where application_id = any({ids}) order by application_id, id"
  )
  for each in offers { by_id[each.application_id].offers.push(each) }

  assignments = tx.all<Assignment>(
    "select * from {user.assignments()} where application_id = any({ids}) order by application_id, member_id"
  )
  for each in assignments { by_id[each.application_id].panel.push(each.member_id) }

  by_id.values()
}

pub fn vacancies_of(
  edit tx: Tx,
  among: sql.Rows<access.Vacancies>,
  rows: [Application],
) -> Map<VacancyId, Vacancy> {
  ids = rows.map(each => each.vacancy_id)
  vacancies = tx.all<Vacancy>("select * from {among} where id = any({ids})")
  Map.of(vacancies, each => (each.id, each))
}

// Each merge adds to an application's details, so a count of rows doesn't limit a page's size.
const max_page_bytes = 2_000_000

// Ends the page early if its details wouldn't fit, but not before its first row.
fn page_that_fits(
  edit tx: Tx,
  user: User,
  rows: sql.Rows<access.Applications>,
  wanted: db.PageRequest,
) -> Page<Application> {
  page = tx.page<Application>(rows, "id", wanted)
  sizes = detail_sizes(edit tx, user, page.items.map(each => each.id))
  var bytes = 0
  for at, each in page.items {
    bytes += sizes[each.id]
    if bytes > max_page_bytes and at > 0 {
      return tx.page<Application>(rows, "id", db.PageRequest { ..wanted, limit: at })
    }
  }

  page
}

data DetailSize is sql.Row { id: ApplicationId, bytes: Int }

// Roughly how many bytes each application's aliases, results and offers take.
fn detail_sizes(edit tx: Tx, user: User, ids: [ApplicationId]) -> Map<ApplicationId, Int> {
  sizes = tx.all<DetailSize>("""
    select id,
      (select coalesce(sum(250 + octet_length(notes) + 64 * cardinality(credited_as)), 0)
        from {user.assessments()} where application_id = application.id)
      + (select 100 * count(*) from {user.offers()} where application_id = application.id)
      + (select coalesce(sum(100 + octet_length(alias.name) + octet_length(alias.contact)), 0)
        from {user.aliases()} where application_id = application.id)
      as bytes
    from {user.applications()} where id = any({ids})
    """)
  Map.of(sizes, each => (each.id, each.bytes))
}

// Postgres plans by statistics that lag behind a rush of applicants, and know nothing of the rows
// that a merge has just moved. It may then read a whole table, or compile a statement, for every
// batch. This has it look rows up by index until the transaction ends.
pub fn plan_for_batches(edit tx: Tx) {
  _ = tx.all<Text>("""
    select set_config(name, 'off', true) from unnest(array[
      'enable_seqscan', 'enable_bitmapscan', 'enable_indexonlyscan', 'enable_hashjoin',
      'enable_mergejoin', 'jit']) name
    """)
}

pub fn to_vacancy(user: User, id: VacancyId) -> sql.Rows<access.Applications> {
  user.applications().where("vacancy_id = {id}")
}

const batch_size = 100

// Visits all of these applications, with only some of them in memory at a time.
pub fn each_batch(
  edit tx: Tx,
  user: User,
  rows: sql.Rows<access.Applications>,
  visit: fn(edit Tx, [Application]) fails error.Error,
) {
  plan_for_batches(edit tx)
  var wanted = db.PageRequest { limit: batch_size }
  loop {
    page = page_that_fits(edit tx, user, rows, wanted)
    batch = with_details(edit tx, user, page.items)
    visit(edit tx, batch)
    if page.next is none { return }
    wanted.after = page.next
  }
}

// Like `each_batch`, but a group's applications are always visited together.
pub fn each_batch_of_groups(
  edit tx: Tx,
  user: User,
  groups: [Group],
  visit: fn(edit Tx, [List<Application>]) fails error.Error,
) {
  plan_for_batches(edit tx)
  for chunk in groups.chunks(batch_size) {
    sizes = detail_sizes(edit tx, user, chunk.flat_map(group => group))
    for batch in batches_that_fit(chunk, sizes) {
      ids = batch.flat_map(group => group)
      rows = tx.all<Application>("select * from {user.applications()} where id = any({ids})")
      by_id = Map.of(with_details(edit tx, user, rows), each => (each.id, each))
      visit(edit tx, batch.map(group => group.map(id => by_id[id])))
    }
  }
}

fn batches_that_fit(groups: [Group], sizes: Map<ApplicationId, Int>) -> List<List<Group>> {
  var batches = List<List<Group>>(), bytes = 0
  for group in groups {
    needed = group.sum(id => sizes[id])
    if batches.is_empty() or bytes + needed > max_page_bytes {
      batches.push([])
      bytes = 0
    }

    batches[batches.size - 1].push(group)
    bytes += needed
  }

  batches
}

pub fn count_hires(edit tx: Tx, user: User, vacancy: Vacancy) -> Int {
  // With `exists`, Postgres might start from all of the accepted offers for every batch.
  accepted = to_vacancy(user, vacancy.id).where("""
    (select count(*) from {user.offers()}
      where offer.application_id = application.id and offer.status = 'accepted') > 0
    """)
  var hires = 0
  each_batch(edit tx, user, accepted, (_, batch) => {
    hires += batch.count(each => each.standing(vacancy.steps.value).status is :hired)
  })

  hires
}

data KnownIn is sql.Row { vacancy_id: VacancyId, known: Known }

// The pairs in this vacancy that have any of these contacts.
pub fn known_by(edit tx: Tx, user: User, id: VacancyId, contacts: [Contact]) -> List<Known> {
  // If it were told the vacancy, Postgres might read all of that one's applications.
  everywhere = tx.all<KnownIn>("""
    select id as application_id, vacancy_id, name, contact
    from {user.applications()} where contact = any({contacts})
    union all
    select application_id, vacancy_id, name, contact
    from {user.aliases()} where contact = any({contacts})
    """)
  everywhere.filter(each => each.vacancy_id == id).map(each => each.known)
}

// Locks the application's vacancy, and returns the application as it then is.
pub fn lock(edit tx: Tx, user: User, id: ApplicationId) -> (Locked, Application) {
  locked = user.lock_vacancy_of(edit tx, id)
  found = row.required(tx.find<Application>(locked.applications(), id))
  (locked, with_details(edit tx, user, [found])[0])
}

pub data View is Json { application: format.Flat<Application>, standing: Standing }

fn views(edit tx: Tx, user: User, rows: [Application]) -> List<View> {
  vacancies = vacancies_of(edit tx, user.vacancies(), rows)
  with_details(edit tx, user, rows).map(each => {
    standing = each.standing(vacancies[each.vacancy_id].steps.value)
    View { application: format.Flat(each), standing }
  })
}

pub fn view(edit tx: Tx, user: User, id: ApplicationId) -> View {
  found = error.found(tx.find<Application>(user.applications(), id))
  views(edit tx, user, [found])[0]
}

// ## Handlers

data Filter is http.Query { vacancy_id: VacancyId? = none }

fn list_applications(user: User, edit tx: Tx, filter: Filter, paging: Paging) -> Page<View> {
  var rows = user.applications()
  if filter.vacancy_id is some(id) { rows = rows.where("vacancy_id = {id}") }
  page = page_that_fits(edit tx, user, rows, paging.page())
  Page { items: views(edit tx, user, page.items), next: page.next }
}

// Panels have old ids in their paperwork, so reading follows a removed id. Writing never does.
fn show_application(user: User, edit tx: Tx, id: ApplicationId) -> View {
  if tx.find<Application>(user.applications(), id) is some(found) {
    return views(edit tx, user, [found])[0]
  }

  current = error.found(user.successor_of(edit tx, id))
  view(edit tx, user, current)
}

data Candidate is Json { name: Name, contact: Contact }

fn Candidate.pair(self) -> Pair { Pair { name: @name, contact: @contact } }

// Someone who applies again gets the application that they already have, even if they'd withdrawn
// it, so that applying again never clears a result.
fn apply(recruiter: Recruiter, edit tx: Tx, id: VacancyId, candidate: Candidate) -> View {
  locked = recruiter.lock(edit tx, id)
  locked.vacancy.check_open()
  known = known_by(edit tx, recruiter.user, id, [candidate.contact])
  earlier = known.first()?.application_id else {
    added = row.required(tx.execute_one<ApplicationId>("""
      insert into {locked.applications()} (vacancy_id, name, contact)
      values ({id}, {candidate.name}, {candidate.contact}) returning id
      """))
    return view(edit tx, recruiter.user, added)
  }

  key = candidate.pair().key()
  if not known.any(each => each.pair.key() == key) {
    fail error.conflict(
      "application {Int(earlier)} has that contact, under another name",
      code: "names_differ",
    )
  }

  tx.must_change("update {locked.applications()} set is_withdrawn = false where id = {earlier}")
  view(edit tx, recruiter.user, earlier)
}

data Correction is Json { name: Name, contact: Contact, aliases: List<Candidate>? = none }

// This is only for coordinators, since it could hand one person's checks to another.
fn correct_candidate(
  coordinator: Coordinator,
  edit tx: Tx,
  id: ApplicationId,
  correction: Correction,
) -> View {
  user = coordinator.recruiter.user
  (locked, found) = lock(edit tx, user, id)
  locked.vacancy.check_open()
  var corrected = Application { ..found, name: correction.name, contact: correction.contact }
  if correction.aliases is some(given) { corrected.aliases = given.map(each => each.pair()) }
  corrected.aliases = pair.others(corrected.pair(), corrected.aliases)

  contacts = corrected.pairs().map(each => each.contact)
  if known_by(edit tx, user, locked.vacancy.id, contacts).any(each => each.application_id != id) {
    fail error.conflict("that candidate has another application", code: "already_applied")
  }

  tx.must_change("""
    update {locked.applications()} set name = {corrected.name}, contact = {corrected.contact}
    where id = {id}
    """)
  tx.execute("delete from {locked.aliases()} where application_id = {id}")
  _ = tx.insert_all(locked.aliases(), alias_rows(corrected))
  view(edit tx, user, id)
}

fn withdraw(recruiter: Recruiter, edit tx: Tx, id: ApplicationId) -> View {
  (locked, found) = lock(edit tx, recruiter.user, id)
  locked.vacancy.check_open()
  found.check_can_withdraw()
  tx.must_change("update {locked.applications()} set is_withdrawn = true where id = {id}")
  view(edit tx, recruiter.user, id)
}
