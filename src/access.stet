// Who is calling, and which rows they may reach. A statement can only take a table from one of
// these functions, so a handler can't forget whose rows it's reading.

import error
import json { Json }
import keys
import sql { Row }
import server/auth
import server/db { Tx }
import server/http { SignedIn }
import server/row
import server/row_ids { Id }
import server/tables
import server/verbs
import ./rules/vacancy { Vacancy }

pub type Writable<T> = sql.Writable<T, sql.Everyone>

// ## Callers

// In order of rank, since the library knows a role by its number.
pub type Role = panel_member | recruiter | coordinator
pub Role is Json
pub Role is Row

// A migration adds this account, which is a coordinator.
const admin_id = 1

// Recruiters have an office, and nobody else does.
data Identity is Row { id: AccountId, role: Role, office_id: OfficeId? }

// The admin's token is a setting. Every other is stored, as its hash.
pub type Credential { account: Int, token_hash: [u8; 32]? }

pub fn sign_in(request: http.SignInRequest, admin_token: keys.Key) -> auth.SignIn<Credential> {
  proof = auth.verify_key("ADMIN_TOKEN", request.bearer(), admin_token) catch e {
    return auth.key_unavailable(e)
  }

  if proof is not none {
    return auth.by_proof_lookup_with_id(
      proof,
      _ => :found(Credential { account: admin_id, token_hash: none }, Int(Role.coordinator)),
      found => "{found.account}",
    )
  }

  auth.by_hash_with_id(request.bearer(), find_token, found => "{found.account}")
}

fn find_token(take token_hash: [u8; 32]) -> auth.LookupResult<Credential> {
  owner = Accounts.whole().find_by_token<Identity>("token_hash", token_hash) else return :unknown
  :found(Credential { account: owner.id.value, token_hash }, Int(owner.role))
}

// Anyone who has an account.
pub check User { identity: Identity }

pub fn User.id(self) -> AccountId { @identity.id }

// The token may have ended since `sign_in` saw it. If it hasn't, the lock keeps it from ending
// before this transaction does. A row's lock would let a stream of requests starve a revocation.
fn find_user(by: SignedIn<Credential>, edit tx: Tx) -> User {
  Credential { account, token_hash } = by.id
  _ = tx.one<Text>("select pg_advisory_xact_lock_shared({token_lock(account)})")
  identity = tx.one<Identity>("""
    select * from {Accounts.rows()} where id = {account} and token_hash is not distinct from {token_hash}
    """)
    else fail error.new(401, code: "token_ended")
  User { identity }
}

type LockKey {}

fn token_lock(account: Int) -> sql.Fragment<LockKey> {
  "hashtextextended(current_schema() || '.token', {account})"
}

pub User is verbs.Caller<Credential> {
  checks = ["account"]
  fn admit(take by: SignedIn<Credential>, _given: (), edit tx: Tx) -> User {
    find_user(by, edit tx)
  }
}

// A recruiter, or a coordinator, who may do a recruiter's work for any office.
pub check Recruiter { pub user: User }

pub Recruiter is verbs.Caller<Credential> {
  checks = ["account", "recruiter"]
  role = Int(Role.recruiter)
  fn admit(take by: SignedIn<Credential>, _given: (), edit tx: Tx) -> Recruiter {
    Recruiter { user: find_user(by, edit tx) }
  }
}

pub check Coordinator { pub recruiter: Recruiter }

pub Coordinator is verbs.Caller<Credential> {
  checks = ["account", "recruiter", "coordinator"]
  role = Int(Role.coordinator)
  fn admit(take by: SignedIn<Credential>, _given: (), edit tx: Tx) -> Coordinator {
    Coordinator { recruiter: Recruiter { user: find_user(by, edit tx) } }
  }
}

// ## Offices and accounts

pub type Offices {}
pub type OfficeId = Id<Offices>
Offices is tables.Shared { name = "office" }

pub Offices is row_ids.Table {
  Key = Int
  fn column() -> row_ids.Column { Offices.whole().ids_in("id") }
}

pub fn Recruiter.offices(self) -> sql.Rows<Offices> { Offices.rows().read_only() }
pub fn Coordinator.offices(self) -> Writable<Offices> { Offices.rows() }

pub type Accounts {}
pub type AccountId = Id<Accounts>

// A role is checked before the request's transaction begins, so it mustn't change.
Accounts is tables.Shared {
  name = "account"
  fixed = ["role", "office_id"]
}

pub Accounts is row_ids.Table {
  Key = Int
  fn column() -> row_ids.Column { Accounts.whole().ids_in("id") }
}

pub fn Recruiter.accounts(self) -> sql.Rows<Accounts> { Accounts.rows().read_only() }
pub fn Coordinator.accounts(self) -> Writable<Accounts> { Accounts.rows() }

// Waits for the requests that are running with the old token, so none of them can save afterward.
pub fn Coordinator.set_token(self, edit tx: Tx, account: Int, token_hash: [u8; 32]?) {
  if account == admin_id {
    fail error.conflict("the admin's token is the setting ADMIN_TOKEN", code: "is_admin")
  }

  _ = tx.one<Text>("select pg_advisory_xact_lock({token_lock(account)})")
  tx.must_change("update {Accounts.rows()} set token_hash = {token_hash} where id = {account}")
}

// ## The catalog of steps

pub type Catalog {}

Catalog is tables.Shared {
  name = "step"
  fixed = ["name", "is_required_check"]
}

pub fn Recruiter.catalog(self) -> sql.Rows<Catalog> { Catalog.rows().read_only() }
pub fn Coordinator.catalog(self) -> Writable<Catalog> { Catalog.rows() }

// ## Vacancies

pub type Vacancies {}
pub type VacancyId = Id<Vacancies>
Vacancies is tables.Shared { name = "vacancy" }

pub Vacancies is row_ids.Table {
  Key = Int
  fn column() -> row_ids.Column { Vacancies.whole().ids_in("id") }
}

pub fn Recruiter.vacancies(self) -> Writable<Vacancies> {
  if @user.identity.role is :coordinator { return Vacancies.rows() }
  Vacancies.rows().restrict_to("office_id = {@user.identity.office_id}")
}

// A vacancy whose row this transaction has locked. Every write to a vacancy or its candidates goes
// through one, so whatever is read of them after the lock is still true at the commit.
pub check Locked { pub vacancy: Vacancy }

pub fn Recruiter.lock(self, edit tx: Tx, id: VacancyId) -> Locked {
  Locked { vacancy: error.found(tx.find_for_update<Vacancy>(@vacancies(), id)) }
}

pub fn Locked.save(self, edit tx: Tx, changed: Vacancy) {
  tx.save(Vacancies.rows(), @vacancy, changed)
}

// ## Applications

pub type Applications {}
Applications is tables.Shared { name = "application" }

// This isn't an `Id`, since a repeated write is refused once an `Id`'s row is gone. Only uniting
// deletes an application, so that would tell its old office who had also applied elsewhere.
pub type ApplicationId = distinct Int

pub fn User.applications(self) -> sql.Rows<Applications> {
  Applications.rows().read_only().where(match @identity.role {
    :coordinator => "true"
    :recruiter => """
      vacancy_id in (
        select vacancy.id from {Vacancies.rows()} where vacancy.office_id = {@identity.office_id})
      """
    :panel_member => """
      id in (
        select assignment.application_id from {Assignments.rows()}
        where assignment.member_id = {@identity.id})
      """
  })
}

pub type Removals {}
Removals is tables.Shared { name = "removal" }

// The application that a removed one has become, if the user can see it.
pub fn User.successor_of(self, edit tx: Tx, removed: ApplicationId) -> ApplicationId? {
  tx.one<ApplicationId>("""
    with recursive later as (
      select kept_id from {Removals.rows()} where removed_id = {removed}
      union
      select removal.kept_id from {Removals.rows()} join later on removal.removed_id = later.kept_id)
    select id from {@applications()} where id = any(array(select kept_id from later))
    """)
}

// The vacancies that the user's candidates applied to.
pub fn User.vacancies(self) -> sql.Rows<Vacancies> {
  Vacancies.rows()
    .read_only()
    .where("exists (select 1 from {@applications()} where application.vacancy_id = vacancy.id)")
}

pub fn Locked.applications(self) -> Writable<Applications> {
  Applications.rows().where("vacancy_id = {@vacancy.id}")
}

// Fails with 404 unless the user can see the application.
pub fn User.lock_vacancy_of(self, edit tx: Tx, id: ApplicationId) -> Locked {
  loop {
    wanted = @vacancy_of(edit tx, id)
    found = row.required(tx.find_for_update<Vacancy>(Vacancies.rows(), wanted))

    // While this waited for the lock, a merge may have moved the application.
    if @vacancy_of(edit tx, id) == wanted { return Locked { vacancy: found } }
  }
}

fn User.vacancy_of(self, edit tx: Tx, id: ApplicationId) -> VacancyId {
  error.found(tx.one<VacancyId>("select vacancy_id from {@applications()} where id = {id}"))
}

// ## What belongs to an application
// Whoever can see an application sees these too.

pub type Aliases {}
Aliases is tables.Shared { name = "alias" }

pub fn User.aliases(self) -> sql.Rows<Aliases> {
  Aliases.rows()
    .read_only()
    .where("application_id in (select application.id from {@applications()})")
}

pub fn Locked.aliases(self) -> Writable<Aliases> {
  Aliases.rows().where("vacancy_id = {@vacancy.id}")
}

pub type Assessments {}
pub type AssessmentId = Id<Assessments>

Assessments is tables.Shared {
  name = "assessment"
  fixed = ["step", "outcome"]
}

pub Assessments is row_ids.Table {
  Key = Int
  fn column() -> row_ids.Column { Assessments.whole().ids_in("id") }
}

pub fn User.assessments(self) -> sql.Rows<Assessments> {
  Assessments.rows()
    .read_only()
    .where("application_id in (select application.id from {@applications()})")
}

pub fn Locked.assessments(self) -> Writable<Assessments> {
  Assessments.rows().where("application_id in (select application.id from {@applications()})")
}

pub type Assignments {}
Assignments is tables.Shared { name = "assignment" }

pub fn User.assignments(self) -> sql.Rows<Assignments> {
  Assignments.rows()
    .read_only()
    .where("application_id in (select application.id from {@applications()})")
}

pub fn Locked.assignments(self) -> Writable<Assignments> {
  Assignments.rows().where("application_id in (select application.id from {@applications()})")
}

pub type Offers {}
pub type OfferId = Id<Offers>
Offers is tables.Shared { name = "offer" }

pub Offers is row_ids.Table {
  Key = Int
  fn column() -> row_ids.Column { Offers.whole().ids_in("id") }
}

pub fn User.offers(self) -> sql.Rows<Offers> {
  Offers.rows()
    .read_only()
    .where("application_id in (select application.id from {@applications()})")
}

pub fn Locked.offers(self) -> Writable<Offers> {
  Offers.rows().where("application_id in (select application.id from {@applications()})")
}

// ## Merging and uniting

// The right to move rows to another application or vacancy. It takes a coordinator, who has locked
// every vacancy that they leave or reach. So its tables aren't narrowed to one vacancy.
pub check Transfer {}

pub fn Transfer.applications(self) -> Writable<Applications> { Applications.rows() }
pub fn Transfer.aliases(self) -> Writable<Aliases> { Aliases.rows() }
pub fn Transfer.assessments(self) -> Writable<Assessments> { Assessments.rows() }
pub fn Transfer.assignments(self) -> Writable<Assignments> { Assignments.rows() }
pub fn Transfer.offers(self) -> Writable<Offers> { Offers.rows() }
pub fn Transfer.removals(self) -> Writable<Removals> { Removals.rows() }

pub fn Coordinator.transfer_within(self, _locked: Locked) -> Transfer { Transfer {} }

pub check LockedMerge { pub source: Locked, pub survivor: Locked }

// Locks in order of id, so that two merges can't deadlock.
pub fn Coordinator.lock_merge(
  self,
  edit tx: Tx,
  source: VacancyId,
  survivor: VacancyId,
) -> LockedMerge {
  if survivor.value < source.value { _ = @recruiter.lock(edit tx, survivor) }
  LockedMerge {
    source: @recruiter.lock(edit tx, source),
    survivor: @recruiter.lock(edit tx, survivor),
  }
}

pub fn LockedMerge.transfer(self) -> Transfer { Transfer {} }
