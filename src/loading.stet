// Loads applications, with the aliases, results, offers and panels that other tables hold.
import sql
import server/db { Tx }
import server/row
import ./access { AccountId, ApplicationId, Locked, User, VacancyId }
import ./rules/application { Application }
import ./rules/assessment { Assessment }
import ./rules/contact { Contact }
import ./rules/offer { Offer }
import ./rules/pair { OwnedPair }
import ./rules/vacancy { Vacancy }

pub data Assignment is sql.Row { application_id: ApplicationId, member_id: AccountId }

// Fills in what other tables hold for these rows. If it sorted by id alone, Postgres might walk a
// whole table in that order.
pub fn with_details(edit tx: Tx, user: User, rows: [Application]) -> List<Application> {
  var by_id = Map.of(rows, each => (each.id, each))
  ids = by_id.keys()
  aliases = tx.all<OwnedPair>(
    "select * from {user.aliases()} where application_id = any({ids}) order by application_id, position"
  )
  for each in take aliases { by_id[each.application_id].aliases.push(each.pair) }

  assessments = tx.all<Assessment>(
    "select * from {user.assessments()} where application_id = any({ids}) order by application_id, id"
  )
  for each in take assessments { by_id[each.application_id].assessments.push(each) }

  offers = tx.all<Offer>(
    "select * from {user.offers()} where application_id = any({ids}) order by application_id, id"
  )
  for each in offers { by_id[each.application_id].offers.push(each) }

  assignments = tx.all<Assignment>(
    "select * from {user.assignments()} where application_id = any({ids}) order by application_id, member_id"
  )
  for each in assignments { by_id[each.application_id].panel.push(each.member_id) }

  by_id.values()
}

pub fn vacancies_of(
  edit tx: Tx,
  among: sql.Rows<access.Vacancies>,
  rows: [Application],
) -> Map<VacancyId, Vacancy> {
  ids = rows.map(each => each.vacancy_id)
  vacancies = tx.all<Vacancy>("select * from {among} where id = any({ids})")
  Map.of(vacancies, each => (each.id, each))
}

pub fn to_vacancy(user: User, id: VacancyId) -> sql.Rows<access.Applications> {
  user.applications().where("vacancy_id = {id}")
}

// The pairs in this vacancy that have any of these contacts.
pub fn pairs_with(edit tx: Tx, user: User, id: VacancyId, contacts: [Contact]) -> List<OwnedPair> {
  // If it were told the vacancy, Postgres might read all of that one's applications.
  everywhere = tx.all<OwnedPair>("""
    select id as application_id, vacancy_id, name, contact
    from {user.applications()} where contact = any({contacts})
    union all
    select application_id, vacancy_id, name, contact
    from {user.aliases()} where contact = any({contacts})
    """)
  everywhere.filter(each => each.vacancy_id == id)
}

// Locks the application's vacancy, and returns the application as it then is.
pub fn lock(edit tx: Tx, user: User, id: ApplicationId) -> (Locked, Application) {
  locked = user.lock_vacancy_of(edit tx, id)
  found = row.required(tx.find<Application>(locked.applications(), id))
  (locked, with_details(edit tx, user, [found])[0])
}
