// A coordinator sees which vacancies are competing for which candidates.
import json { Json }
import sql { Row }
import server/db { Page, Tx }
import server/http
import server/verbs { Verbs }
import ./access { ApplicationId, Coordinator, OfficeId, VacancyId }
import ./batches
import ./inputs { Paging }
import ./loading
import ./planner
import ./rules/application { Application, Standing }
import ./rules/offer { OfferStatus }
import ./rules/vacancy { Vacancy }

pub fn add_routes(edit router: http.Router<access.Credential>) {
  router.query("GET /competition", list_contests)
}

data Filter is http.Query { vacancy_id: VacancyId? = none }
data Overlap is Row { contact: Text, ids: List<ApplicationId>, vacancy_ids: List<VacancyId> }

data Contest is Json { contact: Text, applications: List<Entry> }

data Entry is Json {
  id: ApplicationId,
  name: Text,  // The one that was given with this contact.
  vacancy_id: VacancyId,
  title: Text,
  office_id: OfficeId,
  standing: Standing,
  offer: OfferStatus?,
}

fn list_contests(
  coordinator: Coordinator,
  edit tx: Tx,
  filter: Filter,
  paging: Paging,
) -> Page<Contest> {
  user = coordinator.recruiter.user
  by_index = planner.use_indexes(edit tx)

  // Postgres can't tell how many overlaps there are, and would group every contact for each page.
  page = by_index.without_sorting(edit tx, same => {
    same.page<Overlap>(overlaps(coordinator, filter), "contact", paging.page())
  })

  // `user.vacancies()` might read all of a vacancy's applications, to see whether it has any.
  all_vacancies = coordinator.recruiter.vacancies().read_only()
  groups = page.items.map(each => each.ids)
  var items = List<Contest>()
  batches.each_batch_of_groups(edit tx, by_index, user, groups, (same, batch) => {
    vacancies = loading.vacancies_of(edit same, all_vacancies, batch.flat_map(rivals => rivals))
    for rivals in batch {
      items.push(contest(page.items[items.size].contact, rivals, vacancies))
    }
  })

  Page { items, next: page.next }
}

// Postgres can find these by walking the two indexes of contacts side by side, and stop when it has
// a page. Rows are only filtered after that, or each page might walk far along one index for a row
// that fits.
fn overlaps(coordinator: Coordinator, filter: Filter) -> sql.Rows<Overlap> {
  user = coordinator.recruiter.user
  var shared: sql.Rows<Overlap> = """
    select contact, array_agg(id) as ids, array_agg(vacancy_id) as vacancy_ids from (
      (select id, vacancy_id, contact from {user.applications()} order by contact)
      union all
      (select application_id, vacancy_id, contact from {user.aliases()} order by contact)) known
    group by contact having count(*) > 1
    """
  shared = filter.narrow(shared)  // This only saves looking up the others' rivals.

  // A cancelled vacancy only competes for the people who accepted its offers. With `in` or
  // `exists`, Postgres might read all of the vacancies or accepted offers for each page.
  competing = user.applications().where("""
    not is_withdrawn and (
      (select vacancy.state = 'open' from {coordinator.recruiter.vacancies()}
        where vacancy.id = application.vacancy_id)
      or (select bool_or(offer.status = 'accepted') from {user.offers()}
        where offer.application_id = application.id))
    """)

  // An application may have one contact under several names, and doesn't compete with itself.
  filter.narrow("""
    select shared.contact, rivals.ids, rivals.vacancy_ids from (select * from {shared}) shared, lateral (
      select array_agg(id order by vacancy_id) as ids, array_agg(vacancy_id) as vacancy_ids
      from {competing} where id = any(shared.ids) having count(*) > 1) rivals
    """)
}

fn Filter.narrow(self, take rows: sql.Rows<Overlap>) -> sql.Rows<Overlap> {
  if @vacancy_id is some(id) { rows.where("{id} = any(vacancy_ids)") } else { rows }
}

fn contest(contact: Str, rivals: [Application], vacancies: Map<VacancyId, Vacancy>) -> Contest {
  entries = rivals.map(each => {
    vacancy = vacancies[each.vacancy_id]
    given = each.pairs().first_where(pair => pair.contact.text() == contact)
      else panic("it was found by this contact, in the same snapshot")
    Entry {
      id: each.id,
      name: given.name,
      vacancy_id: vacancy.id,
      title: vacancy.title,
      office_id: vacancy.office_id,
      standing: each.standing(vacancy.steps.value),
      offer: each.live_offer()?.status,
    }
  })

  Contest { contact, applications: entries }
}
