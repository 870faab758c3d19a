// A coordinator sees which vacancies are competing for which candidates.
import json { Json }
import sql { Row }
import server/db { Page, Tx }
import server/http
import server/verbs { Verbs }
import ./access { ApplicationId, Coordinator, OfficeId, User, VacancyId }
import ./applications
import ./inputs { Paging }
import ./rules/application { Application, Standing }
import ./rules/offer { OfferStatus }

pub fn add_routes(edit router: http.Router<access.Credential>) {
  router.query("GET /competition", list_contests)
}

data Filter is http.Query { vacancy_id: VacancyId? = none }
data Overlap is Row { contact: Text, ids: List<ApplicationId>, vacancy_ids: List<VacancyId> }

data Contest is Json { contact: Text, applications: List<Entry> }

data Entry is Json {
  id: ApplicationId,
  name: Text,  // The one that was given with this contact.
  vacancy_id: VacancyId,
  title: Text,
  office_id: OfficeId,
  standing: Standing,
  offer: OfferStatus?,
}

// A cancelled vacancy only competes for the people who accepted its offers.
fn list_contests(
  coordinator: Coordinator,
  edit tx: Tx,
  filter: Filter,
  paging: Paging,
) -> Page<Contest> {
  user = coordinator.recruiter.user
  competing = user.applications().where("""
    not is_withdrawn and (
      vacancy_id in (select vacancy.id from {coordinator.recruiter.vacancies()} where vacancy.state = 'open')
      or exists (
        select 1 from {user.offers()}
        where offer.application_id = application.id and offer.status = 'accepted'))
    """)

  // An application may have one contact under several names, and doesn't compete with itself.
  var overlaps: sql.Rows<Overlap> = """
    select contact, array_agg(id) as ids, array_agg(vacancy_id) as vacancy_ids from (
      select id, vacancy_id, contact from {competing}
      union all
      select application_id, vacancy_id, contact from {user.aliases()}
      where application_id in (select id from {competing})) known
    group by contact having min(id) < max(id)
    """
  if filter.vacancy_id is some(id) { overlaps = overlaps.where("{id} = any(vacancy_ids)") }
  page = tx.page<Overlap>(overlaps, "contact", paging.page())
  Page { items: page.items.map(overlap => load_contest(edit tx, user, overlap)), next: page.next }
}

fn load_contest(edit tx: Tx, user: User, overlap: Overlap) -> Contest {
  rows = tx.all<Application>(
    "select * from {user.applications()} where id = any({overlap.ids}) order by vacancy_id"
  )
  vacancies = applications.vacancies_of(edit tx, user, rows)
  entries = applications.with_details(edit tx, user, rows).map(each => {
    vacancy = vacancies[each.vacancy_id]
    given = each.pairs().first_where(pair => pair.contact.text() == overlap.contact)
      else panic("it was found by this contact, in the same snapshot")
    Entry {
      id: each.id,
      name: given.name,
      vacancy_id: vacancy.id,
      title: vacancy.title,
      office_id: vacancy.office_id,
      standing: each.standing(vacancy.steps.value),
      offer: each.live_offer()?.status,
    }
  })

  Contest { contact: overlap.contact, applications: entries }
}
