// Recruiters manage their own office's vacancies.
import error
import json { Json }
import server/db { Page, Tx }
import server/http { Created }
import server/row
import server/verbs { Verbs }
import ./access { OfficeId, Recruiter, User, VacancyId }
import ./batches
import ./catalog
import ./inputs { Label, Paging }
import ./loading
import ./offers
import ./offices
import ./planner { ByIndex }
import ./rules/steps { StepName }
import ./rules/vacancy { Openings, State, Vacancy }

pub fn add_routes(edit router: http.Router<access.Credential>) {
  router.query("GET /vacancies", list_vacancies)
  router.query("GET /vacancies/:id", show_vacancy)
  router.change("POST /vacancies", add_vacancy)
  router.change("PATCH /vacancies/:id", change_vacancy)

  // This reads the results of everyone who has accepted an offer, however many they are.
  router.with(batches.long_request, group => {
    group.change("POST /vacancies/:id/cancel", cancel_vacancy)
  })
}

data Filter is http.Query { state: State? = none }

fn list_vacancies(
  recruiter: Recruiter,
  edit tx: Tx,
  filter: Filter,
  paging: Paging,
) -> Page<Vacancy> {
  var rows = recruiter.vacancies()
  if filter.state is some(state) { rows = rows.where("state = {state}") }
  tx.page<Vacancy>(rows, "id", paging.page())
}

fn show_vacancy(recruiter: Recruiter, edit tx: Tx, id: VacancyId) -> Vacancy {
  error.found(tx.find<Vacancy>(recruiter.vacancies(), id))
}

type StepNames = List<StepName>
  where 1 <= it.size <= 50 and Set.of(it).size == it.size, "must name 1 to 50 different steps"

data NewVacancy is Json { office_id: OfficeId, title: Label, openings: Openings, steps: StepNames }

fn add_vacancy(recruiter: Recruiter, edit tx: Tx, new: NewVacancy) -> Created<Vacancy> {
  offices.check_exists(edit tx, recruiter, new.office_id)
  process = json.AsText(new.steps.map(name => catalog.find_step(edit tx, recruiter, name)))
  Created(row.required(tx.execute_one<Vacancy>("""
    insert into {recruiter.vacancies()} (office_id, title, openings, steps)
    values ({new.office_id}, {new.title}, {new.openings}, {process}) returning *
    """)))
}

// A patch isn't applied to the current steps, since a merge can leave more than a request may name.
// So `steps` is none if it was left out, and some(none) if it was null.
data Details is Json { title: Label, openings: Openings, steps: StepNames?? = none }

fn change_vacancy(
  recruiter: Recruiter,
  edit tx: Tx,
  id: VacancyId,
  patch: http.Patch<Details>,
) -> Vacancy {
  locked = recruiter.lock(edit tx, id)
  var changed = locked.vacancy
  details = patch.applied_to(Details { title: changed.title, openings: changed.openings })
  process = details.steps.map(given => {
    names = error.check_field("steps", given, "can't be null")
    names.map(name => catalog.find_step(edit tx, recruiter, name))
  })

  changed.set_openings(details.openings, offers.count(edit tx, locked))
  if process is some(steps) { changed.set_steps(steps) }
  changed.title = details.title
  locked.save(edit tx, changed)
  changed
}

fn cancel_vacancy(recruiter: Recruiter, edit tx: Tx, id: VacancyId) -> Vacancy {
  locked = recruiter.lock(edit tx, id)
  var changed = locked.vacancy
  by_index = planner.use_indexes(edit tx)
  hires = count_hires(edit tx, by_index, recruiter.user, locked.vacancy)
  changed.cancel(offers.count(edit tx, locked), hires)
  locked.save(edit tx, changed)
  changed
}

fn count_hires(edit tx: Tx, by_index: ByIndex, user: User, vacancy: Vacancy) -> Int {
  // With `exists`, Postgres might start from all of the accepted offers for every batch.
  accepted = loading.to_vacancy(user, vacancy.id).where("""
    (select count(*) from {user.offers()}
      where offer.application_id = application.id and offer.status = 'accepted') > 0
    """)
  var hires = 0
  batches.each_batch(edit tx, by_index, user, accepted, (_, batch) => {
    hires += batch.count(each => each.standing(vacancy.steps.value).status is :hired)
  })

  hires
}
