// A coordinator merges two vacancies. rules/ decides, and this loads and saves.
import error
import json { Json }
import server/db { Tx }
import server/http
import server/verbs { Verbs }
import ./access { ApplicationId, Coordinator, Locked, LockedMerge, User, VacancyId }
import ./batches
import ./loading
import ./offers
import ./planner { ByIndex }
import ./rules/application { Standing }
import ./rules/merge { Equivalence, Merge }
import ./rules/offer { OfferStatus }
import ./rules/pair { name_words }
import ./rules/people { Clash, Entrant, Group, Known, People, SharedContact }
import ./rules/steps { Step }
import ./rules/vacancy { Openings, Vacancy }
import ./saving { United }

pub fn add_routes(edit router: http.Router<access.Credential>) {
  // A merge is one transaction, however many candidates it carries.
  router.with(batches.long_request, slow => {
    slow.with_errors(with_clashes, group => {
      group.change("POST /merges", merge_vacancies)
      group.change("POST /merges/preview", preview, key: :ignored)
    })
  })
}

data MergeRequest is Json {
  source_id: VacancyId,
  survivor_id: VacancyId,
  openings: Openings,
  equivalences: List<Equivalence> = [],
  same_people: List<Group> = [],
}

data Placement is Json { application_id: ApplicationId, standing: Standing, offer: OfferStatus? }

data Report is Json {
  survivor: Vacancy,
  united: List<United>,
  placements: List<Placement>,
  lookalikes: List<Group>,
}

fn merge_vacancies(coordinator: Coordinator, edit tx: Tx, request: MergeRequest) -> Report {
  user = coordinator.recruiter.user
  locked = coordinator.lock_merge(edit tx, request.source_id, request.survivor_id)
  all_offers = offers.count(edit tx, locked.source).plus(offers.count(edit tx, locked.survivor))
  earlier = earlier_steps(edit tx, coordinator, locked.source)
  by_index = planner.use_indexes(edit tx)
  moving = entrants(edit tx, by_index, user, locked.source)

  // Of each person's applications, the first in this order is kept.
  everyone = entrants(edit tx, by_index, user, locked.survivor) + moving
  people.check_same_people(everyone, request.same_people)

  plan = Merge(
    locked.source.vacancy, earlier, locked.survivor.vacancy, request.openings, request.equivalences,
    all_offers,
  )
  found = People(everyone, shared_contacts(edit tx, by_index, user, locked), request.same_people)
  check_none(found.clashes)

  moving_ids = Set.of(moving.map(each => each.id))
  changed = found.groups.filter(group => group.size > 1 or moving_ids.has(group[0]))
  united = carry_candidates(edit tx, by_index, user, locked, plan, changed)
  locked.source.save(edit tx, plan.source)
  locked.survivor.save(edit tx, plan.survivor)
  report_on(edit tx, by_index, user, plan.survivor, united)
}

// This makes the merge and undoes it, so a preview can't differ from the real thing.
fn preview(coordinator: Coordinator, edit tx: Tx, request: MergeRequest) -> Report {
  tx.savepoint(trial => {
    report = merge_vacancies(coordinator, edit trial, request)
    trial.rollback()
    report
  })
}

// The steps of every vacancy that was merged into this one, directly or through others.
fn earlier_steps(edit tx: Tx, coordinator: Coordinator, locked: Locked) -> List<Step> {
  recruiter = coordinator.recruiter
  tx.all<Step>("""
    with recursive absorbed as (
      select id, steps from {recruiter.vacancies()} where merged_into = {locked.vacancy.id}
      union
      select vacancy.id, vacancy.steps
      from {recruiter.vacancies()} join absorbed on vacancy.merged_into = absorbed.id)
    select * from {recruiter.catalog()}
    where name in (select jsonb_array_elements(absorbed.steps) ->> 'name' from absorbed)
    """)
}

// ## Who is who

fn entrants(edit tx: Tx, _: ByIndex, user: User, locked: Locked) -> List<Entrant> {
  // With the statuses in its `where`, Postgres might read all of the live offers for each row.
  tx.all<Entrant>("""
    select id, coalesce((
      select bool_or(status in ('outstanding', 'accepted'))
      from {user.offers()} where application_id = application.id), false) as holds_opening
    from {loading.to_vacancy(user, locked.vacancy.id)} order by id
    """)
}

fn shared_contacts(
  edit tx: Tx,
  by_index: ByIndex,
  user: User,
  locked: LockedMerge,
) -> List<SharedContact> {
  var shared = List<SharedContact>()
  moving = loading.to_vacancy(user, locked.source.vacancy.id)
  batches.each_batch(edit tx, by_index, user, moving, (same, batch) => {
    ours = batch.flat_map(each => each.pairs()
      .map(given => Known { application_id: each.id, pair: given }))
    contacts = ours.map(each => each.pair.contact)
    theirs = loading.known_by(edit same, user, locked.survivor.vacancy.id, contacts)
    shared.append(people.shared_contacts(ours, theirs))
  })

  shared
}

data Refusal is Json { error: Text, code: people.ClashCode, clashes: List<Clash> }

// An error has no room for a list, so this attaches the whole reply for `with_clashes` to send.
fn check_none(clashes: [Clash]) {
  first = clashes.first() else return
  named = first.application_ids.map(id => "{Int(id)}").join(" and ")
  reason = match first.code {
    :names_differ => "applications {named} have one contact, but different names"
    :two_offers => "applications {named} are one candidate's, and each has an offer"
  }

  reply = json.encode(Refusal { error: reason, code: first.code, clashes })
  fail error.with_attachment(error.conflict("applications clash"), "refusal", reply.into_bytes())
}

fn with_clashes(_request: http.Request, failure: error.Error) -> http.Response {
  [("refusal", reply)] = failure.attachments() else fail failure
  http.json(failure.status, reply.utf8_lossy())
}

// ## Carrying

fn carry_candidates(
  edit tx: Tx,
  by_index: ByIndex,
  user: User,
  locked: LockedMerge,
  plan: Merge,
  groups: [Group],
) -> List<United> {
  var all_united = List<United>()
  batches.each_batch_of_groups(edit tx, by_index, user, groups, (same, batch) => {
    united = batch.flat_map(saving.removals)
    carried = batch.map(group => plan.carry(group))
    saving.save(edit same, by_index, locked.transfer(), carried, united)
    all_united.append(united)
  })

  all_united.sorted_by(each => each.removed_id)
}

// This covers the survivor's own candidates too, since the merge may have given them a new check.
fn report_on(
  edit tx: Tx,
  by_index: ByIndex,
  user: User,
  survivor: Vacancy,
  take united: List<United>,
) -> Report {
  var placements = List<Placement>(), by_name = Map<Text, Group>()
  batches.each_batch(edit tx, by_index, user, loading.to_vacancy(user, survivor.id), (_, batch) => {
    for each in batch {
      by_name.get_or_insert(name_words(each.name).join(" "), []).push(each.id)
    }

    placements.append(batch.map(each => Placement {
      application_id: each.id,
      standing: each.standing(survivor.steps.value),
      offer: each.live_offer()?.status,
    }))
  })

  // The batches came in order of id, so these are sorted.
  lookalikes = by_name.values().filter(ids => ids.size > 1)
  Report { survivor, united, placements, lookalikes }
}
