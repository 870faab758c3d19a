// A coordinator merges two vacancies. rules/ decides, and this loads and saves.
import json { Json }
import server/db { Tx }
import server/http
import server/verbs { Verbs }
import ./access { Coordinator, Locked, LockedMerge, User, VacancyId }
import ./batches
import ./merges/clashes
import ./merges/matching
import ./merges/report { Report }
import ./offers
import ./planner { ByIndex }
import ./rules/merge { Equivalence, Merge }
import ./rules/people { Group, People }
import ./rules/steps { Step }
import ./rules/vacancy { Openings }
import ./saving { United }

pub fn add_routes(edit router: http.Router<access.Credential>) {
  // A merge is one transaction, however many candidates it carries.
  router.with(batches.long_request, slow => {
    slow.with_errors(clashes.send_refusal, group => {
      group.change("POST /merges", merge_vacancies)
      group.change("POST /merges/preview", preview, key: :ignored)
    })
  })
}

data MergeRequest is Json {
  source_id: VacancyId,
  survivor_id: VacancyId,
  openings: Openings,
  equivalences: List<Equivalence> = [],
  same_people: List<Group> = [],
}

fn merge_vacancies(coordinator: Coordinator, edit tx: Tx, request: MergeRequest) -> Report {
  user = coordinator.recruiter.user
  locked = coordinator.lock_merge(edit tx, request.source_id, request.survivor_id)
  all_offers = offers.count(edit tx, locked.source).plus(offers.count(edit tx, locked.survivor))
  earlier = earlier_steps(edit tx, coordinator, locked.source)

  // The statements above run once, and are planned as usual.
  by_index = planner.use_indexes(edit tx)
  moving = matching.entrants(edit tx, by_index, user, locked.source)

  // Of each person's applications, the first in this order is kept.
  everyone = matching.entrants(edit tx, by_index, user, locked.survivor) + moving
  people.check_same_people(everyone, request.same_people)

  plan = Merge(
    locked.source.vacancy, earlier, locked.survivor.vacancy, request.openings, request.equivalences,
    all_offers,
  )
  shared = matching.shared_contacts(edit tx, by_index, user, locked)
  found = People(everyone, shared, request.same_people)
  clashes.refuse_if_any(found.clashes)

  moving_ids = Set.of(moving.map(each => each.id))
  changed = found.groups.filter(group => group.size > 1 or moving_ids.has(group[0]))
  united = carry_candidates(edit tx, by_index, user, locked, plan, changed)
  locked.source.save(edit tx, plan.source)
  locked.survivor.save(edit tx, plan.survivor)
  Report(edit tx, by_index, user, plan.survivor, united)
}

// This makes the merge and undoes it, so a preview can't differ from the real thing.
fn preview(coordinator: Coordinator, edit tx: Tx, request: MergeRequest) -> Report {
  tx.savepoint(trial => {
    report = merge_vacancies(coordinator, edit trial, request)
    trial.rollback()
    report
  })
}

// The steps of every vacancy that was merged into this one, directly or through others.
fn earlier_steps(edit tx: Tx, coordinator: Coordinator, locked: Locked) -> List<Step> {
  recruiter = coordinator.recruiter
  tx.all<Step>("""
    with recursive absorbed as (
      select id, steps from {recruiter.vacancies()} where merged_into = {locked.vacancy.id}
      union
      select vacancy.id, vacancy.steps
      from {recruiter.vacancies()} join absorbed on vacancy.merged_into = absorbed.id)
    select * from {recruiter.catalog()}
    where name in (select jsonb_array_elements(absorbed.steps) ->> 'name' from absorbed)
    """)
}

fn carry_candidates(
  edit tx: Tx,
  by_index: ByIndex,
  user: User,
  locked: LockedMerge,
  plan: Merge,
  groups: [Group],
) -> List<United> {
  var all_united = List<United>()
  batches.each_batch_of_groups(edit tx, by_index, user, groups, (same, batch) => {
    united = batch.flat_map(saving.removals)
    carried = batch.map(group => plan.carry(group))
    saving.save(edit same, by_index, locked.transfer(), carried, united)
    all_united.append(united)
  })

  all_united.sorted_by(each => each.removed_id)
}
