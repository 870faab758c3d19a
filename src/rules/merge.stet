// Merging one vacancy, the source, into another, the survivor.
import error
import json { Json }
import ../access { AccountId }
import ./application { Application }
import ./assessment { Assessment, Outcome, has_completed, has_failed, has_outcome }
import ./offer { Offer, OfferCounts }
import ./pair { Pair }
import ./steps { Step, StepName }
import ./union { any_has, has_result }
import ./vacancy { Openings, Vacancy }

// Says that the source's results for `step` also count for one of the survivor's steps.
pub data Equivalence is Json { step: StepName, counts_as: StepName }

data Credit { step: Step, counts_as: StepName }

// The two vacancies as the merge leaves them.
pub type Merge {
  pub readonly source: Vacancy,
  pub readonly survivor: Vacancy,
  credits: List<Credit>,
}

// `earlier` has the steps of the vacancies that were merged into the source, and `offers` counts
// those of both the source and the survivor.
pub fn Merge.new(
  source: Vacancy,
  earlier: [Step],
  survivor: Vacancy,
  openings: Openings,
  equivalences: [Equivalence],
  offers: OfferCounts,
) -> Merge {
  claim succeeds
    == (source.id != survivor.id
      and source.state is :open
      and survivor.state is :open
      and offers.outstanding + offers.accepted <= openings
      and every each in equivalences {
        each.is_allowed(source.steps.value + earlier, survivor.steps.value)
      })

  claim if succeeds {
    identical(result.source, Vacancy { ..source, state: :merged, merged_into: survivor.id })
      and identical(result.survivor, Vacancy { ..survivor, openings, steps: result.survivor.steps })
  }

  claim every taken: Assessment, step: Step {
    if succeeds {
      result.honors(taken, step) == is_due(taken, step, source.steps.value + earlier, equivalences)
    }
  }

  claim if succeeds {
    result.survivor.steps.value == merged_steps(source.steps.value, survivor.steps.value)
  }

  error.check(source.id != survivor.id, "a vacancy can't be merged into itself")
  declarable = source.steps.value + earlier
  credits = equivalences.map(each => to_credit(each, declarable, survivor.steps.value))

  source.check_open()
  var grown = survivor
  grown.set_openings(openings, offers)
  grown.steps = json.AsText(merged_steps(source.steps.value, survivor.steps.value))
  Merge {
    source: Vacancy { ..source, state: :merged, merged_into: survivor.id },
    survivor: grown,
    credits,
  }
}

spec fn Equivalence.is_allowed(self, source: [Step], survivor: [Step]) -> Bool {
  step_named(source, @step) is not none
    and step_named(survivor, @counts_as) is some(target)
    and not target.is_required_check
}

// Whether a result from the source should count for this step, given what was declared.
spec fn is_due(taken: Assessment, step: Step, source: [Step], declared: [Equivalence]) -> Bool {
  taken.counts_for(step)
    or (not step.is_required_check and any each in declared {
      each.counts_as == step.name
        and step_named(source, each.step) is some(own)
        and taken.counts_for(own)
    })
}

spec fn step_named(process: [Step], name: StepName) -> Step? {
  process.first_where(each => each.name == name)
}

fn to_credit(declared: Equivalence, source: [Step], survivor: [Step]) -> Credit {
  step = source.first_where(each => each.name == declared.step) else fail error.bad_request(
    "an equivalence's step has to be the source's, or that of a vacancy merged into it"
  )
  target = survivor.first_where(each => each.name == declared.counts_as)
    else fail error.bad_request("an equivalence's counts_as has to be one of the survivor's steps")
  error.check(
    not target.is_required_check,
    "nothing can stand in for a required check",
    code: "required_check",
  )
  Credit { step, counts_as: target.name }
}

// The source's required checks come along, or merging into a laxer vacancy would be a way to skip
// them.
fn merged_steps(source: [Step], survivor: [Step]) -> List<Step> {
  claim result.size >= survivor.size and result[..survivor.size] == survivor
  claim every step in source {
    if step.is_required_check { result.has(step) }
  }

  // No other step is added.
  claim every step in result[survivor.size..] {
    step.is_required_check and source.has(step) and not survivor.has(step)
  }

  survivor + source.filter(step => step.is_required_check and not survivor.has(step))
}

// Whether an assessment from the source counts for this step after the merge.
spec fn Merge.honors(self, taken: Assessment, step: Step) -> Bool {
  taken.counts_for(step)
    or (not step.is_required_check and any credit in @credits {
      credit.counts_as == step.name and taken.counts_for(credit.step)
    })
}

// Failures are credited as well as passes.
fn Merge.credited(self, taken: Assessment) -> Assessment {
  claim result == Assessment { ..taken, credited_as: result.credited_as }
  claim every step: Step { result.counts_for(step) == @honors(taken, step) }

  earned = @credits.filter(credit => taken.counts_for(credit.step)).map(credit => credit.counts_as)
  Assessment { ..taken, credited_as: taken.credited_as.union(Set.of(earned)) }
}

// Whether an application brings this outcome for a step. Only the source's results earn credit.
spec fn Merge.brings(self, applied: Application, step: Step, outcome: Outcome) -> Bool {
  if applied.vacancy_id == @survivor.id { return has_outcome(applied.assessments, step, outcome) }
  any taken in applied.assessments { taken.outcome == outcome and @honors(taken, step) }
}

fn Merge.in_survivor(self, applied: Application) -> Application {
  claim every step: Step, outcome: Outcome {
    has_outcome(result.assessments, step, outcome) == @brings(applied, step, outcome)
  }

  claim every step: Step, outcome: Outcome {
    has_result(result, step, outcome) == has_result(applied, step, outcome)
  }

  if applied.vacancy_id == @survivor.id { return applied }
  assessments = applied.assessments.map(each => @credited(each))
  Application { ..applied, vacancy_id: @survivor.id, assessments }
}

// Returns a candidate's one application to the survivor. `group` has all of theirs in the two
// vacancies, beginning with the one to keep.
pub fn Merge.carry(self, group: [Application]) -> Application {
  require not group.is_empty()

  claim fails == (group.count(each => each.holds_opening()) > 1)
  claim if succeeds { result.vacancy_id == @survivor.id }
  claim if succeeds {
    result.id == group[0].id and result.name == group[0].name and result.contact == group[0].contact
  }

  claim if succeeds {
    result.is_withdrawn == every each in group { each.is_withdrawn }
  }

  // It's known by every name and contact that any of them was, and by no other.
  claim every given: Pair {
    if succeeds {
      result.is_known_by(given) == any each in group { each.is_known_by(given) }
    }
  }

  // It has every panel, and nobody else.
  claim every member: AccountId {
    if succeeds {
      result.panel.has(member) == any each in group { each.panel.has(member) }
    }
  }

  claim every step: Step, outcome: Outcome {
    if succeeds {
      has_outcome(result.assessments, step, outcome)
        == any each in group { @brings(each, step, outcome) }
    }
  }

  // Each assessment is kept once, with its notes and its assessor, even if it's void.
  claim if succeeds {
    result.assessments.size == group.sum(each => each.assessments.size)
  }

  claim if succeeds {
    every each in group {
      every taken in each.assessments {
        any carried in result.assessments {
          carried
              == Assessment { ..taken, application_id: result.id, credited_as: carried.credited_as }
            and (each.vacancy_id != @survivor.id or carried.credited_as == taken.credited_as)
        }
      }
    }
  }

  // So they've passed or failed a step itself exactly if they had in any of the applications.
  claim every step: Step, outcome: Outcome {
    if succeeds {
      has_result(result, step, outcome) == any_has(group, step, outcome)
    }
  }

  // A step that they'd completed in any of them stays so, unless they've also failed it.
  claim every step: Step {
    if succeeds and not has_failed(result.assessments, step) {
      every each in group {
        if has_completed(each.assessments, step) { has_completed(result.assessments, step) }
      }
    }
  }

  // No offer is lost, changed or made up.
  claim if succeeds { result.offers.size == group.sum(each => each.offers.size) }
  claim if succeeds {
    every each in group {
      every made in each.offers {
        result.offers.has(Offer { ..made, application_id: result.id })
      }
    }
  }

  arrived = group.map(each => @in_survivor(each))
  prove every at in 0..group.size { arrived[at].assessments.size == group[at].assessments.size }
  prove arrived.sum(each => each.assessments.size) == group.sum(each => each.assessments.size)
  prove every step: Step, outcome: Outcome {
    (any each in arrived { has_outcome(each.assessments, step, outcome) })
      == any each in group { @brings(each, step, outcome) }
  }

  prove every at in 0..group.size { arrived[at].offers.size == group[at].offers.size }
  prove arrived.sum(each => each.offers.size) == group.sum(each => each.offers.size)
  prove every step: Step, outcome: Outcome {
    any_has(arrived, step, outcome) == any_has(group, step, outcome)
  }

  union.unite(arrived)
}

// Whatever the coordinator declares, someone who can be offered the job after a merge had really
// passed each required check of both vacancies, and had failed it in none of their applications.
pub proof fn nobody_skips_a_check(
  merge: Merge,
  source: [Step],
  survivor: [Step],
  required: Step,
  group: [Application],
) {
  require required.is_required_check, source.has(required) or survivor.has(required)
  require not group.is_empty()
  claim if (some(merge.carry(group)) catch _ { none }) is some(carried)
      and carried.standing(merged_steps(source, survivor)).status is :ready | :offered | :hired {
    any_has(group, required, :passed) and not any_has(group, required, :failed)
  }
}

// After a merge, a pass or a failure counts for a step exactly if it did before, or it came from
// the source and the coordinator declared it equivalent.
pub proof fn credits_what_was_declared(
  source: Vacancy,
  earlier: [Step],
  survivor: Vacancy,
  openings: Openings,
  declared: [Equivalence],
  offers: OfferCounts,
  group: [Application],
  step: Step,
  outcome: Outcome,
) {
  require not group.is_empty()
  claim if (some(
    Merge(source, earlier, survivor, openings, declared, offers).carry(group)
  ) catch _ {
    none
  }) is some(carried) {
    has_outcome(carried.assessments, step, outcome) == any each in group {
      if each.vacancy_id == survivor.id {
        has_outcome(each.assessments, step, outcome)
      } else {
        any taken in each.assessments {
          taken.outcome == outcome and is_due(taken, step, source.steps.value + earlier, declared)
        }
      }
    }
  }
}
