// Merging one vacancy, the source, into another, the survivor.
import error
import json { Json }
import ../access { AccountId, ApplicationId }
import ./application { Application }
import ./assessment { Assessment, Outcome, has_completed, has_failed, has_outcome, is_result_of }
import ./offer { Offer, OfferCounts }
import ./steps { Step, StepName }
import ./vacancy { Openings, Vacancy }

// Says that the source's results for `step` also count for one of the survivor's steps.
pub data Equivalence is Json { step: StepName, counts_as: StepName }

data Credit { step: Step, counts_as: StepName }

// The two vacancies as the merge leaves them.
pub type Merge {
  pub readonly source: Vacancy,
  pub readonly survivor: Vacancy,
  credits: List<Credit>,
}

// `earlier` has the steps of the vacancies that were merged into the source, and `offers` counts
// those of both the source and the survivor.
pub fn Merge.new(
  source: Vacancy,
  earlier: [Step],
  survivor: Vacancy,
  openings: Openings,
  equivalences: [Equivalence],
  offers: OfferCounts,
) -> Merge {
  claim succeeds
    == (source.id != survivor.id
      and source.state is :open
      and survivor.state is :open
      and offers.outstanding + offers.accepted <= openings
      and every each in equivalences {
        each.is_allowed(source.steps.value + earlier, survivor.steps.value)
      })

  claim if succeeds {
    identical(result.source, Vacancy { ..source, state: :merged, merged_into: survivor.id })
      and identical(result.survivor, Vacancy { ..survivor, openings, steps: result.survivor.steps })
  }

  claim every taken: Assessment, step: Step {
    if succeeds {
      result.honors(taken, step) == is_due(taken, step, source.steps.value + earlier, equivalences)
    }
  }

  claim if succeeds {
    result.survivor.openings == openings and offers.outstanding + offers.accepted <= openings
  }

  claim if succeeds {
    result.survivor.steps.value == merged_steps(source.steps.value, survivor.steps.value)
  }

  error.check(source.id != survivor.id, "a vacancy can't be merged into itself")
  declarable = source.steps.value + earlier
  credits = equivalences.map(each => to_credit(each, declarable, survivor.steps.value))

  source.check_open()
  var grown = survivor
  grown.set_openings(openings, offers)
  grown.steps = json.AsText(merged_steps(source.steps.value, survivor.steps.value))
  Merge {
    source: Vacancy { ..source, state: :merged, merged_into: survivor.id },
    survivor: grown,
    credits,
  }
}

spec fn Equivalence.is_allowed(self, source: [Step], survivor: [Step]) -> Bool {
  step_named(source, @step) is not none
    and step_named(survivor, @counts_as) is some(target)
    and not target.is_required_check
}

// Whether a result from the source should count for this step, given what was declared.
spec fn is_due(taken: Assessment, step: Step, source: [Step], declared: [Equivalence]) -> Bool {
  taken.counts_for(step)
    or (not step.is_required_check and any each in declared {
      each.counts_as == step.name
        and step_named(source, each.step) is some(own)
        and taken.counts_for(own)
    })
}

spec fn step_named(process: [Step], name: StepName) -> Step? {
  process.first_where(each => each.name == name)
}

fn to_credit(declared: Equivalence, source: [Step], survivor: [Step]) -> Credit {
  step = source.first_where(each => each.name == declared.step) else fail error.bad_request(
    "an equivalence's step has to be the source's, or that of a vacancy merged into it"
  )
  target = survivor.first_where(each => each.name == declared.counts_as)
    else fail error.bad_request("an equivalence's counts_as has to be one of the survivor's steps")
  error.check(
    not target.is_required_check,
    "nothing can stand in for a required check",
    code: "required_check",
  )
  Credit { step, counts_as: target.name }
}

// The source's required checks come along, or merging into a laxer vacancy would be a way to skip
// them.
fn merged_steps(source: [Step], survivor: [Step]) -> List<Step> {
  claim result.size >= survivor.size and result[..survivor.size] == survivor
  claim every step in source {
    if step.is_required_check { result.has(step) }
  }

  // Nobody is set back by any other step.
  claim every step in result[survivor.size..] {
    step.is_required_check and source.has(step) and not survivor.has(step)
  }

  survivor + source.filter(step => step.is_required_check and not survivor.has(step))
}

// Whether an assessment from the source counts for this step after the merge.
spec fn Merge.honors(self, taken: Assessment, step: Step) -> Bool {
  taken.counts_for(step)
    or (not step.is_required_check and any credit in @credits {
      credit.counts_as == step.name and taken.counts_for(credit.step)
    })
}

// Failures are credited as well as passes.
fn Merge.credited(self, taken: Assessment, application_id: ApplicationId) -> Assessment {
  claim result == Assessment { ..taken, application_id, credited_as: result.credited_as }
  claim every step: Step { result.counts_for(step) == @honors(taken, step) }

  earned = @credits.filter(credit => taken.counts_for(credit.step)).map(credit => credit.counts_as)
  Assessment { ..taken, application_id, credited_as: taken.credited_as.union(Set.of(earned)) }
}

// Returns the candidate's one application to the survivor. `moved` is theirs in the source, and
// `repeat` is the one that they already have in the survivor, if they applied to both.
pub fn Merge.carry(self, moved: Application, repeat: Application?) -> Application {
  claim fails
    == (repeat is some(own)
      and (own.pair().key() != moved.pair().key()
        or (moved.live_offer() is not none and own.live_offer() is not none)))

  claim if succeeds { result.vacancy_id == @survivor.id }
  claim if succeeds {
    known = repeat else moved
    result.id == known.id and result.name == known.name and result.contact == known.contact
  }

  claim if succeeds {
    result.is_withdrawn == (moved.is_withdrawn and (repeat?.is_withdrawn else true))
  }

  // It has both panels, and nobody else.
  claim every member: AccountId {
    if succeeds {
      result.panel.has(member)
        == (moved.panel.has(member) or (repeat is some(own) and own.panel.has(member)))
    }
  }

  // Only the source's results earn credit.
  claim every step: Step, outcome: Outcome {
    if succeeds {
      has_outcome(result.assessments, step, outcome)
        == ((any taken in moved.assessments { taken.outcome == outcome and @honors(taken, step) })
          or (repeat is some(own) and has_outcome(own.assessments, step, outcome)))
    }
  }

  // Each assessment is kept once, with its notes and its assessor, even if it's void.
  claim if succeeds {
    result.assessments.size == moved.assessments.size + (repeat?.assessments.size else 0)
  }

  claim if succeeds and repeat is some(own) {
    every taken in own.assessments { result.assessments.has(taken) }
  }

  claim if succeeds {
    every taken in moved.assessments {
      any carried in result.assessments {
        carried
          == Assessment { ..taken, application_id: result.id, credited_as: carried.credited_as }
      }
    }
  }

  // So they've passed or failed a step itself exactly if they had in either vacancy.
  claim every step: Step, outcome: Outcome {
    if succeeds {
      has_result(result, step, outcome)
        == (has_result(moved, step, outcome)
          or (repeat is some(own) and has_result(own, step, outcome)))
    }
  }

  // A step that they'd completed in either vacancy stays so, unless they've also failed it.
  claim every step: Step {
    if succeeds and not has_failed(result.assessments, step) {
      if has_completed(moved.assessments, step)
          or (repeat is some(own) and has_completed(own.assessments, step)) {
        has_completed(result.assessments, step)
      }
    }
  }

  // No offer is lost or changed.
  claim if succeeds {
    every made in moved.offers {
      result.offers.has(Offer { ..made, application_id: result.id })
    }
  }

  claim if succeeds and repeat is some(own) {
    every made in own.offers { result.offers.has(made) }
  }

  // Nor is one made up.
  claim if succeeds {
    result.offers.size == moved.offers.size + (repeat?.offers.size else 0)
  }

  kept = repeat else Application { ..moved, assessments: [], offers: [] }
  if repeat is some(own) and own.pair().key() != moved.pair().key() {
    fail error.conflict(
      "applications {Int(moved.id)} and {Int(own.id)} have one contact, but different names",
      code: "names_differ",
    )
  }

  if moved.live_offer() is not none and kept.live_offer() is not none {
    fail error.conflict(
      "applications {Int(moved.id)} and {Int(kept.id)} are one candidate's, and both have an offer",
      code: "two_offers",
    )
  }

  Application {
    ..kept,
    vacancy_id: @survivor.id,
    is_withdrawn: kept.is_withdrawn and moved.is_withdrawn,
    assessments: kept.assessments + moved.assessments.map(each => @credited(each, kept.id)),
    offers: kept.offers + moved.offers.map(each => Offer { ..each, application_id: kept.id }),
    panel: kept.panel + moved.panel.filter(member => not kept.panel.has(member)),
  }
}

spec fn has_result(applied: Application, step: Step, outcome: Outcome) -> Bool {
  any each in applied.assessments { is_result_of(each, step, outcome) }
}

// Whatever the coordinator declares, someone who can be offered the job after a merge had really
// passed each required check of both vacancies, and had failed it in neither.
pub proof fn nobody_skips_a_check(
  merge: Merge,
  source: [Step],
  survivor: [Step],
  required: Step,
  moved: Application,
  repeat: Application?,
) {
  require required.is_required_check, source.has(required) or survivor.has(required)
  claim if (some(merge.carry(moved, repeat)) catch _ { none }) is some(carried)
      and carried.standing(merged_steps(source, survivor)).status is :ready | :offered | :hired {
    either_has(moved, repeat, required, :passed)
      and not either_has(moved, repeat, required, :failed)
  }
}

spec fn either_has(moved: Application, repeat: Application?, step: Step, outcome: Outcome) -> Bool {
  has_result(moved, step, outcome) or (repeat is some(own) and has_result(own, step, outcome))
}

// After a merge, a pass or a failure counts for a step exactly if it did before, or it came from
// the source and the coordinator declared it equivalent.
pub proof fn credits_what_was_declared(
  source: Vacancy,
  earlier: [Step],
  survivor: Vacancy,
  openings: Openings,
  declared: [Equivalence],
  offers: OfferCounts,
  moved: Application,
  repeat: Application?,
  step: Step,
  outcome: Outcome,
) {
  claim if (some(
    Merge(source, earlier, survivor, openings, declared, offers).carry(moved, repeat)
  ) catch _ {
    none
  }) is some(carried) {
    has_outcome(carried.assessments, step, outcome)
      == ((any taken in moved.assessments {
        taken.outcome == outcome and is_due(taken, step, source.steps.value + earlier, declared)
      }) or (repeat is some(own) and has_outcome(own.assessments, step, outcome)))
  }
}
