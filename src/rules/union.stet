// Making one application of several that are one person's.
import error
import ../access { AccountId, ApplicationId }
import ./application { Application }
import ./assessment { Assessment, Outcome, has_outcome, is_result_of }
import ./offer { Offer }
import ./pair { Pair }
import ./steps { Step }

// The first application is kept, and gains all that the others have.
pub fn unite(group: [Application]) -> Application {
  require not group.is_empty()

  claim fails == (group.count(each => each.holds_opening()) > 1)
  claim if succeeds {
    result.id == group[0].id
      and result.vacancy_id == group[0].vacancy_id
      and result.name == group[0].name
      and result.contact == group[0].contact
  }

  claim if succeeds {
    result.is_withdrawn == every each in group { each.is_withdrawn }
  }

  // It's known by every name and contact that any of them was, and by no other.
  claim every given: Pair {
    if succeeds {
      result.is_known_by(given) == any each in group { each.is_known_by(given) }
    }
  }

  // It has every panel, and nobody else.
  claim every member: AccountId {
    if succeeds {
      result.panel.has(member) == any each in group { each.panel.has(member) }
    }
  }

  // Each assessment is kept once, with its notes and its assessor, even if it's void.
  claim if succeeds {
    result.assessments.size == group.sum(each => each.assessments.size)
  }

  claim if succeeds {
    every each in group {
      every taken in each.assessments {
        result.assessments.has(Assessment { ..taken, application_id: result.id })
      }
    }
  }

  claim every step: Step, outcome: Outcome {
    if succeeds {
      has_outcome(result.assessments, step, outcome)
        == any each in group { has_outcome(each.assessments, step, outcome) }
    }
  }

  claim every step: Step, outcome: Outcome {
    if succeeds {
      has_result(result, step, outcome) == any_has(group, step, outcome)
    }
  }

  // No offer is lost, changed or made up.
  claim if succeeds { result.offers.size == group.sum(each => each.offers.size) }
  claim if succeeds {
    every each in group {
      every made in each.offers {
        result.offers.has(Offer { ..made, application_id: result.id })
      }
    }
  }

  if group.count(each => each.live_offer() is not none) > 1 {
    fail error.conflict("more than one of the applications has an offer", code: "two_offers")
  }

  kept = group[0]
  Application {
    ..kept,
    aliases: pair.others(kept.pair(), group.flat_map(each => each.pairs())),
    is_withdrawn: group.all(each => each.is_withdrawn),
    assessments: all_assessments(group, kept.id),
    offers: all_offers(group, kept.id),
    panel: Set.of(group.flat_map(each => each.panel)).keys(),
  }
}

pub spec fn has_result(applied: Application, step: Step, outcome: Outcome) -> Bool {
  any each in applied.assessments { is_result_of(each, step, outcome) }
}

pub spec fn any_has(group: [Application], step: Step, outcome: Outcome) -> Bool {
  any each in group { has_result(each, step, outcome) }
}

fn all_assessments(group: [Application], application_id: ApplicationId) -> List<Assessment> {
  claim result.size == group.sum(each => each.assessments.size)
  claim every each in group {
    every taken in each.assessments { result.has(Assessment { ..taken, application_id }) }
  }

  claim every carried in result {
    any each in group {
      any taken in each.assessments { carried == Assessment { ..taken, application_id } }
    }
  }

  group.flat_map(each => each.assessments).map(taken => Assessment { ..taken, application_id })
}

fn all_offers(group: [Application], application_id: ApplicationId) -> List<Offer> {
  claim result.size == group.sum(each => each.offers.size)
  claim every each in group {
    every made in each.offers { result.has(Offer { ..made, application_id }) }
  }

  group.flat_map(each => each.offers).map(made => Offer { ..made, application_id })
}

// A failure of one of the vacancy's steps, on any of the applications, stops the hire, whatever the
// others had passed.
pub proof fn failure_still_stands(group: [Application], process: [Step], failed: Step) {
  require not group.is_empty(), process.has(failed)
  require any each in group { has_outcome(each.assessments, failed, :failed) }
  claim if (some(unite(group)) catch _ { none }) is some(united) {
    united.standing(process).status is :failed | :withdrawn
  }
}
