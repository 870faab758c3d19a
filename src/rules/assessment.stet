// What a candidate's assessments add up to.
import json { Json }
import sql { Row }
import ../access { AccountId, ApplicationId, AssessmentId, VacancyId }
import ./steps { Step, StepName }

pub type Outcome = passed | failed
pub Outcome is Json
pub Outcome is Row

pub data Assessment is Json, Row {
  id: AssessmentId,
  application_id: ApplicationId,
  taken_for: VacancyId,
  step: StepName,
  credited_as: Set<StepName>,  // The steps that merges have declared it equivalent to.
  outcome: Outcome,
  notes: Text,
  assessor_id: AccountId,
  recorded_at: Moment,
  voided_by: AccountId?,
}

pub fn Assessment.counts_for(self, step: Step) -> Bool {
  is_credited = not step.is_required_check and @credited_as.has(step.name)
  @voided_by is none and (@step == step.name or is_credited)
}

pub fn has_failed(assessments: [Assessment], step: Step) -> Bool {
  claim result == has_outcome(assessments, step, :failed)

  assessments.any(each => each.counts_for(step) and each.outcome is :failed)
}

pub fn has_completed(assessments: [Assessment], step: Step) -> Bool {
  claim result == is_completed(assessments, step)
  claim if step.is_required_check { result == is_cleared(assessments, step) }

  assessments.any(each => each.counts_for(step) and each.outcome is :passed)
    and not has_failed(assessments, step)
}

pub spec fn is_completed(assessments: [Assessment], step: Step) -> Bool {
  has_outcome(assessments, step, :passed) and not has_outcome(assessments, step, :failed)
}

// They have this outcome for the step itself, or by credit. It doesn't call `counts_for`, or a slip
// there would change the claims along with the code.
pub spec fn has_outcome(assessments: [Assessment], step: Step, outcome: Outcome) -> Bool {
  any each in assessments {
    is_result_of(each, step, outcome) or is_credit_for(each, step, outcome)
  }
}

spec fn is_credit_for(taken: Assessment, step: Step, outcome: Outcome) -> Bool {
  not step.is_required_check
    and taken.credited_as.has(step.name)
    and taken.outcome == outcome
    and taken.voided_by is none
}

// They passed this very check, and no failure of it stands.
pub spec fn is_cleared(assessments: [Assessment], required: Step) -> Bool {
  (any each in assessments { is_result_of(each, required, :passed) })
    and every each in assessments { not is_result_of(each, required, :failed) }
}

pub spec fn is_result_of(taken: Assessment, step: Step, outcome: Outcome) -> Bool {
  taken.step == step.name and taken.outcome == outcome and taken.voided_by is none
}

// Returns the position of the first step that the candidate still lacks.
pub fn first_lacking(assessments: [Assessment], process: [Step]) -> Size? {
  claim if result is some(at) {
    at < process.size and not has_completed(assessments, process[at])
  }

  claim every at in 0..(result else process.size) { has_completed(assessments, process[at]) }

  process.find_where(step => not has_completed(assessments, step))
}
