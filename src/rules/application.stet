// One candidate's application to one vacancy, and where they stand in it.
import error
import json { Json }
import sql { Row }
import server/row_ids
import ../access { AccountId, ApplicationId, VacancyId }
import ./assessment { Assessment, first_lacking, has_failed, is_cleared }
import ./contact { Contact }
import ./steps { Step, StepName }

pub data Application is Json, row_ids.Searchable {
  id: ApplicationId,
  vacancy_id: VacancyId,
  name: Text,
  contact: Contact,
  is_withdrawn: Bool,
  assessments: List<Assessment> = [],
  panel: List<AccountId> = [],
}

pub Application is Row {
  skip assessments
  skip panel
}

pub type Status = withdrawn | failed | in_progress | ready
pub Status is Json

// This is never stored, so it can't fall behind the assessments or the vacancy's steps.
pub data Standing is Json { status: Status, next_step: StepName? }
pub Standing is row_ids.Searchable { skip next_step }

pub fn Application.standing(self, process: [Step]) -> Standing {
  claim result.next_step == first_lacking(@assessments, process).map(at => process[at].name)
  claim if result.status is :ready { @has_cleared(process) }

  next_step: StepName? = first_lacking(@assessments, process).map(at => process[at].name)
  status: Status = if @is_withdrawn {
    :withdrawn
  } else if process.any(step => has_failed(@assessments, step)) {
    :failed
  } else if next_step is not none {
    :in_progress
  } else {
    :ready
  }

  Standing { status, next_step }
}

pub spec fn Application.has_cleared(self, process: [Step]) -> Bool {
  every step in process {
    if step.is_required_check { is_cleared(@assessments, step) }
  }
}

// Steps are taken in order, and only once.
pub fn Application.check_can_take(self, process: [Step], step: StepName) {
  standing = @standing(process)
  if standing.status is not :in_progress {
    fail error.conflict("the application's status is {standing.status}", code: "not_in_progress")
  }

  if standing.next_step != step {
    fail error.conflict("that isn't the candidate's next step", code: "not_next_step")
  }
}
