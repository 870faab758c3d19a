// Recording the result of a step, and voiding one.
import error
import json { Json }
import server/db { Tx }
import server/http { Created }
import server/row
import server/verbs { Verbs }
import ./access { ApplicationId, AssessmentId, Coordinator, User }
import ./loading
import ./rules/assessment { Assessment, Outcome }
import ./rules/steps { StepName }

pub fn add_routes(edit router: http.Router<access.Credential>) {
  router.change("POST /applications/:id/assessments", assess)
  router.change("POST /applications/:id/assessments/:assessment_id/void", void)
}

type Notes = Text where it.char_count() <= 2_000, "can have at most 2,000 characters"
data NewAssessment is Json { step: StepName, outcome: Outcome, notes: Notes = "" }

fn assess(user: User, edit tx: Tx, id: ApplicationId, new: NewAssessment) -> Created<Assessment> {
  (locked, found) = loading.lock(edit tx, user, id)
  locked.vacancy.check_open()
  found.check_can_record(locked.vacancy.steps.value, new.step, new.outcome)
  Created(row.required(tx.execute_one<Assessment>("""
    insert into {locked.assessments()} (application_id, taken_for, step, outcome, notes, assessor_id)
    values ({id}, {found.vacancy_id}, {new.step}, {new.outcome}, {new.notes}, {user.id()})
    returning *
    """)))
}

// A void assessment stays on record, but counts for nothing, so its step can be taken again.
fn void(
  coordinator: Coordinator,
  edit tx: Tx,
  id: ApplicationId,
  assessment_id: AssessmentId,
) -> Assessment {
  user = coordinator.recruiter.user
  locked = user.lock_vacancy_of(edit tx, id)
  locked.vacancy.check_open()
  error.found(tx.execute_one<Assessment>("""
    update {locked.assessments()} set voided_by = coalesce(voided_by, {user.id()})
    where id = {assessment_id} and application_id = {id} returning *
    """))
}
