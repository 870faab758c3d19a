// One candidate's application to one vacancy, and where they stand in it.
import error
import json { Json }
import sql { Row }
import server/row_ids
import ../access { AccountId, ApplicationId, OfferId, VacancyId }
import ./assessment {
  Assessment, Outcome, first_lacking, has_failed, has_outcome, is_cleared, is_completed,
}
import ./contact { Contact }
import ./offer { Offer, OfferStatus }
import ./pair { OwnedPair, Pair }
import ./steps { Step, StepName }

pub data Application is Json {
  id: ApplicationId,
  vacancy_id: VacancyId,
  name: Text,
  contact: Contact,
  aliases: List<Pair> = [],
  is_withdrawn: Bool,
  assessments: List<Assessment> = [],
  offers: List<Offer> = [],
  panel: List<AccountId> = [],
}

pub Application is Row {
  skip aliases
  skip assessments
  skip offers
  skip panel
}

pub Application is row_ids.Searchable {
  skip name
  skip contact
  skip aliases
}

pub fn Application.pair(self) -> Pair { Pair { name: @name, contact: @contact } }

// All that it's known by, beginning with its own pair.
pub fn Application.pairs(self) -> List<Pair> { [@pair()] + @aliases }

pub fn Application.owned(self, take given: Pair) -> OwnedPair {
  OwnedPair { application_id: @id, vacancy_id: @vacancy_id, pair: given }
}

pub spec fn Application.is_known_by(self, given: Pair) -> Bool {
  Pair { name: @name, contact: @contact }.key() == given.key()
    or any alias in @aliases { alias.key() == given.key() }
}

// The offer that's outstanding or accepted. There's never more than one.
pub fn Application.live_offer(self) -> Offer? {
  claim (result is not none) == @holds_opening()

  @offers.first_where(each => each.status.holds_opening)
}

pub spec fn Application.holds_opening(self) -> Bool {
  @has_offer(:outstanding) or @has_offer(:accepted)
}

spec fn Application.has_offer(self, status: OfferStatus) -> Bool {
  any each in @offers { each.status == status }
}

pub type Status = withdrawn | failed | in_progress | ready | offered | hired
pub Status is Json

// This is never stored, so it can't fall behind the assessments or the vacancy's steps.
pub data Standing is Json { status: Status, next_step: StepName? }
pub Standing is row_ids.Searchable { skip next_step }

pub fn Application.standing(self, process: [Step]) -> Standing {
  claim result.next_step == first_lacking(@assessments, process).map(at => process[at].name)
  claim if result.status is :ready | :offered | :hired { @has_cleared(process) }
  claim (result.status is :withdrawn) == @is_withdrawn
  claim match result.status {
    :withdrawn => true
    :failed => @has_failure(process)
    :in_progress => not @has_failure(process) and not @has_finished(process)
    :ready => @has_finished(process) and not @holds_opening()
    :offered => @has_finished(process) and @has_offer(:outstanding)
    :hired => @has_finished(process) and @has_offer(:accepted)
  }

  next_step: StepName? = first_lacking(@assessments, process).map(at => process[at].name)
  status: Status = if @is_withdrawn {
    :withdrawn
  } else if process.any(step => has_failed(@assessments, step)) {
    :failed
  } else if next_step is not none {
    :in_progress
  } else if @live_offer() is some(live) {
    if live.status is :accepted { :hired } else { :offered }
  } else {
    :ready
  }

  Standing { status, next_step }
}

pub spec fn Application.has_cleared(self, process: [Step]) -> Bool {
  every step in process {
    if step.is_required_check { is_cleared(@assessments, step) }
  }
}

spec fn Application.has_finished(self, process: [Step]) -> Bool {
  every step in process { is_completed(@assessments, step) }
}

spec fn Application.has_failure(self, process: [Step]) -> Bool {
  any step in process { has_outcome(@assessments, step, :failed) }
}

// Bad news from a required check, such as a police report, can arrive at any time.
pub fn Application.check_can_record(self, process: [Step], step: StepName, outcome: Outcome) {
  spec required = Step { name: step, is_required_check: true }
  claim succeeds
    == if outcome is :failed and process.has(required) {
      not has_outcome(@assessments, required, :failed)
    } else {
      @is_at(process, step)
    }

  // Turning away a failed check never leaves someone free to be hired.
  claim if fails and outcome is :failed and process.has(required) {
    @standing(process).status is :failed | :withdrawn
  }

  // Nobody passes a step while an earlier result of it stands.
  claim if succeeds and outcome is :passed {
    every each in @assessments { each.step != step or each.voided_by is not none }
  }

  listed = Step { name: step, is_required_check: true }
  if outcome is :passed or not process.has(listed) { return @check_can_take(process, step) }
  if has_failed(@assessments, listed) {
    fail error.conflict("a failure of that check already stands", code: "not_in_progress")
  }
}

// They're still in the running, and this is the first step that they haven't completed.
spec fn Application.is_at(self, process: [Step], step: StepName) -> Bool {
  not @is_withdrawn and not @has_failure(process) and any at in 0..process.size {
    process[at].name == step
      and @has_finished(process[..at])
      and not is_completed(@assessments, process[at])
  }
}

// Steps are taken in order, and only once.
fn Application.check_can_take(self, process: [Step], step: StepName) {
  claim succeeds == @is_at(process, step)

  // Nobody gets a second try at a step while their first result stands.
  claim if succeeds {
    every each in @assessments { each.step != step or each.voided_by is not none }
  }

  standing = @standing(process)
  if standing.status is not :in_progress {
    fail error.conflict("the application's status is {standing.status}", code: "not_in_progress")
  }

  if standing.next_step != step {
    fail error.conflict("that isn't the candidate's next step", code: "not_next_step")
  }
}

pub fn Application.check_can_withdraw(self) {
  claim fails == @holds_opening()

  if @live_offer() is not none {
    fail error.conflict("its offer has to be declined or withdrawn first", code: "has_offer")
  }
}

pub fn Application.check_can_be_offered(self, process: [Step]) {
  claim succeeds == (not @is_withdrawn and @has_finished(process) and not @holds_opening())
  claim if succeeds { @has_cleared(process) }

  status = @standing(process).status
  if status is not :ready {
    fail error.conflict("the application's status is {status}", code: "not_ready")
  }
}

pub fn Application.settled_offer(self, process: [Step], id: OfferId, status: OfferStatus) -> Offer {
  spec named = @offers.first_where(each => each.id == id)
  claim succeeds
    == (named is some(made) and made.status is :outstanding | :accepted and match status {
      :outstanding => false
      :accepted => @has_finished(process)
      :declined | :withdrawn => true
    })

  claim if succeeds { named is some(made) and result == Offer { ..made, status } }
  claim if succeeds and result.status is :accepted { @has_cleared(process) }

  error.check(status is not :outstanding, "an offer is settled as accepted, declined or withdrawn")
  current = @offers.first_where(each => each.id == id) else fail error.not_found()
  if not current.status.holds_opening {
    fail error.conflict("the offer has been {current.status}", code: "offer_ended")
  }

  // The candidate may have been set back since the offer was made: by a merge, a union, a change of
  // steps, a void result or a check's late failure.
  if status is :accepted and first_lacking(@assessments, process) is not none {
    fail error.conflict("the candidate has to pass every step first", code: "steps_lacking")
  }

  Offer { ..current, status }
}
