// One candidate's application to one vacancy, and where they stand in it.
import error
import json { Json }
import sql { Row }
import unicode
import server/row_ids
import ../access { AccountId, ApplicationId, OfferId, VacancyId }
import ./assessment { Assessment, first_lacking, has_failed, is_cleared }
import ./contact { Contact }
import ./offer { Offer, OfferStatus }
import ./steps { Step, StepName }

pub data Application is Json, row_ids.Searchable {
  id: ApplicationId,
  vacancy_id: VacancyId,
  name: Text,
  contact: Contact,
  is_withdrawn: Bool,
  assessments: List<Assessment> = [],
  offers: List<Offer> = [],
  panel: List<AccountId> = [],
}

pub Application is Row {
  skip assessments
  skip offers
  skip panel
}

// Relatives may share a phone, and one mustn't inherit another's checks. So two applications with
// one contact are only united if their names agree too.
pub fn Application.is_named(self, name: Str) -> Bool { name_words(@name) == name_words(name) }

// Offices differ on whether the family name comes first.
fn name_words(name: Str) -> List<Text> {
  key = unicode.name_key(name).replace(",", " ")
  key.words().map(word => copy word).sorted()
}

// The offer that's outstanding or accepted. There's never more than one.
pub fn Application.live_offer(self) -> Offer? {
  @offers.first_where(each => each.status.holds_opening)
}

pub type Status = withdrawn | failed | in_progress | ready | offered | hired
pub Status is Json

// This is never stored, so it can't fall behind the assessments or the vacancy's steps.
pub data Standing is Json { status: Status, next_step: StepName? }
pub Standing is row_ids.Searchable { skip next_step }

pub fn Application.standing(self, process: [Step]) -> Standing {
  claim result.next_step == first_lacking(@assessments, process).map(at => process[at].name)
  claim if result.status is :ready | :offered | :hired { @has_cleared(process) }

  next_step: StepName? = first_lacking(@assessments, process).map(at => process[at].name)
  status: Status = if @is_withdrawn {
    :withdrawn
  } else if process.any(step => has_failed(@assessments, step)) {
    :failed
  } else if next_step is not none {
    :in_progress
  } else if @live_offer() is some(live) {
    if live.status is :accepted { :hired } else { :offered }
  } else {
    :ready
  }

  Standing { status, next_step }
}

pub spec fn Application.has_cleared(self, process: [Step]) -> Bool {
  every step in process {
    if step.is_required_check { is_cleared(@assessments, step) }
  }
}

// Steps are taken in order, and only once.
pub fn Application.check_can_take(self, process: [Step], step: StepName) {
  standing = @standing(process)
  if standing.status is not :in_progress {
    fail error.conflict("the application's status is {standing.status}", code: "not_in_progress")
  }

  if standing.next_step != step {
    fail error.conflict("that isn't the candidate's next step", code: "not_next_step")
  }
}

pub fn Application.check_can_withdraw(self) {
  if @live_offer() is not none {
    fail error.conflict("its offer has to be declined or withdrawn first", code: "has_offer")
  }
}

pub fn Application.check_can_be_offered(self, process: [Step]) {
  claim if succeeds { @has_cleared(process) and @live_offer() is none }

  status = @standing(process).status
  if status is not :ready {
    fail error.conflict("the application's status is {status}", code: "not_ready")
  }
}

pub fn Application.settled_offer(self, process: [Step], id: OfferId, status: OfferStatus) -> Offer {
  claim if succeeds and result.status is :accepted { @has_cleared(process) }

  // Settling never takes an opening that the offer didn't already hold.
  claim if succeeds {
    any each in @offers {
      each.id == result.id and each.status is :outstanding | :accepted
    }
  }

  error.check(status is not :outstanding, "an offer is settled as accepted, declined or withdrawn")
  current = @offers.first_where(each => each.id == id) else fail error.not_found()
  if not current.status.holds_opening {
    fail error.conflict("the offer has been {current.status}", code: "offer_ended")
  }

  // A merge or a void assessment may have set the candidate back since the offer was made.
  if status is :accepted and first_lacking(@assessments, process) is not none {
    fail error.conflict("the candidate has to pass every step first", code: "steps_lacking")
  }

  Offer { ..current, status }
}
