// A vacancy, and the limits that its offers and required checks put on it.
import error
import json { Json }
import sql { Row }
import ../access { OfficeId, VacancyId }
import ../inputs { Label }
import ./application { Application }
import ./offer { OfferCounts }
import ./steps { Step }

pub type Openings = Int where 1 <= it

// A vacancy is removed by cancelling or merging it. Its row stays, as a record.
pub type State = open | cancelled | merged
pub State is Json
pub State is Row

pub data Vacancy is Json, Row {
  id: VacancyId,
  office_id: OfficeId,
  title: Label,
  openings: Openings,
  steps: json.AsText<List<Step>>,
  state: State,
  merged_into: VacancyId?,
}

pub fn Vacancy.check_open(self) {
  claim succeeds == (@state is :open)

  if @state is not :open {
    fail error.conflict("the vacancy has been {@state}", code: "vacancy_removed")
  }
}

fn check_room(openings: Openings, offers: Int) {
  if offers > openings {
    fail error.conflict(
      "that would leave {offers} outstanding or accepted offers, with openings for {openings}",
      code: "too_few_openings",
    )
  }
}

pub fn Vacancy.check_can_offer(self, offers: OfferCounts) {
  claim succeeds == (@state is :open and offers.outstanding + offers.accepted < @openings)

  @check_open()
  check_room(@openings, offers.total() + 1)
}

pub fn Vacancy.set_openings(edit self, openings: Openings, offers: OfferCounts) {
  claim succeeds == ((old @state) is :open and offers.outstanding + offers.accepted <= openings)
  claim if succeeds { identical(self, Vacancy { ..old self, openings }) }

  @check_open()
  check_room(openings, offers.total())
  @openings = openings
}

// A required check can't be dropped, or someone who lacks it or has failed it could be hired.
pub fn Vacancy.set_steps(edit self, process: [Step]) {
  claim succeeds
    == ((old @state) is :open and every step in old @steps.value {
      if step.is_required_check { process.has(step) }
    })

  claim if succeeds {
    @steps.value == process and identical(self, Vacancy { ..old self, steps: @steps })
  }

  @check_open()
  if @steps.value.any(step => step.is_required_check and not process.has(step)) {
    fail error.conflict(
      "the steps have to keep each of its required checks",
      code: "required_check",
    )
  }

  @steps = json.AsText(process)
}

// `hires` counts those whose standing is hired. Anyone else who has accepted could never finish.
pub fn Vacancy.cancel(edit self, offers: OfferCounts, hires: Int) {
  claim succeeds == ((old @state) is :open and offers.outstanding == 0 and hires == offers.accepted)
  claim if succeeds { identical(self, Vacancy { ..old self, state: :cancelled }) }

  @check_open()
  if offers.outstanding > 0 {
    fail error.conflict(
      "its outstanding offers have to be settled, or carried over by a merge",
      code: "outstanding_offer",
    )
  }

  if hires != offers.accepted {
    fail error.conflict(
      "everyone who has accepted an offer has to pass every step first, or drop out",
      code: "steps_lacking",
    )
  }

  @state = :cancelled
}

// Whatever list a recruiter sends, someone who can then be offered the job or hired has passed each
// check that the vacancy required before it, and each that it requires now.
pub proof fn no_change_skips_a_check(before: Vacancy, process: [Step], applied: Application) {
  claim if with_steps(before, process) is some(after)
      and applied.standing(after.steps.value).status is :ready | :offered | :hired {
    applied.has_cleared(before.steps.value) and applied.has_cleared(process)
  }
}

spec fn with_steps(before: Vacancy, process: [Step]) -> Vacancy? {
  var after = before
  after.set_steps(process) catch _ { return none }
  after
}
