// A vacancy, as it's stored and shown.
import error
import json { Json }
import sql { Row }
import ../access { OfficeId, VacancyId }
import ../inputs { Label }
import ./steps { Step }

pub type Openings = Int where 1 <= it

// A vacancy is removed by cancelling or merging it. Its row stays, as a record.
pub type State = open | cancelled | merged
pub State is Json
pub State is Row

pub data Vacancy is Json, Row {
  id: VacancyId,
  office_id: OfficeId,
  title: Label,
  openings: Openings,
  steps: json.AsText<List<Step>>,
  state: State,
  merged_into: VacancyId?,
}

pub fn Vacancy.check_open(self) {
  if @state is not :open {
    fail error.conflict("the vacancy has been {@state}", code: "vacancy_removed")
  }
}
