// One candidate's application to one vacancy.
import json { Json }
import sql { Row }
import ../access { ApplicationId, VacancyId }
import ./contact { Contact }

pub data Application is Json, Row {
  id: ApplicationId,
  vacancy_id: VacancyId,
  name: Text,
  contact: Contact,
  is_withdrawn: Bool,
}
