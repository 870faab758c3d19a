// The steps of a hiring process.
import json { Json }
import sql { Row }
import server/row_ids

pub type StepName = Text
  where is_step_name(it), "must have 1 to 60 lower-case letters, digits and hyphens"

fn is_step_name(name: Str) -> Bool {
  1 <= name.size <= 60 and name.bytes.all(byte => byte is 'a'..='z' | '0'..='9' | '-')
}

// Steps come from one catalog, whose entries never change. So a name means the same in every
// office.
pub data Step is Json, Row { name: StepName, is_required_check: Bool }
pub Step is row_ids.Searchable { skip name }
