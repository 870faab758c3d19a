// Saves the applications that a merge or a union has changed, and anyone's aliases.
import json { Json }
import sql
import server/db { Tx }
import ./access { ApplicationId, Transfer }
import ./loading
import ./planner { ByIndex }
import ./rules/application { Application }
import ./rules/pair { OwnedPair }

pub data United is Json, sql.Row { removed_id: ApplicationId, kept_id: ApplicationId }

// The first of a person's applications is the one that's kept.
pub fn removals(group: List<Application>) -> List<United> {
  group[1..].map(each => United { removed_id: each.id, kept_id: group[0].id })
}

// The applications, results and offers all exist already. They're upserted, since that saves a
// batch of them in one statement.
pub fn save(edit tx: Tx, _: ByIndex, transfer: Transfer, carried: [Application], united: [United]) {
  _ = tx.insert_all(
    transfer.applications(),
    carried,
    "(id) do update set vacancy_id = excluded.vacancy_id, is_withdrawn = excluded.is_withdrawn",
  )
  _ = tx.insert_all(
    transfer.assessments(),
    carried.flat_map(each => each.assessments),
    "(id) do update set application_id = excluded.application_id, credited_as = excluded.credited_as",
  )
  _ = tx.insert_all(
    transfer.offers(),
    carried.flat_map(each => each.offers),
    "(id) do update set application_id = excluded.application_id",
  )
  _ = tx.insert_all(
    transfer.assignments(),
    carried.flat_map(each => each.panel.map(member_id => loading.Assignment {
      application_id: each.id,
      member_id,
    })),
    "(application_id, member_id) do nothing",
  )

  _ = tx.insert_all(transfer.removals(), united)
  removed_ids = united.map(each => each.removed_id)
  all_ids = removed_ids + carried.map(each => each.id)
  tx.execute("delete from {transfer.aliases()} where application_id = any({all_ids})")
  tx.execute("delete from {transfer.assignments()} where application_id = any({removed_ids})")
  tx.execute("delete from {transfer.applications()} where id = any({removed_ids})")

  // This comes last, since the removed applications had these contacts until now.
  add_aliases(edit tx, transfer.aliases(), carried)
}

data AliasRow is sql.Row { alias: OwnedPair, position: Int }

// Any aliases that these had have to be deleted first.
pub fn add_aliases(edit tx: Tx, aliases: access.Writable<access.Aliases>, owners: [Application]) {
  rows = owners.flat_map(owner => List.filled_by(owner.aliases.size, position => {
    AliasRow { alias: owner.owned(owner.aliases[position]), position }
  }))

  _ = tx.insert_all(aliases, rows)
}
