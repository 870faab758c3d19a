// Finds who is who among a merge's applications. This loads what rules/people decides by.
import server/db { Tx }
import ../access { Locked, LockedMerge, User }
import ../batches
import ../loading
import ../planner { ByIndex }
import ../rules/people { Entrant, SharedContact }

pub fn entrants(edit tx: Tx, _: ByIndex, user: User, locked: Locked) -> List<Entrant> {
  // With the statuses in its `where`, Postgres might read all of the live offers for each row.
  tx.all<Entrant>("""
    select id, coalesce((
      select bool_or(status in ('outstanding', 'accepted'))
      from {user.offers()} where application_id = application.id), false) as holds_opening
    from {loading.to_vacancy(user, locked.vacancy.id)} order by id
    """)
}

pub fn shared_contacts(
  edit tx: Tx,
  by_index: ByIndex,
  user: User,
  locked: LockedMerge,
) -> List<SharedContact> {
  var shared = List<SharedContact>()
  moving = loading.to_vacancy(user, locked.source.vacancy.id)
  batches.each_batch(edit tx, by_index, user, moving, (same, batch) => {
    ours = batch.flat_map(each => each.pairs().map(given => each.owned(given)))
    contacts = ours.map(each => each.pair.contact)
    theirs = loading.pairs_with(edit same, user, locked.survivor.vacancy.id, contacts)
    shared.append(people.shared_contacts(ours, theirs))
  })

  shared
}
