// Reads any number of applications, with only some of them in memory at a time.
import error
import sql
import server/db { Page, Tx }
import server/http
import ./access { ApplicationId, User }
import ./loading { with_details }
import ./planner { ByIndex }
import ./rules/application { Application }
import ./rules/people { Group }

// The limits for a route whose work grows with what a vacancy holds.
pub const long_request = http.Options { time_limit: 10m, cpu: 60s }

// Every merge or union adds to an application's details, so a count of rows doesn't limit memory.
// The limit on bytes holds for a page of a list too.
const max_batch_size = 100
const max_batch_bytes = 2_000_000

// How many of these sizes, from the first, make one batch. The first is taken however large it is.
fn count_that_fit(sizes: [Int]) -> Size {
  var bytes = 0
  for at, size in sizes {
    bytes += size
    if bytes > max_batch_bytes and at > 0 { return at }
  }

  sizes.size
}

// Ends the page early if its details wouldn't fit, but not before its first row.
pub fn page_that_fits(
  edit tx: Tx,
  user: User,
  rows: sql.Rows<access.Applications>,
  wanted: db.PageRequest,
) -> Page<Application> {
  page = tx.page<Application>(rows, "id", wanted)
  sizes = detail_sizes(edit tx, user, page.items.map(each => each.id))
  limit = count_that_fit(page.items.map(each => sizes[each.id]))
  if limit == page.items.size { return page }
  tx.page<Application>(rows, "id", db.PageRequest { ..wanted, limit })
}

data DetailSize is sql.Row { id: ApplicationId, bytes: Int }

// Roughly how many bytes each application's aliases, results and offers take.
fn detail_sizes(edit tx: Tx, user: User, ids: [ApplicationId]) -> Map<ApplicationId, Int> {
  sizes = tx.all<DetailSize>("""
    select id,
      (select coalesce(sum(250 + octet_length(notes) + 64 * cardinality(credited_as)), 0)
        from {user.assessments()} where application_id = application.id)
      + (select 100 * count(*) from {user.offers()} where application_id = application.id)
      + (select coalesce(sum(100 + octet_length(alias.name) + octet_length(alias.contact)), 0)
        from {user.aliases()} where application_id = application.id)
      as bytes
    from {user.applications()} where id = any({ids})
    """)
  Map.of(sizes, each => (each.id, each.bytes))
}

// Visits all of these applications, in order of id.
pub fn each_batch(
  edit tx: Tx,
  _: ByIndex,
  user: User,
  rows: sql.Rows<access.Applications>,
  visit: fn(edit Tx, [Application]) fails error.Error,
) {
  var wanted = db.PageRequest { limit: max_batch_size }
  loop {
    page = page_that_fits(edit tx, user, rows, wanted)
    batch = with_details(edit tx, user, page.items)
    visit(edit tx, batch)
    if page.next is none { return }
    wanted.after = page.next
  }
}

// Like `each_batch`, but a group's applications are always visited together.
pub fn each_batch_of_groups(
  edit tx: Tx,
  _: ByIndex,
  user: User,
  groups: [Group],
  visit: fn(edit Tx, [List<Application>]) fails error.Error,
) {
  for chunk in groups.chunks(max_batch_size) {
    sizes = detail_sizes(edit tx, user, chunk.flat_map(group => group))
    group_sizes = chunk.map(group => group.sum(id => sizes[id]))
    var start = 0
    while start < chunk.size {
      batch = chunk[start..].first_items(count_that_fit(group_sizes[start..]))
      ids = batch.flat_map(group => group)
      rows = tx.all<Application>("select * from {user.applications()} where id = any({ids})")
      by_id = Map.of(with_details(edit tx, user, rows), each => (each.id, each))
      visit(edit tx, batch.map(group => group.map(id => by_id[id])))
      start += batch.size
    }
  }
}
