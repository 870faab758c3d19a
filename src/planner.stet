// Every setting of Postgres's planner that a route changes.
//
// Postgres plans by statistics that lag behind a rush of applicants, and know nothing of the rows
// that a merge has just moved. It may then read a whole table, or compile a statement, for every
// batch. So a handler that reads or saves applications in batches calls `use_indexes`, once. Any
// other runs with the usual settings.
import error
import server/db { Tx }

// A function that takes one of these runs after `use_indexes`, and depends on that for its speed.
pub check ByIndex {}

// Has Postgres look rows up by index, from here until the transaction has committed.
pub fn use_indexes(edit tx: Tx) -> ByIndex {
  set_all(edit tx, "off", [
    "enable_seqscan", "enable_bitmapscan", "enable_indexonlyscan", "enable_hashjoin",
    "enable_mergejoin", "jit",
  ])
  ByIndex {}
}

// Also has it take rows in an index's order, instead of sorting or hashing them, but only in `run`.
pub fn ByIndex.without_sorting<R>(self, edit tx: Tx, run: fn(edit Tx) -> R fails error.Error) -> R {
  ways_to_sort: List<Text> = ["enable_sort", "enable_hashagg"]
  set_all(edit tx, "off", ways_to_sort)
  found = run(edit tx)
  set_all(edit tx, none, ways_to_sort)
  found
}

// None restores each setting's usual value.
fn set_all(edit tx: Tx, value: Str?, names: [Text]) {
  _ = tx.all<Text>("select set_config(name, {value}, true) from unnest({names}::text[]) name")
}
