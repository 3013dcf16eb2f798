// Leaves out of a search what can make no difference to any order, so that judging needn't go
// through it. Rows are cut down in three steps, each from what the one before has left:
//
// 1. `narrow` leaves out the tables that no counted query uses. They keep their setup rows, both in
//    the outcome and in every order.
// 2. It also leaves out the idle rows of the other tables. A query has the same variables in every
//    order, so if none matches a setup row, then none changes it, and none ever comes to match it.
//    `widen` puts these back where a verdict shows a whole table.
// 3. At each turn of an order, `rows_in_reach` in replay.stet gives the transaction just the tables
//    that it scans and the keys that it inserts. The other rows stay in the search for later turns.
import ./history { History, QueryRun }
import ./orders { Difference, Search }
import ./store { Row, RowId, Store }

part narrowing_terms

// A search, and the setup rows that were left out of its tables.
pub data Narrowed { search: Search, idle: Set<RowId> }

// `store` is as the history left it.
pub fn narrow(history: History, setup: Map<RowId, Row>, store: Store) -> Narrowed {
  // It only sets aside rows that the outcome left as they were, so it hides no change.
  claim every id in result.idle { is_unchanged(id, setup, store.committed_rows(id.table_id)) }

  // It only leaves out a table that no counted query uses, and a row that they all ignore.
  claim every run in history.queries() { result.search.final_rows.has(run.query.source.id) }
  claim every run in history.queries() {
    every id in result.idle {
      id.table_id != run.query.source.id
        or ignores(run, id, setup, store.committed_rows(id.table_id))
    }
  }

  // It keeps every transaction, and every other row of the tables that it keeps.
  claim identical(result.search.sequences, history.sequences)
  claim every id: RowId {
    is_kept = result.search.final_rows.has(id.table_id) and not result.idle.has(id)
    result.search.setup.get(id) == if is_kept { setup.get(id) } else { none }
  }

  claim every table_id, rows in result.search.final_rows {
    rows == without(result.idle, table_id, store.committed_rows(table_id))
  }

  by_table = uses_by_table(history.queries())
  used = Map.of(by_table.keys().sorted(), table_id => (table_id, store.committed_rows(table_id)))
  prove every table_id, _ in by_table { used.has(table_id) }
  var idle = Set<RowId>(), final_rows = Map<Size, List<Row>>()
  for table_id, rows in used {
    invariant every id in idle {
      by_table.get(id.table_id) is some(own)
        and used.get(id.table_id) is some(its)
        and own.leave_idle(id, setup, its)
    }

    by_table[table_id].add_idle_rows(table_id, rows, setup, edit idle)
  }

  for table_id, rows in used { final_rows[table_id] = without(idle, table_id, rows) }

  prove every table_id, _ in used { final_rows.has(table_id) }
  kept = setup.filter((id, _) => final_rows.has(id.table_id) and not idle.has(id))
  Narrowed { search: Search { sequences: history.sequences, setup: kept, final_rows }, idle }
}

fn without(idle: Set<RowId>, table_id: Size, rows: [Row]) -> List<Row> {
  rows.filter(row => not idle.has(RowId { table_id, key: row[0] }))
}

// Puts the idle rows back into a difference that was found without them.
pub fn Narrowed.widen(self, difference: Difference, setup: Map<RowId, Row>) -> Difference {
  :final_rows(table_id, rows) = difference else return difference
  idle = @idle.filter_map(id => if id.table_id == table_id { copy setup[id] } else { none })
  :final_rows(table_id, (rows + idle).sorted_by(row => row[0]))
}

// A table's selects, updates and deletes, and the keys of its inserts.
type Uses { scans: List<QueryRun> = [], inserted: Set<Int> = Set() }

// A table that no counted query uses has no entry.
fn uses_by_table(queries: [read QueryRun]) -> Map<Size, Uses> {
  claim every run in queries {
    result.get(run.query.source.id) is some(own) and own.includes(run)
  }

  var by_table = Map<Size, Uses>()
  for run in queries {
    edit own = by_table.get_or_insert(run.query.source.id, Uses {})
    match run.reach() {
      :keys(keys) => own.inserted.extend(keys)
      :whole_table => own.scans.push(run)
    }
  }

  by_table
}

// `final_rows` are the table's, in key order.
fn Uses.add_idle_rows(
  self,
  table_id: Size,
  final_rows: [Row],
  setup: Map<RowId, Row>,
  edit idle: Set<RowId>,
) {
  claim every id in idle {
    (old idle).has(id) or (id.table_id == table_id and @leave_idle(id, setup, final_rows))
  }

  // A row that nothing matches never changes. So a scan that fails on it does so in every order,
  // and never gets to the later rows.
  var stopped = Set<Size>()
  for at, row in final_rows {
    invariant every scan in stopped {
      scan < @scans.size and fails_before(@scans[scan], at, final_rows)
    }

    id = RowId { table_id, key: row[0] }
    if setup.get(id) != row or @inserted.has(id.key) { continue }
    match @test_filters(row, stopped) {
      :all_reject => idle.add(id)
      :one_matches => {}
      :some_fail(scans) => stopped.extend(scans)
    }
  }
}

// What the scans that get to a row make of it. Those that fail are given by their positions.
type Filtering = all_reject | one_matches | some_fail(scans: List<Size>)

fn Uses.test_filters(self, row: Row, stopped: Set<Size>) -> Filtering {
  claim if result is :all_reject {
    every at, run in @scans { stopped.has(at) or rejects(run, row) }
  }

  claim if result is :some_fail(scans) {
    every at in scans { at < @scans.size and fails_on(@scans[at], row) }
  }

  var failing = List<Size>()
  for at, run in @scans {
    if stopped.has(at) { continue }
    is_match = run.query.matches(row, run.variables) catch _ {
      failing.push(at)
      continue
    }

    if is_match { return :one_matches }
  }

  if failing.is_empty() { :all_reject } else { :some_fail(failing) }
}
