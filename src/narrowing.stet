// Sets aside the rows that can make no difference to any order, so that a search needn't go through
// them. A query has the same variables in every order, so if none matches a setup row, then none
// changes it, and none ever comes to match it.
import ./history { History, QueryRun, for_each_query }
import ./orders { Difference }
import ./store { Row, RowId }

// The setup rows and a history, both without the `idle` rows.
pub data Narrowed { setup: Map<RowId, Row>, history: History, idle: Set<RowId> }

pub fn narrow(setup: Map<RowId, Row>, history: History) -> Narrowed {
  // It only sets aside rows that the outcome left as they were, so it hides no change.
  claim every id in result.idle { is_unchanged(id, setup, history) }

  // It keeps every transaction, and every other row.
  claim identical(result.history.sequences, history.sequences)
  claim every id: RowId {
    result.setup.get(id) == if result.idle.has(id) { none } else { setup.get(id) }
  }

  claim every table_id, rows in history.final_rows {
    result.history.final_rows.get(table_id) == without(result.idle, table_id, rows)
  }

  idle = idle_rows(setup, history)
  var final_rows = Map<Size, List<Row>>()
  for table_id, rows in history.final_rows { final_rows[table_id] = without(idle, table_id, rows) }

  Narrowed {
    setup: setup.filter((id, _) => not idle.has(id)),
    history: History { ..history, final_rows },
    idle,
  }
}

spec fn is_unchanged(id: RowId, setup: Map<RowId, Row>, history: History) -> Bool {
  setup.get(id) is some(row) and history.final_rows.get(id.table_id) is some(rows) and rows.has(row)
}

fn without(idle: Set<RowId>, table_id: Size, rows: [Row]) -> List<Row> {
  rows.filter(row => not idle.has(RowId { table_id, key: row[0] }))
}

// Puts the idle rows of the `whole` history back into a difference that was found without them.
pub fn Narrowed.widen(self, difference: Difference, whole: History) -> Difference {
  :final_rows(table_id, rows) = difference else return difference
  idle = whole.final_rows[table_id].filter(row => @idle.has(RowId { table_id, key: row[0] }))
  :final_rows(table_id, (rows + idle).sorted_by(row => row[0]))
}

// A table's selects, updates and deletes, and the keys of its inserts.
type Uses { scans: List<QueryRun> = [], inserted: Set<Int> = Set() }

fn idle_rows(setup: Map<RowId, Row>, history: History) -> Set<RowId> {
  claim every id in result { is_unchanged(id, setup, history) }

  var by_table = Map<Size, Uses>(), idle = Set<RowId>()
  for_each_query(history.sequences, run => {
    edit own = by_table.get_or_insert(run.query.source.id, Uses {})
    if run.inserted_keys() is some(keys) { own.inserted.extend(keys) } else { own.scans.push(run) }
  })

  for table_id, rows in history.final_rows {
    edit own = by_table[table_id]
    for row in rows {
      id = RowId { table_id, key: row[0] }
      if setup.get(id) != row or own.inserted.has(id.key) { continue }
      if own.scans.all(run => test_filter(run, row) is :rejects) {
        idle.add(id)
      } else if own.scans.all(run => test_filter(run, row) is not :matches) {
        // This row never changes, so a query that fails on it never gets to the later ones.
        own.scans.retain(run => test_filter(run, row) is :rejects)
      }
    }
  }

  idle
}

type FilterResult = matches | rejects | faults

fn test_filter(run: QueryRun, row: Row) -> FilterResult {
  is_match = run.query.matches(row, run.variables) catch _ { return :faults }
  if is_match { :matches } else { :rejects }
}
