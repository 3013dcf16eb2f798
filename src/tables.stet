// The committed rows that one transaction of an order leaves the next.
import ./history { History }
import ./row_tree { RowTree }
import ./store { Row, RowId }

type Entry { table_id: Size, tree: RowTree = :empty }

// A search copies this at each turn, so it has just the history's tables, in declared order.
pub type Tables { entries: List<Entry> }

pub fn setup_tables(setup: Map<RowId, Row>, history: History) -> Tables {
  var tables = Tables { entries: history.final_rows.map((table_id, _) => Entry { table_id }) }
  for id, row in setup {
    if history.final_rows.has(id.table_id) { tables.put(id, row) }
  }

  tables
}

fn Tables.position(self, table_id: Size) -> Size {
  at = @entries.partition_point(entry => entry.table_id < table_id)
  if @entries.get(at)?.table_id != table_id { panic("a history has each table that it uses") }
  at
}

pub fn Tables.tree(self, table_id: Size) -> read RowTree { @entries[@position(table_id)].tree }

pub fn Tables.put(edit self, id: RowId, row: Row?) {
  edit entry = @entries[@position(id.table_id)]
  entry.tree = entry.tree.with_row(id.key, row)
}
