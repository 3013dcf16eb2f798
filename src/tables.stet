// The committed rows that one transaction of an order leaves the next.
import ./row_tree { RowTree }
import ./store { Row, RowId }

type Entry { table_id: Size, tree: RowTree = :empty }

// A search copies this at each turn, so it has just the tables that the search is given.
pub type Tables { entries: List<Entry> }

// `table_ids` are in declared order, and each row is in one of those tables.
pub fn Tables.new(table_ids: [Size], rows: Map<RowId, Row>) -> Tables {
  var tables = Tables { entries: table_ids.map(table_id => Entry { table_id }) }
  for id, row in rows { tables.put(id, row) }
  tables
}

fn Tables.position(self, table_id: Size) -> Size {
  at = @entries.partition_point(entry => entry.table_id < table_id)
  if @entries.get(at)?.table_id != table_id {
    panic("a search has each table that its queries use")
  }

  at
}

pub fn Tables.tree(self, table_id: Size) -> read RowTree { @entries[@position(table_id)].tree }

pub fn Tables.put(edit self, id: RowId, row: Row?) {
  edit entry = @entries[@position(id.table_id)]
  entry.tree = entry.tree.with_row(id.key, row)
}
