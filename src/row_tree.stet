// A table's rows, in a form that's cheap to copy. A changed tree shares all but one path with the
// old one, so a search can keep the rows from many points of an order.
import ./store { Row }

// Each level forks on the next bit of the key, from the lowest.
pub type RowTree = empty | leaf(Row) | fork(clear: Frozen<RowTree>, set: Frozen<RowTree>)

fn has_bit(key: Int, level: Size) -> Bool { ((key >> level) & 1) == 1 }

pub fn RowTree.get(self, key: Int, level: Size = 0) -> Row? {
  match self {
    :empty => none
    :leaf(row) => if row[0] == key { row } else { none }
    :fork(_, set) if has_bit(key, level) => set.get(key, level + 1)
    :fork(clear, _) => clear.get(key, level + 1)
  }
}

// Returns the tree with this row at its key, or with none there.
pub fn RowTree.with_row(self, key: Int, row: Row?, level: Size = 0) -> RowTree {
  match self {
    :fork(clear, set) if has_bit(key, level) =>
      :fork(clear, Frozen.of(set.with_row(key, row, level + 1)))
    :fork(clear, set) => :fork(Frozen.of(clear.with_row(key, row, level + 1)), set)
    :leaf(other) if other[0] != key => {
      empty = Frozen.of(RowTree.empty)
      RowTree.fork(empty, empty).with_row(other[0], copy other, level).with_row(key, row, level)
    }
    :leaf(_) | :empty => if row is some(kept) { :leaf(copy kept) } else { :empty }
  }
}

// Returns the rows in the order of their keys.
pub fn RowTree.rows(self) -> List<Row> {
  var rows = List<Row>()
  @add_rows_to(edit rows)
  rows.sort_by_int(row => row[0])
  rows
}

fn RowTree.add_rows_to(self, edit rows: List<Row>) {
  match self {
    :empty => {}
    :leaf(row) => rows.push(row)
    :fork(clear, set) => {
      clear.add_rows_to(edit rows)
      set.add_rows_to(edit rows)
    }
  }
}
