// The statements that read or write rows.
import ./expression { Condition, Expression, Scope, Variables }
import ./fault { Fault }
import ./store { Row }

// The first column is the key.
pub data Table { id: Size, name: Text, columns: List<Text> }

pub data Query {
  source: Table,
  verb: Verb,
  filter: Condition = :all_of([]),
  variables_used: List<Text> = [],
}

pub type Verb =
  | select(Select)
  | insert(rows: List<List<Expression>>)
  | update(List<Assignment>)
  | delete

pub data Select { output: Output, into: List<Text>, locking: Locking }

// `skip_locked` locks rows as `for_update` does, but skips one where that would wait.
pub type Locking = plain | for_update | skip_locked(RowLimit?)

pub type RowLimit = Int where it >= 1

// Totals add each expression up over the rows, so count(*) is the total of 1.
pub type Output = each_row(List<Expression>) | totals(List<Expression>)

pub data Assignment { column: Size, value: Expression }

pub spec fn Query.is_plain_select(self) -> Bool {
  @verb is :select(select) and select.locking is :plain
}

pub fn Query.skips_locked(self) -> Bool {
  @verb is :select(select) and select.locking is :skip_locked(_)
}

// Returns the most rows that the query may take, if it says.
pub fn Query.limit(self) -> RowLimit? {
  if @verb is :select(select) and select.locking is :skip_locked(limit) { limit } else { none }
}

pub fn Query.scope(self, row: [Int], variables: Variables) -> Scope {
  Scope { variables, columns: @source.columns, row }
}

pub fn Query.matches(self, row: [Int], variables: Variables) -> Bool {
  @scope(row, variables).holds(@filter)
}

pub fn Query.matching(self, rows: [Row], variables: Variables) -> List<Row> {
  claim never fails Fault.deadlock(_)

  rows.filter(row => @matches(row, variables))
}

// Returns what a select makes of the rows that it got.
pub fn Query.selected(self, output: Output, rows: [Row], variables: Variables) -> List<Row> {
  claim never fails Fault.deadlock(_)

  match output {
    :each_row(values) => rows.map(row => @scope(row, variables).values(values))
    :totals(values) => [values.map(value => @total(value, rows, variables))]
  }
}

fn Query.total(self, value: Expression, rows: [Row], variables: Variables) -> Int {
  var total: i128 = 0
  for row in rows { total += @scope(row, variables).value(value) }
  Int.of(total) else fail Fault.out_of_range
}
