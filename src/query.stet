// The statements that read or write rows.
import ./expression { Condition, Expression, Scope, Variables }

// The first column is the key.
pub data Table { id: Size, name: Text, columns: List<Text> }

pub data Query { source: Table, verb: Verb, filter: Condition = :all_of([]) }

pub type Verb =
  | select(Select)
  | insert(rows: List<List<Expression>>)
  | update(List<Assignment>)
  | delete

pub data Select { output: Output, into: List<Text>, is_locking: Bool }

// Totals add each expression up over the rows, so count(*) is the total of 1.
pub type Output = each_row(List<Expression>) | totals(List<Expression>)

pub data Assignment { column: Size, value: Expression }

pub fn Query.scope(self, row: [Int], variables: Variables) -> Scope {
  Scope { variables, columns: @source.columns, row }
}

pub fn Query.matches(self, row: [Int], variables: Variables) -> Bool {
  @scope(row, variables).holds(@filter)
}
