// Parses select, insert, update and delete, and checks their tables, columns and variables.
import ./expression { Condition, Expression }
import ./expression_parser { parse_condition, parse_expression }
import ./query { Assignment, Locking, Output, Query, RowLimit, Select, Table }
import ./reader { Name, Reader }

// Returns none if what comes next isn't a query. `variables` are those that the session has set so
// far, and a select adds to them.
pub fn parse_query(edit input: Reader, tables: [Table], edit variables: Set<Text>) -> Query? {
  var names = List<Name>()
  var query = if input.eat("select") {
    parse_select(edit input, tables, edit names)
  } else if input.eat("insert") {
    parse_insert(edit input, tables, edit names)
  } else if input.eat("update") {
    parse_update(edit input, tables, edit names)
  } else if input.eat("delete") {
    input.need("from")
    source = parse_table_name(edit input, tables)
    Query { source, verb: :delete, filter: parse_filter(edit input, edit names) }
  } else {
    return none
  }

  check_names(input, names, if query.verb is :insert(_) { none } else { query.source }, variables)
  if query.verb is :select(select) { variables.extend(select.into) }
  query.variables_used = names.filter(name => name.is_variable()).map(name => name.text)
  query
}

// `source` is the table whose columns may be used, if there is one.
pub fn check_names(input: Reader, names: [Name], source: Table?, variables: Set<Text>) {
  for name in names {
    if name.is_variable() {
      if not variables.has(name.text) {
        fail input.error_at(name.offset, "no earlier select of this session sets {name.text}")
      }
    } else if name.text == "failed" {
      fail input.error_at(name.offset, "'failed' can only be used in an if")
    } else if source is some(known) {
      _ = find_column(input, known, name)
    } else {
      fail input.error_at(name.offset, "a column can't be used here: did you mean @{name.text}?")
    }
  }
}

fn find_column(input: Reader, source: Table, name: Name) -> Size {
  source.columns.find(name.text)
    else fail input.error_at(name.offset, "{source.name} has no column '{name.text}'")
}

fn parse_table_name(edit input: Reader, tables: [Table]) -> Table {
  name = input.name("a table's name")
  tables.first_where(known => known.name == name.text)
    else fail input.error_at(name.offset, "no table '{name.text}' is declared above")
}

fn parse_filter(edit input: Reader, edit names: List<Name>) -> Condition {
  if input.eat("where") { parse_condition(edit input, edit names) } else { :all_of([]) }
}

fn parse_select(edit input: Reader, tables: [Table], edit names: List<Name>) -> Query {
  listed: Output? = if input.eat("*") { none } else { parse_output(edit input, edit names) }
  into_offset = input.offset()
  into = if input.eat("into") { input.list(rest => rest.variable().text) } else { List<Text>() }
  input.need("from")
  source = parse_table_name(edit input, tables)
  output = listed else Output.each_row(source.columns.map(name => Expression.column(name)))
  width = match output {
    :each_row(values) | :totals(values) => values.size
  }

  if not into.is_empty() and into.size != width {
    fail input.error_at(into_offset, "expected {width.with_noun("variable", "variables")}")
  }

  filter = parse_filter(edit input, edit names)
  locking = parse_locking(edit input)
  Query { source, verb: :select(Select { output, into, locking }), filter }
}

// The words after `for update` aren't reserved, so one may be the next step's name.
fn parse_locking(edit input: Reader) -> Locking {
  if not input.eat("for") { return :plain }
  input.need("update")
  if input.is_at_label() or not input.eat("skip") { return :for_update }
  input.need("locked")
  if input.is_at_label() or not input.eat("limit") { return :skip_locked(none) }
  :skip_locked(parse_limit(edit input))
}

fn parse_limit(edit input: Reader) -> RowLimit {
  offset = input.offset()
  message = "a limit has to be a 64-bit integer that's written out, and at least 1"
  number = input.number() catch _ { fail input.error_at(offset, message) }

  // A number may be just the start of what was written, as in `1 + 1` or `1.5`.
  is_alone = input.is_at_word() or input.is_at(";") or input.is_at("}") or input.is_at_end()
  if not is_alone { fail input.error_at(offset, message) }
  RowLimit.of(number) else fail input.error_at(offset, message)
}

fn parse_output(edit input: Reader, edit names: List<Name>) -> Output {
  are_totals = is_at_total(input)
  values = input.list(rest => {
    offset = rest.offset()
    if is_at_total(rest) != are_totals {
      fail rest.error_at(offset, "count and sum can't be mixed with other values")
    }

    if are_totals {
      parse_total(edit rest, edit names)
    } else {
      parse_expression(edit rest, edit names)
    }
  })

  if are_totals { :totals(values) } else { :each_row(values) }
}

// Without its parenthesis, count or sum is a column's name.
fn is_at_total(input: Reader) -> Bool {
  var ahead = copy input
  (ahead.eat("count") or ahead.eat("sum")) and ahead.eat("(")
}

fn parse_total(edit input: Reader, edit names: List<Name>) -> Expression {
  if input.eat("count") {
    for token in ["(", "*", ")"] { input.need(token) }
    return :literal(1)
  }

  for token in ["sum", "("] { input.need(token) }
  value = parse_expression(edit input, edit names)
  input.need(")")
  value
}

fn parse_insert(edit input: Reader, tables: [Table], edit names: List<Name>) -> Query {
  input.need("into")
  source = parse_table_name(edit input, tables)
  input.need("values")
  rows = input.list(
    rest => parse_row(edit rest, source, cell => parse_expression(edit cell, edit names))
  )
  Query { source, verb: :insert(rows) }
}

// Parses a value for each column, in parentheses.
pub fn parse_row<T, E>(
  edit input: Reader,
  source: Table,
  parse_value: fn(edit Reader) -> T fails E,
) -> List<T> {
  offset = input.offset()
  input.need("(")
  values = input.list(parse_value)
  input.need(")")
  if values.size != source.columns.size {
    fail input.error_at(
      offset,
      "a row of {source.name} has {source.columns.size.with_noun("value", "values")}",
    )
  }

  values
}

fn parse_update(edit input: Reader, tables: [Table], edit names: List<Name>) -> Query {
  source = parse_table_name(edit input, tables)
  input.need("set")
  var assigned = Set<Size>()
  assignments = input.list(rest => {
    name = rest.name("a column's name")
    column = find_column(rest, source, name)
    if column == 0 {
      fail rest.error_at(name.offset, "a key can't be updated: delete and insert")
    }

    if not assigned.add(column) {
      fail rest.error_at(name.offset, "'{name.text}' is set twice")
    }

    rest.need("=")
    Assignment { column, value: parse_expression(edit rest, edit names) }
  })

  Query { source, verb: :update(assignments), filter: parse_filter(edit input, edit names) }
}
