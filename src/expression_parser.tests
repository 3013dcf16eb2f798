import scan
import ./expression { Scope, Variables }
import ./fault { Fault }
import ./query { Table }
import ./query_parser { check_names }

const columns: List<Text> = ["id", "amount"]
const variables: Variables = Map.of_pairs([("@x", 7)])

// The program never evaluates a name that hasn't passed this check.
fn check_as_a_query(input: Reader, names: [Name]) {
  known: List<Text> = ["@x", "@y"]
  check_names(input, names, Table { id: 0, name: "t", columns }, Set.of(known))
}

fn value(text: Str) -> Int {
  var input = Reader.new(text), names = List<Name>()
  expression = parse_expression(edit input, edit names)
  expect input.is_at_end()
  check_as_a_query(input, names)
  Scope { variables, columns, row: [1, 20] }.value(expression)
}

fn holds(text: Str) -> Bool {
  var input = Reader.new(text), names = List<Name>()
  condition = parse_condition(edit input, edit names)
  expect input.is_at_end()
  check_as_a_query(input, names)
  Scope { variables, columns, row: [1, 20] }.holds(condition)
}

fn mistake(text: Str) -> Text {
  _ = holds(text) catch scan.ParseError(e) { return "{e.column}: {e.message}" }
  "none"
}

test "arithmetic has the usual precedence, and rounds toward zero" {
  expect value("1 + 2 * 3") == 7
  expect value("(1 + 2) * -@x") == -21
  expect value("amount - 3 - id # a comment") == 16
  expect value("amount-3") == 17
  expect value("-7 / 2") == -3
  expect value("-7 % 2") == -1
  expect value("-9223372036854775808 % -1") == 0
  expect value("0" + " + 1".repeat(10_000)) == 10_000
}

test "arithmetic faults instead of wrapping" {
  expect value("1 / 0") fails Fault.division_by_zero
  expect value("1 % 0") fails Fault.division_by_zero
  expect value("9223372036854775807 + 1") fails Fault.out_of_range
  expect value("-9223372036854775808 / -1") fails Fault.out_of_range
  expect value("@y") fails Fault.no_value("@y")
}

test "each comparison" (left: Int, right: Int) {
  expect holds("{left} = {right}") == (left == right)
  expect holds("{left} <> {right}") == (left != right)
  expect holds("{left} != {right}") == (left != right)
  expect holds("{left} < {right}") == (left < right)
  expect holds("{left} <= {right}") == (left <= right)
  expect holds("{left} > {right}") == (left > right)
  expect holds("{left} >= {right}") == (left >= right)
}

test "not binds tighter than and, and that tighter than or" {
  expect holds("1 = 1 OR 1 = 2 AND 1 = 2")
  expect not holds("(1 = 1 or 1 = 2) and 1 = 2")
  expect not holds("not 1 = 2 and 1 = 2")
  expect holds("id = 1 or 1 / 0 = 1")
}

test "a mistake is reported where it is" {
  expect mistake("1 + 2") == "1: expected a condition, but this is a number"
  expect mistake("1 + (2 = 2) = 3") == "5: expected a number, but this is a condition"
  expect mistake("(1 = 2") == "7: expected ')', but the script ends"
  expect mistake("1 = - -r") == "8: t has no column 'r'"
  expect mistake("1 = from") == "5: expected a value, but found 'from'"
  expect mistake("1 = @ x") == "5: expected a variable's name right after '@'"
  expect mistake("1 = 9223372036854775808") == "5: '9223372036854775808' isn't a 64-bit integer"
  expect holds("(".repeat(1000)) fails TooDeep {}
}
