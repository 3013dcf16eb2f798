// Integer expressions and conditions, and their values.
import ./fault { Fault }

pub table Operator | symbol: Str {
  add              | "+"
  subtract         | "-"
  multiply         | "*"
  divide           | "/"
  remainder        | "%"
}

// A symbol comes before any other that it starts with, since the parser tries them in order.
pub table Comparison | symbol: Str {
  equal              | "="
  unequal            | "<>"
  at_most            | "<="
  at_least           | ">="
  less               | "<"
  greater            | ">"
}

// A run of operators is a list and not a tree, so that a long one doesn't nest deeply.
pub type Expression =
  | literal(Int)
  | column(Text)
  | variable(Text)
  | chain(first: Expression, rest: List<(Operator, Expression)>)

pub type Condition =
  | compare(Expression, Comparison, Expression)
  | all_of(List<Condition>)
  | any_of(List<Condition>)
  | negated(Condition)
  | has_failed

pub type Variables = Map<Text, Int>

// What the names in an expression stand for.
pub data Scope {
  variables: read Variables,
  columns: [Text] = [],
  row: [Int] = [],
  has_failed: Bool = false,
}

pub fn Scope.value(self, expression: Expression) -> Int {
  claim never fails Fault.deadlock(_)

  match expression {
    :literal(number) => number
    :column(name) => @row[@columns.find(name) else panic("the parser checks each column")]
    :variable(name) => @variables.get(name) else fail Fault.no_value(name)
    :chain(first, rest) => {
      var value = @value(first)
      for (operator, operand) in rest { value = operator.apply(value, @value(operand)) }
      value
    }
  }
}

pub fn Scope.values(self, expressions: [Expression]) -> List<Int> {
  claim never fails Fault.deadlock(_)

  expressions.map(it => @value(it))
}

pub fn Scope.holds(self, condition: Condition) -> Bool {
  claim never fails Fault.deadlock(_)

  match condition {
    :compare(left, comparison, right) => comparison.holds(@value(left), @value(right))
    :all_of(parts) => parts.all(part => @holds(part))
    :any_of(parts) => parts.any(part => @holds(part))
    :negated(inner) => not @holds(inner)
    :has_failed => @has_failed
  }
}

fn Operator.apply(self, left: i128, right: i128) -> Int {
  if right == 0 and self is :divide | :remainder { fail Fault.division_by_zero }
  exact = match self {
    :add => left + right
    :subtract => left - right
    :multiply => left * right
    :divide => left / right
    :remainder => left % right
  }

  Int.of(exact) else fail Fault.out_of_range
}

fn Comparison.holds(self, left: Int, right: Int) -> Bool {
  match self {
    :equal => left == right
    :unequal => left != right
    :at_most => left <= right
    :at_least => left >= right
    :less => left < right
    :greater => left > right
  }
}
