// Parses expressions and conditions. Each use of a column, a variable or `failed` is added to
// `names`, for the caller to check, since a select only names its table afterward.
import ./expression { Comparison, Condition, Expression, Operator }
import ./reader { Name, Reader }

// What's inside parentheses may be of either kind, so the kind is checked where it's used.
type Term = number(Expression) | truth(Condition)
type Parsed { term: Term, offset: Size }

pub fn parse_expression(edit input: Reader, edit names: List<Name>) -> Expression {
  parsed = parse_sum(edit input, edit names)
  as_expression(input, parsed)
}

pub fn parse_condition(edit input: Reader, edit names: List<Name>) -> Condition {
  parsed = parse_or(edit input, edit names)
  as_condition(input, parsed)
}

fn as_expression(input: Reader, take parsed: Parsed) -> Expression {
  :number(expression) = parsed.term
    else fail input.error_at(parsed.offset, "expected a number, but this is a condition")

  expression
}

fn as_condition(input: Reader, take parsed: Parsed) -> Condition {
  :truth(condition) = parsed.term
    else fail input.error_at(parsed.offset, "expected a condition, but this is a number")

  condition
}

fn parse_or(edit input: Reader, edit names: List<Name>) -> Parsed {
  first = parse_and(edit input, edit names)
  if not input.is_at("or") { return first }
  var parts: List<Condition> = [as_condition(input, first)]
  while input.eat("or") {
    next = parse_and(edit input, edit names)
    parts.push(as_condition(input, next))
  }

  Parsed { term: :truth(:any_of(parts)), offset: first.offset }
}

fn parse_and(edit input: Reader, edit names: List<Name>) -> Parsed {
  first = parse_not(edit input, edit names)
  if not input.is_at("and") { return first }
  var parts: List<Condition> = [as_condition(input, first)]
  while input.eat("and") {
    next = parse_not(edit input, edit names)
    parts.push(as_condition(input, next))
  }

  Parsed { term: :truth(:all_of(parts)), offset: first.offset }
}

fn parse_not(edit input: Reader, edit names: List<Name>) -> Parsed {
  max_depth 200

  offset = input.offset()
  if not input.eat("not") { return parse_comparison(edit input, edit names) }
  inner = parse_not(edit input, edit names)
  Parsed { term: :truth(:negated(as_condition(input, inner))), offset }
}

fn parse_comparison(edit input: Reader, edit names: List<Name>) -> Parsed {
  left = parse_sum(edit input, edit names)
  comparison = eat_comparison(edit input) else return left
  right = parse_expression(edit input, edit names)
  Parsed {
    term: :truth(:compare(as_expression(input, left), comparison, right)),
    offset: left.offset,
  }
}

fn eat_comparison(edit input: Reader) -> Comparison? {
  if input.eat("!=") { return :unequal }
  Comparison.all.first_where(comparison => input.eat(comparison.symbol))
}

fn parse_sum(edit input: Reader, edit names: List<Name>) -> Parsed {
  parse_chain(edit input, [:add, :subtract], rest => parse_product(edit rest, edit names))
}

fn parse_product(edit input: Reader, edit names: List<Name>) -> Parsed {
  parse_chain(
    edit input,
    [:multiply, :divide, :remainder],
    rest => parse_atom(edit rest, edit names),
  )
}

fn parse_chain<E>(
  edit input: Reader,
  operators: [Operator],
  parse_operand: fn(edit Reader) -> Parsed fails E,
) -> Parsed {
  first = parse_operand(edit input)
  var rest = List<(Operator, Expression)>()
  while operators.first_where(operator => input.eat(operator.symbol)) is some(operator) {
    operand = parse_operand(edit input)
    rest.push((operator, as_expression(input, operand)))
  }

  if rest.is_empty() { return first }
  Parsed { term: :number(:chain(as_expression(input, first), rest)), offset: first.offset }
}

fn parse_atom(edit input: Reader, edit names: List<Name>) -> Parsed {
  max_depth 200

  offset = input.offset()
  if input.is_at_number() {
    return Parsed { term: :number(:literal(input.number())), offset }
  }

  if input.eat("-") {
    operand = parse_atom(edit input, edit names)
    negative: Expression = :chain(:literal(0), [(:subtract, as_expression(input, operand))])
    return Parsed { term: :number(negative), offset }
  }

  if input.eat("(") {
    inner = parse_or(edit input, edit names)
    input.need(")")
    return Parsed { term: inner.term, offset }
  }

  if input.eat("failed") {
    names.push(Name { text: "failed", offset })
    return Parsed { term: :truth(:has_failed), offset }
  }

  name = if input.is_at("@") { input.variable() } else { input.name("a value") }
  names.push(name)
  Parsed {
    term: :number(if name.is_variable() { :variable(name.text) } else { :column(name.text) }),
    offset,
  }
}
