// Parses a whole script. Each table and step has to be declared before it's used.
import ./execution { Isolation }
import ./expression_parser { parse_condition }
import ./query { Table }
import ./query_parser { check_names, parse_query, parse_row }
import ./reader { Name, Reader }
import ./script { Action, Block, Schedule, Script, Session, Statement, Step, StepId }
import ./store { RowId }

type Parser {
  input: Reader,
  script: Script = Script {},
  steps: Map<Text, StepId> = Map(),
  // Those that the current session has set so far.
  variables: Set<Text> = Set(),
}

pub fn parse_script(text: Str) -> Script {
  with_lf = text.replace("\r\n", "\n").replace("\r", "\n")
  var parser = Parser { input: Reader.new(with_lf) }
  parser.input.reject_sql_comments()
  parser.parse_all() catch TooDeep(_) {
    offset = parser.input.offset()
    fail parser.input.error_at(offset, "this is nested too deeply")
  }

  parser.script
}

fn Parser.parse_all(edit self) {
  while not @input.is_at_end() {
    if @input.eat("table") {
      @parse_table()
    } else if @input.eat("session") {
      @parse_session()
    } else if @input.eat("schedule") {
      schedule = @parse_schedule()
      @script.schedules.push(schedule)
    } else if not @input.eat(";") {
      fail @input.expected("'table', 'session' or 'schedule'")
    }
  }

  if @script.sessions.is_empty() { fail @input.expected("a session") }
}

fn new_name(edit input: Reader, kind: Str, is_taken: fn(Str) -> Bool) -> Text {
  name = input.name("a {kind}'s name")
  if is_taken(name.text) {
    fail input.error_at(name.offset, "there's already a {kind} '{name.text}'")
  }

  name.text
}

fn Parser.parse_table(edit self) {
  name = new_name(edit @input, "table", text => @script.tables.any(known => known.name == text))
  @input.need("(")
  var seen = Set<Text>()
  columns = @input.list(rest => new_name(edit rest, "column", text => not seen.add(text)))
  @input.need(")")
  source = Table { id: @script.tables.size, name, columns }

  var has_more = @input.eat("values")
  while has_more {
    offset = @input.offset()
    row = parse_row(edit @input, source, cell => cell.number())
    id = RowId { table_id: source.id, key: row[0] }
    if @script.setup.has(id) {
      fail @input.error_at(offset, "{name} already has the key {id.key}")
    }

    @script.setup[id] = row
    has_more = @input.eat(",")
  }

  @script.tables.push(source)
}

fn Parser.parse_session(edit self) {
  name = new_name(edit @input, "session", text => @script.sessions.any(known => known.name == text))
  isolation = @parse_isolation()
  @input.need("\{")
  @variables = Set()
  var steps = List<Step>()
  while steps.is_empty() or not @input.eat("}") {
    if not @input.is_at_label() {
      fail @input.expected(
        if steps.is_empty() { "a step, as in 'a1: commit'" } else { "a statement, a step or '}'" }
      )
    }

    label = new_name(edit @input, "step", text => @steps.has(text))
    @input.need(":")
    @steps[label] = StepId { session: @script.sessions.size, index: steps.size }
    statements = @parse_statements()
    if statements.is_empty() { fail @input.expected("a statement") }
    steps.push(Step { name: label, statements })
  }

  @script.sessions.push(Session { name, isolation, steps })
}

// There's no default, since every result depends on this choice.
fn Parser.parse_isolation(edit self) -> Isolation {
  if @input.eat("snapshot") and @input.eat("per") {
    for isolation in Isolation.all {
      if @input.eat(isolation.name) { return isolation }
    }
  }

  fail @input.expected("'snapshot per statement' or 'snapshot per transaction'")
}

fn Parser.parse_statements(edit self) -> Block {
  var statements = Block()
  while @parse_statement() is some(statement) {
    statements.push(Frozen.of(statement))
    _ = @input.eat(";")
  }

  statements
}

fn Parser.parse_statement(edit self) -> Statement? {
  start = @input.offset()
  if @input.is_at("if") { return @parse_branch() }
  action = try @parse_action()
  Statement { text: @input.text_since(start), action }
}

fn Parser.parse_branch(edit self) -> Statement {
  max_depth 200

  start = @input.offset()
  @input.need("if")
  var names = List<Name>()
  condition = parse_condition(edit @input, edit names)
  check_names(@input, names.filter(name => name.text != "failed"), none, @variables)
  text = @input.text_since(start)

  if_true = @parse_block()
  if_false: Block = if not @input.eat("else") {
    []
  } else if @input.is_at("if") {
    [Frozen.of(@parse_branch())]
  } else {
    @parse_block()
  }

  Statement { text, action: :branch(condition, if_true, if_false) }
}

fn Parser.parse_block(edit self) -> Block {
  @input.need("\{")
  statements = @parse_statements()
  if not @input.eat("}") { fail @input.expected("a statement or '}'") }
  statements
}

fn Parser.parse_action(edit self) -> Action? {
  start = @input.offset()
  if @input.eat("begin") {
    fail @input.error_at(start, "leave out 'begin': a transaction starts with its first statement")
  }

  if @input.eat("commit") { return :commit }
  if @input.is_at("savepoint") { return :savepoint(@parse_savepoint_name()) }
  if @input.eat("release") { return :release(@parse_savepoint_name()) }
  if @input.eat("rollback") {
    if @input.is_at("savepoint") and not @input.is_at_line_break() {
      fail @input.error_at(
        start,
        "did you mean 'rollback to'? For a whole rollback, put ';' before 'savepoint'",
      )
    }

    return if @input.eat("to") { :rollback_to(@parse_savepoint_name()) } else { :rollback }
  }

  :query(Frozen.of(try parse_query(edit @input, @script.tables, edit @variables)))
}

fn Parser.parse_savepoint_name(edit self) -> Text {
  _ = @input.eat("savepoint")
  @input.name("a savepoint's name").text
}

fn Parser.parse_schedule(edit self) -> Schedule {
  var schedule = Schedule(), taken = List.filled(@script.sessions.size, 0)
  while schedule.is_empty() or @input.is_at_name() {
    name = @input.name("a step's name")
    id = @steps.get(name.text)
      else fail @input.error_at(name.offset, "no step '{name.text}' is declared above")

    if id.index < taken[id.session] {
      fail @input.error_at(name.offset, "'{name.text}' is already in this schedule")
    }

    if id.index > taken[id.session] {
      skipped = @script.sessions[id.session].steps[taken[id.session]]
      fail @input.error_at(name.offset, "'{skipped.name}' has to come before '{name.text}'")
    }

    taken[id.session] += 1
    schedule.push(id)
  }

  schedule
}
