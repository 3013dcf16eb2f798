// A second, plain model of the rules in README.md, which shares no code with the program. It has
// two tables with a few keys. A snapshot is a copy of both, and savepoints are marks in a log.
import ./random_script { Op, Output, Plan, Rows, Slot, Table, Value, Variable, slots }

// `changes` counts the commits that wrote the row, apart from those that found none and left none.
type Cell { value: Int?, changes: Int = 0 }
type Cells = Map<Slot, Cell>
type Entry { slot: Slot, is_write: Bool, value: Int? }

// A row, as its place and its column n.
type Row = (Slot, Int)

type Underway {
  left: List<Row>,
  got: List<Row> = [],
  passed: List<Slot> = [],
  skipped: List<Slot> = [],
}

table first_value(source: Table, key: Int) -> Int? {
  :t | -1 => 0
  :t | 2  => 1
  :t | 9  => 2
  :r | 2  => 3
  _  | _  => none
}

type Client {
  plan: Plan,
  ops: List<Op> = [],
  steps_taken: Size = 0,
  variables: Map<Variable, Int> = Map(),
  log: List<Entry> = [],
  marks: List<(Int, Size)> = [],
  snapshot: Cells? = none,
  has_failed: Bool = false,
  underway: Underway? = none,
}

type Waiting { waiter: Size, holder: Size, slot: Slot }
type Trouble { text: Text, circle: Text = "" }

// `detail` is what a transcript adds to the result.
pub data Answer { text: Text, detail: Text = "" }

// `variables` are as they were before the turn.
pub data Turn {
  client: Size,
  step: Text,
  op: Op,
  statement: Text,
  variables: Map<Variable, Int>,
  answer: Answer,
}

pub type World {
  cells: Cells = Map.of(slots, slot => (slot, Cell { value: first_value(slot.source, slot.key) })),
  clients: List<Client>,
  waiting: List<Waiting> = [],
  // Who has waited or given way for each row and not yet had a turn at it, with the earliest first.
  line: List<(Size, Slot)> = [],
  pub readonly turns: List<Turn> = [],
}

pub fn World.new(plans: [Plan]) -> World { World { clients: plans.map(plan => Client { plan }) } }

pub fn World.ready(self) -> List<Size> {
  var ids = List<Size>()
  for id, client in @clients {
    is_blocked = @waiting.any(it => it.waiter == id)
    if not is_blocked and client.steps_taken < client.plan.steps.size { ids.push(id) }
  }

  ids
}

pub fn World.transcript(self) -> List<Text> {
  width = @turns.map(turn => turn.step.size).max() else 0
  @turns.map(
    turn => "{turn.step.pad_end(width)}  s{turn.client}  {turn.statement} -> "
      + turn.answer.text
      + turn.answer.detail
  )
}

pub fn World.wait_of(self, id: Size) -> Text? {
  wait = try @waiting.first_where(it => it.waiter == id)
  "waits for s{wait.holder} on {wait.slot.name()}"
}

pub fn World.outcome(self) -> List<Text> {
  left_out = ["waits", "gives way", "skipped", "true", "false", "ok"]
  var lines = List<Text>()
  for id in 0..@clients.size {
    results = @turns
      .filter(
        turn => turn.client == id and not left_out.any(it => turn.answer.text.starts_with(it))
      )
      .map(turn => "{turn.step} {turn.answer.text}")
    if not results.is_empty() { lines.push("s{id}: {results.join("; ")}") }
  }

  lines + @ending()
}

pub fn World.ending(self) -> List<Text> {
  var lines = List<Text>()
  for id, client in @clients {
    if not client.log.is_empty() {
      lines.push(listing("s{id} still holds ", slot => client.log.any(entry => entry.slot == slot)))
    }

    if @wait_of(id) is some(wait) { lines.push("s{id} still {wait}") }
    var left = ""
    for at in client.steps_taken..client.plan.steps.size { left += " s{id}_{at}" }
    if not left.is_empty() { lines.push("s{id} never ran{left}") }
  }

  for source in Table.all {
    rows =
      slots.filter(slot => slot.source == source).filter_map(slot => (slot, try @cells[slot].value))
    lines.push("final {source.name}: {rows_text(rows)}")
  }

  lines
}

pub fn World.step(edit self, first: Size) {
  @clients[first].ops = @clients[first].plan.steps[@clients[first].steps_taken]
  @clients[first].steps_taken += 1
  var queue: List<Size> = [first]
  while not queue.is_empty() {
    id = queue.remove(0)
    while not @clients[id].ops.is_empty() and not @waiting.any(it => it.waiter == id) {
      op = @clients[id].ops.remove(0)
      resumed = if @clients[id].underway is none { "" } else { "(resumed) " }
      variables = copy @clients[id].variables
      answer = @perform(id, op) catch trouble { @suffer(id, trouble) }
      step = "s{id}_{@clients[id].steps_taken - 1}"
      statement = resumed + op.text().cut_text(" \{").0
      @turns.push(Turn { client: id, step, op, statement, variables, answer })
      if answer.text.starts_with("gives way") {
        queue.push(id)
        break
      }

      for (waiter, slot) in @line {
        if not @waiting.has(Waiting { waiter, holder: id, slot }) { continue }
        minds_locks = @clients[waiter].ops[0] is not :insert(_)
        if not @clients[id].log.any(
          entry => entry.slot == slot and (entry.is_write or minds_locks)
        ) {
          queue.push(waiter)
          @waiting.retain(other => other.waiter != waiter)
        }
      }
    }
  }
}

pub fn World.restore_variables(edit self, turn: Turn) {
  @clients[turn.client].variables = turn.variables
}

// Performs another world's turn again, and returns its result.
pub fn World.repeat(edit self, turn: Turn) -> Text {
  if turn.answer.text.starts_with("error: write conflict") {
    return @suffer(turn.client, Trouble { text: turn.answer.text.trim_prefix("error: ") }).text
  }

  answer = @perform(turn.client, turn.op) catch trouble { @suffer(turn.client, trouble) }
  answer.text
}

fn World.suffer(edit self, id: Size, trouble: Trouble) -> Answer {
  @line.retain(((waiter, _)) => waiter != id)
  edit client = @clients[id]
  if trouble.text == "deadlock" { client.marks.clear() }
  client.has_failed = true
  losses = client.go_back()
  Answer { text: "error: {trouble.text}", detail: trouble.circle + losses }
}

fn World.perform(edit self, id: Size, op: Op) -> Answer {
  edit client = @clients[id]
  if op is :commit | :rollback {
    var answer = Answer { text: "committed" }
    if op is :rollback or client.has_failed {
      client.marks.clear()
      answer = Answer { text: "rolled back", detail: client.go_back() }
    }

    for slot, edit cell in @cells {
      entry = client.last_write(slot) else continue
      if cell.value is none and entry.value is none { continue }
      cell = Cell { value: entry.value, changes: cell.changes + 1 }
    }

    client = Client { ..client, log: [], marks: [], snapshot: none, has_failed: false }
    return answer
  }

  match op {
    :if_failed(inner) => {
      if client.has_failed { client.ops.insert(0, inner) }
      Answer { text: "{client.has_failed}" }
    }
    :if_small(value, if_true, if_false) => {
      is_small = client.value(value) < 3
      client.ops = (if is_small { if_true } else { if_false }) + client.ops
      Answer { text: "{is_small}" }
    }
    :back_to(name) => {
      client.marks.truncate(client.find_mark(name) + 1)
      client.has_failed = false
      Answer { text: "back at p{name}", detail: client.go_back() }
    }
    _ if client.has_failed => Answer { text: "skipped, as the transaction has failed" }
    :savepoint(name) => {
      client.marks.push((name, client.log.size))
      Answer { text: "ok" }
    }
    :release(name) => {
      client.marks.truncate(client.find_mark(name))
      Answer { text: "ok" }
    }
    else => @query(id, op)
  }
}

// Cuts the log at its last mark, and names the rows whose pending write is no longer the same.
fn Client.go_back(edit self) -> Text {
  before = copy self
  @log.truncate(@marks.last()?.1 else 0)
  listing("; loses its writes to ", slot => before.last_write(slot) != @last_write(slot))
}

fn Client.last_write(self, slot: Slot) -> Entry? {
  @log.last_where(entry => entry.slot == slot and entry.is_write)
}

fn Client.find_mark(self, name: Int) -> Size {
  @marks.find_last_where(mark => mark.0 == name) else fail Trouble { text: "no savepoint p{name}" }
}

fn Client.sees(self, cells: Cells, slot: Slot) -> Int? {
  own = @last_write(slot) else return cells[slot].value
  own.value
}

fn Client.value(self, value: Value) -> Int {
  match value {
    :number(n) => n
    :variable(it) => @variables.get(it) else fail Trouble { text: "@{it.name} has no value" }
  }
}

fn Client.matches(self, rows: Rows, row: Row) -> Bool {
  (slot, n) = row
  slot.source == rows.source and match rows.filter {
    :key(wanted) => slot.key == wanted
    :even => n % 2 == 0
    :at_least(value) => n >= @value(value)
    :every_row => true
    :dividing(pole, _) if n == pole => fail Trouble { text: "division by zero" }
    :dividing(pole, _) if n == pole - 1 => fail Trouble { text: "integer out of range" }
    :dividing(_, wanted) => slot.key == wanted
  }
}

fn Client.start(self, op: Op, snapshot: Cells) -> Underway {
  seen = slots.filter_map(slot => (slot, try @sees(snapshot, slot)))
  found: List<Row> = match op {
    :insert(rows) => rows.map(((slot, value)) => (slot, @value(value)))
    :select(rows, _, _) | :update(rows, _) | :delete(rows) =>
      seen.filter(row => @matches(rows, row))
    else => panic("not a query")
  }

  if op is :select(_, _, :no_lock) {
    Underway { left: [], got: found }
  } else {
    Underway { left: found }
  }
}

fn World.query(edit self, id: Size, op: Op) -> Answer {
  if @clients[id].snapshot is none or not @clients[id].plan.has_one_snapshot {
    @clients[id].snapshot = @cells
  }

  snapshot = copy (@clients[id].snapshot else panic("it was just taken"))
  var work = @clients[id].underway.take() else @clients[id].start(op, snapshot)
  while work.left.first() is some((slot, n)) {
    is_stale = @clients[id].plan.has_one_snapshot and snapshot[slot].changes != @cells[slot].changes
    conflict = Trouble { text: "write conflict on {slot.name()}" }
    if is_stale and op is not :insert(_) { fail conflict }
    owner = @clients.find_where(other => other.log.any(entry => entry.slot == slot))
    duplicate = Trouble { text: "duplicate key {slot.name()}" }
    if owner is some(holder) and holder != id {
      if op is :select(_, _, :skip_locked(_)) {
        @line.retain(it => it != (id, slot))
        work.skipped.push(work.left.remove(0).0)
        continue
      }

      if op is :insert(_) and @clients[holder].last_write(slot) is none { fail duplicate }
      if @path(holder, id) is some(path) {
        fail Trouble { text: "deadlock", circle: " (s{id} waits for {path})" }
      }

      @waiting.push(Waiting { waiter: id, holder, slot })
      @stand_in_line(id, slot, op, work)
      return Answer { text: "waits for s{holder} on {slot.name()}" }
    }

    newest = @clients[id].sees(@cells, slot)
    if op is :insert(_) and newest is not none { fail duplicate }
    if is_stale { fail conflict }
    if owner is none and @line.first_where(it => it.1 == slot) is some((front, _)) and front != id {
      @stand_in_line(id, slot, op, work)
      return Answer { text: "gives way to s{front} on {slot.name()}" }
    }

    @line.retain(it => it != (id, slot))
    if @clients[id].entry_for(op, (slot, n), newest) is some(entry) {
      @clients[id].log.push(entry)
      work.got.push((slot, newest else n))
    } else {
      work.passed.push(slot)
    }

    _ = work.left.remove(0)
    if op is :select(_, _, :skip_locked(some(limit))) and work.got.size >= limit { break }
  }

  count = work.got.size.with_noun("row", "rows")
  text: Text = match op {
    :update(_, _) => "updated {count}"
    :delete(_) => "deleted {count}"
    :insert(_) => "inserted {count}"
    :select(_, output, _) => "read {@clients[id].read(output, work.got)}"
    else => panic("not a query")
  }

  passed = listing("; passes over ", slot => work.passed.has(slot))
  Answer { text, detail: passed + listing("; skips locked ", slot => work.skipped.has(slot)) }
}

fn World.stand_in_line(edit self, id: Size, slot: Slot, op: Op, work: Underway) {
  _ = @line.push_unique((id, slot))
  @clients[id].underway = work
  @clients[id].ops.insert(0, op)
}

// Returns none if the row is gone, or no longer matches.
fn Client.entry_for(self, op: Op, row: Row, newest: Int?) -> Entry? {
  slot = row.0
  if op is :insert(_) { return Entry { slot, is_write: true, value: row.1 } }
  n = try newest
  if op is :select(rows, _, _) | :update(rows, _) | :delete(rows)
      and not @matches(rows, (slot, n)) {
    return none
  }

  value: Int? = match op {
    :update(_, :add(amount)) => n + @value(amount)
    :update(_, :set(it)) => @value(it)
    :update(_, :divide) => if n == 0 { fail Trouble { text: "division by zero" } } else { 12 / n }
    else => none
  }

  Entry { slot, is_write: op is not :select(_, _, _), value }
}

fn Client.read(edit self, output: Output, rows: [Row]) -> Text {
  match output {
    :whole_rows => rows_text(rows)
    :into(variable) => {
      [(_, n)] = rows else fail Trouble { text: "into needs one row, but found {rows.size}" }
      @variables[variable] = n
      "({n})"
    }
    :totals => {
      @variables[:x] = rows.size
      @variables[:y] = rows.sum(row => row.1)
      "({@variables[:x]}, {@variables[:y]})"
    }
  }
}

// Names the sessions that the waits lead through, if they lead from one to the other.
fn World.path(self, from: Size, to: Size) -> Text? {
  if from == to { return "s{to}" }
  wait = try @waiting.first_where(it => it.waiter == from)
  rest = try @path(wait.holder, to)
  "s{from}, who waits for {rest}"
}

// Names the chosen rows after some words, or says nothing if there are none.
fn listing(words: Str, is_chosen: fn(Slot) -> Bool) -> Text {
  names = slots.filter(is_chosen).map(slot => slot.name())
  if names.is_empty() { "" } else { words + names.join(", ") }
}

fn rows_text(rows: [Row]) -> Text {
  if rows.is_empty() { "no rows" } else { rows.map(((slot, n)) => slot.row("{n}")).join(", ") }
}
