// A second, plain model of the rules in README.md, which shares no code with the program. It has
// one table with a few keys. A snapshot is a copy of the whole table, and savepoints are marks in a
// log.
import ./random_script { Op, Plan, Rows, key_count }

fn is_among(rows: Rows, key: Int, value: Int?) -> Bool {
  n = value else return false
  match rows {
    :key(wanted) => key == wanted
    :even => n % 2 == 0
    :every_row => true
  }
}

// `changes` counts the commits that wrote the row.
type Cell { value: Int?, changes: Int = 0 }
type Entry { key: Int, is_write: Bool, value: Int? }
type Underway { keys: List<Int>, got: List<Text> = [], passed: List<Int> = [] }

type Client {
  plan: Plan,
  ops: List<Op> = [],
  steps_taken: Size = 0,
  log: List<Entry> = [],
  marks: List<(Int, Size)> = [],
  snapshot: List<Cell>? = none,
  has_failed: Bool = false,
  underway: Underway? = none,
}

type Waiting { waiter: Size, holder: Size, key: Int }
type Trouble { text: Text, circle: Text = "" }

// `detail` is what a transcript adds to the result.
type Answer { text: Text, detail: Text = "" }
type Turn { client: Size, step: Text, statement: Text, answer: Answer }

pub type World {
  cells: List<Cell> = [
    Cell { value: 0 },
    Cell { value: 1 },
    Cell { value: 2 },
    Cell { value: none },
  ],
  clients: List<Client>,
  waiting: List<Waiting> = [],
  turns: List<Turn> = [],
}

pub fn World.new(plans: [Plan]) -> World { World { clients: plans.map(plan => Client { plan }) } }

pub fn World.ready(self) -> List<Size> {
  var ids = List<Size>()
  for id, client in @clients {
    is_blocked = @waiting.any(it => it.waiter == id)
    if not is_blocked and client.steps_taken < client.plan.steps.size { ids.push(id) }
  }

  ids
}

pub fn World.final_rows(self) -> List<List<Int>> {
  var rows = List<List<Int>>()
  for key, cell in @cells {
    if cell.value is some(n) { rows.push([key, n]) }
  }

  rows
}

pub fn World.transcript(self) -> List<Text> {
  width = @turns.map(turn => turn.step.size).max() else 0
  @turns.map(
    turn => "{turn.step.pad_end(width)}  s{turn.client}  {turn.statement} -> "
      + turn.answer.text
      + turn.answer.detail
  )
}

pub fn World.ending(self) -> List<Text> {
  var lines = List<Text>()
  for id, client in @clients {
    if not client.log.is_empty() {
      lines.push(listing("s{id} still holds ", key => client.log.any(entry => entry.key == key)))
    }

    for it in @waiting {
      if it.waiter == id {
        lines.push("s{id} still waits for s{it.holder} on t[{it.key}]")
      }
    }

    var left = ""
    for at in client.steps_taken..client.plan.steps.size { left += " s{id}_{at}" }
    if not left.is_empty() { lines.push("s{id} never ran{left}") }
  }

  lines + ["final t: {rows_text(@final_rows().map(row => row_text(row[0], row[1])))}"]
}

pub fn World.step(edit self, first: Size) {
  @clients[first].ops = @clients[first].plan.steps[@clients[first].steps_taken]
  @clients[first].steps_taken += 1
  var queue: List<Size> = [first]
  while not queue.is_empty() {
    id = queue.remove(0)
    while not @clients[id].ops.is_empty() and not @waiting.any(it => it.waiter == id) {
      op = @clients[id].ops.remove(0)
      resumed = if @clients[id].underway is none { "" } else { "(resumed) " }
      answer = @perform(id, op) catch trouble {
        edit client = @clients[id]
        if trouble.text == "deadlock" { client.marks.clear() }
        client.has_failed = true
        losses = client.go_back()
        Answer { text: "error: {trouble.text}", detail: trouble.circle + losses }
      }

      step = "s{id}_{@clients[id].steps_taken - 1}"
      statement = resumed + op.source().cut_text(" \{").0
      @turns.push(Turn { client: id, step, statement, answer })
      for it in copy @waiting {
        if it.holder == id and not @clients[id].log.any(entry => entry.key == it.key) {
          queue.push(it.waiter)
          @waiting.retain(other => other.waiter != it.waiter)
        }
      }
    }
  }
}

fn World.perform(edit self, id: Size, op: Op) -> Answer {
  edit client = @clients[id]
  if op is :commit | :rollback {
    var answer = Answer { text: "committed" }
    if op is :rollback or client.has_failed {
      client.marks.clear()
      answer = Answer { text: "rolled back", detail: client.go_back() }
    }

    for entry in client.log {
      if entry.is_write {
        @cells[entry.key] = Cell { value: entry.value, changes: @cells[entry.key].changes + 1 }
      }
    }

    client = Client { plan: client.plan, ops: client.ops, steps_taken: client.steps_taken }
    return answer
  }

  match op {
    :if_failed(inner) => {
      if client.has_failed { client.ops.insert(0, inner) }
      Answer { text: "{client.has_failed}" }
    }
    :back_to(name) => {
      client.marks.truncate(client.find_mark(name) + 1)
      client.has_failed = false
      Answer { text: "back at p{name}", detail: client.go_back() }
    }
    _ if client.has_failed => Answer { text: "skipped, as the transaction has failed" }
    :savepoint(name) => {
      client.marks.push((name, client.log.size))
      Answer { text: "ok" }
    }
    :release(name) => {
      client.marks.truncate(client.find_mark(name))
      Answer { text: "ok" }
    }
    else => @query(id, op)
  }
}

// Cuts the log at its last mark, and names the rows whose pending write is no longer the same.
fn Client.go_back(edit self) -> Text {
  before = copy self
  @log.truncate(@marks.last()?.1 else 0)
  listing("; loses its writes to ", key => before.last_write(key) != @last_write(key))
}

fn Client.last_write(self, key: Int) -> Entry? {
  @log.last_where(entry => entry.key == key and entry.is_write)
}

fn Client.find_mark(self, name: Int) -> Size {
  @marks.find_last_where(mark => mark.0 == name) else fail Trouble { text: "no savepoint p{name}" }
}

fn Client.sees(self, cells: [Cell], key: Int) -> Int? {
  own = @last_write(key) else return cells[key].value
  own.value
}

fn World.query(edit self, id: Size, op: Op) -> Answer {
  if @clients[id].snapshot is none or not @clients[id].plan.has_one_snapshot {
    @clients[id].snapshot = @cells
  }

  snapshot = copy (@clients[id].snapshot else panic("it was just taken"))
  rows: Rows = match op {
    :look(it) | :lock(it) | :add(it, _) | :delete(it) => it
    :insert(key, _) => :key(key)
    else => panic("not a query")
  }

  var keys = List<Int>()
  for key in 0..key_count {
    if is_among(rows, key, if op is :insert(_, n) { n } else { @clients[id].sees(snapshot, key) }) {
      keys.push(key)
    }
  }

  if op is :look(_) {
    return Answer { text: read(keys.map(key => row_text(key, @clients[id].sees(snapshot, key)))) }
  }

  var work = @clients[id].underway.take() else Underway { keys }
  while work.keys.first() is some(key) {
    is_stale = @clients[id].plan.has_one_snapshot and snapshot[key].changes != @cells[key].changes
    conflict = Trouble { text: "write conflict on t[{key}]" }
    if is_stale and op is not :insert(_, _) { fail conflict }
    if @clients.find_where(other => other.log.any(entry => entry.key == key)) is some(holder)
        and holder != id {
      if @path(holder, id) is some(path) {
        fail Trouble { text: "deadlock", circle: " (s{id} waits for {path})" }
      }

      @waiting.push(Waiting { waiter: id, holder, key })
      @clients[id].underway = work
      @clients[id].ops.insert(0, op)
      return Answer { text: "waits for s{holder} on t[{key}]" }
    }

    newest = @clients[id].sees(@cells, key)
    if op is :insert(_, _) and newest is not none {
      fail Trouble { text: "duplicate key t[{key}]" }
    }

    if is_stale { fail conflict }
    if op is :insert(_, _) or is_among(rows, key, newest) {
      value: Int? = match op {
        :insert(_, n) => n
        :add(_, amount) => newest.map(n => n + amount)
        else => none
      }

      @clients[id].log.push(Entry { key, is_write: op is not :lock(_), value })
      work.got.push(row_text(key, newest))
    } else {
      work.passed.push(key)
    }

    _ = work.keys.remove(0)
  }

  count = work.got.size.with_noun("row", "rows")
  text: Text = match op {
    :add(_, _) => "updated {count}"
    :delete(_) => "deleted {count}"
    :insert(_, _) => "inserted {count}"
    else => read(work.got)
  }

  Answer { text, detail: listing("; passes over ", key => work.passed.has(key)) }
}

// Names the sessions that the waits lead through, if they lead from one to the other.
fn World.path(self, from: Size, to: Size) -> Text? {
  if from == to { return "s{to}" }
  wait = try @waiting.first_where(it => it.waiter == from)
  rest = try @path(wait.holder, to)
  "s{from}, who waits for {rest}"
}

// Names the chosen rows after some words, or says nothing if there are none.
fn listing(words: Str, is_chosen: fn(Int) -> Bool) -> Text {
  var names = List<Text>()
  for key in 0..key_count {
    if is_chosen(key) { names.push("t[{key}]") }
  }

  if names.is_empty() { "" } else { words + names.join(", ") }
}

fn row_text(key: Int, value: Int?) -> Text {
  if value is some(n) { "({key}, {n})" } else { "none" }
}

fn rows_text(rows: [Text]) -> Text {
  if rows.is_empty() { "no rows" } else { rows.join(", ") }
}

fn read(rows: [Text]) -> Text { "read {rows_text(rows)}" }
