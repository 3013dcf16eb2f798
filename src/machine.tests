import random
import sim
import ./random_script { crowding_plan, script_text, worker_plan }
import ./script_parser { parse_script }
import ./short_script { script_of }

fn row_id(key: Int) -> RowId { RowId { table_id: 0, key } }

// Takes a step, and returns whose statements ran and what became of each.
fn Machine.play(edit self, session: SessionId) -> List<(SessionId, Effect)> {
  before = @events.size
  expect @take_step(session) is none
  @events[before..].map(event => (event.step.session, event.effect))
}

fn read(n: Int) -> Effect { :replied(:rows([[n]]), [], []) }

const updated: Effect = :replied(:updated(1), [], [])

fn waits_for(holder: SessionId, key: Int) -> Effect { :waits(Wait { holder, row: row_id(key) }) }

fn gives_way(first: SessionId, key: Int) -> Effect { :gives_way(first, row_id(key)) }

test "a snapshot lasts for a statement or for a transaction" {
  (isolation, second_read) = each(("statement", 11), ("transaction", 10))
  look = "select n from t where id = 1"
  script = script_of(isolation, [
    "{look} | {look} | {look}; commit; {look}",
    "update t set n = 11 | commit",
  ])
  var machine = Machine.new(script)
  expect machine.play(0) == [(0, read(10))]
  _ = machine.play(1)
  expect machine.play(0) == [(0, read(10))]
  _ = machine.play(1)
  expect machine.play(0) == [(0, read(second_read)), (0, :committed), (0, read(11))]
}

test "blocked sessions take no step, and get the row in the order that they came" {
  steps = "update t set n = n + 1 where id = 1; select n from t where id = 1 | commit"
  script = script_of("statement", [steps, steps, steps])
  var machine = Machine.new(script)
  _ = machine.play(0)
  expect machine.play(2) == [(2, waits_for(0, 1))]
  expect machine.play(1) == [(1, waits_for(0, 1))]
  expect machine.ready_sessions() == [0]
  expect machine.take_step(1) == Wait { holder: 0, row: row_id(1) }
  expect machine.play(0) == [(0, :committed), (2, updated), (2, read(12)), (1, waits_for(2, 1))]
  expect machine.play(2) == [(2, :committed), (1, updated), (1, read(13))]
}

test "a circle of three aborts the one that closes it, and not one that waits outside it" {
  set = "update t set n = 0 where id ="
  script = script_of("statement", [
    "{set} 1 | {set} 2",
    "{set} 2 | {set} 3",
    "{set} 3 | {set} 1 | {set} 1; commit",
    "{set} 1",
  ])
  var machine = Machine.new(script)
  for session in [0, 1, 2, 3, 0, 1] { _ = machine.play(session) }
  expect machine.play(2) == [(2, :failed(:deadlock([0, 1, 2]), [row_id(3)])), (1, updated)]
  expect machine.waits.by_waiter.keys() == [3, 0]
  expect machine.play(2) == [(2, :skipped), (2, :rolled_back([]))]
}

test "a rollback lets a transaction's waiting write through, and a commit makes it lose" {
  (ending, expected) =
    each(("rollback", updated), ("commit", Effect.failed(:write_conflict(row_id(1)), [])))
  write = "update t set n = 0 where id = 1"
  script = script_of("transaction", ["{write} | {ending}", write])
  var machine = Machine.new(script)
  for session in [0, 1] { _ = machine.play(session) }
  expect machine.play(0).last() == (1, expected)
}

test "going back to a savepoint releases only those who wait for later rows" {
  set = "update t set n = 0 where id ="
  script =
    script_of("statement", ["{set} 1; savepoint s; {set} 2 | rollback to s", "{set} 1", "{set} 2"])
  var machine = Machine.new(script)
  for session in [0, 1, 2] { _ = machine.play(session) }
  expect machine.play(0) == [(0, :rolled_back_to("s", [row_id(2)])), (2, updated)]
  expect machine.waits.by_waiter.keys() == [1]
}

test "a fault undoes only the work since the latest savepoint, and going back recovers" {
  script = script_of("transaction", [
    "update t set n = 11 where id = 1; savepoint s | update t set n = 1 / (3 - id) "
      + "| savepoint t; rollback to savepoint s; select sum(n) from t; commit",
  ])
  var machine = Machine.new(script)
  _ = machine.play(0)
  expect machine.play(0) == [(0, :failed(:division_by_zero, [row_id(1), row_id(2)]))]
  expect machine.play(0)
    == [(0, :skipped), (0, :rolled_back_to("s", [])), (0, read(61)), (0, :committed)]
}

test "a savepoint's name means the newest one that hasn't been released" {
  back = "rollback to s; select count(*) from t"
  script = script_of("statement", [
    "savepoint s; delete from t where id = 1; savepoint s; delete from t; {back} "
      + "| release s; {back} | release s; rollback to s",
  ])
  var machine = Machine.new(script)
  expect machine.play(0).last() == (0, read(2))
  expect machine.play(0).last() == (0, read(3))
  expect machine.play(0).last() == (0, :failed(:no_savepoint("s"), []))
}

test "a deadlock's victim loses its savepoints too" {
  set = "update t set n = 0 where id ="
  script =
    script_of("statement", ["{set} 1 | {set} 2", "{set} 2; savepoint s | {set} 1; rollback to s"])
  var machine = Machine.new(script)
  for session in [0, 1, 0] { _ = machine.play(session) }
  expect machine.play(1) == [
    (1, :failed(:deadlock([0, 1]), [row_id(2)])),
    (1, :failed(:no_savepoint("s"), [])),
    (0, updated),
  ]
}

test "a branch can wait partway through, and goes on from there" {
  choose = "select n into @n from t where id = 1; if @n < 10 \{ rollback } else if @n = 10 \{ "
    + "update t set n = @n where id = 2; select n from t where id = 2 } else \{ rollback }; commit"
  script = script_of("statement", ["update t set n = 0 where id = 2 | commit", choose])
  var machine = Machine.new(script)
  _ = machine.play(0)
  expect machine.play(1)
    == [(1, read(10)), (1, :branched(false)), (1, :branched(true)), (1, waits_for(0, 2))]
  expect machine.play(0) == [(0, :committed), (1, updated), (1, read(10)), (1, :committed)]
}

test "a branch can tell that its transaction has failed" {
  (key, has_failed) = each((1, true), (4, false))
  script = script_of("statement", [
    "savepoint s; insert into t values ({key}, 0) | if failed \{ rollback to s } | commit",
  ])
  var machine = Machine.new(script)
  _ = machine.play(0)
  expect machine.play(0)[0] == (0, :branched(has_failed))
  expect machine.play(0) == [(0, :committed)]
}

test "a branch on a variable that was never set is a fault, and takes neither side" {
  script = script_of("statement", [
    "select n into @n from t where id = 4; rollback | if @n = 0 \{ commit } else \{ commit }",
  ])
  var machine = Machine.new(script)
  _ = machine.play(0)
  expect machine.play(0) == [(0, :failed(:no_value("@n"), []))]
}

test "a holder can't take its row back in the same step, ahead of a session that it released" {
  write = "update t set n = 0 where id = 1"
  script = script_of("statement", ["{write} | commit; {write}", "{write}; commit"])
  var machine = Machine.new(script)
  for session in [0, 1] { _ = machine.play(session) }
  expect machine.play(0)
    == [(0, :committed), (0, gives_way(1, 1)), (1, updated), (1, :committed), (0, updated)]
}

test "each kind of write or lock gives way, but a plain select and a fault don't" {
  (statement, expected) = each(
    ("select n from t where id = 1 for update", gives_way(1, 1)),
    ("delete from t where id = 1", gives_way(1, 1)),
    ("insert into t values (2, 0)", gives_way(2, 2)),
    ("select n from t where id = 1", read(11)),
    ("insert into t values (1, 0)", Effect.failed(:duplicate_key(row_id(1)), [])),
  )
  script = script_of("statement", [
    "update t set n = 11 where id = 1; delete from t where id = 2 | commit; {statement}",
    "delete from t where id = 1; commit",
    "delete from t where id = 2; commit",
  ])
  var machine = Machine.new(script)
  for session in [0, 1, 2] { _ = machine.play(session) }
  expect machine.play(0)[1] == (0, expected)
}

test "a write conflict is reported without giving way" {
  set = "update t set n = 0 where id ="
  script = script_of("transaction", [
    "select n from t where id = 1 for update; {set} 2 | commit",
    "{set} 1; {set} 2",
    "{set} 2",
  ])
  var machine = Machine.new(script)
  for session in [0, 1, 2] { _ = machine.play(session) }
  expect machine.play(0)[2] == (1, :failed(:write_conflict(row_id(2)), [row_id(1)]))
}

test "a statement that gives way keeps its rows and its snapshot, and only then passes over" {
  script = script_of("statement", [
    "update t set n = 0 where id <= 2 | rollback; update t set n = n + 1",
    "delete from t where id = 2; insert into t values (4, 40); commit; delete from t where id = 1",
  ])
  var machine = Machine.new(script)
  for session in [0, 1] { _ = machine.play(session) }
  turns = machine.play(0)
  expect turns[1] == (0, gives_way(1, 2))
  expect turns[5..] == [(1, waits_for(0, 1)), (0, :replied(:updated(2), [row_id(2)], []))]
}

test "a session that has to wait again for the same row keeps its place in line" {
  set = "update t set n = 0 where id ="
  script = script_of("statement", [
    "{set} 1; {set} 2 | commit",
    "{set} 1 | commit",
    "{set} 2; {set} 1",
    "{set} 1",
  ])
  var machine = Machine.new(script)
  for session in [0, 1, 2, 3] { _ = machine.play(session) }

  // Session 2 only now comes to row 1, for which 3 was already waiting.
  expect machine.play(0)
    == [(0, :committed), (1, updated), (2, updated), (2, waits_for(1, 1)), (3, waits_for(1, 1))]
  expect machine.play(1) == [(1, :committed), (3, updated), (2, waits_for(3, 1))]
}

test "an insert waits for a key's holder just if it has a pending write, even when it's resumed" {
  lock = "select n from t where id = 1 for update"
  write = "update t set n = n where id = 1"
  (holding, is_pending) = each(
    ("{lock}", false),
    ("{lock}; update t set n = 0 where id = 2", false),
    ("{lock}; savepoint s; {write}; rollback to s", false),
    ("{write}", true),
    ("{write}; {lock}", true),
    ("{lock}; delete from t", true),
  )
  script = script_of(each("statement", "transaction"), [
    holding,
    "insert into t values (1, 0)",
    "{write} | rollback",
  ])
  order: List<SessionId> = if each(true, false) { [0, 1] } else { [2, 0, 1, 2] }
  var machine = Machine.new(script)
  for session in order { _ = machine.play(session) }
  expected: Effect = if is_pending {
    waits_for(0, 1)
  } else {
    :failed(:duplicate_key(row_id(1)), [])
  }

  expect machine.events.last()?.effect == expected
}

test "an insert that waits is released when the write is undone, though the row stays locked" {
  script = script_of("statement", [
    "select n from t for update; savepoint s; delete from t where id = 1 | rollback to s | commit",
    "insert into t values (1, 0)",
  ])
  var machine = Machine.new(script)
  for session in [0, 1] { _ = machine.play(session) }
  expect machine.play(0)
    == [(0, :rolled_back_to("s", [row_id(1)])), (1, :failed(:duplicate_key(row_id(1)), []))]
  expect machine.play(0) == [(0, :committed)]
}

test "an insert that finds a pending write again keeps its place in line" {
  script = script_of("statement", [
    "select n from t for update; savepoint s; delete from t | rollback to s; delete from t | commit",
    "insert into t values (1, 0)",
    "update t set n = 0 where id = 1",
  ])
  var machine = Machine.new(script)
  for session in [0, 1, 2] { _ = machine.play(session) }
  expect machine.play(0)[2..] == [(1, waits_for(0, 1))]
  expect machine.play(0)[1..] == [(1, :replied(:inserted(1), [], [])), (2, waits_for(1, 1))]
}

test "a resumed insert reports a locked key from the middle of its line, and the rest keep their order" {
  write = "update t set n = 0 where id = 1"
  script = script_of("statement", [
    "{write} | commit",
    "select n from t where id = 1 for update | commit",
    write,
    "insert into t values (1, 0)",
    write,
  ])
  var machine = Machine.new(script)
  for session in 0..5 { _ = machine.play(session) }
  expect machine.play(0)[2..]
    == [(2, waits_for(1, 1)), (3, :failed(:duplicate_key(row_id(1)), [])), (4, waits_for(1, 1))]
  expect machine.play(1) == [(1, :committed), (2, updated), (4, waits_for(2, 1))]
}

test "skip locked gives way at a free row with a line, and then skips, takes or passes over it" {
  (first_in_line, expected): (Str, Effect) = each(
    ("update t set n = 21 where id = 2", :replied(:rows([[10], [30]]), [], [row_id(2)])),
    ("update t set n = 21 where id = 2; commit", :replied(:rows([[10], [21], [30]]), [], [])),
    ("delete from t where id = 2; commit", :replied(:rows([[10], [30]]), [row_id(2)], [])),
  )
  script = script_of("statement", [
    "select n from t where id = 2 for update | commit; select n from t for update skip locked",
    first_in_line,
  ])
  var machine = Machine.new(script)
  for session in [0, 1] { _ = machine.play(session) }
  turns = machine.play(0)
  expect turns[1] == (0, gives_way(1, 2)) and turns.last() == (0, expected)
  expect machine.waits.by_waiter.is_empty()
}

test "skip locked can get a write conflict after it has given way" {
  script = script_of("transaction", [
    "select n from t where id = 1 for update | commit; select n from t for update skip locked",
    "update t set n = 11 where id = 1; commit",
  ])
  var machine = Machine.new(script)
  for session in [0, 1] { _ = machine.play(session) }
  conflict = Effect.failed(:write_conflict(row_id(1)), [])
  expect machine.play(0)[1..]
    == [(0, gives_way(1, 1)), (1, updated), (1, :committed), (0, conflict)]
}

test "a limit counts the rows taken before giving way, but not one that's passed over" {
  script = script_of("statement", [
    "insert into t values (4, 40), (5, 50); commit; select n from t where id = 2 for update "
      + "| commit; select id from t where n > 0 for update skip locked limit 2",
    "update t set n = 0 where id = 2; commit; delete from t where id = 3",
  ])
  var machine = Machine.new(script)
  for session in [0, 1] { _ = machine.play(session) }
  expect machine.play(0).last() == (0, :replied(:rows([[1], [4]]), [row_id(2)], [row_id(3)]))
  expect machine.store.held_by(0) == [row_id(1), row_id(4)]
}

// Only a select that gets a result says which rows it skipped.
fn may_have_skipped(event: Event, row: RowId) -> Bool {
  if event.effect is :replied(_, _, skipped) { return skipped.has(row) }
  event.statement.text.contains("skip locked")
}

// Reads the events as a user would, and checks that each session leaves the line for a row from its
// front, and only gives way to the one that's there. Returns how many left somebody behind.
fn check_lines(events: [Event]) -> Size {
  var lines = Map<RowId, List<SessionId>>(), count: Size = 0
  for event in events {
    session = event.step.session
    awaited: RowId? = match event.effect {
      :waits(wait) => wait.row
      :gives_way(first, row) => {
        expect lines[row][0] == first and first != session
        row
      }
      else => none
    }

    for row, edit line in lines {
      // These can end a wait while another session has the row, so from anywhere in the line.
      if event.effect is :failed(:deadlock(_) | :write_conflict(_), _)
          or (event.effect is :failed(:duplicate_key(key), _) and key == row)
          or (awaited != row and may_have_skipped(event, row)) {
        line.retain(other => other != session)
      }

      if line.has(session) and awaited != row {
        expect line.remove(0) == session
        if not line.is_empty() { count += 1 }
      }
    }

    if awaited is some(row) { _ = lines.get_or_insert(row, []).push_unique(session) }
  }

  count
}

test "nobody gets a row ahead of a session that began to wait for it earlier" {
  var count = 0
  for seed in 0..2000 {
    var rng = random.new(seed)
    plans = List.filled_by(4 + rng.below(5), _ => crowding_plan(edit rng, 1 + rng.below(6)))
    script = parse_script(script_text(plans))
    var machine = Machine.new(script)
    while rng.choice(machine.ready_sessions()) is some(session) { _ = machine.play(session) }
    count += check_lines(machine.events)
  }

  expect count >= 1000
}

test "skip locked jumps no line, and has its answer before the schedule's next step" {
  var resumed = 0
  for seed in 0..2000 {
    var rng = random.new(seed)
    plans = List.filled_by(4 + rng.below(5), _ => worker_plan(edit rng, 1 + rng.below(6)))
    script = parse_script(script_text(plans))
    var machine = Machine.new(script), unanswered = Set<SessionId>()
    while rng.choice(machine.ready_sessions()) is some(session) {
      before = machine.events.size
      _ = machine.play(session)
      for event in machine.events[before..] {
        if not event.statement.text.contains("skip locked") { continue }
        expect event.effect is not :waits(_) | :failed(:deadlock(_), _)
        if unanswered.swap_remove(event.step.session) { resumed += 1 }
        if event.effect is :gives_way(_, _) { unanswered.add(event.step.session) }
      }

      expect unanswered.is_empty()
    }

    _ = check_lines(machine.events)
  }

  expect resumed >= 100
}

test "a circle of any size whose members retry at once has one deadlock, and loses no work" {
  var rng = random.new(each(0..50))
  size = each(2..7)
  var sessions = List.filled_by(size, at => {
    own = "update t set n = n + 1 where id = {at + 10}"
    next = "update t set n = n + 1 where id = {(at + 1) % size + 10}"
    then = if rng.chance(0.5) { ";" } else { "|" }
    "{own} | {next}; if failed \{ rollback; {own}; {next} } {then} commit"
  })

  rows = List.filled_by(size, at => "({at + 10}, 0)").join(", ")
  sessions.push("delete from t; insert into t values {rows}; commit")
  script = script_of("statement", sessions.map(steps => steps[..]))
  var machine = Machine.new(script)

  // The last session makes the rows, and each member takes its own. The rest come in any order.
  for session in reverse 0..=size { _ = machine.play(session) }
  while rng.choice(machine.ready_sessions()) is some(session) { _ = machine.play(session) }
  expect machine.events.count(event => event.effect is :failed(_, _)) == 1
  expect machine.store.committed_rows(0).map(row => row[1]) == List.filled(size, 2)
}

// Returns how many bytes a step allocates, if it's these statements over and over. Each ? in them
// is a new number.
fn bytes_for_repeats(statements: Str, count: Size) -> Int {
  step = List.filled_by(count, at => statements.replace("?", "{at + 10}")).join("; ")
  script = script_of("statement", [step])
  var machine = Machine.new(script)
  sim.bytes_allocated(() => { _ = machine.take_step(0) })
}

test "a savepoint before each insert doesn't take much memory" {
  expect bytes_for_repeats("savepoint s; insert into t values (?, 0)", 2000) < 10_000_000
}

// Queries that scan are left out, since each one reads its whole table.
const unscanning: List<Text> = [
  "savepoint s",
  "release s",
  "rollback to s",
  "if failed \{ rollback to s }",
  "commit",
  "rollback",
  "insert into t values (-?, 0)",
  "insert into t values (1, 0)",
]

test "however a transaction uses savepoints, its memory grows in line with its length" {
  statements =
    "insert into t values (?, 0); " + "{each(unscanning)}; {each(unscanning)}; {each(unscanning)}"

  // Growth by the square would make it 16 times as much.
  expect bytes_for_repeats(statements, 400) < 6 * bytes_for_repeats(statements, 100)
}
