// Snapshots, savepoints, branches and deadlocks, a step at a time. Waiting in line, inserts and
// skip locked have files of their own, which use the helpers here.
import random
import sim
import ./short_script { script_of }

pub fn row_id(key: Int) -> RowId { RowId { table_id: 0, key } }

// Takes a step, and returns whose statements ran and what became of each.
pub fn play(edit machine: Machine, session: SessionId) -> List<(SessionId, Effect)> {
  before = machine.events.size
  expect machine.take_step(session) is none
  machine.events[before..].map(event => (event.step.session, event.effect))
}

pub fn read(n: Int) -> Effect { :replied(:rows([[n]]), [], []) }

pub const updated: Effect = :replied(:updated(1), [], [])

pub fn waits_for(holder: SessionId, key: Int) -> Effect {
  :waits(Wait { holder, row: row_id(key) })
}

pub fn gives_way(first: SessionId, key: Int) -> Effect { :gives_way(first, row_id(key)) }

test "a snapshot lasts for a statement or for a transaction" {
  (isolation, second_read) = each(("statement", 11), ("transaction", 10))
  look = "select n from t where id = 1"
  script = script_of(isolation, [
    "{look} | {look} | {look}; commit; {look}",
    "update t set n = 11 | commit",
  ])
  var machine = Machine.new(script)
  expect play(edit machine, 0) == [(0, read(10))]
  _ = play(edit machine, 1)
  expect play(edit machine, 0) == [(0, read(10))]
  _ = play(edit machine, 1)
  expect play(edit machine, 0) == [(0, read(second_read)), (0, :committed), (0, read(11))]
}

test "a circle of three aborts the one that closes it, and not one that waits outside it" {
  set = "update t set n = 0 where id ="
  script = script_of("statement", [
    "{set} 1 | {set} 2",
    "{set} 2 | {set} 3",
    "{set} 3 | {set} 1 | {set} 1; commit",
    "{set} 1",
  ])
  var machine = Machine.new(script)
  for session in [0, 1, 2, 3, 0, 1] { _ = play(edit machine, session) }
  expect play(edit machine, 2) == [(2, :failed(:deadlock([0, 1, 2]), [row_id(3)])), (1, updated)]
  expect machine.waits.by_waiter.keys() == [3, 0]
  expect play(edit machine, 2) == [(2, :skipped), (2, :rolled_back([]))]
}

test "a rollback lets a transaction's waiting write through, and a commit makes it lose" {
  (ending, expected) =
    each(("rollback", updated), ("commit", Effect.failed(:write_conflict(row_id(1)), [])))
  write = "update t set n = 0 where id = 1"
  script = script_of("transaction", ["{write} | {ending}", write])
  var machine = Machine.new(script)
  for session in [0, 1] { _ = play(edit machine, session) }
  expect play(edit machine, 0).last() == (1, expected)
}

test "going back to a savepoint releases only those who wait for later rows" {
  set = "update t set n = 0 where id ="
  script =
    script_of("statement", ["{set} 1; savepoint s; {set} 2 | rollback to s", "{set} 1", "{set} 2"])
  var machine = Machine.new(script)
  for session in [0, 1, 2] { _ = play(edit machine, session) }
  expect play(edit machine, 0) == [(0, :rolled_back_to("s", [row_id(2)])), (2, updated)]
  expect machine.waits.by_waiter.keys() == [1]
}

test "a fault undoes only the work since the latest savepoint, and going back recovers" {
  script = script_of("transaction", [
    "update t set n = 11 where id = 1; savepoint s | update t set n = 1 / (3 - id) "
      + "| savepoint t; rollback to savepoint s; select sum(n) from t; commit",
  ])
  var machine = Machine.new(script)
  _ = play(edit machine, 0)
  expect play(edit machine, 0) == [(0, :failed(:division_by_zero, [row_id(1), row_id(2)]))]
  expect play(edit machine, 0)
    == [(0, :skipped), (0, :rolled_back_to("s", [])), (0, read(61)), (0, :committed)]
}

test "a savepoint's name means the newest one that hasn't been released" {
  back = "rollback to s; select count(*) from t"
  script = script_of("statement", [
    "savepoint s; delete from t where id = 1; savepoint s; delete from t; {back} "
      + "| release s; {back} | release s; rollback to s",
  ])
  var machine = Machine.new(script)
  expect play(edit machine, 0).last() == (0, read(2))
  expect play(edit machine, 0).last() == (0, read(3))
  expect play(edit machine, 0).last() == (0, :failed(:no_savepoint("s"), []))
}

test "a deadlock's victim loses its savepoints too" {
  set = "update t set n = 0 where id ="
  script =
    script_of("statement", ["{set} 1 | {set} 2", "{set} 2; savepoint s | {set} 1; rollback to s"])
  var machine = Machine.new(script)
  for session in [0, 1, 0] { _ = play(edit machine, session) }
  expect play(edit machine, 1) == [
    (1, :failed(:deadlock([0, 1]), [row_id(2)])),
    (1, :failed(:no_savepoint("s"), [])),
    (0, updated),
  ]
}

test "a branch can wait partway through, and goes on from there" {
  choose = "select n into @n from t where id = 1; if @n < 10 \{ rollback } else if @n = 10 \{ "
    + "update t set n = @n where id = 2; select n from t where id = 2 } else \{ rollback }; commit"
  script = script_of("statement", ["update t set n = 0 where id = 2 | commit", choose])
  var machine = Machine.new(script)
  _ = play(edit machine, 0)
  expect play(edit machine, 1)
    == [(1, read(10)), (1, :branched(false)), (1, :branched(true)), (1, waits_for(0, 2))]
  expect play(edit machine, 0) == [(0, :committed), (1, updated), (1, read(10)), (1, :committed)]
}

test "a branch can tell that its transaction has failed" {
  (key, has_failed) = each((1, true), (4, false))
  script = script_of("statement", [
    "savepoint s; insert into t values ({key}, 0) | if failed \{ rollback to s } | commit",
  ])
  var machine = Machine.new(script)
  _ = play(edit machine, 0)
  expect play(edit machine, 0)[0] == (0, :branched(has_failed))
  expect play(edit machine, 0) == [(0, :committed)]
}

test "a branch on a variable that was never set is a fault, and takes neither side" {
  script = script_of("statement", [
    "select n into @n from t where id = 4; rollback | if @n = 0 \{ commit } else \{ commit }",
  ])
  var machine = Machine.new(script)
  _ = play(edit machine, 0)
  expect play(edit machine, 0) == [(0, :failed(:no_value("@n"), []))]
}

test "a circle of any size whose members retry at once has one deadlock, and loses no work" {
  var rng = random.new(each(0..50))
  size = each(2..7)
  var sessions = List.filled_by(size, at => {
    own = "update t set n = n + 1 where id = {at + 10}"
    next = "update t set n = n + 1 where id = {(at + 1) % size + 10}"
    then = if rng.chance(0.5) { ";" } else { "|" }
    "{own} | {next}; if failed \{ rollback; {own}; {next} } {then} commit"
  })

  rows = List.filled_by(size, at => "({at + 10}, 0)").join(", ")
  sessions.push("delete from t; insert into t values {rows}; commit")
  script = script_of("statement", sessions.map(steps => steps[..]))
  var machine = Machine.new(script)

  // The last session makes the rows, and each member takes its own. The rest come in any order.
  for session in reverse 0..=size { _ = play(edit machine, session) }
  while rng.choice(machine.ready_sessions()) is some(session) { _ = play(edit machine, session) }
  expect machine.events.count(event => event.effect is :failed(_, _)) == 1
  expect machine.store.committed_rows(0).map(row => row[1]) == List.filled(size, 2)
}

// Returns how many bytes a step allocates, if it's these statements over and over. Each ? in them
// is a new number.
fn bytes_for_repeats(statements: Str, count: Size) -> Int {
  step = List.filled_by(count, at => statements.replace("?", "{at + 10}")).join("; ")
  script = script_of("statement", [step])
  var machine = Machine.new(script)
  sim.bytes_allocated(() => { _ = machine.take_step(0) })
}

test "a savepoint before each insert doesn't take much memory" {
  expect bytes_for_repeats("savepoint s; insert into t values (?, 0)", 2000) < 10_000_000
}

// Queries that scan are left out, since each one reads its whole table.
const unscanning: List<Text> = [
  "savepoint s",
  "release s",
  "rollback to s",
  "if failed \{ rollback to s }",
  "commit",
  "rollback",
  "insert into t values (-?, 0)",
  "insert into t values (1, 0)",
]

test "however a transaction uses savepoints, its memory grows in line with its length" {
  statements =
    "insert into t values (?, 0); " + "{each(unscanning)}; {each(unscanning)}; {each(unscanning)}"

  // Growth by the square would make it 16 times as much.
  expect bytes_for_repeats(statements, 400) < 6 * bytes_for_repeats(statements, 100)
}
