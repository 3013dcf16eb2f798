// Snapshots, savepoints, branches, errors and deadlocks. Waiting in line, inserts and skip locked
// have files of their own, which use the helpers here.
import random
import sim
import server/scenarios
import ./main { expect_report }
import ./short_script { script_of }

pub fn row_id(key: Int) -> RowId { RowId { table_id: 0, key } }

// Takes a step, and returns whose statements ran and what became of each.
pub fn play(edit machine: Machine, session: SessionId) -> List<(SessionId, Effect)> {
  before = machine.events.size
  expect machine.take_step(session) is none
  machine.events[before..].map(event => (event.step.session, event.effect))
}

pub fn read(n: Int) -> Effect { :replied(:rows([[n]]), [], []) }

pub const updated: Effect = :replied(:updated(1), [], [])

pub fn waits_for(holder: SessionId, key: Int) -> Effect {
  :waits(Wait { holder, row: row_id(key) })
}

pub fn gives_way(first: SessionId, key: Int) -> Effect { :gives_way(first, row_id(key)) }

test "a snapshot lasts for a statement or for a transaction" {
  (isolation, second_read) = each(("statement", 11), ("transaction", 10))
  look = "select n from t where id = 1"
  script = script_of(isolation, [
    "{look} | {look} | {look}; commit; {look}",
    "update t set n = 11 | commit",
  ])
  var machine = Machine.new(script)
  expect play(edit machine, 0) == [(0, read(10))]
  _ = play(edit machine, 1)
  expect play(edit machine, 0) == [(0, read(10))]
  _ = play(edit machine, 1)
  expect play(edit machine, 0) == [(0, read(second_read)), (0, :committed), (0, read(11))]
}

test "a circle of three aborts the one that closes it, and not one that waits outside it" {
  set = "update t set n = 0 where id ="
  script = script_of("statement", [
    "{set} 1 | {set} 2",
    "{set} 2 | {set} 3",
    "{set} 3 | {set} 1 | {set} 1; commit",
    "{set} 1",
  ])
  var machine = Machine.new(script)
  for session in [0, 1, 2, 3, 0, 1] { _ = play(edit machine, session) }
  expect play(edit machine, 2) == [(2, :failed(:deadlock([0, 1, 2]), [row_id(3)])), (1, updated)]
  expect machine.waits.by_waiter.keys() == [3, 0]
  expect play(edit machine, 2) == [(2, :skipped_statement), (2, :rolled_back([]))]
}

test "a deadlock names its whole circle, and the other members then finish in turn" with scenarios {
  script = """
    table t (id, n) values (1, 0), (2, 0), (3, 0)
    session ann snapshot per statement \{
      a1: update t set n = 1 where id = 1
      a2: update t set n = 1 where id = 2; commit
    }
    session bob snapshot per statement \{
      b1: update t set n = 2 where id = 2
      b2: update t set n = 2 where id = 3; commit
    }
    session cy snapshot per statement \{
      c1: update t set n = 3 where id = 3
      c2: update t set n = 3 where id = 1; commit
    }
    schedule a1 b1 c1 a2 b2 c2
    """
  expected = """
    Schedule 1: a1 b1 c1 a2 b2 c2
      a1  ann  update t set n = 1 where id = 1 -> updated 1 row
      b1  bob  update t set n = 2 where id = 2 -> updated 1 row
      c1  cy   update t set n = 3 where id = 3 -> updated 1 row
      a2  ann  update t set n = 1 where id = 2 -> waits for bob on t[2]
      b2  bob  update t set n = 2 where id = 3 -> waits for cy on t[3]
      c2  cy   update t set n = 3 where id = 1 -> error: deadlock (cy waits for ann, who waits for bob, who waits for cy); loses its writes to t[3]
      c2  cy   commit -> rolled back
      b2  bob  (resumed) update t set n = 2 where id = 3 -> updated 1 row
      b2  bob  commit -> committed
      a2  ann  (resumed) update t set n = 1 where id = 2 -> updated 1 row
      a2  ann  commit -> committed
      final t: (1, 1), (2, 1), (3, 2)

    Outcome 1, from 1 schedule
      ann: a1 updated 1 row; a2 updated 1 row; a2 committed
      bob: b1 updated 1 row; b2 updated 1 row; b2 committed
      cy: c1 updated 1 row; c2 error: deadlock; c2 rolled back
      final t: (1, 1), (2, 1), (3, 2)
      Schedule 1: a1 b1 c1 a2 b2 c2

    Listed 1 schedule: 1 outcome.

    """
  expect_report(script, expected)
}

test "a rollback lets a transaction's waiting write through, and a commit makes it lose" {
  (ending, expected) =
    each(("rollback", updated), ("commit", Effect.failed(:write_conflict(row_id(1)), [])))
  write = "update t set n = 0 where id = 1"
  script = script_of("transaction", ["{write} | {ending}", write])
  var machine = Machine.new(script)
  for session in [0, 1] { _ = play(edit machine, session) }
  expect play(edit machine, 0).last() == (1, expected)
}

test "going back to a savepoint releases only those who wait for later rows" {
  set = "update t set n = 0 where id ="
  script =
    script_of("statement", ["{set} 1; savepoint s; {set} 2 | rollback to s", "{set} 1", "{set} 2"])
  var machine = Machine.new(script)
  for session in [0, 1, 2] { _ = play(edit machine, session) }
  expect play(edit machine, 0) == [(0, :rolled_back_to("s", [row_id(2)])), (2, updated)]
  expect machine.waits.by_waiter.keys() == [1]
}

test "a fault undoes only the work since the latest savepoint, and going back recovers" {
  script = script_of("transaction", [
    "update t set n = 11 where id = 1; savepoint s | update t set n = 1 / (3 - id) "
      + "| savepoint t; rollback to savepoint s; select sum(n) from t; commit",
  ])
  var machine = Machine.new(script)
  _ = play(edit machine, 0)
  expect play(edit machine, 0) == [(0, :failed(:division_by_zero, [row_id(1), row_id(2)]))]
  expect play(edit machine, 0)
    == [(0, :skipped_statement), (0, :rolled_back_to("s", [])), (0, read(61)), (0, :committed)]
}

test "a savepoint's name means the newest one that hasn't been released" {
  back = "rollback to s; select count(*) from t"
  script = script_of("statement", [
    "savepoint s; delete from t where id = 1; savepoint s; delete from t; {back} "
      + "| release s; {back} | release s; rollback to s",
  ])
  var machine = Machine.new(script)
  expect play(edit machine, 0).last() == (0, read(2))
  expect play(edit machine, 0).last() == (0, read(3))
  expect play(edit machine, 0).last() == (0, :failed(:no_savepoint("s"), []))
}

test "releasing a savepoint uncovers an older one with its name, until none is left"
    with scenarios {
  script = """
    table t (id, n) values (1, 0)
    session ann snapshot per statement \{
      a1: savepoint s; update t set n = 1; savepoint s; update t set n = 2; rollback to s; select n into @n from t
      a2: release s; rollback to s; select n into @n from t
      a3: if @n = 1 \{ rollback } else if @n = 0 \{ release s } else \{ commit }; rollback to s; commit
    }
    """
  expected = """
    Schedule 1: a1 a2 a3
      a1  ann  savepoint s -> ok
      a1  ann  update t set n = 1 -> updated 1 row
      a1  ann  savepoint s -> ok
      a1  ann  update t set n = 2 -> updated 1 row
      a1  ann  rollback to s -> back at s; loses its writes to t[1]
      a1  ann  select n into @n from t -> read (1)
      a2  ann  release s -> ok
      a2  ann  rollback to s -> back at s; loses its writes to t[1]
      a2  ann  select n into @n from t -> read (0)
      a3  ann  if @n = 1 -> false
      a3  ann  if @n = 0 -> true
      a3  ann  release s -> ok
      a3  ann  rollback to s -> error: no savepoint s
      a3  ann  commit -> rolled back
      final t: (1, 0)

    Outcome 1, from 1 schedule
      ann: a1 updated 1 row; a1 updated 1 row; a1 back at s; a1 read (1); a2 back at s; a2 read (0); a3 error: no savepoint s; a3 rolled back
      final t: (1, 0)
      Schedule 1: a1 a2 a3

    Enumerated 1 schedule, which is all of them: 1 outcome.

    """
  expect_report(script, expected)
}

test "a deadlock's victim loses its savepoints too" {
  set = "update t set n = 0 where id ="
  script =
    script_of("statement", ["{set} 1 | {set} 2", "{set} 2; savepoint s | {set} 1; rollback to s"])
  var machine = Machine.new(script)
  for session in [0, 1, 0] { _ = play(edit machine, session) }
  expect play(edit machine, 1) == [
    (1, :failed(:deadlock([0, 1]), [row_id(2)])),
    (1, :failed(:no_savepoint("s"), [])),
    (0, updated),
  ]
}

test "a branch can wait partway through, and goes on from there" {
  choose = "select n into @n from t where id = 1; if @n < 10 \{ rollback } else if @n = 10 \{ "
    + "update t set n = @n where id = 2; select n from t where id = 2 } else \{ rollback }; commit"
  script = script_of("statement", ["update t set n = 0 where id = 2 | commit", choose])
  var machine = Machine.new(script)
  _ = play(edit machine, 0)
  expect play(edit machine, 1)
    == [(1, read(10)), (1, :branched(false)), (1, :branched(true)), (1, waits_for(0, 2))]
  expect play(edit machine, 0) == [(0, :committed), (1, updated), (1, read(10)), (1, :committed)]
}

test "a branch can tell that its transaction has failed" {
  (key, has_failed) = each((1, true), (4, false))
  script = script_of("statement", [
    "savepoint s; insert into t values ({key}, 0) | if failed \{ rollback to s } | commit",
  ])
  var machine = Machine.new(script)
  _ = play(edit machine, 0)
  expect play(edit machine, 0)[0] == (0, :branched(has_failed))
  expect play(edit machine, 0) == [(0, :committed)]
}

test "a branch on a variable that was never set is a fault, and takes neither side" {
  script = script_of("statement", [
    "select n into @n from t where id = 4; rollback | if @n = 0 \{ commit } else \{ commit }",
  ])
  var machine = Machine.new(script)
  _ = play(edit machine, 0)
  expect play(edit machine, 0) == [(0, :failed(:no_value("@n"), []))]
}

test "an overflow, a missing row and a variable with no value each fail the transaction"
    with scenarios {
  script = """
    table t (id, n) values (1, -7)
    session ann snapshot per statement \{
      a1: select n / 2, n % 2 from t; select sum(n) from t where id = 9
      a2: update t set n = 9223372036854775807; update t set n = n + 1; rollback
      a3: select n into @x from t where id = 9; rollback; if @x = 0 \{ update t set n = 1 } else \{ update t set n = 2 }; commit
    }
    """
  expected = """
    Schedule 1: a1 a2 a3
      a1  ann  select n / 2, n % 2 from t -> read (-3, -1)
      a1  ann  select sum(n) from t where id = 9 -> read (0)
      a2  ann  update t set n = 9223372036854775807 -> updated 1 row
      a2  ann  update t set n = n + 1 -> error: integer out of range; loses its writes to t[1]
      a2  ann  rollback -> rolled back
      a3  ann  select n into @x from t where id = 9 -> error: into needs one row, but found 0
      a3  ann  rollback -> rolled back
      a3  ann  if @x = 0 -> error: @x has no value
      a3  ann  commit -> rolled back
      final t: (1, -7)

    Outcome 1, from 1 schedule
      ann: a1 read (-3, -1); a1 read (0); a2 updated 1 row; a2 error: integer out of range; a2 rolled back; a3 error: into needs one row, but found 0; a3 rolled back; a3 error: @x has no value; a3 rolled back
      final t: (1, -7)
      Schedule 1: a1 a2 a3

    Enumerated 1 schedule, which is all of them: 1 outcome.

    """
  expect_report(script, expected)
}

test "a circle of any size whose members retry at once has one deadlock, and loses no work" {
  var rng = random.new(each(0..50))
  size = each(2..7)
  var sessions = List.filled_by(size, at => {
    own = "update t set n = n + 1 where id = {at + 10}"
    next = "update t set n = n + 1 where id = {(at + 1) % size + 10}"
    then = if rng.chance(0.5) { ";" } else { "|" }
    "{own} | {next}; if failed \{ rollback; {own}; {next} } {then} commit"
  })

  rows = List.filled_by(size, at => "({at + 10}, 0)").join(", ")
  sessions.push("delete from t; insert into t values {rows}; commit")
  script = script_of("statement", sessions.map(steps => steps[..]))
  var machine = Machine.new(script)

  // The last session makes the rows, and each member takes its own. The rest come in any order.
  for session in reverse 0..=size { _ = play(edit machine, session) }
  while rng.choice(machine.ready_sessions()) is some(session) { _ = play(edit machine, session) }
  expect machine.events.count(event => event.effect is :failed(_, _)) == 1
  expect machine.store.committed_rows(0).map(row => row[1]) == List.filled(size, 2)
}

// Returns how many bytes a step allocates, if it's these statements over and over. Each ? in them
// is a new number.
fn bytes_for_repeats(statements: Str, count: Size) -> Int {
  step = List.filled_by(count, at => statements.replace("?", "{at + 10}")).join("; ")
  script = script_of("statement", [step])
  var machine = Machine.new(script)
  sim.bytes_allocated(() => { _ = machine.take_step(0) })
}

test "a savepoint before each insert doesn't take much memory" {
  expect bytes_for_repeats("savepoint s; insert into t values (?, 0)", 2000) < 10_000_000
}

// Queries that scan are left out, since each one reads its whole table.
const unscanning: List<Text> = [
  "savepoint s",
  "release s",
  "rollback to s",
  "if failed \{ rollback to s }",
  "commit",
  "rollback",
  "insert into t values (-?, 0)",
  "insert into t values (1, 0)",
]

test "however a transaction uses savepoints, its memory grows in line with its length" {
  statements =
    "insert into t values (?, 0); " + "{each(unscanning)}; {each(unscanning)}; {each(unscanning)}"

  // Growth by the square would make it 16 times as much.
  expect bytes_for_repeats(statements, 400) < 6 * bytes_for_repeats(statements, 100)
}
