// When an insert waits, and when it fails.
import server/scenarios
import ./machine { Effect, Machine, play, row_id, updated, waits_for }
import ./main { expect_report }
import ./short_script { script_of }
import ./store { SessionId }

test "inserting a key that's only locked is a duplicate at once, and closes no circle"
    with scenarios {
  script = """
    table t (id, n) values (1, 0), (2, 0)
    session a snapshot per statement \{
      a1: select * from t where id = 1 for update
      a2: update t set n = 1 where id = 2
      a3: commit
    }
    session b snapshot per statement \{
      b1: update t set n = 2 where id = 2
      b2: insert into t values (1, 9)
      b3: commit
    }
    session c snapshot per statement \{
      c1: insert into t values (2, 9); commit
    }
    schedule a1 b1 b2 a2 c1 a3 b3
    """
  expected = """
    Schedule 1: a1 b1 b2 a2 c1 a3 b3
      a1  a  select * from t where id = 1 for update -> read (1, 0)
      b1  b  update t set n = 2 where id = 2 -> updated 1 row
      b2  b  insert into t values (1, 9) -> error: duplicate key t[1]; loses its writes to t[2]
      a2  a  update t set n = 1 where id = 2 -> updated 1 row
      c1  c  insert into t values (2, 9) -> waits for a on t[2]
      a3  a  commit -> committed
      c1  c  (resumed) insert into t values (2, 9) -> error: duplicate key t[2]
      c1  c  commit -> rolled back
      b3  b  commit -> rolled back
      final t: (1, 0), (2, 1)

    Outcome 1, from 1 schedule
      a: a1 read (1, 0); a2 updated 1 row; a3 committed
      b: b1 updated 1 row; b2 error: duplicate key t[1]; b3 rolled back
      c: c1 error: duplicate key t[2]; c1 rolled back
      final t: (1, 0), (2, 1)
      Schedule 1: a1 b1 b2 a2 c1 a3 b3

    Listed 1 schedule: 1 outcome.

    """
  expect_report(script, expected)
}

test "an insert doesn't wait for a write that's been undone, so it closes no circle"
    with scenarios {
  script = """
    table t (id, n) values (1, 0), (2, 0)
    session a snapshot per statement \{
      a1: select * from t where id = 1 for update; savepoint s; delete from t where id = 1
      a2: rollback to s; update t set n = 1 where id = 2; commit
    }
    session b snapshot per statement \{
      b1: update t set n = 2 where id = 2; insert into t values (1, 9); commit
    }
    schedule a1 b1 a2
    """
  expected = """
    Schedule 1: a1 b1 a2
      a1  a  select * from t where id = 1 for update -> read (1, 0)
      a1  a  savepoint s -> ok
      a1  a  delete from t where id = 1 -> deleted 1 row
      b1  b  update t set n = 2 where id = 2 -> updated 1 row
      b1  b  insert into t values (1, 9) -> waits for a on t[1]
      a2  a  rollback to s -> back at s; loses its writes to t[1]
      a2  a  update t set n = 1 where id = 2 -> waits for b on t[2]
      b1  b  (resumed) insert into t values (1, 9) -> error: duplicate key t[1]; loses its writes to t[2]
      b1  b  commit -> rolled back
      a2  a  (resumed) update t set n = 1 where id = 2 -> updated 1 row
      a2  a  commit -> committed
      final t: (1, 0), (2, 1)

    Outcome 1, from 1 schedule
      a: a1 read (1, 0); a1 deleted 1 row; a2 back at s; a2 updated 1 row; a2 committed
      b: b1 updated 1 row; b1 error: duplicate key t[1]; b1 rolled back
      final t: (1, 0), (2, 1)
      Schedule 1: a1 b1 a2

    Listed 1 schedule: 1 outcome.

    """
  expect_report(script, expected)
}

test "an insert waits just while there's a pending write, but an update waits for the row"
    with scenarios {
  script = """
    table t (id, n) values (1, 0)
    session a snapshot per statement \{
      a1: select * from t for update; savepoint s; update t set n = 1; savepoint p; delete from t
      a2: rollback to p
      a3: rollback to s; update t set n = 2
      a4: select n / 0 from t
      a5: rollback
    }
    session b snapshot per statement \{
      b1: insert into t values (1, 9); commit
    }
    session c snapshot per statement \{
      c1: update t set n = n + 5; commit
    }
    schedule a1 c1 b1 a2 a3 a4 a5
    """
  expected = """
    Schedule 1: a1 c1 b1 a2 a3 a4 a5
      a1  a  select * from t for update -> read (1, 0)
      a1  a  savepoint s -> ok
      a1  a  update t set n = 1 -> updated 1 row
      a1  a  savepoint p -> ok
      a1  a  delete from t -> deleted 1 row
      c1  c  update t set n = n + 5 -> waits for a on t[1]
      b1  b  insert into t values (1, 9) -> waits for a on t[1]
      a2  a  rollback to p -> back at p; loses its writes to t[1]
      a3  a  rollback to s -> back at s; loses its writes to t[1]
      a3  a  update t set n = 2 -> updated 1 row
      b1  b  (resumed) insert into t values (1, 9) -> waits for a on t[1]
      a4  a  select n / 0 from t -> error: division by zero; loses its writes to t[1]
      b1  b  (resumed) insert into t values (1, 9) -> error: duplicate key t[1]
      b1  b  commit -> rolled back
      a5  a  rollback -> rolled back
      c1  c  (resumed) update t set n = n + 5 -> updated 1 row
      c1  c  commit -> committed
      final t: (1, 5)

    Outcome 1, from 1 schedule
      a: a1 read (1, 0); a1 updated 1 row; a1 deleted 1 row; a2 back at p; a3 back at s; a3 updated 1 row; a4 error: division by zero; a5 rolled back
      b: b1 error: duplicate key t[1]; b1 rolled back
      c: c1 updated 1 row; c1 committed
      final t: (1, 5)
      Schedule 1: a1 c1 b1 a2 a3 a4 a5

    Listed 1 schedule: 1 outcome.

    """
  expect_report(script, expected)
}

test "a row that was never committed is no write conflict, but a deleted one is" with scenarios {
  script = """
    table t (id, n) values (1, 0)
    session a snapshot per transaction \{
      a1: select * from t
      a2: insert into t values (5, 1); savepoint s; insert into t values (1, 1); rollback to s; commit
    }
    session b snapshot per statement \{
      b1: insert into t values (5, 2); delete from t; commit
    }
    schedule a1 b1 a2
    """
  expected = """
    Schedule 1: a1 b1 a2
      a1  a  select * from t -> read (1, 0)
      b1  b  insert into t values (5, 2) -> inserted 1 row
      b1  b  delete from t -> deleted 2 rows
      b1  b  commit -> committed
      a2  a  insert into t values (5, 1) -> inserted 1 row
      a2  a  savepoint s -> ok
      a2  a  insert into t values (1, 1) -> error: write conflict on t[1]
      a2  a  rollback to s -> back at s
      a2  a  commit -> committed
      final t: (5, 1)

    Outcome 1, from 1 schedule
      a: a1 read (1, 0); a2 inserted 1 row; a2 error: write conflict on t[1]; a2 back at s; a2 committed
      b: b1 inserted 1 row; b1 deleted 2 rows; b1 committed
      final t: (5, 1)
      Schedule 1: a1 b1 a2

    Listed 1 schedule: 1 outcome.

    """
  expect_report(script, expected)
}

test "an insert waits for a key's holder just if it has a pending write, even when it's resumed" {
  lock = "select n from t where id = 1 for update"
  write = "update t set n = n where id = 1"
  (holding, is_pending) = each(
    ("{lock}", false),
    ("{lock}; update t set n = 0 where id = 2", false),
    ("{lock}; savepoint s; {write}; rollback to s", false),
    ("{write}", true),
    ("{write}; {lock}", true),
    ("{lock}; delete from t", true),
  )
  script = script_of(each("statement", "transaction"), [
    holding,
    "insert into t values (1, 0)",
    "{write} | rollback",
  ])
  order: List<SessionId> = if each(true, false) { [0, 1] } else { [2, 0, 1, 2] }
  var machine = Machine.new(script)
  for session in order { _ = play(edit machine, session) }
  expected: Effect = if is_pending {
    waits_for(0, 1)
  } else {
    :failed(:duplicate_key(row_id(1)), [])
  }

  expect machine.events.last()?.effect == expected
}

test "an insert that waits is released when the write is undone, though the row stays locked" {
  script = script_of("statement", [
    "select n from t for update; savepoint s; delete from t where id = 1 | rollback to s | commit",
    "insert into t values (1, 0)",
  ])
  var machine = Machine.new(script)
  for session in [0, 1] { _ = play(edit machine, session) }
  expect play(edit machine, 0)
    == [(0, :rolled_back_to("s", [row_id(1)])), (1, :failed(:duplicate_key(row_id(1)), []))]
  expect play(edit machine, 0) == [(0, :committed)]
}

test "an insert that finds a pending write again keeps its place in line" {
  script = script_of("statement", [
    "select n from t for update; savepoint s; delete from t | rollback to s; delete from t | commit",
    "insert into t values (1, 0)",
    "update t set n = 0 where id = 1",
  ])
  var machine = Machine.new(script)
  for session in [0, 1, 2] { _ = play(edit machine, session) }
  expect play(edit machine, 0)[2..] == [(1, waits_for(0, 1))]
  expect play(edit machine, 0)[1..] == [(1, :replied(:inserted(1), [], [])), (2, waits_for(1, 1))]
}

test "a resumed insert reports a locked key from the middle of its line, and the rest keep their order" {
  write = "update t set n = 0 where id = 1"
  script = script_of("statement", [
    "{write} | commit",
    "select n from t where id = 1 for update | commit",
    write,
    "insert into t values (1, 0)",
    write,
  ])
  var machine = Machine.new(script)
  for session in 0..5 { _ = play(edit machine, session) }
  expect play(edit machine, 0)[2..]
    == [(2, waits_for(1, 1)), (3, :failed(:duplicate_key(row_id(1)), [])), (4, waits_for(1, 1))]
  expect play(edit machine, 1) == [(1, :committed), (2, updated), (4, waits_for(2, 1))]
}
