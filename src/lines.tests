// Waiting in line for a row, and giving way.
import random
import server/scenarios
import ./machine { Effect, Event, Machine, gives_way, play, read, row_id, updated, waits_for }
import ./main { expect_report }
import ./random_script { random_plan, script_text }
import ./script_parser { parse_script }
import ./short_script { script_of }
import ./waits { Wait }

test "a deadlock's victim that retries at once gives way, and both commit" with scenarios {
  script = """
    table t (id, n) values (1, 0), (2, 0)
    session a snapshot per statement \{
      a1: update t set n = n + 1 where id = 1
      a2: update t set n = n + 1 where id = 2; if failed \{ rollback; update t set n = n + 1 where id = 1; update t set n = n + 1 where id = 2 }
      a3: commit
    }
    session b snapshot per statement \{
      b1: update t set n = n + 10 where id = 2
      b2: update t set n = n + 10 where id = 1; if failed \{ rollback; update t set n = n + 10 where id = 2; update t set n = n + 10 where id = 1 }
      b3: commit
    }
    """
  expected = """
    Schedule 1: a1 a2 a3 b1 b2 b3
      a1  a  update t set n = n + 1 where id = 1 -> updated 1 row
      a2  a  update t set n = n + 1 where id = 2 -> updated 1 row
      a2  a  if failed -> false
      a3  a  commit -> committed
      b1  b  update t set n = n + 10 where id = 2 -> updated 1 row
      b2  b  update t set n = n + 10 where id = 1 -> updated 1 row
      b2  b  if failed -> false
      b3  b  commit -> committed
      final t: (1, 11), (2, 11)

    Schedule 3: a1 b1 a2 b2 a3 b3
      a1  a  update t set n = n + 1 where id = 1 -> updated 1 row
      b1  b  update t set n = n + 10 where id = 2 -> updated 1 row
      a2  a  update t set n = n + 1 where id = 2 -> waits for b on t[2]
      b2  b  update t set n = n + 10 where id = 1 -> error: deadlock (b waits for a, who waits for b); loses its writes to t[2]
      b2  b  if failed -> true
      b2  b  rollback -> rolled back
      b2  b  update t set n = n + 10 where id = 2 -> gives way to a on t[2]
      a2  a  (resumed) update t set n = n + 1 where id = 2 -> updated 1 row
      a2  a  if failed -> false
      b2  b  (resumed) update t set n = n + 10 where id = 2 -> waits for a on t[2]
      a3  a  commit -> committed
      b2  b  (resumed) update t set n = n + 10 where id = 2 -> updated 1 row
      b2  b  update t set n = n + 10 where id = 1 -> updated 1 row
      b3  b  commit -> committed
      final t: (1, 11), (2, 11)

    Schedule 4: a1 b1 b2 a2 b3 a3
      a1  a  update t set n = n + 1 where id = 1 -> updated 1 row
      b1  b  update t set n = n + 10 where id = 2 -> updated 1 row
      b2  b  update t set n = n + 10 where id = 1 -> waits for a on t[1]
      a2  a  update t set n = n + 1 where id = 2 -> error: deadlock (a waits for b, who waits for a); loses its writes to t[1]
      a2  a  if failed -> true
      a2  a  rollback -> rolled back
      a2  a  update t set n = n + 1 where id = 1 -> gives way to b on t[1]
      b2  b  (resumed) update t set n = n + 10 where id = 1 -> updated 1 row
      b2  b  if failed -> false
      a2  a  (resumed) update t set n = n + 1 where id = 1 -> waits for b on t[1]
      b3  b  commit -> committed
      a2  a  (resumed) update t set n = n + 1 where id = 1 -> updated 1 row
      a2  a  update t set n = n + 1 where id = 2 -> updated 1 row
      a3  a  commit -> committed
      final t: (1, 11), (2, 11)

    Outcome 1, from 4 schedules
      a: a1 updated 1 row; a2 updated 1 row; a3 committed
      b: b1 updated 1 row; b2 updated 1 row; b3 committed
      final t: (1, 11), (2, 11)
      Schedule 1: a1 a2 a3 b1 b2 b3
      Schedule 2: a1 a2 b1 a3 b2 b3
      Schedule 7: b1 b2 a1 b3 a2 a3
      Schedule 8: b1 b2 b3 a1 a2 a3

    Outcome 2, from 2 schedules
      a: a1 updated 1 row; a2 updated 1 row; a3 committed
      b: b1 updated 1 row; b2 error: deadlock; b2 rolled back; b2 updated 1 row; b2 updated 1 row; b3 committed
      final t: (1, 11), (2, 11)
      Schedule 3: a1 b1 a2 b2 a3 b3
      Schedule 5: b1 a1 a2 b2 a3 b3

    Outcome 3, from 2 schedules
      a: a1 updated 1 row; a2 error: deadlock; a2 rolled back; a2 updated 1 row; a2 updated 1 row; a3 committed
      b: b1 updated 1 row; b2 updated 1 row; b3 committed
      final t: (1, 11), (2, 11)
      Schedule 4: a1 b1 b2 a2 b3 a3
      Schedule 6: b1 a1 b2 a2 b3 a3

    Enumerated 8 schedules, which is all of them: 3 outcomes.

    """
  expect_report(script, expected)
}

test "a session that frees a row and needs it again goes to the back of the line" with scenarios {
  script = """
    table t (id, n) values (1, 0)
    session a snapshot per statement \{
      a1: update t set n = n * 10 + 1 where id = 1
      a2: commit; update t set n = n * 10 + 4 where id = 1; commit
    }
    session b snapshot per statement \{
      b1: update t set n = n * 10 + 2 where id = 1; update t set n = n * 10 + 2 where id = 1; commit
    }
    session c snapshot per statement \{
      c1: update t set n = n * 10 + 3 where id = 1; commit
    }
    schedule a1 b1 c1 a2
    """
  expected = """
    Schedule 1: a1 b1 c1 a2
      a1  a  update t set n = n * 10 + 1 where id = 1 -> updated 1 row
      b1  b  update t set n = n * 10 + 2 where id = 1 -> waits for a on t[1]
      c1  c  update t set n = n * 10 + 3 where id = 1 -> waits for a on t[1]
      a2  a  commit -> committed
      a2  a  update t set n = n * 10 + 4 where id = 1 -> gives way to b on t[1]
      b1  b  (resumed) update t set n = n * 10 + 2 where id = 1 -> updated 1 row
      b1  b  update t set n = n * 10 + 2 where id = 1 -> updated 1 row
      b1  b  commit -> committed
      c1  c  (resumed) update t set n = n * 10 + 3 where id = 1 -> updated 1 row
      c1  c  commit -> committed
      a2  a  (resumed) update t set n = n * 10 + 4 where id = 1 -> updated 1 row
      a2  a  commit -> committed
      final t: (1, 12234)

    Outcome 1, from 1 schedule
      a: a1 updated 1 row; a2 committed; a2 updated 1 row; a2 committed
      b: b1 updated 1 row; b1 updated 1 row; b1 committed
      c: c1 updated 1 row; c1 committed
      final t: (1, 12234)
      Schedule 1: a1 b1 c1 a2

    Listed 1 schedule: 1 outcome.

    """
  expect_report(script, expected)
}

test "a resumed statement gives way at a later row, even to one who then passes over it"
    with scenarios {
  script = """
    table t (id, n) values (1, 0), (2, 0)
    session a snapshot per statement \{
      a1: update t set n = 5
      a2: commit
    }
    session b snapshot per statement \{
      b1: update t set n = n + 1; commit
    }
    session c snapshot per statement \{
      c1: delete from t where id = 2 and n = 0; commit
    }
    schedule a1 b1 c1 a2
    """
  expected = """
    Schedule 1: a1 b1 c1 a2
      a1  a  update t set n = 5 -> updated 2 rows
      b1  b  update t set n = n + 1 -> waits for a on t[1]
      c1  c  delete from t where id = 2 and n = 0 -> waits for a on t[2]
      a2  a  commit -> committed
      b1  b  (resumed) update t set n = n + 1 -> gives way to c on t[2]
      c1  c  (resumed) delete from t where id = 2 and n = 0 -> deleted 0 rows; passes over t[2]
      c1  c  commit -> committed
      b1  b  (resumed) update t set n = n + 1 -> updated 2 rows
      b1  b  commit -> committed
      final t: (1, 6), (2, 6)

    Outcome 1, from 1 schedule
      a: a1 updated 2 rows; a2 committed
      b: b1 updated 2 rows; b1 committed
      c: c1 deleted 0 rows; c1 committed
      final t: (1, 6), (2, 6)
      Schedule 1: a1 b1 c1 a2

    Listed 1 schedule: 1 outcome.

    """
  expect_report(script, expected)
}

test "blocked sessions take no step, and get the row in the order that they came" {
  steps = "update t set n = n + 1 where id = 1; select n from t where id = 1 | commit"
  script = script_of("statement", [steps, steps, steps])
  var machine = Machine.new(script)
  _ = play(edit machine, 0)
  expect play(edit machine, 2) == [(2, waits_for(0, 1))]
  expect play(edit machine, 1) == [(1, waits_for(0, 1))]
  expect machine.ready_sessions() == [0]
  expect machine.take_step(1) == Wait { holder: 0, row: row_id(1) }
  expect play(edit machine, 0)
    == [(0, :committed), (2, updated), (2, read(12)), (1, waits_for(2, 1))]
  expect play(edit machine, 2) == [(2, :committed), (1, updated), (1, read(13))]
}

test "a holder can't take its row back in the same step, ahead of a session that it released" {
  write = "update t set n = 0 where id = 1"
  script = script_of("statement", ["{write} | commit; {write}", "{write}; commit"])
  var machine = Machine.new(script)
  for session in [0, 1] { _ = play(edit machine, session) }
  expect play(edit machine, 0)
    == [(0, :committed), (0, gives_way(1, 1)), (1, updated), (1, :committed), (0, updated)]
}

test "each kind of write or lock gives way, but a plain select and a fault don't" {
  (statement, expected) = each(
    ("select n from t where id = 1 for update", gives_way(1, 1)),
    ("delete from t where id = 1", gives_way(1, 1)),
    ("insert into t values (2, 0)", gives_way(2, 2)),
    ("select n from t where id = 1", read(11)),
    ("insert into t values (1, 0)", Effect.failed(:duplicate_key(row_id(1)), [])),
  )
  script = script_of("statement", [
    "update t set n = 11 where id = 1; delete from t where id = 2 | commit; {statement}",
    "delete from t where id = 1; commit",
    "delete from t where id = 2; commit",
  ])
  var machine = Machine.new(script)
  for session in [0, 1, 2] { _ = play(edit machine, session) }
  expect play(edit machine, 0)[1] == (0, expected)
}

test "a write conflict is reported without giving way" {
  set = "update t set n = 0 where id ="
  script = script_of("transaction", [
    "select n from t where id = 1 for update; {set} 2 | commit",
    "{set} 1; {set} 2",
    "{set} 2",
  ])
  var machine = Machine.new(script)
  for session in [0, 1, 2] { _ = play(edit machine, session) }
  expect play(edit machine, 0)[2] == (1, :failed(:write_conflict(row_id(2)), [row_id(1)]))
}

test "a statement that gives way keeps its rows and its snapshot, and only then passes over" {
  script = script_of("statement", [
    "update t set n = 0 where id <= 2 | rollback; update t set n = n + 1",
    "delete from t where id = 2; insert into t values (4, 40); commit; delete from t where id = 1",
  ])
  var machine = Machine.new(script)
  for session in [0, 1] { _ = play(edit machine, session) }
  turns = play(edit machine, 0)
  expect turns[1] == (0, gives_way(1, 2))
  expect turns[5..] == [(1, waits_for(0, 1)), (0, :replied(:updated(2), [row_id(2)], []))]
}

test "a session that has to wait again for the same row keeps its place in line" {
  set = "update t set n = 0 where id ="
  script = script_of("statement", [
    "{set} 1; {set} 2 | commit",
    "{set} 1 | commit",
    "{set} 2; {set} 1",
    "{set} 1",
  ])
  var machine = Machine.new(script)
  for session in [0, 1, 2, 3] { _ = play(edit machine, session) }

  // Session 2 only now comes to row 1, for which 3 was already waiting.
  expect play(edit machine, 0)
    == [(0, :committed), (1, updated), (2, updated), (2, waits_for(1, 1)), (3, waits_for(1, 1))]
  expect play(edit machine, 1) == [(1, :committed), (3, updated), (2, waits_for(3, 1))]
}

test "released sessions run in the order that they joined their lines, even for different rows" {
  set = "update t set n = 0 where id ="
  script =
    script_of("statement", ["{set} 2 | commit", "{set} 1; {set} 2 | commit", "{set} 2", "{set} 1"])
  var machine = Machine.new(script)
  for session in [0, 1, 2, 3] { _ = play(edit machine, session) }

  // Session 2 waits again, so its wait is newer than that of 3, though its place in line is older.
  expect play(edit machine, 0) == [(0, :committed), (1, updated), (2, waits_for(1, 2))]
  expect play(edit machine, 1) == [(1, :committed), (2, updated), (3, updated)]
}

// Only a select that gets a result says which rows it skipped.
fn may_have_skipped(event: Event, row: RowId) -> Bool {
  if event.effect is :replied(_, _, skipped_rows) { return skipped_rows.has(row) }
  event.statement.text.contains("skip locked")
}

// Reads the events as a user would, and checks that each session leaves the line for a row from its
// front, and only gives way to the one that's there. Returns how many left somebody behind.
pub fn check_lines(events: [Event]) -> Size {
  var lines = Map<RowId, List<SessionId>>(), count: Size = 0
  for event in events {
    session = event.step.session
    awaited: RowId? = match event.effect {
      :waits(wait) => wait.row
      :gives_way(first, row) => {
        expect lines[row][0] == first and first != session
        row
      }
      else => none
    }

    for row, edit line in lines {
      // These can end a wait while another session has the row, so from anywhere in the line.
      if event.effect is :failed(:deadlock(_) | :write_conflict(_), _)
          or (event.effect is :failed(:duplicate_key(key), _) and key == row)
          or (awaited != row and may_have_skipped(event, row)) {
        line.retain(other => other != session)
      }

      if line.has(session) and awaited != row {
        expect line.remove(0) == session
        if not line.is_empty() { count += 1 }
      }
    }

    if awaited is some(row) { _ = lines.get_or_insert(row, []).push_unique(session) }
  }

  count
}

test "nobody gets a row ahead of a session that began to wait for it earlier" {
  var count = 0
  for seed in 0..2000 {
    var rng = random.new(seed)
    plans =
      List.filled_by(4 + rng.below(5), _ => random_plan(edit rng, :crowding, 1 + rng.below(6)))
    script = parse_script(script_text(plans))
    var machine = Machine.new(script)
    while rng.choice(machine.ready_sessions()) is some(session) { _ = play(edit machine, session) }
    count += check_lines(machine.events)
  }

  expect count >= 1000
}
