// Selects with `for update skip locked`, and their limits.
import random
import server/scenarios { run_command }
import ./lines { check_lines }
import ./machine { Effect, Machine, gives_way, play, row_id, updated }
import ./main { expect_report, with_script }
import ./random_script { random_plan, script_text }
import ./script_parser { parse_script }
import ./short_script { script_of }
import ./store { SessionId }

test "skip locked skips what others have written or locked, and takes its own rows" with scenarios {
  script = """
    table t (id, n) values (1, 0), (2, 0), (3, 0), (4, 0), (5, 0), (6, 9)
    session ann snapshot per statement \{
      a1: update t set n = 7 where id = 1; delete from t where id = 2; select * from t where id = 3 or id = 6 for update; insert into t values (7, 0)
      a2: update t set n = 2 where id = 5; commit
    }
    session bob snapshot per statement \{
      b1: update t set n = 1 where id = 4; select * from t where n < 5 for update skip locked
      b2: commit
    }
    schedule a1 b1 a2 b2
    """
  expected = """
    Schedule 1: a1 b1 a2 b2
      a1  ann  update t set n = 7 where id = 1 -> updated 1 row
      a1  ann  delete from t where id = 2 -> deleted 1 row
      a1  ann  select * from t where id = 3 or id = 6 for update -> read (3, 0), (6, 9)
      a1  ann  insert into t values (7, 0) -> inserted 1 row
      b1  bob  update t set n = 1 where id = 4 -> updated 1 row
      b1  bob  select * from t where n < 5 for update skip locked -> read (4, 1), (5, 0); skips locked t[1], t[2], t[3]
      a2  ann  update t set n = 2 where id = 5 -> waits for bob on t[5]
      b2  bob  commit -> committed
      a2  ann  (resumed) update t set n = 2 where id = 5 -> updated 1 row
      a2  ann  commit -> committed
      final t: (1, 7), (3, 0), (4, 1), (5, 2), (6, 9), (7, 0)

    Outcome 1, from 1 schedule
      ann: a1 updated 1 row; a1 deleted 1 row; a1 read (3, 0), (6, 9); a1 inserted 1 row; a2 updated 1 row; a2 committed
      bob: b1 updated 1 row; b1 read (4, 1), (5, 0); b2 committed
      final t: (1, 7), (3, 0), (4, 1), (5, 2), (6, 9), (7, 0)
      Schedule 1: a1 b1 a2 b2

    Listed 1 schedule: 1 outcome.

    """
  expect_report(script, expected)
}

test "skip locked closes no circle" with scenarios {
  script = """
    table jobs (id, done) values (1, 0), (2, 0), (3, 0)
    session ann snapshot per statement \{
      a1: update jobs set done = 1 where id = 1
      a2: select * from jobs for update skip locked
      a3: commit
    }
    session bob snapshot per statement \{
      b1: update jobs set done = 2 where id = 2
      b2: update jobs set done = done + 10 where id = 1
      b3: commit
    }
    schedule a1 b1 b2 a2 a3 b3
    """
  expected = """
    Schedule 1: a1 b1 b2 a2 a3 b3
      a1  ann  update jobs set done = 1 where id = 1 -> updated 1 row
      b1  bob  update jobs set done = 2 where id = 2 -> updated 1 row
      b2  bob  update jobs set done = done + 10 where id = 1 -> waits for ann on jobs[1]
      a2  ann  select * from jobs for update skip locked -> read (1, 1), (3, 0); skips locked jobs[2]
      a3  ann  commit -> committed
      b2  bob  (resumed) update jobs set done = done + 10 where id = 1 -> updated 1 row
      b3  bob  commit -> committed
      final jobs: (1, 11), (2, 2), (3, 0)

    Outcome 1, from 1 schedule
      ann: a1 updated 1 row; a2 read (1, 1), (3, 0); a3 committed
      bob: b1 updated 1 row; b2 updated 1 row; b3 committed
      final jobs: (1, 11), (2, 2), (3, 0)
      Schedule 1: a1 b1 b2 a2 a3 b3

    Listed 1 schedule: 1 outcome.

    """
  expect_report(script, expected)
}

test "skip, locked and limit are still names" with scenarios {
  script = """
    table skip (id, locked, limit) values (1, 0, 5), (2, 0, 6)
    session ann snapshot per statement \{
      a1: select limit from skip where id = 1 for update
      skip: select limit from skip where locked = 0 for update skip locked
      limit: commit
    }
    """
  expected = """
    Schedule 1: a1 skip limit
      a1     ann  select limit from skip where id = 1 for update -> read (5)
      skip   ann  select limit from skip where locked = 0 for update skip locked -> read (5), (6)
      limit  ann  commit -> committed
      final skip: (1, 0, 5), (2, 0, 6)

    Outcome 1, from 1 schedule
      ann: a1 read (5); skip read (5), (6); limit committed
      final skip: (1, 0, 5), (2, 0, 6)
      Schedule 1: a1 skip limit

    Enumerated 1 schedule, which is all of them: 1 outcome.

    """
  expect_report(script, expected)
}

test "workers with a limit each get a job of their own" with scenarios {
  script = """
    table jobs (id, done) values (1, 0), (2, 0), (3, 0), (4, 0)
    session ann snapshot per statement \{
      a1: select id into @job from jobs where done = 0 for update skip locked limit 1
      a2: update jobs set done = 1 where id = @job; commit
    }
    session bob snapshot per statement \{
      b1: select id into @job from jobs where done = 0 for update skip locked limit 1
      b2: update jobs set done = 2 where id = @job; commit
    }
    session cy snapshot per statement \{
      c1: select id into @job from jobs where done = 0 for update skip locked limit 1
      c2: update jobs set done = 3 where id = @job; commit
    }
    schedule a1 b1 c1 b2 a2 c2
    """
  expected = """
    Schedule 1: a1 b1 c1 b2 a2 c2
      a1  ann  select id into @job from jobs where done = 0 for update skip locked limit 1 -> read (1)
      b1  bob  select id into @job from jobs where done = 0 for update skip locked limit 1 -> read (2); skips locked jobs[1]
      c1  cy   select id into @job from jobs where done = 0 for update skip locked limit 1 -> read (3); skips locked jobs[1], jobs[2]
      b2  bob  update jobs set done = 2 where id = @job -> updated 1 row
      b2  bob  commit -> committed
      a2  ann  update jobs set done = 1 where id = @job -> updated 1 row
      a2  ann  commit -> committed
      c2  cy   update jobs set done = 3 where id = @job -> updated 1 row
      c2  cy   commit -> committed
      final jobs: (1, 1), (2, 2), (3, 3), (4, 0)

    Outcome 1, from 1 schedule
      ann: a1 read (1); a2 updated 1 row; a2 committed
      bob: b1 read (2); b2 updated 1 row; b2 committed
      cy: c1 read (3); c2 updated 1 row; c2 committed
      final jobs: (1, 1), (2, 2), (3, 3), (4, 0)
      Schedule 1: a1 b1 c1 b2 a2 c2

    Listed 1 schedule: 1 outcome.

    """
  expect_report(script, expected)
}

test "into, count and sum use just the rows that were taken" with scenarios {
  script = """
    table jobs (id, done) values (1, 0), (2, 0)
    session ann snapshot per statement \{
      a1: savepoint s; select * from jobs for update skip locked
      a2: rollback to s
      a3: commit
    }
    session bob snapshot per statement \{
      b1: select * from jobs for update skip locked; select count(*) from jobs for update skip locked limit 1; select id into @job from jobs where done = 0 for update skip locked limit 1; rollback
      b2: select count(*), sum(id) from jobs for update skip locked limit 5; commit
    }
    schedule a1 b1 a2 b2 a3
    """
  expected = """
    Schedule 1: a1 b1 a2 b2 a3
      a1  ann  savepoint s -> ok
      a1  ann  select * from jobs for update skip locked -> read (1, 0), (2, 0)
      b1  bob  select * from jobs for update skip locked -> read no rows; skips locked jobs[1], jobs[2]
      b1  bob  select count(*) from jobs for update skip locked limit 1 -> read (0); skips locked jobs[1], jobs[2]
      b1  bob  select id into @job from jobs where done = 0 for update skip locked limit 1 -> error: into needs one row, but found 0
      b1  bob  rollback -> rolled back
      a2  ann  rollback to s -> back at s
      b2  bob  select count(*), sum(id) from jobs for update skip locked limit 5 -> read (2, 3)
      b2  bob  commit -> committed
      a3  ann  commit -> committed
      final jobs: (1, 0), (2, 0)

    Outcome 1, from 1 schedule
      ann: a1 read (1, 0), (2, 0); a2 back at s; a3 committed
      bob: b1 read no rows; b1 read (0); b1 error: into needs one row, but found 0; b1 rolled back; b2 read (2, 3); b2 committed
      final jobs: (1, 0), (2, 0)
      Schedule 1: a1 b1 a2 b2 a3

    Listed 1 schedule: 1 outcome.

    """
  expect_report(script, expected)
}

test "a row that changed is a write conflict even if it's held, unless it's past the limit"
    with scenarios {
  script = """
    table jobs (id, done) values (1, 0), (2, 0), (3, 0)
    session ann snapshot per transaction \{
      a1: select count(*) from jobs
      a2: select * from jobs for update skip locked limit 1
      a3: select * from jobs for update skip locked limit 2
      a4: commit
    }
    session bob snapshot per statement \{
      b1: update jobs set done = 2 where id = 2; commit; select * from jobs where id = 2 for update skip locked
      b2: commit
    }
    schedule a1 b1 a2 a3 a4 b2
    """
  expected = """
    Schedule 1: a1 b1 a2 a3 a4 b2
      a1  ann  select count(*) from jobs -> read (3)
      b1  bob  update jobs set done = 2 where id = 2 -> updated 1 row
      b1  bob  commit -> committed
      b1  bob  select * from jobs where id = 2 for update skip locked -> read (2, 2)
      a2  ann  select * from jobs for update skip locked limit 1 -> read (1, 0)
      a3  ann  select * from jobs for update skip locked limit 2 -> error: write conflict on jobs[2]
      a4  ann  commit -> rolled back
      b2  bob  commit -> committed
      final jobs: (1, 0), (2, 2), (3, 0)

    Outcome 1, from 1 schedule
      ann: a1 read (3); a2 read (1, 0); a3 error: write conflict on jobs[2]; a4 rolled back
      bob: b1 updated 1 row; b1 committed; b1 read (2, 2); b2 committed
      final jobs: (1, 0), (2, 2), (3, 0)
      Schedule 1: a1 b1 a2 a3 a4 b2

    Listed 1 schedule: 1 outcome.

    """
  expect_report(script, expected)
}

test "an order has nothing to skip, so skipping can make an anomaly" with scenarios {
  script = """
    table jobs (id, done) values (1, 0), (2, 0)
    session ann snapshot per statement \{
      a1: select id into @job from jobs where done = 0 for update skip locked limit 1
      a2: rollback
    }
    session bob snapshot per statement \{
      b1: select id into @job from jobs where done = 0 for update skip locked limit 1
      b2: update jobs set done = 2 where id = @job; commit
    }
    """
  expected = """
    Outcome 1, from 1 schedule
      ann: a1 read (1); a2 rolled back
      bob: b1 read (1); b2 updated 1 row; b2 committed
      final jobs: (1, 2), (2, 0)
      serializable: bob (b2)
      Schedule 1: a1 a2 b1 b2

    Outcome 2, from 2 schedules
      ann: a1 read (1); a2 rolled back
      bob: b1 read (2); b2 updated 1 row; b2 committed
      final jobs: (1, 0), (2, 2)
      anomaly, closest to: bob (b2)
      which gives: b1 select id into @job from jobs where done = 0 for update skip locked limit 1 -> read (1)
      Schedule 2: a1 b1 a2 b2
      Schedule 3: a1 b1 b2 a2

    Outcome 3, from 3 schedules
      ann: a1 read (2); a2 rolled back
      bob: b1 read (1); b2 updated 1 row; b2 committed
      final jobs: (1, 2), (2, 0)
      serializable: bob (b2)
      Schedule 4: b1 a1 a2 b2
      Schedule 5: b1 a1 b2 a2
      Schedule 6: b1 b2 a1 a2

    Serializable: 2. Anomalies: 1. Not judged: 0.
    Enumerated 6 schedules, which is all of them: 3 outcomes.

    """
  expect_report(script, expected, "--serial --transcripts off")
}

test "a limit of 0 is a mistake in the script" with scenarios {
  script = """
    table jobs (id, done) values (1, 0)
    session ann snapshot per statement \{ a1: select * from jobs for update skip locked limit 0 }
    """
  with_script("", () => {
    result = run_command("-", input: script)
    expect result.exit_code == 2 and result.stdout == "" and result.stderr.contains("limit")
  })
}

test "skip locked gives way at a free row with a line, and then skips, takes or passes over it" {
  (first_in_line, expected): (Str, Effect) = each(
    ("update t set n = 21 where id = 2", :replied(:rows([[10], [30]]), [], [row_id(2)])),
    ("update t set n = 21 where id = 2; commit", :replied(:rows([[10], [21], [30]]), [], [])),
    ("delete from t where id = 2; commit", :replied(:rows([[10], [30]]), [row_id(2)], [])),
  )
  script = script_of("statement", [
    "select n from t where id = 2 for update | commit; select n from t for update skip locked",
    first_in_line,
  ])
  var machine = Machine.new(script)
  for session in [0, 1] { _ = play(edit machine, session) }
  turns = play(edit machine, 0)
  expect turns[1] == (0, gives_way(1, 2)) and turns.last() == (0, expected)
  expect machine.waits.by_waiter.is_empty()
}

test "skip locked can get a write conflict after it has given way" {
  script = script_of("transaction", [
    "select n from t where id = 1 for update | commit; select n from t for update skip locked",
    "update t set n = 11 where id = 1; commit",
  ])
  var machine = Machine.new(script)
  for session in [0, 1] { _ = play(edit machine, session) }
  conflict = Effect.failed(:write_conflict(row_id(1)), [])
  expect play(edit machine, 0)[1..]
    == [(0, gives_way(1, 1)), (1, updated), (1, :committed), (0, conflict)]
}

test "a transcript shows skip locked giving way, and then its write conflict" with scenarios {
  script = """
    table t (id, n) values (1, 0), (2, 0)
    session ann snapshot per transaction \{
      a1: select * from t where id = 1 for update
      a2: commit; select id from t where n = 0 for update skip locked limit 1; rollback
    }
    session bob snapshot per statement \{
      b1: update t set n = 1 where id = 1; commit
    }
    schedule a1 b1 a2
    """
  expected = """
    Schedule 1: a1 b1 a2
      a1  ann  select * from t where id = 1 for update -> read (1, 0)
      b1  bob  update t set n = 1 where id = 1 -> waits for ann on t[1]
      a2  ann  commit -> committed
      a2  ann  select id from t where n = 0 for update skip locked limit 1 -> gives way to bob on t[1]
      b1  bob  (resumed) update t set n = 1 where id = 1 -> updated 1 row
      b1  bob  commit -> committed
      a2  ann  (resumed) select id from t where n = 0 for update skip locked limit 1 -> error: write conflict on t[1]
      a2  ann  rollback -> rolled back
      final t: (1, 1), (2, 0)

    Outcome 1, from 1 schedule
      ann: a1 read (1, 0); a2 committed; a2 error: write conflict on t[1]; a2 rolled back
      bob: b1 updated 1 row; b1 committed
      final t: (1, 1), (2, 0)
      Schedule 1: a1 b1 a2

    Listed 1 schedule: 1 outcome.

    """
  expect_report(script, expected)
}

test "a limit counts the rows taken before giving way, but not one that's passed over" {
  script = script_of("statement", [
    "insert into t values (4, 40), (5, 50); commit; select n from t where id = 2 for update "
      + "| commit; select id from t where n > 0 for update skip locked limit 2",
    "update t set n = 0 where id = 2; commit; delete from t where id = 3",
  ])
  var machine = Machine.new(script)
  for session in [0, 1] { _ = play(edit machine, session) }
  expect play(edit machine, 0).last() == (0, :replied(:rows([[1], [4]]), [row_id(2)], [row_id(3)]))
  expect machine.store.held_by(0) == [row_id(1), row_id(4)]
}

test "skip locked jumps no line, and has its answer before the schedule's next step" {
  var resumed = 0
  for seed in 0..2000 {
    var rng = random.new(seed)
    plans = List.filled_by(4 + rng.below(5), _ => random_plan(edit rng, :worker, 1 + rng.below(6)))
    script = parse_script(script_text(plans))
    var machine = Machine.new(script), unanswered = Set<SessionId>()
    while rng.choice(machine.ready_sessions()) is some(session) {
      before = machine.events.size
      _ = play(edit machine, session)
      for event in machine.events[before..] {
        if not event.statement.text.contains("skip locked") { continue }
        expect event.effect is not :waits(_) | :failed(:deadlock(_), _)
        if unanswered.swap_remove(event.step.session) { resumed += 1 }
        if event.effect is :gives_way(_, _) { unanswered.add(event.step.session) }
      }

      expect unanswered.is_empty()
    }

    _ = check_lines(machine.events)
  }

  expect resumed >= 100
}
