// Waiting in line for a row, and giving way.
import server/scenarios
import ./main { expect_report }

test "a deadlock's victim that retries at once gives way, and both commit" with scenarios {
  script = """
    table t (id, n) values (1, 0), (2, 0)
    session a snapshot per statement \{
      a1: update t set n = n + 1 where id = 1
      a2: update t set n = n + 1 where id = 2; if failed \{ rollback; update t set n = n + 1 where id = 1; update t set n = n + 1 where id = 2 }
      a3: commit
    }
    session b snapshot per statement \{
      b1: update t set n = n + 10 where id = 2
      b2: update t set n = n + 10 where id = 1; if failed \{ rollback; update t set n = n + 10 where id = 2; update t set n = n + 10 where id = 1 }
      b3: commit
    }
    """
  expected = """
    Schedule 1: a1 a2 a3 b1 b2 b3
      a1  a  update t set n = n + 1 where id = 1 -> updated 1 row
      a2  a  update t set n = n + 1 where id = 2 -> updated 1 row
      a2  a  if failed -> false
      a3  a  commit -> committed
      b1  b  update t set n = n + 10 where id = 2 -> updated 1 row
      b2  b  update t set n = n + 10 where id = 1 -> updated 1 row
      b2  b  if failed -> false
      b3  b  commit -> committed
      final t: (1, 11), (2, 11)

    Schedule 3: a1 b1 a2 b2 a3 b3
      a1  a  update t set n = n + 1 where id = 1 -> updated 1 row
      b1  b  update t set n = n + 10 where id = 2 -> updated 1 row
      a2  a  update t set n = n + 1 where id = 2 -> waits for b on t[2]
      b2  b  update t set n = n + 10 where id = 1 -> error: deadlock (b waits for a, who waits for b); loses its writes to t[2]
      b2  b  if failed -> true
      b2  b  rollback -> rolled back
      b2  b  update t set n = n + 10 where id = 2 -> gives way to a on t[2]
      a2  a  (resumed) update t set n = n + 1 where id = 2 -> updated 1 row
      a2  a  if failed -> false
      b2  b  (resumed) update t set n = n + 10 where id = 2 -> waits for a on t[2]
      a3  a  commit -> committed
      b2  b  (resumed) update t set n = n + 10 where id = 2 -> updated 1 row
      b2  b  update t set n = n + 10 where id = 1 -> updated 1 row
      b3  b  commit -> committed
      final t: (1, 11), (2, 11)

    Schedule 4: a1 b1 b2 a2 b3 a3
      a1  a  update t set n = n + 1 where id = 1 -> updated 1 row
      b1  b  update t set n = n + 10 where id = 2 -> updated 1 row
      b2  b  update t set n = n + 10 where id = 1 -> waits for a on t[1]
      a2  a  update t set n = n + 1 where id = 2 -> error: deadlock (a waits for b, who waits for a); loses its writes to t[1]
      a2  a  if failed -> true
      a2  a  rollback -> rolled back
      a2  a  update t set n = n + 1 where id = 1 -> gives way to b on t[1]
      b2  b  (resumed) update t set n = n + 10 where id = 1 -> updated 1 row
      b2  b  if failed -> false
      a2  a  (resumed) update t set n = n + 1 where id = 1 -> waits for b on t[1]
      b3  b  commit -> committed
      a2  a  (resumed) update t set n = n + 1 where id = 1 -> updated 1 row
      a2  a  update t set n = n + 1 where id = 2 -> updated 1 row
      a3  a  commit -> committed
      final t: (1, 11), (2, 11)

    Outcome 1, from 4 schedules
      a: a1 updated 1 row; a2 updated 1 row; a3 committed
      b: b1 updated 1 row; b2 updated 1 row; b3 committed
      final t: (1, 11), (2, 11)
      Schedule 1: a1 a2 a3 b1 b2 b3
      Schedule 2: a1 a2 b1 a3 b2 b3
      Schedule 7: b1 b2 a1 b3 a2 a3
      Schedule 8: b1 b2 b3 a1 a2 a3

    Outcome 2, from 2 schedules
      a: a1 updated 1 row; a2 updated 1 row; a3 committed
      b: b1 updated 1 row; b2 error: deadlock; b2 rolled back; b2 updated 1 row; b2 updated 1 row; b3 committed
      final t: (1, 11), (2, 11)
      Schedule 3: a1 b1 a2 b2 a3 b3
      Schedule 5: b1 a1 a2 b2 a3 b3

    Outcome 3, from 2 schedules
      a: a1 updated 1 row; a2 error: deadlock; a2 rolled back; a2 updated 1 row; a2 updated 1 row; a3 committed
      b: b1 updated 1 row; b2 updated 1 row; b3 committed
      final t: (1, 11), (2, 11)
      Schedule 4: a1 b1 b2 a2 b3 a3
      Schedule 6: b1 a1 b2 a2 b3 a3

    Enumerated 8 schedules, which is all of them: 3 outcomes.

    """
  expect_report(script, expected)
}

test "a session that frees a row and needs it again goes to the back of the line" with scenarios {
  script = """
    table t (id, n) values (1, 0)
    session a snapshot per statement \{
      a1: update t set n = n * 10 + 1 where id = 1
      a2: commit; update t set n = n * 10 + 4 where id = 1; commit
    }
    session b snapshot per statement \{
      b1: update t set n = n * 10 + 2 where id = 1; update t set n = n * 10 + 2 where id = 1; commit
    }
    session c snapshot per statement \{
      c1: update t set n = n * 10 + 3 where id = 1; commit
    }
    schedule a1 b1 c1 a2
    """
  expected = """
    Schedule 1: a1 b1 c1 a2
      a1  a  update t set n = n * 10 + 1 where id = 1 -> updated 1 row
      b1  b  update t set n = n * 10 + 2 where id = 1 -> waits for a on t[1]
      c1  c  update t set n = n * 10 + 3 where id = 1 -> waits for a on t[1]
      a2  a  commit -> committed
      a2  a  update t set n = n * 10 + 4 where id = 1 -> gives way to b on t[1]
      b1  b  (resumed) update t set n = n * 10 + 2 where id = 1 -> updated 1 row
      b1  b  update t set n = n * 10 + 2 where id = 1 -> updated 1 row
      b1  b  commit -> committed
      c1  c  (resumed) update t set n = n * 10 + 3 where id = 1 -> updated 1 row
      c1  c  commit -> committed
      a2  a  (resumed) update t set n = n * 10 + 4 where id = 1 -> updated 1 row
      a2  a  commit -> committed
      final t: (1, 12234)

    Outcome 1, from 1 schedule
      a: a1 updated 1 row; a2 committed; a2 updated 1 row; a2 committed
      b: b1 updated 1 row; b1 updated 1 row; b1 committed
      c: c1 updated 1 row; c1 committed
      final t: (1, 12234)
      Schedule 1: a1 b1 c1 a2

    Listed 1 schedule: 1 outcome.

    """
  expect_report(script, expected)
}

test "a resumed statement gives way at a later row, even to one who then passes over it"
    with scenarios {
  script = """
    table t (id, n) values (1, 0), (2, 0)
    session a snapshot per statement \{
      a1: update t set n = 5
      a2: commit
    }
    session b snapshot per statement \{
      b1: update t set n = n + 1; commit
    }
    session c snapshot per statement \{
      c1: delete from t where id = 2 and n = 0; commit
    }
    schedule a1 b1 c1 a2
    """
  expected = """
    Schedule 1: a1 b1 c1 a2
      a1  a  update t set n = 5 -> updated 2 rows
      b1  b  update t set n = n + 1 -> waits for a on t[1]
      c1  c  delete from t where id = 2 and n = 0 -> waits for a on t[2]
      a2  a  commit -> committed
      b1  b  (resumed) update t set n = n + 1 -> gives way to c on t[2]
      c1  c  (resumed) delete from t where id = 2 and n = 0 -> deleted 0 rows; passes over t[2]
      c1  c  commit -> committed
      b1  b  (resumed) update t set n = n + 1 -> updated 2 rows
      b1  b  commit -> committed
      final t: (1, 6), (2, 6)

    Outcome 1, from 1 schedule
      a: a1 updated 2 rows; a2 committed
      b: b1 updated 2 rows; b1 committed
      c: c1 deleted 0 rows; c1 committed
      final t: (1, 6), (2, 6)
      Schedule 1: a1 b1 c1 a2

    Listed 1 schedule: 1 outcome.

    """
  expect_report(script, expected)
}
