// What an outcome is called, and which order is named.
import server/scenarios
import ./main { expect_report }

pub const write_skew = """
  table t (id, n) values (1, 1), (2, 1)
  session ann snapshot per transaction \{
    a1: select count(*) into @on from t where n = 1
    a2: if @on > 1 \{ update t set n = 0 where id = 1 }; commit
  }
  session bob snapshot per transaction \{
    b1: select count(*) into @on from t where n = 1
    b2: if @on > 1 \{ update t set n = 0 where id = 2 }; commit
  }
  """

test "write skew is an anomaly" with scenarios {
  expected = """
    Outcome 1, from 1 schedule
      ann: a1 read (2); a2 updated 1 row; a2 committed
      bob: b1 read (1); b2 committed
      final t: (1, 0), (2, 1)
      serializable: ann (a2), bob (b2)
      Schedule 1: a1 a2 b1 b2

    Outcome 2, from 4 schedules
      ann: a1 read (2); a2 updated 1 row; a2 committed
      bob: b1 read (2); b2 updated 1 row; b2 committed
      final t: (1, 0), (2, 0)
      anomaly, closest to: ann (a2), bob (b2)
      which gives: b1 select count(*) into @on from t where n = 1 -> read (1)
      Schedule 2: a1 b1 a2 b2
      Schedule 3: a1 b1 b2 a2
      Schedule 4: b1 a1 a2 b2
      Schedule 5: b1 a1 b2 a2

    Outcome 3, from 1 schedule
      ann: a1 read (1); a2 committed
      bob: b1 read (2); b2 updated 1 row; b2 committed
      final t: (1, 1), (2, 0)
      serializable: bob (b2), ann (a2)
      Schedule 6: b1 b2 a1 a2

    Serializable: 2. Anomalies: 1. Not judged: 0.
    Enumerated 6 schedules, which is all of them: 3 outcomes.

    """
  expect_report(write_skew, expected, "--serial --transcripts off")
}

test "a transaction that only reads counts, unless it's left open" with scenarios {
  script = """
    table t (id, n) values (1, 0), (2, 0)
    session ann snapshot per transaction \{
      a1: select sum(n) from t
      a2: update t set n = n - 11 where id = 1; commit
    }
    session bob snapshot per transaction \{
      b1: update t set n = n + 20 where id = 2; commit
    }
    session cy snapshot per transaction \{
      c1: select * from t
      c2: commit
    }
    schedule a1 b1 c1 c2 a2
    schedule a1 b1 c1 a2
    schedule a1 c1 b1 c2 a2
    schedule a1
    """
  expected = """
    Outcome 1, from 1 schedule
      ann: a1 read (0); a2 updated 1 row; a2 committed
      bob: b1 updated 1 row; b1 committed
      cy: c1 read (1, 0), (2, 20); c2 committed
      final t: (1, -11), (2, 20)
      anomaly, closest to: ann (a2), bob (b1), cy (c2)
      which gives: c1 select * from t -> read (1, -11), (2, 20)
      Schedule 1: a1 b1 c1 c2 a2

    Outcome 2, from 1 schedule
      ann: a1 read (0); a2 updated 1 row; a2 committed
      bob: b1 updated 1 row; b1 committed
      cy: c1 read (1, 0), (2, 20)
      cy never ran c2
      final t: (1, -11), (2, 20)
      serializable: ann (a2), bob (b1)
      left open, and not counted: cy
      Schedule 2: a1 b1 c1 a2

    Outcome 3, from 1 schedule
      ann: a1 read (0); a2 updated 1 row; a2 committed
      bob: b1 updated 1 row; b1 committed
      cy: c1 read (1, 0), (2, 0); c2 committed
      final t: (1, -11), (2, 20)
      serializable: cy (c2), ann (a2), bob (b1)
      Schedule 3: a1 c1 b1 c2 a2

    Outcome 4, from 1 schedule
      ann: a1 read (0)
      ann never ran a2
      bob never ran b1
      cy never ran c1 c2
      final t: (1, 0), (2, 0)
      serializable: no transactions
      left open, and not counted: ann
      Schedule 4: a1

    Serializable: 3. Anomalies: 1. Not judged: 0.
    Listed 4 schedules: 4 outcomes.

    """
  expect_report(script, expected, "--serial --transcripts off")
}

test "a reader that rolls back isn't judged, and a row that it passes over isn't locked"
    with scenarios {
  script = """
    table t (id, n) values (1, 10)
    session ann snapshot per statement \{
      a1: update t set n = 11
      a2: commit
    }
    session bob snapshot per statement \{
      b1: select * from t; select * from t where n = 10 for update
      b2: select * from t; rollback
    }
    session cy snapshot per statement \{
      c1: update t set n = 12; commit
    }
    schedule a1 b1 a2 c1 b2
    """
  expected = """
    Schedule 1: a1 b1 a2 c1 b2
      a1  ann  update t set n = 11 -> updated 1 row
      b1  bob  select * from t -> read (1, 10)
      b1  bob  select * from t where n = 10 for update -> waits for ann on t[1]
      a2  ann  commit -> committed
      b1  bob  (resumed) select * from t where n = 10 for update -> read no rows; passes over t[1]
      c1  cy   update t set n = 12 -> updated 1 row
      c1  cy   commit -> committed
      b2  bob  select * from t -> read (1, 12)
      b2  bob  rollback -> rolled back
      final t: (1, 12)

    Outcome 1, from 1 schedule
      ann: a1 updated 1 row; a2 committed
      bob: b1 read (1, 10); b1 read no rows; b2 read (1, 12); b2 rolled back
      cy: c1 updated 1 row; c1 committed
      final t: (1, 12)
      serializable: ann (a2), cy (c1)
      Schedule 1: a1 b1 a2 c1 b2

    Serializable: 1. Anomalies: 0. Not judged: 0.
    Listed 1 schedule: 1 outcome.

    """
  expect_report(script, expected, "--serial")
}

test "an order has to give the results that were later undone, errors too" with scenarios {
  script = """
    table t (id, n) values (1, 0)
    session ann snapshot per transaction \{
      a1: savepoint s; select count(*) from t where id = 2; rollback to s
      a2: insert into t values (2, 7); if failed \{ rollback to s; insert into t values (3, 7) }; commit
    }
    session bob snapshot per statement \{
      b1: insert into t values (2, 8); commit
    }
    """
  expected = """
    Outcome 1, from 1 schedule
      ann: a1 read (0); a1 back at s; a2 inserted 1 row; a2 committed
      bob: b1 error: duplicate key t[2]; b1 rolled back
      final t: (1, 0), (2, 7)
      serializable: ann (a2)
      Schedule 1: a1 a2 b1

    Outcome 2, from 1 schedule
      ann: a1 read (0); a1 back at s; a2 error: duplicate key t[2]; a2 back at s; a2 inserted 1 row; a2 committed
      bob: b1 inserted 1 row; b1 committed
      final t: (1, 0), (2, 8), (3, 7)
      anomaly, closest to: ann (a2), bob (b1)
      which gives: a2 insert into t values (2, 7) -> inserted 1 row
      Schedule 2: a1 b1 a2

    Outcome 3, from 1 schedule
      ann: a1 read (1); a1 back at s; a2 error: duplicate key t[2]; a2 back at s; a2 inserted 1 row; a2 committed
      bob: b1 inserted 1 row; b1 committed
      final t: (1, 0), (2, 8), (3, 7)
      serializable: bob (b1), ann (a2)
      Schedule 3: b1 a1 a2

    Serializable: 2. Anomalies: 1. Not judged: 0.
    Enumerated 3 schedules, which is all of them: 3 outcomes.

    """
  expect_report(script, expected, "--serial --transcripts off")
}

test "an order keeps a transaction's variables, and repeats its write conflict" with scenarios {
  script = """
    table t (id, n) values (1, 10), (2, 0)
    session ann snapshot per transaction \{
      a1: select n into @x from t where id = 1; rollback
      a2: select n from t where id = 1; savepoint s; update t set n = n + 100 where id = 2
      a3: update t set n = 0 where id = 1; if failed \{ rollback to s }; update t set n = n + @x where id = 2; commit
    }
    session bob snapshot per statement \{
      b1: update t set n = n + 1 where id = 1; commit
    }
    schedule a1 a2 b1 a3
    schedule a1 b1 a2 a3
    """
  expected = """
    Outcome 1, from 1 schedule
      ann: a1 read (10); a1 rolled back; a2 read (10); a2 updated 1 row; a3 error: write conflict on t[1]; a3 back at s; a3 updated 1 row; a3 committed
      bob: b1 updated 1 row; b1 committed
      final t: (1, 11), (2, 10)
      serializable: ann (a3), bob (b1)
      Schedule 1: a1 a2 b1 a3

    Outcome 2, from 1 schedule
      ann: a1 read (10); a1 rolled back; a2 read (11); a2 updated 1 row; a3 updated 1 row; a3 updated 1 row; a3 committed
      bob: b1 updated 1 row; b1 committed
      final t: (1, 0), (2, 110)
      serializable: bob (b1), ann (a3)
      Schedule 2: a1 b1 a2 a3

    Serializable: 2. Anomalies: 0. Not judged: 0.
    Listed 2 schedules: 2 outcomes.

    """
  expect_report(script, expected, "--serial --transcripts off")
}

test "an order keeps a session's transactions in sequence" with scenarios {
  script = """
    table t (id, n) values (1, 0), (2, 0)
    session ann snapshot per statement \{
      a1: update t set n = 1 where id = 1; commit
      a2: commit
      a3: select n from t where id = 2; commit
    }
    session bob snapshot per transaction \{
      b1: select n from t where id = 1
      b2: update t set n = 1 where id = 2; commit
    }
    schedule b1 a1 a2 a3 b2
    schedule b1 a1 a2 b2 a3
    """
  expected = """
    Outcome 1, from 1 schedule
      ann: a1 updated 1 row; a1 committed; a2 committed; a3 read (0); a3 committed
      bob: b1 read (0); b2 updated 1 row; b2 committed
      final t: (1, 1), (2, 1)
      anomaly, closest to: bob (b2), ann (a1), ann (a3)
      which gives: a3 select n from t where id = 2 -> read (1)
      Schedule 1: b1 a1 a2 a3 b2

    Outcome 2, from 1 schedule
      ann: a1 updated 1 row; a1 committed; a2 committed; a3 read (1); a3 committed
      bob: b1 read (0); b2 updated 1 row; b2 committed
      final t: (1, 1), (2, 1)
      serializable: bob (b2), ann (a1), ann (a3)
      Schedule 2: b1 a1 a2 b2 a3

    Serializable: 1. Anomalies: 1. Not judged: 0.
    Listed 2 schedules: 2 outcomes.

    """
  expect_report(script, expected, "--serial --transcripts off")
}

test "in an order, a where that names one key can still fail on another row" with scenarios {
  script = """
    table t (id, n) values (1, 1), (2, 1)
    session a snapshot per statement \{
      a1: select n from t where id = 1
      a2: update t set n = 0 where id = 2; commit
    }
    session b snapshot per statement \{
      b1: update t set n = 5 where 10 / n > 0 and id = 1; commit
    }
    schedule a1 b1 a2
    """
  expected = """
    Outcome 1, from 1 schedule
      a: a1 read (1); a2 updated 1 row; a2 committed
      b: b1 updated 1 row; b1 committed
      final t: (1, 5), (2, 0)
      anomaly, closest to: a (a2), b (b1)
      which gives: b1 update t set n = 5 where 10 / n > 0 and id = 1 -> error: division by zero
      Schedule 1: a1 b1 a2

    Serializable: 0. Anomalies: 1. Not judged: 0.
    Listed 1 schedule: 1 outcome.

    """
  expect_report(script, expected, "--serial --transcripts off")
}

test "a table that differs is shown whole, with the rows that no query matches" with scenarios {
  script = """
    table other (id, n) values (1, 5)
    table t (id, n) values (3, 30), (2, 20), (-1, 10)
    session ann snapshot per statement \{
      a1: select n into @n from t where id = 2
      a2: update t set n = @n + 1 where id = 2; commit
    }
    session bob snapshot per statement \{
      b1: update t set n = n + 5 where id = 2; commit
    }
    schedule a1 b1 a2
    """
  expected = """
    Outcome 1, from 1 schedule
      ann: a1 read (20); a2 updated 1 row; a2 committed
      bob: b1 updated 1 row; b1 committed
      final other: (1, 5)
      final t: (-1, 10), (2, 21), (3, 30)
      anomaly, closest to: ann (a2), bob (b1)
      which gives: final t: (-1, 10), (2, 26), (3, 30)
      Schedule 1: a1 b1 a2

    Serializable: 0. Anomalies: 1. Not judged: 0.
    Listed 1 schedule: 1 outcome.

    """
  expect_report(script, expected, "--serial --transcripts off")
}

test "eight sessions are judged, but nine have too many orders" with scenarios {
  script = """
    table t (id, n) values (1, 0)
    session a snapshot per statement \{
      a1: select n from t where id = 1; update t set n = n + 1 where id = 1; commit
    }
    session b snapshot per statement \{
      b1: select n from t where id = 1; update t set n = n + 1 where id = 1; commit
    }
    session c snapshot per statement \{
      c1: select n from t where id = 1; update t set n = n + 1 where id = 1; commit
    }
    session d snapshot per statement \{
      d1: select n from t where id = 1; update t set n = n + 1 where id = 1; commit
    }
    session e snapshot per statement \{
      e1: select n from t where id = 1; update t set n = n + 1 where id = 1; commit
    }
    session f snapshot per statement \{
      f1: select n from t where id = 1; update t set n = n + 1 where id = 1; commit
    }
    session g snapshot per statement \{
      g1: select n from t where id = 1; update t set n = n + 1 where id = 1; commit
    }
    session h snapshot per statement \{
      h1: select n from t where id = 1; update t set n = n + 1 where id = 1; commit
    }
    session i snapshot per statement \{
      i1: select n from t where id = 1; update t set n = n + 1 where id = 1; commit
    }
    schedule h1 g1 f1 e1 d1 c1 b1 a1
    schedule a1 b1 c1 d1 e1 f1 g1 h1 i1
    """
  expected = """
    Outcome 1, from 1 schedule
      a: a1 read (7); a1 updated 1 row; a1 committed
      b: b1 read (6); b1 updated 1 row; b1 committed
      c: c1 read (5); c1 updated 1 row; c1 committed
      d: d1 read (4); d1 updated 1 row; d1 committed
      e: e1 read (3); e1 updated 1 row; e1 committed
      f: f1 read (2); f1 updated 1 row; f1 committed
      g: g1 read (1); g1 updated 1 row; g1 committed
      h: h1 read (0); h1 updated 1 row; h1 committed
      i never ran i1
      final t: (1, 8)
      serializable: h (h1), g (g1), f (f1), e (e1), d (d1), c (c1), b (b1), a (a1)
      Schedule 1: h1 g1 f1 e1 d1 c1 b1 a1

    Outcome 2, from 1 schedule
      a: a1 read (0); a1 updated 1 row; a1 committed
      b: b1 read (1); b1 updated 1 row; b1 committed
      c: c1 read (2); c1 updated 1 row; c1 committed
      d: d1 read (3); d1 updated 1 row; d1 committed
      e: e1 read (4); e1 updated 1 row; e1 committed
      f: f1 read (5); f1 updated 1 row; f1 committed
      g: g1 read (6); g1 updated 1 row; g1 committed
      h: h1 read (7); h1 updated 1 row; h1 committed
      i: i1 read (8); i1 updated 1 row; i1 committed
      final t: (1, 9)
      not judged: more than 100,000 orders
      Schedule 2: a1 b1 c1 d1 e1 f1 g1 h1 i1

    Serializable: 1. Anomalies: 0. Not judged: 1.
    Listed 2 schedules: 2 outcomes.

    """
  expect_report(script, expected, "--serial --transcripts off")
}

test "the limit is on orders, and not on transactions" {
  (sizes, is_too_many): (List<Size>, Bool) = each(
    ([], false),
    ([200_000], false),
    ([1, 1, 1, 1, 1, 1, 1, 1], false),  // 40,320
    ([1, 1, 1, 1, 1, 1, 1, 2], true),   // 181,440
    ([9, 10], false),                   // 92,378
    ([10, 10], true),                   // 184,756
    ([445, 2], false),                  // 99,681
    ([2, 446], true),                   // 100,128
    ([1, 99_999], false),
    ([99_999, 1], false),
    ([100_000, 1], true),
    ([1000, 1000, 1000], true),
  )
  expect has_too_many_orders(sizes) == is_too_many
}
