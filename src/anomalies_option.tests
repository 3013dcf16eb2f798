// What --anomalies leaves out of a judged report, and what it keeps.
import server/scenarios { run_command }
import ./main { expect_report, with_script }
import ./verdict { write_skew }

test "--anomalies leaves out what's serializable, but not an impossible schedule" with scenarios {
  script = """
    table t (id, n) values (1, 100)
    session ann snapshot per statement \{
      a1: select n into @x from t where id = 1
      a2: update t set n = @x - 70 where id = 1
      a3: commit
    }
    session bob snapshot per statement \{
      b1: update t set n = n - 50 where id = 1
      b2: commit
    }
    schedule b1 b2 a1 a2 a3
    schedule a1 b1 a2 a3 b2
    schedule a1 b1 a2 b2 a3
    schedule a1 a2 b1 a3 b2
    """
  expected = """
    Schedule 2: a1 b1 a2 a3 b2
      a1  ann  select n into @x from t where id = 1 -> read (100)
      b1  bob  update t set n = n - 50 where id = 1 -> updated 1 row
      a2  ann  update t set n = @x - 70 where id = 1 -> waits for bob on t[1]
      impossible: a3 can't run while ann waits for bob on t[1]

    Schedule 3: a1 b1 a2 b2 a3
      a1  ann  select n into @x from t where id = 1 -> read (100)
      b1  bob  update t set n = n - 50 where id = 1 -> updated 1 row
      a2  ann  update t set n = @x - 70 where id = 1 -> waits for bob on t[1]
      b2  bob  commit -> committed
      a2  ann  (resumed) update t set n = @x - 70 where id = 1 -> updated 1 row
      a3  ann  commit -> committed
      final t: (1, 30)

    Outcome 2, from 1 schedule
      ann: a1 read (100); a2 updated 1 row; a3 committed
      bob: b1 updated 1 row; b2 committed
      final t: (1, 30)
      anomaly, closest to: ann (a3), bob (b2)
      which gives: final t: (1, -20)
      Schedule 3: a1 b1 a2 b2 a3

    Serializable: 2. Anomalies: 1. Not judged: 0.
    Listed 4 schedules: 3 outcomes, 1 impossible.

    """
  with_script(script, () => {
    result = run_command("script --anomalies")
    expect result.exit_code == 1 and result.stdout == expected
  })
}

test "--anomalies keeps the numbers, and --limit counts what it leaves out" with scenarios {
  expected = """
    Schedule 2: a1 b1 a2 b2
      a1  ann  select count(*) into @on from t where n = 1 -> read (2)
      b1  bob  select count(*) into @on from t where n = 1 -> read (2)
      a2  ann  if @on > 1 -> true
      a2  ann  update t set n = 0 where id = 1 -> updated 1 row
      a2  ann  commit -> committed
      b2  bob  if @on > 1 -> true
      b2  bob  update t set n = 0 where id = 2 -> updated 1 row
      b2  bob  commit -> committed
      final t: (1, 0), (2, 0)

    Outcome 2, from 2 schedules
      ann: a1 read (2); a2 updated 1 row; a2 committed
      bob: b1 read (2); b2 updated 1 row; b2 committed
      final t: (1, 0), (2, 0)
      anomaly, closest to: ann (a2), bob (b2)
      which gives: b1 select count(*) into @on from t where n = 1 -> read (1)
      Schedule 2: a1 b1 a2 b2
      Schedule 3: a1 b1 b2 a2

    Serializable: 1. Anomalies: 1. Not judged: 0.
    Enumerated 3 schedules, and stopped at the limit with more to run: 2 outcomes so far.

    """
  expect_report(write_skew, expected, "--serial --anomalies --limit 3")
}

test "--anomalies keeps an outcome that isn't judged, with who it left open" with scenarios {
  var script = "table t (id)\n"
  for id in 0..11 {
    ending = if id < 9 { "commit" } else { "" }
    script += "session s{id} snapshot per statement \{ a{id}: select * from t {ending} }\n"
  }

  with_script(script, () => {
    report = run_command("script --anomalies --limit 1").stdout
    expect report == run_command("script --serial --limit 1").stdout
    expect report.contains("100,000 orders\n  left open, and not counted: s9, s10\n  Schedule 1")
  })
}

test "--anomalies doesn't hide a forgotten commit" with scenarios {
  script = """
    table t (id, n) values (1, 10)
    session a snapshot per statement \{
      a1: select n into @n from t
      a2: update t set n = @n + 1; commit
    }
    session b snapshot per statement \{
      b1: select n into @n from t
      b2: update t set n = @n + 1
    }
    """
  expected = """
    Left open, and not counted, in 3 outcomes not shown: a, b.
    Serializable: 3. Anomalies: 0. Not judged: 0.
    Enumerated 6 schedules, which is all of them: 3 outcomes.

    """
  expect_report(script, expected, "--anomalies")
}

test "--anomalies sums up who's left open in just the outcomes that it leaves out" with scenarios {
  script = """
    table t (id, n) values (1, 10)
    session zoe snapshot per statement \{
      z1: select n into @n from t
      z2: update t set n = @n + 1; commit
    }
    session bob snapshot per statement \{
      b1: select n into @n from t
      b2: update t set n = @n + 1; commit
    }
    session cy snapshot per statement \{
      c1: select * from t
    }
    schedule z1 z2 b1 b2
    schedule z1 b1 z2 b2 c1
    schedule b1 z1
    schedule z1 b1
    """
  expected = """
    Outcome 2, from 1 schedule
      zoe: z1 read (10); z2 updated 1 row; z2 committed
      bob: b1 read (10); b2 updated 1 row; b2 committed
      cy: c1 read (1, 11)
      final t: (1, 11)
      anomaly, closest to: zoe (z2), bob (b2)
      which gives: b1 select n into @n from t -> read (11)
      left open, and not counted: cy
      Schedule 2: z1 b1 z2 b2 c1

    Left open, and not counted, in 1 outcome not shown: zoe, bob.
    Serializable: 2. Anomalies: 1. Not judged: 0.
    Listed 4 schedules: 3 outcomes.

    """
  expect_report(script, expected, "--anomalies --transcripts off")
}
