// These tests run the real main on a simulated machine.
import server/scenarios { CommandResult, run_command, start_command }

const crossed = """
  table t (id, n) values (1, 10), (2, 20)
  session ann snapshot per statement \{
    a1: update t set n = 11 where id = 1
    a2: select n from t where n > 10 for update
    a3: commit
  }
  session bob snapshot per transaction \{
    b1: delete from t where id = 2
    b2: insert into t values (1, 0); select * from t
    b3: commit
  }

  """

// Runs a scene on a machine that has this text in the file "script".
pub fn with_script(text: Str, scene: fn()) {
  scenarios.run(main, autostart: false, files: [("script", text)], scene)
}

test "a transcript shows what each session reads, waits for and loses" with scenarios {
  expected = """
    Schedule 1: a1 b1 a2 b2 a3 b3
      a1  ann  update t set n = 11 where id = 1 -> updated 1 row
      b1  bob  delete from t where id = 2 -> deleted 1 row
      a2  ann  select n from t where n > 10 for update -> waits for bob on t[2]
      b2  bob  insert into t values (1, 0) -> error: deadlock (bob waits for ann, who waits for bob); loses its writes to t[2]
      b2  bob  select * from t -> skipped, as the transaction has failed
      a2  ann  (resumed) select n from t where n > 10 for update -> read (11), (20)
      a3  ann  commit -> committed
      b3  bob  commit -> rolled back
      final t: (1, 11), (2, 20)


    """
  with_script(crossed + "schedule a1 b1 a2 b2 a3 b3", () => {
    result = run_command("script")
    expect result.exit_code == 0 and result.stdout.starts_with(expected)
  })
}

test "a schedule that stops early says what it left" with scenarios {
  expected = """
      ann still holds t[1]
      ann still waits for bob on t[2]
      ann never ran a3
      bob still holds t[2]
      bob never ran b2 b3
      final t: (1, 10), (2, 20)
    """
  with_script(crossed + "schedule a1 b1 a2", () => {
    expect run_command("script").stdout.contains(expected)
  })
}

test "a blocked session's step is refused, and later schedules still run" with scenarios {
  with_script(crossed + "schedule a1 b1 a2 a3 b2  schedule b1 b2 b3", () => {
    result = run_command("script")
    expect result.exit_code == 1
    expect result.stdout.contains(
      "on t[2]\n  impossible: a3 can't run while ann waits for bob on t[2]\n\nSchedule 2: b1 b2 b3\n"
    )
    expect result.stdout.contains("error: duplicate key t[1]; loses its writes to t[2]")
  })
}

test "input that can't be used" with scenarios {
  with_script("table t (id)\nsesion", () => {
    message = "script:2:1: expected 'table', 'session' or 'schedule', but found 'sesion'"
    expect run_command("script")
      == CommandResult { exit_code: 2, stderr: "interleave: {message}\n" }
    expect run_command("x")
      == CommandResult { exit_code: 2, stderr: "interleave: x: no such file or folder\n" }
    scenarios.write_file("binary", [u8(255)])
    expect run_command("binary")
      == CommandResult { exit_code: 2, stderr: "interleave: binary: the script isn't UTF-8\n" }
    expect run_command("--help").stdout.contains("usage")
  })
}

test "standard input, CR LF and a byte-order mark make no difference" with scenarios {
  text = crossed + "schedule a1 b1"
  with_script(text, () => {
    expect run_command("-", input: "\u{feff}" + text.replace("\n", "\r\n")) == run_command("script")
  })
}

test "a reader that goes away ends the tool with 141" with scenarios {
  with_script(crossed + "schedule a1", () => {
    process = start_command("script")
    process.close_output()
    expect process.wait_for_exit(1m) == 141
  })
}

test "schedules are enumerated if none are listed, or on request" with scenarios {
  with_script(crossed + "schedule a1", () => {
    expect run_command("script --limit 2").stdout.contains("Listed 1 schedule")
    expect run_command("script --enumerate") == run_command("-", input: crossed)
    expect run_command("script --enumerate").stdout.contains("which is all of them")
    expect run_command("script --enumerate --limit 2").stdout.contains("stopped at the limit")
    expect run_command("script --limit 0").exit_code == 2
  })
}

const lost_update = """
  table t (id, n) values (1, 10)
  session ann snapshot per statement \{
    a1: select n into @n from t
    a2: update t set n = @n + 1; commit
  }
  session bob snapshot per statement \{
    b1: update t set n = n * 2
    b2: commit
  }

  """

test "schedules are grouped by outcome, whoever had to wait" with scenarios {
  expected = """
    Outcome 1, from 1 schedule
      ann: a1 read (10); a2 updated 1 row; a2 committed
      bob: b1 updated 1 row; b2 committed
      final t: (1, 22)
      Schedule 1: a1 a2 b1 b2

    Outcome 2, from 4 schedules
      ann: a1 read (10); a2 updated 1 row; a2 committed
      bob: b1 updated 1 row; b2 committed
      final t: (1, 11)
      Schedule 2: a1 b1 a2 b2
      Schedule 3: a1 b1 b2 a2
      Schedule 4: b1 a1 a2 b2
      Schedule 5: b1 a1 b2 a2

    Outcome 3, from 1 schedule
      ann: a1 read (20); a2 updated 1 row; a2 committed
      bob: b1 updated 1 row; b2 committed
      final t: (1, 21)
      Schedule 6: b1 b2 a1 a2

    Enumerated 6 schedules, which is all of them: 3 outcomes.

    """
  with_script(lost_update, () => {
    expect run_command("script --transcripts off") == CommandResult { stdout: expected }
  })
}

test "which schedules get a transcript" with scenarios {
  listed = "schedule a1 b1 a2 b2  schedule b1 a1 b2 a2"
  (options, numbers) = each(
    ("", "1 2"),
    ("--transcripts first", "1"),
    ("--enumerate", "1 2 6"),
    ("--enumerate --transcripts all", "1 2 3 4 5 6"),
  )
  with_script(lost_update + listed, () => {
    lines = run_command("script {options}").stdout.lines().map(line => "{line}")
    shown = lines.filter(line => line.starts_with("Schedule")).map(line => "{line[9..10]}")
    expect shown.join(" ") == numbers
  })
}

pub fn expect_report(script: Str, report: Str, options: Str = "") {
  with_script("", () => {
    expect run_command("- {options}", input: script) == CommandResult { stdout: report }
  })
}

const write_skew = """
  table t (id, n) values (1, 1), (2, 1)
  session ann snapshot per transaction \{
    a1: select count(*) into @on from t where n = 1
    a2: if @on > 1 \{ update t set n = 0 where id = 1 }; commit
  }
  session bob snapshot per transaction \{
    b1: select count(*) into @on from t where n = 1
    b2: if @on > 1 \{ update t set n = 0 where id = 2 }; commit
  }
  """

test "write skew is an anomaly" with scenarios {
  expected = """
    Outcome 1, from 1 schedule
      ann: a1 read (2); a2 updated 1 row; a2 committed
      bob: b1 read (1); b2 committed
      final t: (1, 0), (2, 1)
      serializable: ann (a2), bob (b2)
      Schedule 1: a1 a2 b1 b2

    Outcome 2, from 4 schedules
      ann: a1 read (2); a2 updated 1 row; a2 committed
      bob: b1 read (2); b2 updated 1 row; b2 committed
      final t: (1, 0), (2, 0)
      anomaly, closest to: ann (a2), bob (b2)
      which gives: b1 select count(*) into @on from t where n = 1 -> read (1)
      Schedule 2: a1 b1 a2 b2
      Schedule 3: a1 b1 b2 a2
      Schedule 4: b1 a1 a2 b2
      Schedule 5: b1 a1 b2 a2

    Outcome 3, from 1 schedule
      ann: a1 read (1); a2 committed
      bob: b1 read (2); b2 updated 1 row; b2 committed
      final t: (1, 1), (2, 0)
      serializable: bob (b2), ann (a2)
      Schedule 6: b1 b2 a1 a2

    Serializable: 2. Anomalies: 1. Not judged: 0.
    Enumerated 6 schedules, which is all of them: 3 outcomes.

    """
  expect_report(write_skew, expected, "--serial --transcripts off")
}

test "a transaction that only reads counts, unless it's left open" with scenarios {
  script = """
    table t (id, n) values (1, 0), (2, 0)
    session ann snapshot per transaction \{
      a1: select sum(n) from t
      a2: update t set n = n - 11 where id = 1; commit
    }
    session bob snapshot per transaction \{
      b1: update t set n = n + 20 where id = 2; commit
    }
    session cy snapshot per transaction \{
      c1: select * from t
      c2: commit
    }
    schedule a1 b1 c1 c2 a2
    schedule a1 b1 c1 a2
    schedule a1 c1 b1 c2 a2
    schedule a1
    """
  expected = """
    Outcome 1, from 1 schedule
      ann: a1 read (0); a2 updated 1 row; a2 committed
      bob: b1 updated 1 row; b1 committed
      cy: c1 read (1, 0), (2, 20); c2 committed
      final t: (1, -11), (2, 20)
      anomaly, closest to: ann (a2), bob (b1), cy (c2)
      which gives: c1 select * from t -> read (1, -11), (2, 20)
      Schedule 1: a1 b1 c1 c2 a2

    Outcome 2, from 1 schedule
      ann: a1 read (0); a2 updated 1 row; a2 committed
      bob: b1 updated 1 row; b1 committed
      cy: c1 read (1, 0), (2, 20)
      cy never ran c2
      final t: (1, -11), (2, 20)
      serializable: ann (a2), bob (b1)
      left open, and not counted: cy
      Schedule 2: a1 b1 c1 a2

    Outcome 3, from 1 schedule
      ann: a1 read (0); a2 updated 1 row; a2 committed
      bob: b1 updated 1 row; b1 committed
      cy: c1 read (1, 0), (2, 0); c2 committed
      final t: (1, -11), (2, 20)
      serializable: cy (c2), ann (a2), bob (b1)
      Schedule 3: a1 c1 b1 c2 a2

    Outcome 4, from 1 schedule
      ann: a1 read (0)
      ann never ran a2
      bob never ran b1
      cy never ran c1 c2
      final t: (1, 0), (2, 0)
      serializable: no transactions
      left open, and not counted: ann
      Schedule 4: a1

    Serializable: 3. Anomalies: 1. Not judged: 0.
    Listed 4 schedules: 4 outcomes.

    """
  expect_report(script, expected, "--serial --transcripts off")
}

test "an order has to give the results that were later undone, errors too" with scenarios {
  script = """
    table t (id, n) values (1, 0)
    session ann snapshot per transaction \{
      a1: savepoint s; select count(*) from t where id = 2; rollback to s
      a2: insert into t values (2, 7); if failed \{ rollback to s; insert into t values (3, 7) }; commit
    }
    session bob snapshot per statement \{
      b1: insert into t values (2, 8); commit
    }
    """
  expected = """
    Outcome 1, from 1 schedule
      ann: a1 read (0); a1 back at s; a2 inserted 1 row; a2 committed
      bob: b1 error: duplicate key t[2]; b1 rolled back
      final t: (1, 0), (2, 7)
      serializable: ann (a2)
      Schedule 1: a1 a2 b1

    Outcome 2, from 1 schedule
      ann: a1 read (0); a1 back at s; a2 error: duplicate key t[2]; a2 back at s; a2 inserted 1 row; a2 committed
      bob: b1 inserted 1 row; b1 committed
      final t: (1, 0), (2, 8), (3, 7)
      anomaly, closest to: ann (a2), bob (b1)
      which gives: a2 insert into t values (2, 7) -> inserted 1 row
      Schedule 2: a1 b1 a2

    Outcome 3, from 1 schedule
      ann: a1 read (1); a1 back at s; a2 error: duplicate key t[2]; a2 back at s; a2 inserted 1 row; a2 committed
      bob: b1 inserted 1 row; b1 committed
      final t: (1, 0), (2, 8), (3, 7)
      serializable: bob (b1), ann (a2)
      Schedule 3: b1 a1 a2

    Serializable: 2. Anomalies: 1. Not judged: 0.
    Enumerated 3 schedules, which is all of them: 3 outcomes.

    """
  expect_report(script, expected, "--serial --transcripts off")
}

test "an order keeps a transaction's variables, and repeats its write conflict" with scenarios {
  script = """
    table t (id, n) values (1, 10), (2, 0)
    session ann snapshot per transaction \{
      a1: select n into @x from t where id = 1; rollback
      a2: select n from t where id = 1; savepoint s; update t set n = n + 100 where id = 2
      a3: update t set n = 0 where id = 1; if failed \{ rollback to s }; update t set n = n + @x where id = 2; commit
    }
    session bob snapshot per statement \{
      b1: update t set n = n + 1 where id = 1; commit
    }
    schedule a1 a2 b1 a3
    schedule a1 b1 a2 a3
    """
  expected = """
    Outcome 1, from 1 schedule
      ann: a1 read (10); a1 rolled back; a2 read (10); a2 updated 1 row; a3 error: write conflict on t[1]; a3 back at s; a3 updated 1 row; a3 committed
      bob: b1 updated 1 row; b1 committed
      final t: (1, 11), (2, 10)
      serializable: ann (a3), bob (b1)
      Schedule 1: a1 a2 b1 a3

    Outcome 2, from 1 schedule
      ann: a1 read (10); a1 rolled back; a2 read (11); a2 updated 1 row; a3 updated 1 row; a3 updated 1 row; a3 committed
      bob: b1 updated 1 row; b1 committed
      final t: (1, 0), (2, 110)
      serializable: bob (b1), ann (a3)
      Schedule 2: a1 b1 a2 a3

    Serializable: 2. Anomalies: 0. Not judged: 0.
    Listed 2 schedules: 2 outcomes.

    """
  expect_report(script, expected, "--serial --transcripts off")
}

test "an order keeps a session's transactions in sequence" with scenarios {
  script = """
    table t (id, n) values (1, 0), (2, 0)
    session ann snapshot per statement \{
      a1: update t set n = 1 where id = 1; commit
      a2: commit
      a3: select n from t where id = 2; commit
    }
    session bob snapshot per transaction \{
      b1: select n from t where id = 1
      b2: update t set n = 1 where id = 2; commit
    }
    schedule b1 a1 a2 a3 b2
    schedule b1 a1 a2 b2 a3
    """
  expected = """
    Outcome 1, from 1 schedule
      ann: a1 updated 1 row; a1 committed; a2 committed; a3 read (0); a3 committed
      bob: b1 read (0); b2 updated 1 row; b2 committed
      final t: (1, 1), (2, 1)
      anomaly, closest to: bob (b2), ann (a1), ann (a3)
      which gives: a3 select n from t where id = 2 -> read (1)
      Schedule 1: b1 a1 a2 a3 b2

    Outcome 2, from 1 schedule
      ann: a1 updated 1 row; a1 committed; a2 committed; a3 read (1); a3 committed
      bob: b1 read (0); b2 updated 1 row; b2 committed
      final t: (1, 1), (2, 1)
      serializable: bob (b2), ann (a1), ann (a3)
      Schedule 2: b1 a1 a2 b2 a3

    Serializable: 1. Anomalies: 1. Not judged: 0.
    Listed 2 schedules: 2 outcomes.

    """
  expect_report(script, expected, "--serial --transcripts off")
}

test "in an order, a where that names one key can still fail on another row" with scenarios {
  script = """
    table t (id, n) values (1, 1), (2, 1)
    session a snapshot per statement \{
      a1: select n from t where id = 1
      a2: update t set n = 0 where id = 2; commit
    }
    session b snapshot per statement \{
      b1: update t set n = 5 where 10 / n > 0 and id = 1; commit
    }
    schedule a1 b1 a2
    """
  expected = """
    Outcome 1, from 1 schedule
      a: a1 read (1); a2 updated 1 row; a2 committed
      b: b1 updated 1 row; b1 committed
      final t: (1, 5), (2, 0)
      anomaly, closest to: a (a2), b (b1)
      which gives: b1 update t set n = 5 where 10 / n > 0 and id = 1 -> error: division by zero
      Schedule 1: a1 b1 a2

    Serializable: 0. Anomalies: 1. Not judged: 0.
    Listed 1 schedule: 1 outcome.

    """
  expect_report(script, expected, "--serial --transcripts off")
}

test "eight sessions are judged, but nine have too many orders" with scenarios {
  script = """
    table t (id, n) values (1, 0)
    session a snapshot per statement \{
      a1: select n from t where id = 1; update t set n = n + 1 where id = 1; commit
    }
    session b snapshot per statement \{
      b1: select n from t where id = 1; update t set n = n + 1 where id = 1; commit
    }
    session c snapshot per statement \{
      c1: select n from t where id = 1; update t set n = n + 1 where id = 1; commit
    }
    session d snapshot per statement \{
      d1: select n from t where id = 1; update t set n = n + 1 where id = 1; commit
    }
    session e snapshot per statement \{
      e1: select n from t where id = 1; update t set n = n + 1 where id = 1; commit
    }
    session f snapshot per statement \{
      f1: select n from t where id = 1; update t set n = n + 1 where id = 1; commit
    }
    session g snapshot per statement \{
      g1: select n from t where id = 1; update t set n = n + 1 where id = 1; commit
    }
    session h snapshot per statement \{
      h1: select n from t where id = 1; update t set n = n + 1 where id = 1; commit
    }
    session i snapshot per statement \{
      i1: select n from t where id = 1; update t set n = n + 1 where id = 1; commit
    }
    schedule h1 g1 f1 e1 d1 c1 b1 a1
    schedule a1 b1 c1 d1 e1 f1 g1 h1 i1
    """
  expected = """
    Outcome 1, from 1 schedule
      a: a1 read (7); a1 updated 1 row; a1 committed
      b: b1 read (6); b1 updated 1 row; b1 committed
      c: c1 read (5); c1 updated 1 row; c1 committed
      d: d1 read (4); d1 updated 1 row; d1 committed
      e: e1 read (3); e1 updated 1 row; e1 committed
      f: f1 read (2); f1 updated 1 row; f1 committed
      g: g1 read (1); g1 updated 1 row; g1 committed
      h: h1 read (0); h1 updated 1 row; h1 committed
      i never ran i1
      final t: (1, 8)
      serializable: h (h1), g (g1), f (f1), e (e1), d (d1), c (c1), b (b1), a (a1)
      Schedule 1: h1 g1 f1 e1 d1 c1 b1 a1

    Outcome 2, from 1 schedule
      a: a1 read (0); a1 updated 1 row; a1 committed
      b: b1 read (1); b1 updated 1 row; b1 committed
      c: c1 read (2); c1 updated 1 row; c1 committed
      d: d1 read (3); d1 updated 1 row; d1 committed
      e: e1 read (4); e1 updated 1 row; e1 committed
      f: f1 read (5); f1 updated 1 row; f1 committed
      g: g1 read (6); g1 updated 1 row; g1 committed
      h: h1 read (7); h1 updated 1 row; h1 committed
      i: i1 read (8); i1 updated 1 row; i1 committed
      final t: (1, 9)
      not judged: more than 100,000 orders
      Schedule 2: a1 b1 c1 d1 e1 f1 g1 h1 i1

    Serializable: 1. Anomalies: 0. Not judged: 1.
    Listed 2 schedules: 2 outcomes.

    """
  expect_report(script, expected, "--serial --transcripts off")
}

test "--anomalies leaves out what's serializable, but not an impossible schedule" with scenarios {
  script = """
    table t (id, n) values (1, 100)
    session ann snapshot per statement \{
      a1: select n into @x from t where id = 1
      a2: update t set n = @x - 70 where id = 1
      a3: commit
    }
    session bob snapshot per statement \{
      b1: update t set n = n - 50 where id = 1
      b2: commit
    }
    schedule b1 b2 a1 a2 a3
    schedule a1 b1 a2 a3 b2
    schedule a1 b1 a2 b2 a3
    schedule a1 a2 b1 a3 b2
    """
  expected = """
    Schedule 2: a1 b1 a2 a3 b2
      a1  ann  select n into @x from t where id = 1 -> read (100)
      b1  bob  update t set n = n - 50 where id = 1 -> updated 1 row
      a2  ann  update t set n = @x - 70 where id = 1 -> waits for bob on t[1]
      impossible: a3 can't run while ann waits for bob on t[1]

    Schedule 3: a1 b1 a2 b2 a3
      a1  ann  select n into @x from t where id = 1 -> read (100)
      b1  bob  update t set n = n - 50 where id = 1 -> updated 1 row
      a2  ann  update t set n = @x - 70 where id = 1 -> waits for bob on t[1]
      b2  bob  commit -> committed
      a2  ann  (resumed) update t set n = @x - 70 where id = 1 -> updated 1 row
      a3  ann  commit -> committed
      final t: (1, 30)

    Outcome 2, from 1 schedule
      ann: a1 read (100); a2 updated 1 row; a3 committed
      bob: b1 updated 1 row; b2 committed
      final t: (1, 30)
      anomaly, closest to: ann (a3), bob (b2)
      which gives: final t: (1, -20)
      Schedule 3: a1 b1 a2 b2 a3

    Serializable: 2. Anomalies: 1. Not judged: 0.
    Listed 4 schedules: 3 outcomes, 1 impossible.

    """
  with_script(script, () => {
    result = run_command("script --anomalies")
    expect result.exit_code == 1 and result.stdout == expected
  })
}

test "--anomalies keeps the numbers, and --limit counts what it leaves out" with scenarios {
  expected = """
    Schedule 2: a1 b1 a2 b2
      a1  ann  select count(*) into @on from t where n = 1 -> read (2)
      b1  bob  select count(*) into @on from t where n = 1 -> read (2)
      a2  ann  if @on > 1 -> true
      a2  ann  update t set n = 0 where id = 1 -> updated 1 row
      a2  ann  commit -> committed
      b2  bob  if @on > 1 -> true
      b2  bob  update t set n = 0 where id = 2 -> updated 1 row
      b2  bob  commit -> committed
      final t: (1, 0), (2, 0)

    Outcome 2, from 2 schedules
      ann: a1 read (2); a2 updated 1 row; a2 committed
      bob: b1 read (2); b2 updated 1 row; b2 committed
      final t: (1, 0), (2, 0)
      anomaly, closest to: ann (a2), bob (b2)
      which gives: b1 select count(*) into @on from t where n = 1 -> read (1)
      Schedule 2: a1 b1 a2 b2
      Schedule 3: a1 b1 b2 a2

    Serializable: 1. Anomalies: 1. Not judged: 0.
    Enumerated 3 schedules, and stopped at the limit with more to run: 2 outcomes so far.

    """
  expect_report(write_skew, expected, "--serial --anomalies --limit 3")
}

test "--anomalies keeps an outcome that isn't judged, with who it left open" with scenarios {
  var script = "table t (id)\n"
  for id in 0..11 {
    ending = if id < 9 { "commit" } else { "" }
    script += "session s{id} snapshot per statement \{ a{id}: select * from t {ending} }\n"
  }

  with_script(script, () => {
    report = run_command("script --anomalies --limit 1").stdout
    expect report == run_command("script --serial --limit 1").stdout
    expect report.contains("100,000 orders\n  left open, and not counted: s9, s10\n  Schedule 1")
  })
}

test "--anomalies doesn't hide a forgotten commit" with scenarios {
  script = """
    table t (id, n) values (1, 10)
    session a snapshot per statement \{
      a1: select n into @n from t
      a2: update t set n = @n + 1; commit
    }
    session b snapshot per statement \{
      b1: select n into @n from t
      b2: update t set n = @n + 1
    }
    """
  expected = """
    Left open, and not counted, in 3 outcomes not shown: a, b.
    Serializable: 3. Anomalies: 0. Not judged: 0.
    Enumerated 6 schedules, which is all of them: 3 outcomes.

    """
  expect_report(script, expected, "--anomalies")
}

test "--anomalies sums up who's left open in just the outcomes that it leaves out" with scenarios {
  script = """
    table t (id, n) values (1, 10)
    session zoe snapshot per statement \{
      z1: select n into @n from t
      z2: update t set n = @n + 1; commit
    }
    session bob snapshot per statement \{
      b1: select n into @n from t
      b2: update t set n = @n + 1; commit
    }
    session cy snapshot per statement \{
      c1: select * from t
    }
    schedule z1 z2 b1 b2
    schedule z1 b1 z2 b2 c1
    schedule b1 z1
    schedule z1 b1
    """
  expected = """
    Outcome 2, from 1 schedule
      zoe: z1 read (10); z2 updated 1 row; z2 committed
      bob: b1 read (10); b2 updated 1 row; b2 committed
      cy: c1 read (1, 11)
      final t: (1, 11)
      anomaly, closest to: zoe (z2), bob (b2)
      which gives: b1 select n into @n from t -> read (11)
      left open, and not counted: cy
      Schedule 2: z1 b1 z2 b2 c1

    Left open, and not counted, in 1 outcome not shown: zoe, bob.
    Serializable: 2. Anomalies: 1. Not judged: 0.
    Listed 4 schedules: 3 outcomes.

    """
  expect_report(script, expected, "--anomalies --transcripts off")
}
