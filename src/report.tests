// What a report shows: its transcripts, and its schedules grouped by outcome.
import server/scenarios { CommandResult, run_command }
import ./main { crossed, with_script }

// Returns what a judged report says of this schedule's outcome.
pub fn judgment_lines(machine: Machine) -> List<Text> {
  Judgment.new(machine).lines(machine.script)
}

test "a transcript shows what each session reads, waits for and loses" with scenarios {
  expected = """
    Schedule 1: a1 b1 a2 b2 a3 b3
      a1  ann  update t set n = 11 where id = 1 -> updated 1 row
      b1  bob  delete from t where id = 2 -> deleted 1 row
      a2  ann  select n from t where n > 10 for update -> waits for bob on t[2]
      b2  bob  insert into t values (1, 0) -> error: deadlock (bob waits for ann, who waits for bob); loses its writes to t[2]
      b2  bob  select * from t -> skipped, as the transaction has failed
      a2  ann  (resumed) select n from t where n > 10 for update -> read (11), (20)
      a3  ann  commit -> committed
      b3  bob  commit -> rolled back
      final t: (1, 11), (2, 20)


    """
  with_script(crossed + "schedule a1 b1 a2 b2 a3 b3", () => {
    result = run_command("script")
    expect result.exit_code == 0 and result.stdout.starts_with(expected)
  })
}

test "a schedule that stops early says what it left" with scenarios {
  expected = """
      ann still holds t[1]
      ann still waits for bob on t[2]
      ann never ran a3
      bob still holds t[2]
      bob never ran b2 b3
      final t: (1, 10), (2, 20)
    """
  with_script(crossed + "schedule a1 b1 a2", () => {
    expect run_command("script").stdout.contains(expected)
  })
}

test "an enumerated schedule says who still holds, still waits and never ran" with scenarios {
  script = """
    table t (id, n) values (1, 0)
    session ann snapshot per statement \{
      a1: update t set n = 1
    }
    session bob snapshot per statement \{
      b1: update t set n = 2
      b2: commit
    }
    schedule a1
    """
  expected = """
    Schedule 1: a1 b1
      a1  ann  update t set n = 1 -> updated 1 row
      b1  bob  update t set n = 2 -> waits for ann on t[1]
      ann still holds t[1]
      bob still waits for ann on t[1]
      bob never ran b2
      final t: (1, 0)

    Schedule 2: b1 a1 b2
      b1  bob  update t set n = 2 -> updated 1 row
      a1  ann  update t set n = 1 -> waits for bob on t[1]
      b2  bob  commit -> committed
      a1  ann  (resumed) update t set n = 1 -> updated 1 row
      ann still holds t[1]
      final t: (1, 2)

    Schedule 3: b1 b2 a1
      b1  bob  update t set n = 2 -> updated 1 row
      b2  bob  commit -> committed
      a1  ann  update t set n = 1 -> updated 1 row
      ann still holds t[1]
      final t: (1, 2)

    Outcome 1, from 1 schedule
      ann: a1 updated 1 row
      ann still holds t[1]
      bob still waits for ann on t[1]
      bob never ran b2
      final t: (1, 0)
      Schedule 1: a1 b1

    Outcome 2, from 2 schedules
      ann: a1 updated 1 row
      bob: b1 updated 1 row; b2 committed
      ann still holds t[1]
      final t: (1, 2)
      Schedule 2: b1 a1 b2
      Schedule 3: b1 b2 a1

    Enumerated 3 schedules, which is all of them: 2 outcomes.

    """
  with_script(script, () => {
    expect run_command("script --enumerate --transcripts all") == CommandResult { stdout: expected }
  })
}

test "a blocked session's step is refused, and later schedules still run" with scenarios {
  with_script(crossed + "schedule a1 b1 a2 a3 b2  schedule b1 b2 b3", () => {
    result = run_command("script")
    expect result.exit_code == 1
    expect result.stdout.contains(
      "on t[2]\n  impossible: a3 can't run while ann waits for bob on t[2]\n\nSchedule 2: b1 b2 b3\n"
    )
    expect result.stdout.contains("error: duplicate key t[1]; loses its writes to t[2]")
  })
}

const lost_update = """
  table t (id, n) values (1, 10)
  session ann snapshot per statement \{
    a1: select n into @n from t
    a2: update t set n = @n + 1; commit
  }
  session bob snapshot per statement \{
    b1: update t set n = n * 2
    b2: commit
  }

  """

test "schedules are grouped by outcome, whoever had to wait" with scenarios {
  expected = """
    Outcome 1, from 1 schedule
      ann: a1 read (10); a2 updated 1 row; a2 committed
      bob: b1 updated 1 row; b2 committed
      final t: (1, 22)
      Schedule 1: a1 a2 b1 b2

    Outcome 2, from 4 schedules
      ann: a1 read (10); a2 updated 1 row; a2 committed
      bob: b1 updated 1 row; b2 committed
      final t: (1, 11)
      Schedule 2: a1 b1 a2 b2
      Schedule 3: a1 b1 b2 a2
      Schedule 4: b1 a1 a2 b2
      Schedule 5: b1 a1 b2 a2

    Outcome 3, from 1 schedule
      ann: a1 read (20); a2 updated 1 row; a2 committed
      bob: b1 updated 1 row; b2 committed
      final t: (1, 21)
      Schedule 6: b1 b2 a1 a2

    Enumerated 6 schedules, which is all of them: 3 outcomes.

    """
  with_script(lost_update, () => {
    expect run_command("script --transcripts off") == CommandResult { stdout: expected }
  })
}

test "--transcripts chooses which schedules get one" with scenarios {
  listed = "schedule a1 b1 a2 b2  schedule b1 a1 b2 a2"
  (options, numbers) = each(
    ("", "1 2"),
    ("--transcripts first", "1"),
    ("--enumerate", "1 2 6"),
    ("--enumerate --transcripts all", "1 2 3 4 5 6"),
  )
  with_script(lost_update + listed, () => {
    lines = run_command("script {options}").stdout.lines().map(line => "{line}")
    shown = lines.filter(line => line.starts_with("Schedule")).map(line => "{line[9..10]}")
    expect shown.join(" ") == numbers
  })
}
