// Line breaks, which only matter after a comment, and between a rollback and a savepoint.
import random
import server/scenarios { CommandResult, run_command }
import ./main { expect_report, with_script }
import ./random_script { random_plan, script_text }

test "'rollback savepoint' is refused, since it would drop the whole transaction" with scenarios {
  script = """
    table t (id, n) values (1, 0), (2, 0)
    session a snapshot per statement \{ a1: update t set n = 1 where id = 1; savepoint s; update t set n = 2 where id = 2; rollback savepoint s; commit }
    """
  with_script(script, () => {
    message =
      "script:2:119: did you mean 'rollback to'? For a whole rollback, put ';' before 'savepoint'"
    expect run_command("script")
      == CommandResult { exit_code: 2, stderr: "interleave: {message}\n" }
  })
}

test "a ';' or a line break keeps a rollback and a savepoint apart" with scenarios {
  script = """
    table t (id, n) values (1, 0)
    session a snapshot per statement \{
      a1: update t set n = n + 1 where id = 1; rollback; savepoint s
      a2: update t set n = n + 2 where id = 1; rollback
          savepoint s; update t set n = n + 4 where id = 1; commit
    }
    """
  expected = """
    Schedule 1: a1 a2
      a1  a  update t set n = n + 1 where id = 1 -> updated 1 row
      a1  a  rollback -> rolled back; loses its writes to t[1]
      a1  a  savepoint s -> ok
      a2  a  update t set n = n + 2 where id = 1 -> updated 1 row
      a2  a  rollback -> rolled back; loses its writes to t[1]
      a2  a  savepoint s -> ok
      a2  a  update t set n = n + 4 where id = 1 -> updated 1 row
      a2  a  commit -> committed
      final t: (1, 4)

    Outcome 1, from 1 schedule
      a: a1 updated 1 row; a1 rolled back; a2 updated 1 row; a2 rolled back; a2 updated 1 row; a2 committed
      final t: (1, 4)
      Schedule 1: a1 a2

    Enumerated 1 schedule, which is all of them: 1 outcome.

    """
  expect_report(script, expected)
}

test "a CR alone ends a comment, and keeps a rollback and a savepoint apart" with scenarios {
  script = """
    table t (id, n) values (1, 10)
    session a snapshot per statement \{
      a1: update t set n = n + 1; commit
    }
    # b doubles it
    session b snapshot per statement \{
      b1: rollback
      savepoint s; update t set n = n * 2; commit
    }
    """
  expected = """
    Outcome 1, from 1 schedule
      a: a1 updated 1 row; a1 committed
      b: b1 rolled back; b1 updated 1 row; b1 committed
      final t: (1, 22)
      Schedule 1: a1 b1

    Outcome 2, from 1 schedule
      a: a1 updated 1 row; a1 committed
      b: b1 rolled back; b1 updated 1 row; b1 committed
      final t: (1, 21)
      Schedule 2: b1 a1

    Enumerated 2 schedules, which is all of them: 2 outcomes.

    """
  expect_report("{script}\n".replace("\n", "\r"), expected, "--transcripts off")
}

test "a message counts each kind of line break as one line" with scenarios {
  script = "table t (id)\r\n# a comment\r\rsession ann snapshot per statement \{\n  a1: comit }\r"
  with_script("", () => {
    result = run_command("-", input: script)
    expect result.exit_code == 2 and result.stdout == "" and result.stderr.contains(":5:7: ")
  })
}

// Ends each line with a break of any kind.
fn with_mixed_breaks(lines: [Str], edit rng: random.Rng) -> Text {
  var text = ""
  for line in lines {
    text += line

    // An LF right after a CR would be part of the same break.
    text += ["\r", "\r\n", "\n"][rng.below(if text.ends_with("\r") { 2 } else { 3 })]
  }

  text
}

test "a script gives the same report or message whichever line breaks it uses" with scenarios {
  set_time_limit(120s)
  gaps = [" ", " ", "\n", "\n\n", " # a -- comment\n", "#\n"]
  mistakes = ["--", "rollback savepoint", "é", "@", "}"]
  with_script("", () => {
    var reports = 0
    for seed in 0..300 {
      var rng = random.new(seed)
      text = script_text(List.filled_by(2, _ => random_plan(edit rng, :mixed, 2)))
      var words = text.replace(";", "").words().map(word => "{word}")
      if rng.chance(0.5) {
        words.insert(rng.below(words.size), mistakes[rng.below(mistakes.size)])
      }

      script = words.map(word => word + gaps[rng.below(gaps.size)]).join("") + "\n"
      result = run_command("-", input: script)
      expect run_command("-", input: with_mixed_breaks(script.lines(), edit rng)) == result
      if result.exit_code == 0 { reports += 1 }
    }

    expect 100 <= reports <= 200
  })
}
