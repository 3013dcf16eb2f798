const sample = """
  # Two tables, one of them empty.
  table stock (id, count) values (2, -20), (1, 10)
  table orders (id)

  session ann snapshot per transaction \{
    a1: select count into @left   # a comment
          from stock where id=1;
        insert into orders values (@left)
    a2: COMMIT
  }
  session bob snapshot per statement \{ b1: delete from stock; rollback }

  schedule a1 b1
    a2
  schedule b1
  """

fn mistake(text: Str) -> Text {
  _ = parse_script(text) catch e { return "{e.line}:{e.column}: {e.message}" }
  "none"
}

fn mistake_after(from: Str, to: Str) -> Text { mistake(sample.replace(from, to)) }

test "a script with every part" {
  script = parse_script(sample)
  expect script.tables.map(source => source.name) == ["stock", "orders"]
  expect script.setup.values() == [[2, -20], [1, 10]]
  expect script.sessions.map(session => session.isolation) == [:transaction, :statement]
  expect script.sessions[0].steps[0].statements.map(statement => statement.text)
    == ["select count into @left from stock where id=1", "insert into orders values (@left)"]
  expect script.schedules.map(schedule => schedule.map(id => script.step(id).name).join(" "))
    == ["a1 b1 a2", "b1"]
}

test "nothing is declared twice" {
  expect mistake_after("table orders", "table stock") == "3:7: there's already a table 'stock'"
  expect mistake_after("(id)", "(id, id)") == "3:19: there's already a column 'id'"
  expect mistake_after("(1, 10)", "(2, 10)") == "2:42: stock already has the key 2"
  expect mistake_after("bob", "ann") == "11:9: there's already a session 'ann'"
  expect mistake_after("b1:", "a1:") == "11:38: there's already a step 'a1'"
}

test "a schedule keeps each session's order" {
  expect mistake_after("schedule b1", "schedule a2") == "15:10: 'a1' has to come before 'a2'"
  expect mistake_after("schedule b1", "schedule b1 b1") == "15:13: 'b1' is already in this schedule"
  expect mistake_after("schedule b1", "schedule c1") == "15:10: no step 'c1' is declared above"
  expect mistake_after("schedule b1", "schedule")
    == "15:9: expected a step's name, but the script ends"
}

test "other mistakes" {
  expect mistake("") == "1:1: expected a session, but the script ends"
  expect mistake_after("COMMIT", "comit") == "9:7: expected a statement, but found 'comit'"
  expect mistake_after("rollback", "rolback")
    == "11:61: expected a statement, a step or '}', but found 'rolback'"
  expect mistake_after("b1: ", "")
    == "11:38: expected a step, as in 'a1: commit', but found 'delete'"
  expect mistake_after("COMMIT", "begin").contains("a transaction starts with its first statement")
  expect mistake_after("snapshot per statement", "").contains("'snapshot per statement' or")
  expect mistake_after("delete from stock", "delete from stock where id = @left")
    .contains("no earlier select")
  expect mistake_after("id=1", "(".repeat(1000)).contains("nested too deeply")
}

test "mistakes in a branch" {
  expect mistake_after("COMMIT", "if count > 0 \{}")
    == "9:10: a column can't be used here: did you mean @count?"
  expect mistake_after("COMMIT", "if failed \{ a3: commit }")
    == "9:19: expected a statement or '}', but found 'a3'"
  expect mistake_after("id=1", "failed") == "7:26: 'failed' can only be used in an if"
  expect mistake_after("COMMIT", "if failed \{".repeat(1000)).contains("nested too deeply")
}

test "an SQL comment isn't taken for arithmetic" {
  expect mistake_after("id=1", "id=1 -- 2") == "7:31: a comment starts with '#', and not '--'"
  expect mistake_after("# a comment", "# -- a comment") == "none"
}

test "LF, CR LF and a CR alone each count as one line break" {
  expect mistake("\n\r\n\r\r\n\n\r ?").starts_with("7:2: ")
}

const gaps: List<Text> = ["", " ", "\t", "\r", "\n", "\r\n", "# to; savepoint\n"]

test "'savepoint' can only follow 'rollback' after a ';' or a line break" {
  gap = "{each(gaps)}{each(" ", ";")}{each(gaps)}"
  pair = "{each("rollback", "RollBack")}{gap}{each("savepoint", "SAVEPOINT")} s"
  (before, after) = each(("", ""), ("commit ", "; commit"), ("if failed \{} else \{ ", " }"))
  found = mistake_after("COMMIT", before + pair + after)
  if gap.contains(";") or gap.contains("\n") or gap.contains("\r") {
    expect found == "none"
  } else {
    expect found.starts_with("9:{7 + before.size}: ") and found.contains("'rollback to'")
  }
}

test "a step that's named skip, locked or limit can follow any locking select" {
  name = each("skip", "SKIP", "locked", "limit")
  select = "select * from t for update" + each("", " skip locked", " Skip LOCKED Limit 2")
  script = parse_script(
    "table t (id) session s snapshot per statement \{ a: {select} {name}{each(gaps)}: commit }"
  )
  expect script.sessions[0].steps.map(step => step.name) == ["a", name]
  expect script.sessions[0].steps[0].statements[0].text == select
}

test "a limit is a number written out, at least 1" {
  select = "select * from stock for update skip locked limit"
  good = each("1", "9223372036854775807", "2;", "2 commit", "2 # rows")
  expect mistake_after("COMMIT", "{select} {good}") == "none"

  bad = each(
    "",
    "0",
    "-1",
    "+1",
    "@left",
    "count",
    "all",
    "(1)",
    "1 + 1",
    "2 -1",
    "1.5",
    "1, 2",
    "1 000",
    "1_000",
    "1e3",
    "0x1",
    "9223372036854775808",
  )
  expect mistake_after("COMMIT", "{select} {bad};").starts_with("9:56: a limit has to be")
}

test "no other statement gets a limit" {
  statement = each(
    "select * from stock",
    "select * from stock for update",
    "select * from stock for update skip locked limit 1",
    "update stock set count = 0 where id > 0",
    "delete from stock",
    "insert into orders values (1)",
  )
  expect mistake_after("COMMIT", "{statement} limit 1").ends_with("but found 'limit'")
}

test "other lines may have both words" {
  line = each(
    "rollback to savepoint s",
    "rollback to s savepoint s",
    "if failed \{ rollback } savepoint s",
    "rollback savepoints: savepoint s",
    "rollback # savepoint s",
  )
  expect mistake_after("COMMIT", line) == "none"
}
