// The textbook anomalies, and which kind of snapshot allows each. The expected results are the
// ones that are well known for read committed and snapshot isolation.
import ./short_script { run_turns, script_of_turns }

// Runs turns such as "a: commit" in order, and returns the outcome without the steps' names.
fn outcome_after(isolation: Str, turns: [Str]) -> Text {
  script = script_of_turns(isolation, turns, "table t (id, n) values (1, 10), (2, 20)")
  var outcome = outcome_of(run_turns(script)).join(" | ")
  for step in script.schedules[0] { outcome = outcome.replace("{script.step(step).name} ", "") }
  outcome
}

test "no dirty write" {
  turns = [
    "a: update t set n = 11 where id = 1",
    "b: update t set n = 12 where id = 1",
    "a: update t set n = 21 where id = 2; commit",
    "b: update t set n = 22 where id = 2; commit",
  ]
  expect outcome_after("statement", turns).ends_with("final t: (1, 12), (2, 22)")
  expect outcome_after("transaction", turns).ends_with("final t: (1, 11), (2, 21)")
}

test "no read of an aborted or an intermediate write" {
  turns = [
    "a: update t set n = 98 where id = 1",
    "b: select n from t where id = 1",
    "a: rollback; update t set n = 99 where id = 1",
    "b: select n from t where id = 1",
    "a: update t set n = 11 where id = 1; commit",
    "b: select n from t where id = 1",
  ]
  expect outcome_after("statement", turns).contains("b: read (10); read (10); read (11) |")
  expect outcome_after("transaction", turns).contains("b: read (10); read (10); read (10) |")
}

test "a lost update needs a snapshot per statement" {
  look = "select n into @n from t where id = 1"
  write = "update t set n = @n + 1 where id = 1"
  turns: List<Str> = [
    "a: {look}",
    "b: {look}",
    "a: {write}",
    "b: {write}",
    "a: commit",
    "b: commit",
  ]
  expect outcome_after("statement", turns)
    .ends_with("b: read (10); updated 1 row; committed | final t: (1, 11), (2, 20)")
  expect outcome_after("transaction", turns)
    .contains("b: read (10); error: write conflict on t[1]; rolled back |")
}

test "read skew and phantoms need a snapshot per statement" {
  turns = [
    "a: select n from t where id = 1",
    "b: update t set n = n + 5; insert into t values (3, 30); commit",
    "a: select n from t where id > 1",
  ]
  expect outcome_after("statement", turns).starts_with("a: read (10); read (25), (30) |")
  expect outcome_after("transaction", turns).starts_with("a: read (10); read (20) |")
}

test "a delete that waits misses a row that only matches afterward" {
  turns = [
    "a: update t set n = n + 10",
    "b: delete from t where n = 20",
    "a: commit",
    "b: select * from t where n = 20; commit",
  ]
  expect outcome_after("statement", turns).contains("b: deleted 0 rows; read (1, 20); committed |")
  expect outcome_after("transaction", turns)
    .contains("b: error: write conflict on t[2]; rolled back |")
}

test "both kinds of snapshot allow write skew" {
  turns = [
    "a: select sum(n) from t",
    "b: select sum(n) from t",
    "a: update t set n = n - 30 where id = 1; commit",
    "b: update t set n = n - 30 where id = 2; commit",
  ]
  expect outcome_after(each("statement", "transaction"), turns)
    .ends_with("final t: (1, -20), (2, -10)")
}

test "a snapshot per transaction allows the read-only anomaly" {
  turns = [
    "a: select * from t",
    "b: update t set n = n + 5 where id = 2; commit",
    "c: select * from t; commit",
    "a: update t set n = 0 where id = 1; commit",
  ]
  expect outcome_after("transaction", turns)
    .ends_with("c: read (1, 10), (2, 25); committed | final t: (1, 0), (2, 25)")
}

test "of two inserts of one key, the second waits to see how the first ends" {
  (ending, expected) =
    each(("commit", "b: error: duplicate key t[3] |"), ("rollback", "b: inserted 1 row |"))
  turns: List<Str> = [
    "a: insert into t values (3, 1)",
    "b: insert into t values (3, 2)",
    "a: {ending}",
  ]
  expect outcome_after(each("statement", "transaction"), turns).contains(expected)
}
