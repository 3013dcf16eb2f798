import random
import ./narrowing { whole_search }
import ./orders { Search }
import ./outcome { Outcome, outcome_of }
import ./random_script { random_plan, script_text }
import ./schedules { enumerate }
import ./script_parser { parse_script }
import ./short_script { run_turns, script_of_turns }

fn history_after(turns: [Str]) -> History {
  script = script_of_turns("statement", turns)
  history_of(run_turns(script))
}

test "a transaction counts just if it committed and had a query" {
  (statements, counts) = each(
    ("select * from t; commit", true),
    ("savepoint s; insert into t values (1, 0); rollback to s; commit", true),
    ("savepoint s; release s; commit", false),
    ("select * from t; rollback; commit", false),
    ("insert into t values (1, 0); commit", false),
    ("savepoint s; release other; select * from t; rollback to s; commit", false),
    ("select * from t", false),
  )
  history = history_after(["a: {statements}"])
  expect history.sequences.map(sequence => sequence.size) == if counts { [1] } else { [] }
}

test "a session is left open just if its last transaction has begun a query" {
  history = history_after([
    "b: delete from t where id = 1",
    "a: delete from t",
    "c: insert into t values (2, 0)",
    "d: select * from t; commit; savepoint s",
    "e: release s; select * from t",
    "f: select * from t; rollback",
    "g: savepoint s; select * from t; rollback to s",
  ])
  expect history.left_open == [0, 1, 2, 6]
}

test "a query has the variables that it started with, even from a transaction that rolled back" {
  history = history_after([
    "a: select n, id into @n, @id from t where id = 1; rollback",
    "a: select n + @n into @n from t where id = 2; commit",
  ])
  expect history.sequences[0][0].operations is [:query(run)]
    and run.variables == Map.of_pairs([("@n", 10)])
}

test "schedules with the same outcome have the same history and final rows" (seed: Int) {
  set_time_limit(120s)
  var rng = random.new(seed), histories = Map<Outcome, (History, Search)>()
  script = parse_script(script_text(List.filled_by(3, _ => random_plan(edit rng, :crowding, 2))))
  _ = enumerate(script, 90, machine => {
    judged_by = (history_of(machine), whole_search(machine))
    expect histories.get_or_insert(outcome_of(machine), judged_by) == judged_by
  })
}
