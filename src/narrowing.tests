// What judging costs. These tests count the bytes that are allocated, since that's repeatable.
import sim
import ./history { history_of }
import ./machine { Machine }
import ./report { Judging, write_report }
import ./script_parser { parse_script }

// Returns the search for this schedule's outcome, with no table or row left out.
pub fn whole_search(machine: Machine) -> Search {
  script = machine.script
  final_rows = Map.of(script.tables, it => (it.id, machine.store.committed_rows(it.id)))
  Search { sequences: history_of(machine).sequences, setup: script.setup, final_rows }
}

// Four sessions each run the statement and leave their mark on row 1, and the last loses an update
// to row 2. Only the final rows show that, so every order is run to its end.
fn sessions_that_run(statement: Str) -> Text {
  var text = ""
  for id in 1..=4 {
    text += "session s{id} snapshot per statement \{ a{id}: {statement}; "
      + "update t set n = n * 10 + {id} where id = 1; commit }\n"
  }

  text
    + "session b snapshot per statement \{ b1: update t set n = n + 5 where id = 2; commit }\n"
    + "session c snapshot per statement \{ c1: select n into @n from t where id = 2 "
    + "c2: update t set n = @n + 1 where id = 2; commit }\n"
    + "schedule a1 a2 a3 a4 c1 b1 c2\n"
}

fn bytes_for(text: Str, judging: Judging) -> Int {
  script = parse_script(text)
  sim.bytes_allocated(() => {
    _ = write_report(script, :listed, :off, judging, _ => {})
  })
}

// What the larger script adds to a judged report is less than twice what it adds to a plain one.
fn expect_little_added(smaller: Str, larger: Str) {
  judged = bytes_for(larger, :serial) - bytes_for(smaller, :serial)
  unjudged = bytes_for(larger, :off) - bytes_for(smaller, :off)
  expect judged < 2 * unjudged
}

const small_table = "table t (id, n) values (1, 1), (2, 1), (3, 1)"

// Their keys lie on both sides of the small table's.
fn more_rows(count: Size) -> Text {
  List.filled_by(count, at => ", ({10 * (at - count / 2)}, 7)").join("")
}

test "unused tables add little to judging, wherever they're declared" {
  (table_count, row_count) = each((1, 500), (100, 0))
  unused =
    List.filled_by(table_count, at => "table u{at} (id, n) values (1, 1){more_rows(row_count)}")
  var parts: List<Text> = [small_table, sessions_that_run("select count(*) from t")]
  smaller = parts.join("\n")
  parts.insert(each(0..=2), unused.join("\n"))
  expect_little_added(smaller, parts.join("\n"))
}

test "rows that no query matches add little to judging, however it's worded" {
  query = each("select * from t", "select sum(n) from t", "update t set n = 2", "delete from t")
  filter = each(
    "id = 3",
    "1 + 2 = id",
    "id = @key",
    "id = 3 or id = 4",
    "id > 2 and not id > 4",
    "10 / n > 0 and id = 3",
    "n < 0",
    // These fail on each of the added rows.
    "id = 1 / 0",
    "10 / (n - 7) > 0 and id = 3",
  )
  sessions = sessions_that_run(
    "select id into @key from t where id = 3; savepoint s; insert into t values (4, 1); "
      + "{query} where {filter}; rollback to s"
  )
  expect_little_added("{small_table} {sessions}", "{small_table}{more_rows(500)} {sessions}")
}
