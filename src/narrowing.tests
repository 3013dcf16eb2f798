// What a search leaves out: that it changes no answer, and that it keeps judging cheap.
import random
import sim
import ./history { history_of }
import ./machine { Machine }
import ./orders { Trial, best_order }
import ./random_script { Style, committing_styles, random_plan, script_text }
import ./report { Judging, write_report }
import ./script_parser { parse_script }
import ./short_script { run_turns, script_of_turns }

// Returns the search for this schedule's outcome, with no table or row left out.
pub fn whole_search(machine: Machine) -> Search {
  script = machine.script
  final_rows = Map.of(script.tables, it => (it.id, machine.store.committed_rows(it.id)))
  Search { sequences: history_of(machine).sequences, setup: script.setup, final_rows }
}

// Expects the same order, count of agreeing queries and difference, with and without what's left
// out.
fn compare_with_whole(machine: Machine) -> (Narrowed, Trial) {
  setup = machine.script.setup
  narrowed = narrow(history_of(machine), setup, machine.store)
  best = best_order(narrowed.search)
  difference = best.difference.map(it => narrowed.widen(it, setup))
  expect Trial { ..best, difference } == best_order(whole_search(machine))
  (narrowed, best)
}

fn compare_random(seed: Int, style: Style) -> (Narrowed, Trial) {
  var rng = random.new(seed)
  count = 2 + rng.below(3)
  script = parse_script(
    script_text(List.filled_by(count, _ => random_plan(edit rng, style, 1 + rng.below(6 / count))))
  )
  var machine = Machine.new(script)
  while rng.chance(0.97) and rng.choice(machine.ready_sessions()) is some(session) {
    _ = machine.take_step(session)
  }

  compare_with_whole(machine)
}

test "any search gives the same order and difference with and without what's left out" (seed: Int) {
  _ = compare_random(seed, each(Style.all))
}

test "random searches agree or differ in a query, both with rows and with tables left out" {
  set_time_limit(120s)
  style = each(committing_styles)
  results = List.filled_by(3000, seed => compare_random(seed, style))
  without_rows = results.filter(((narrowed, _)) => not narrowed.idle.is_empty())
  without_table = results.filter(((narrowed, _)) => narrowed.search.final_rows.size == 1)
  for reached in [without_rows, without_table] {
    expect reached.any(((_, best)) => best.difference is none and best.order.size > 1)
    expect reached.any(((_, best)) => best.difference is some(:query(_)))
  }
}

test "a row is kept if a counted query can match it, stop at it or insert its key" {
  failing = "select * from t where 10 / (n - 20) > 0"
  (statements, idle_keys): (Str, List<Int>) = each(
    ("select * from t where id = 2", [1, 3, 4]),
    ("select * from t where n > 20", [1, 2]),
    ("insert into t values (3, 0)", [1, 2, 4]),
    // This fails on row 2, so it never gets to the later rows that it would match.
    ("{failing}", [1, 3, 4]),
    // It may get to them if another query can change row 2.
    ("update t set n = 21 where id = 2; {failing}", [1]),
    ("{failing}; rollback to s; update t set n = 21 where id = 2", [1]),
  )
  turns: List<Str> = [
    "a: savepoint s; {statements}; rollback to s; commit",
    "b: select * from t; rollback",
  ]
  tables = "table unused (id) values (1) table t (id, n) values (1, 10), (2, 20), (3, 30), (4, 21)"
  script = script_of_turns("statement", turns, tables)
  (narrowed, _) = compare_with_whole(run_turns(script))
  expect narrowed.idle == Set.of(idle_keys.map(key => RowId { table_id: 1, key }))
  expect narrowed.search.final_rows.keys() == [1]
}

// Four sessions each run the statement and leave their mark on row 1, and the last loses an update
// to row 2. Only the final rows show that, so every order is run to its end.
fn sessions_that_run(statement: Str) -> Text {
  var text = ""
  for id in 1..=4 {
    text += "session s{id} snapshot per statement \{ a{id}: {statement}; "
      + "update t set n = n * 10 + {id} where id = 1; commit }\n"
  }

  text
    + "session b snapshot per statement \{ b1: update t set n = n + 5 where id = 2; commit }\n"
    + "session c snapshot per statement \{ c1: select n into @n from t where id = 2 "
    + "c2: update t set n = @n + 1 where id = 2; commit }\n"
    + "schedule a1 a2 a3 a4 c1 b1 c2\n"
}

const small_table = "table t (id, n) values (1, 1), (2, 1), (3, 1)"

// Their keys lie on both sides of the small table's.
fn more_rows(count: Size) -> Text {
  List.filled_by(count, at => ", ({10 * (at - count / 2)}, 7)").join("")
}

// Tries each kind of query with many ways to word a filter that matches few rows.
fn sessions_that_filter() -> Text {
  query = each("select * from t", "select sum(n) from t", "update t set n = 2", "delete from t")
  filter = each(
    "id = 3",
    "1 + 2 = id",
    "id = @key",
    "id = 3 or id = 4",
    "id > 2 and not id > 4",
    "10 / n > 0 and id = 3",
    "n < 0",
    // These fail on each of the added rows.
    "id = 1 / 0",
    "10 / (n - 7) > 0 and id = 3",
  )
  sessions_that_run(
    "select id into @key from t where id = 3; savepoint s; insert into t values (4, 1); "
      + "{query} where {filter}; rollback to s"
  )
}

// Random scripts seldom differ in just their final rows.
test "a difference in the final rows is the same with and without what's left out" {
  tables = "table first (id) values (1) {small_table}{more_rows(6)} table last (id) values (2)"
  script = parse_script("{tables} {sessions_that_filter()}")
  (narrowed, best) = compare_with_whole(run_turns(script))
  expect best.difference is some(:final_rows(1, _))
  expect not narrowed.idle.is_empty() and narrowed.search.final_rows.keys() == [1]
}

// The costs are counted in bytes that are allocated, since that's repeatable.
fn bytes_for(text: Str, judging: Judging) -> Int {
  script = parse_script(text)
  sim.bytes_allocated(() => {
    _ = write_report(script, :listed, :off, judging, _ => {})
  })
}

// What the larger script adds to a judged report is less than twice what it adds to a plain one.
fn expect_little_added(smaller: Str, larger: Str) {
  judged = bytes_for(larger, :serial) - bytes_for(smaller, :serial)
  unjudged = bytes_for(larger, :off) - bytes_for(smaller, :off)
  expect judged < 2 * unjudged
}

test "unused tables add little to judging, wherever they're declared" {
  (table_count, row_count) = each((1, 500), (100, 0))
  unused =
    List.filled_by(table_count, at => "table u{at} (id, n) values (1, 1){more_rows(row_count)}")
  var parts: List<Text> = [small_table, sessions_that_run("select count(*) from t")]
  smaller = parts.join("\n")
  parts.insert(each(0..=2), unused.join("\n"))
  expect_little_added(smaller, parts.join("\n"))
}

test "rows that no query matches add little to judging, however it's worded" {
  sessions = sessions_that_filter()
  expect_little_added("{small_table} {sessions}", "{small_table}{more_rows(500)} {sessions}")
}
