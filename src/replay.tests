import ./history { history_of }
import ./short_script { run_turns, script_of_turns }

// Repeats session a's transaction, with these rows in t.
fn replay_on(turns: [Str], rows: [Row]) -> Replay {
  script = script_of_turns("transaction", turns)
  history = history_of(run_turns(script))
  setup = Map.of(rows, row => (RowId { table_id: 0, key: row[0] }, row))
  replay(history.sequences[0][0], Tables.new([0], setup))
}

test "a transaction that gets the same results agrees, whatever it then writes" {
  turn =
    "a: update t set n = n + 1; delete from t where id = 2; insert into t values (3, 0); commit"
  expect replay_on([turn], [[2, 0], [7, 70]]) is :agrees(tables)
    and tables.tree(0).rows() == [[3, 0], [7, 71]]
}

test "a query has to agree even if it's later undone" {
  turn = "a: select count(*) from t; savepoint s; delete from t where n > 5; rollback to s; commit"
  expect replay_on([turn], [[1, 0], [2, 20]]) is :differs(mismatch)
    and mismatch.statement.text == "delete from t where n > 5"
    and mismatch.answer == :replied(:deleted(1))
    and mismatch.agreed == 1
}

test "an error has to be the same error, and its writes are undone" {
  turn = "a: savepoint s; insert into t values (5, 0), (1, 0), (2, 0); rollback to s; commit"
  expect replay_on([turn], [[1, 9]]) is :agrees(tables) and tables.tree(0).rows() == [[1, 9]]
  expect replay_on([turn], [[2, 9]]) is :differs(mismatch)
    and mismatch.answer == :failed(:duplicate_key(RowId { table_id: 0, key: 2 }))
}

test "any kind of error can be recovered from, and a write conflict just happens again" {
  failing = each(
    "delete from t where id = 1",
    "insert into t values (5, 0), (1 / 0, 0)",
    "select n into @n from t where id = 9; if @n = 0 \{ commit }",
    "release other",
  )
  turns: List<Str> = [
    "a: savepoint s; delete from t where id = 2; savepoint s; release s",
    "b: update t set n = 0 where id = 1; commit",
    "a: {failing}; savepoint s; delete from t; rollback to s; commit",
  ]
  expect replay_on(turns, [[1, 1], [2, 2]]) is :agrees(tables)
    and tables.tree(0).rows() == [[1, 1], [2, 2]]
}
