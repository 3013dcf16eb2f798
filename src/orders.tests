import ./narrowing { whole_search }
import ./short_script { run_turns, script_of_turns }

fn best_for(turns: [Str]) -> Trial {
  script = script_of_turns("statement", turns)
  best_order(whole_search(run_turns(script)))
}

test "of the orders that agree, the first is chosen, and not the one that really ran" {
  trial = best_for([
    "c: update t set n = n + 1; commit",
    "b: select * from u; commit",
    "a: select * from t; commit",
  ])
  expect trial == Trial { order: [1, 2, 0], agreed: 3, difference: none }
}

test "if nothing counts, the empty order agrees" {
  expect best_for(["a: delete from t"]) == Trial { order: [], agreed: 0, difference: none }
}

test "the closest order is the one with most queries before its difference, and is named in full" {
  trial = best_for([
    "a: select * from t",
    "c: select * from u; update t set n = 0; commit",
    "a: select * from t; commit",
    "a: select * from u; commit",
    "b: select * from u; commit",
  ])
  expect trial.order == [1, 2, 0, 0] and trial.agreed == 3
  expect trial.difference is some(:query(mismatch)) and mismatch.step.index == 0
}

test "if every query agrees, the difference is in the first table that has one" {
  trial = best_for([
    "a: select n into @n from u",
    "b: update u set n = n + 5; commit",
    "a: update u set n = @n + 1; commit",
  ])
  expect trial == Trial { order: [0, 1], agreed: 3, difference: :final_rows(1, [[1, 6]]) }
}
