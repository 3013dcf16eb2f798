import ./script_parser { parse_script }
import ./wording

fn two_sessions(first: Str, second: Str) -> Script {
  parse_script(
    "table t (id, n) values (1, 10) session ann snapshot per statement \{ {first} } "
      + "session bob snapshot per statement \{ {second} }"
  )
}

fn enumerated(script: Script, limit: Limit) -> (List<Text>, Bool) {
  var found = List<Text>()
  is_complete =
    enumerate(script, limit, machine => found.push(wording.steps(script, machine.schedule)))
  (found, is_complete)
}

test "sessions that never wait have every interleaving, up to the limit" {
  script = two_sessions("a1: commit a2: commit", "b1: commit b2: commit")
  all: List<Text> = [
    "a1 a2 b1 b2", "a1 b1 a2 b2", "a1 b1 b2 a2", "b1 a1 a2 b2", "b1 a1 b2 a2", "b1 b2 a1 a2",
  ]
  limit = each(1..9)
  expect enumerated(script, limit) == (all.first_items(limit), limit >= 6)
}

test "a blocked session gets no turn" {
  script = two_sessions("a1: update t set n = 1 a2: commit", "b1: update t set n = 2 b2: commit")
  expect enumerated(script, 99).0 == ["a1 a2 b1 b2", "a1 b1 a2 b2", "b1 a1 b2 a2", "b1 b2 a1 a2"]
}

test "a schedule ends when all who are left wait for a session that never commits" {
  script = two_sessions("a1: delete from t", "b1: update t set n = 2 b2: commit")
  expect enumerated(script, 99).0 == ["a1 b1", "b1 a1 b2", "b1 b2 a1"]
}

test "every schedule starts from the setup rows" {
  script =
    two_sessions("a1: update t set n = n + 1 a2: commit", "b1: update t set n = n + 1 b2: commit")
  _ = enumerate(script, 99, machine => { expect machine.store.committed_rows(0) == [[1, 12]] })
}
