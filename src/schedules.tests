import random
import ./model { World }
import ./model_report { ModelSchedule, all_schedules, world_after }
import ./random_script { random_plan, script_text }
import ./script_parser { parse_script }
import ./short_script { script_of }
import ./transcript
import ./wording

const one_row = "table t (id, n) values (1, 10)"

fn enumerated(script: Script, limit: Limit) -> (List<Text>, Bool) {
  var found = List<Text>()
  is_complete =
    enumerate(script, limit, machine => found.push(wording.steps(script, machine.schedule)))
  (found, is_complete)
}

test "sessions that never wait have every interleaving, up to the limit" {
  script = script_of("statement", ["commit | commit", "commit | commit"], one_row)
  all: List<Text> = [
    "a1 a2 b1 b2", "a1 b1 a2 b2", "a1 b1 b2 a2", "b1 a1 a2 b2", "b1 a1 b2 a2", "b1 b2 a1 a2",
  ]
  limit = each(1..9)
  expect enumerated(script, limit) == (all.first_items(limit), limit >= 6)
}

test "a blocked session gets no turn" {
  script =
    script_of("statement", ["update t set n = 1 | commit", "update t set n = 2 | commit"], one_row)
  expect enumerated(script, 99).0 == ["a1 a2 b1 b2", "a1 b1 a2 b2", "b1 a1 b2 a2", "b1 b2 a1 a2"]
}

test "a schedule ends when all who are left wait for a session that never commits" {
  script = script_of("statement", ["delete from t", "update t set n = 2 | commit"], one_row)
  expect enumerated(script, 99).0 == ["a1 b1", "b1 a1 b2", "b1 b2 a1"]
}

test "every schedule starts from the setup rows" {
  steps = "update t set n = n + 1 | commit"
  script = script_of("statement", [steps, steps], one_row)
  _ = enumerate(script, 99, machine => { expect machine.store.committed_rows(0) == [[1, 12]] })
}

test "enumeration finds the plain model's schedules, and each can be listed" (seed: Int) {
  var rng = random.new(seed)
  plans = List.filled_by(3, _ => random_plan(edit rng, :mixed, 1 + rng.below(2)))
  script = parse_script(script_text(plans))
  var found = List<(ModelSchedule, List<Text>)>()
  is_complete = enumerate(script, 90, machine => {
    found.push((machine.schedule.map(step => step.session), transcript.ending_lines(machine)))
    (alone, refusal) = run_listed(script, machine.schedule)
    expect refusal is none and alone.events == machine.events
  })

  expect is_complete
  expected = all_schedules(World.new(plans))
  expect found == expected.map(schedule => (schedule, world_after(plans, schedule).ending()))
}
