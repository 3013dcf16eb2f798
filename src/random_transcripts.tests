// Compares transcripts with the plain model's, on random schedules of random scripts.
import random
import ./machine { Machine }
import ./model { World }
import ./random_script { Plan, random_plan, script_text }
import ./script_parser { parse_script }
import ./transcript { ending_lines, event_lines }

// Runs a random script in a random order on both, and returns the transcript.
fn compare_with_model(seed: Int) -> List<Text> {
  var rng = random.new(seed)
  plans = List.filled_by(2 + rng.below(4), _ => random_plan(edit rng, :mixed, 1 + rng.below(12)))
  compare_plans(plans, edit rng)
}

fn compare_plans(plans: [Plan], edit rng: random.Rng) -> List<Text> {
  script = parse_script(script_text(plans))
  var machine = Machine.new(script), world = World.new(plans)
  while rng.choice(world.ready()) is some(session) {
    expect machine.take_step(session) is none
    world.step(session)
    expect machine.ready_sessions() == world.ready()
    expect ending_lines(machine) == world.ending()

    // Nobody is left waiting for a row that's free, or for the wrong session.
    for _, wait in machine.waits.by_waiter { expect machine.store.holder(wait.row) == wait.holder }

    // An insert is only blocked by a pending write to its key.
    for waiter, wait in machine.waits.by_waiter {
      if machine.events.last_where(event => event.step.session == waiter) is some(blocked)
          and blocked.statement.text.starts_with("insert") {
        expect machine.store.is_written_by(wait.holder, wait.row)
      }
    }
  }

  lines = event_lines(machine)
  expect lines == world.transcript()
  lines
}

test "any schedule's transcript agrees with the plain model" (seed: Int) {
  _ = compare_with_model(seed)
}

test "transcripts are the plain model's where many sessions wait for the same rows" {
  var lines = List<Text>()
  for seed in 0..2000 {
    var rng = random.new(seed)
    plans =
      List.filled_by(4 + rng.below(5), _ => random_plan(edit rng, :crowding, 1 + rng.below(6)))
    lines.append(compare_plans(plans, edit rng))
  }

  for kind in ["update t", "delete", "insert", "for update", "(resumed)"] {
    expect lines.any(line => line.contains(kind) and line.contains("gives way"))
  }
}

test "transcripts are the plain model's where sessions skip locked rows" {
  set_time_limit(120s)
  var lines = List<Text>()
  for seed in 0..3000 {
    var rng = random.new(seed)
    plans = List.filled_by(4 + rng.below(5), _ => random_plan(edit rng, :worker, 1 + rng.below(6)))
    lines.extend(compare_plans(plans, edit rng).filter(line => line.contains("skip locked")))
  }

  // Each pair is on one line.
  for (first, second) in [
    ("limit 2", "skips locked"),
    ("limit 1", "write conflict"),
    ("limit 1", "but found 0"),
    ("(resumed)", "gives way"),
    ("(resumed)", "skips locked"),
    ("(resumed)", "but found"),
    ("limit", "passes over"),
    ("passes over", "skips locked"),
  ] {
    expect lines.any(line => line.contains(first) and line.contains(second))
  }
}

test "transcripts are the plain model's where inserts wait for writes that are undone" {
  set_time_limit(120s)
  var lines = List<Text>()
  for seed in 0..2000 {
    var rng = random.new(seed)
    plans = List.filled_by(2 + rng.below(4), _ => random_plan(edit rng, :undoing, 1 + rng.below(5)))
    lines.extend(compare_plans(plans, edit rng).filter(line => line.contains("(resumed) insert")))
  }

  for result in ["inserted", "duplicate key", "waits for", "gives way", "deadlock"] {
    expect lines.any(line => line.contains(result))
  }
}

test "the comparison of transcripts reaches the rare cases" {
  set_time_limit(120s)
  var lines = List<Text>()
  for seed in 0..10_000 { lines.append(compare_with_model(seed)) }
  for rare in ["deadlock", "write conflict", "duplicate key", "passes over", "back at p1; loses"] {
    expect lines.count(line => line.contains(rare)) >= 10
  }

  expect lines.any(line => line.count("who waits for") >= 2)

  // Each pair is on one line.
  for (first, second) in [
    ("(resumed) insert", "inserted 2 rows"),
    ("(resumed) insert", "duplicate key"),
    ("insert", "deadlock"),
    ("insert", "write conflict"),
    ("loses its writes to t[", ", r["),
    ("(resumed) select n into @", "-> read"),
    ("(resumed) update t set n = @", "-> updated 1 row"),
    ("where n >= @", "passes over"),
    ("7, @", "-> inserted"),
    ("if @", "-> true"),
    ("if @", "-> false"),
    ("if @", "has no value"),
    ("for update", "into needs one row, but found 2"),
    ("division by zero", "loses its writes"),
  ] {
    expect lines.any(line => line.contains(first) and line.contains(second))
  }
}
