// Compares verdicts with the plain model's, on random schedules of random scripts.
import random
import ./history { history_of }
import ./machine { Machine }
import ./model { World }
import ./model_verdict { expected_verdict }
import ./random_script { Style, committing_styles, random_plan, script_text }
import ./report { judgment_lines }
import ./script_parser { parse_script }
import ./verdict { judge }

// Judges a random schedule of a random script on both, and returns the verdict.
fn compare_with_model(seed: Int, style: Style) -> Text {
  var rng = random.new(seed)
  count = 2 + rng.below(3)
  plans = List.filled_by(count, _ => random_plan(edit rng, style, 1 + rng.below(6 / count)))
  script = parse_script(script_text(plans))
  var machine = Machine.new(script), world = World.new(plans)
  while rng.chance(0.97) and rng.choice(world.ready()) is some(session) {
    _ = machine.take_step(session)
    world.step(session)
  }

  lines = judgment_lines(machine)
  expect lines == expected_verdict(plans, world)
  lines.join(" | ")
}

test "any verdict is the plain model's" (seed: Int) {
  _ = compare_with_model(seed, each(committing_styles))
}

test "the comparison of verdicts reaches the rare cases" {
  set_time_limit(120s)
  verdicts = List.filled_by(5000, seed => compare_with_model(seed, :committing))
  expect verdicts.count(verdict => verdict.starts_with("anomaly")) >= 200
  for rare in [
    "no transactions",
    "left open, and not counted: s0, s",
    "which gives: final t",
    "which gives: final r",
    "-> inserted",
    "-> deleted",
    "-> updated",
    "-> error: duplicate key",
    "-> error: division by zero",
    "-> error: into needs one row",
  ] {
    expect verdicts.any(verdict => verdict.contains(rare))
  }
}

test "verdicts are the plain model's where selects skip locked rows" {
  set_time_limit(120s)
  verdicts = List.filled_by(2000, seed => compare_with_model(seed, :committing_skipping))
  for rare in ["skip locked -> read", "limit 1 -> read", "limit 2 -> error: into needs one row"] {
    expect verdicts.any(verdict => verdict.contains(rare))
  }
}

test "verdicts are the plain model's where a filter can fail on a row that it doesn't name" {
  set_time_limit(120s)
  verdicts = List.filled_by(3000, seed => compare_with_model(seed, :committing_dividing))
  for rare in ["-> error: division by zero", "-> error: integer out of range", "gives: final t"] {
    expect verdicts.any(verdict => verdict.contains(rare))
  }
}

fn factorial(n: Int) -> i128 {
  if n == 0 { 1 } else { n * factorial(n - 1) }
}

test "a schedule in which no two transactions overlap is never an anomaly" {
  set_time_limit(120s)
  style: Style = each(:committing, :committing_skipping)
  for seed in 0..2000 {
    var rng = random.new(seed)
    var plans = List.filled_by(3, _ => random_plan(edit rng, style, 1 + rng.below(3)))

    // Every step now ends with a commit, so no transaction outlasts one.
    for edit plan in plans {
      plan.steps = plan.steps.chunks(2).map(pair => pair[0] + pair[1])
    }

    script = parse_script(script_text(plans))
    var machine = Machine.new(script)
    while rng.choice(machine.ready_sessions()) is some(session) { _ = machine.take_step(session) }
    history = history_of(machine)
    var orders = factorial(history.sequences.sum(sequence => sequence.size))
    for sequence in history.sequences { orders /= factorial(sequence.size) }
    verdict = judge(history, script.setup, machine.store)
    expect if orders > 100_000 { verdict is :not_judged } else { verdict is :serializable(_) }
  }
}
