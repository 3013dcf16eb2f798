// Compares the command's whole output with the plain model's, on random scripts.
import random
import server/scenarios { CommandResult, run_command }
import ./main { with_script }
import ./model { World }
import ./model_report { ModelSchedule, all_schedules, expected_report, step_names, world_after }
import ./model_verdict { left_open }
import ./random_script { Style, random_plan, script_text }

fn random_transcripts(edit rng: random.Rng) -> Text { ["all", "first", "off"][rng.below(3)] }

// Enumerates a random script, up to a limit that's often at its last schedule. Returns the report.
fn compare_enumerated(seed: Int, judging: Str = "", style: Style = :mixed) -> Text {
  var rng = random.new(seed)
  session_count = 2 + rng.below(2)
  plans = List.filled_by(
    session_count,
    _ => random_plan(edit rng, style, 1 + rng.below(8 / session_count)),
  )
  all = all_schedules(World.new(plans))
  limit = max(1, [1 + rng.below(all.size), all.size - 1, all.size, 1000][rng.below(4)])
  schedules = all.first_items(limit)
  transcripts = random_transcripts(edit rng)
  expected = expected_report(plans, schedules, transcripts, judging)

  outcomes = expected.outcome_count.with_noun("outcome", "outcomes")
  summary = "Enumerated {schedules.size.with_noun("schedule", "schedules")}, "
    + if limit < all.size {
      "and stopped at the limit with more to run: {outcomes} so far.\n"
    } else {
      "which is all of them: {outcomes}.\n"
    }

  result = run_command(
    "- --limit {limit} --transcripts {transcripts} {judging}",
    input: script_text(plans),
  )
  expect result == CommandResult { stdout: expected.body + summary }
  result.stdout
}

// Lists random schedules, which may stop early, repeat or be impossible. Returns the report.
fn compare_listed(seed: Int, judging: Str = "", style: Style = :mixed) -> Text {
  var rng = random.new(seed), turns = ModelSchedule(), schedules = List<ModelSchedule>()
  plans = List.filled_by(2 + rng.below(3), _ => random_plan(edit rng, style, 1 + rng.below(6)))
  for id, plan in plans { turns.grow_by(plan.steps.size, id) }
  var text = script_text(plans)
  for _ in 0..=rng.below(20) {
    rng.shuffle(edit turns)
    schedule = turns.first_items(1 + rng.below(2 * turns.size))
    text += "schedule {step_names(schedule).join(" ")}\n"
    schedules.push(schedule)
  }

  transcripts = random_transcripts(edit rng)
  expected = expected_report(plans, schedules, transcripts, judging)
  var summary = "Listed {schedules.size.with_noun("schedule", "schedules")}: "
    + expected.outcome_count.with_noun("outcome", "outcomes")
  if expected.impossible_count > 0 { summary += ", {expected.impossible_count} impossible" }

  result = run_command("- --transcripts {transcripts} {judging}", input: text)
  expect result.stdout == "{expected.body}{summary}.\n"
  expect result.exit_code == if expected.impossible_count > 0 { 1 } else { 0 }
  result.stdout
}

test "any script's whole report agrees with the plain model" (seed: Int) with scenarios {
  with_script("", () => {
    _ = compare_enumerated(seed)
    _ = compare_listed(seed)
  })
}

test "the comparison of reports reaches the rare cases" with scenarios {
  set_time_limit(120s)
  with_script("", () => {
    var reports = ""
    for seed in 0..1000 { reports += compare_enumerated(seed) + compare_listed(seed) }
    for rare in [
      "impossible:",
      "stopped at the limit",
      "still waits",
      "never ran",
      "error: deadlock;",
      "error: write conflict",
      "passes over",
      "back at p",
      "from 10 schedules",
    ] {
      expect reports.contains(rare)
    }
  })
}

test "judged reports agree with the plain model, whose schedules know nothing of judging"
    with scenarios {
  set_time_limit(120s)
  judging = each("--serial", "--anomalies")
  with_script("", () => {
    var reports = ""
    for seed in 0..500 {
      reports += compare_enumerated(seed, judging) + compare_listed(seed, judging)
    }

    expect ["anomaly, closest", "left open", "impossible:"].all(rare => reports.contains(rare))
  })
}

test "reports are the plain model's where selects skip locked rows" with scenarios {
  set_time_limit(120s)
  judging = each("", "--serial")
  with_script("", () => {
    var reports = ""
    for seed in 0..250 {
      reports += compare_enumerated(seed, judging, :mixed_skipping)
      reports += compare_listed(seed, judging, :mixed_skipping)
    }

    expect reports.count("skips locked") >= 100
  })
}

test "a judged report names just the sessions that any of its schedules leaves open"
    with scenarios {
  set_time_limit(120s)
  judging = each("--serial", "--anomalies")
  with_script("", () => {
    for seed in 0..300 {
      var rng = random.new(seed), open = Set<Text>(), named = Set<Text>()
      plans = List.filled_by(2 + rng.below(2), _ => random_plan(edit rng, :mixed, 1 + rng.below(2)))
      for schedule in all_schedules(World.new(plans)) {
        open.extend(left_open(plans, world_after(plans, schedule)))
      }

      options = "{judging} --transcripts {random_transcripts(edit rng)}"
      for line in run_command("- {options}", input: script_text(plans)).stdout.lines() {
        if line.lower_ascii().contains("left open") and line.cut_text(": ").1 is some(names) {
          for name in names.trim_suffix(".").split_text(", ") { named.add(name) }
        }
      }

      expect named == open
    }
  })
}
