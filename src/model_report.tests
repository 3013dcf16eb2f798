// The whole report that the plain model expects.
import ./model { World }
import ./model_verdict { expected_verdict, left_open }
import ./random_script { Plan }

// The session that takes each turn.
pub type ModelSchedule = List<Size>

// Returns each schedule that goes on until nobody can take a step, with earlier sessions first.
pub fn all_schedules(world: World) -> List<ModelSchedule> {
  if world.ready().is_empty() { return [[]] }
  var schedules = List<ModelSchedule>()
  for id in world.ready() {
    var next = copy world
    next.step(id)
    for rest in all_schedules(next) { schedules.push([id] + rest) }
  }

  schedules
}

// Returns the world that a possible schedule leaves.
pub fn world_after(plans: [Plan], schedule: ModelSchedule) -> World {
  var world = World.new(plans)
  for id in schedule { world.step(id) }
  world
}

pub fn step_names(schedule: ModelSchedule) -> List<Text> {
  List.filled_by(
    schedule.size,
    at => "s{schedule[at]}_{schedule[..at].count(id => id == schedule[at])}",
  )
}

type Group { outcome: List<Text>, verdict: List<Text>, open: List<Text>, titles: List<Text> }

fn Group.is_called(self, words: Str) -> Bool { @verdict.any(line => line.starts_with(words)) }

// `body` is all but the last line.
pub data Expected { body: Text, outcome_count: Size, impossible_count: Size }

// `judging` is "--serial", "--anomalies" or empty.
pub fn expected_report(
  plans: [Plan],
  schedules: [ModelSchedule],
  transcripts: Str,
  judging: Str,
) -> Expected {
  var body = "", groups = List<Group>(), impossible_count: Size = 0
  for at, schedule in schedules {
    title = "Schedule {at + 1}: {step_names(schedule).join(" ")}"
    var world = World.new(plans)
    if follow(edit world, schedule) is some(refusal) {
      body += paragraph(title, world.transcript() + [refusal])
      impossible_count += 1
      continue
    }

    outcome = world.outcome()
    known = groups.find_where(group => group.outcome == outcome)
    if known is some(index) {
      groups[index].titles.push(title)
    } else {
      verdict: List<Text> = if judging.is_empty() { [] } else { expected_verdict(plans, world) }
      groups.push(Group { outcome, verdict, open: left_open(plans, world), titles: [title] })
    }

    group = groups[known else (groups.size - 1)]
    if judging == "--anomalies" and group.is_called("serializable") { continue }
    if transcripts == "all" or (transcripts == "first" and known is none) {
      body += paragraph(title, world.transcript() + world.ending())
    }
  }

  for at, group in groups {
    if judging == "--anomalies" and group.is_called("serializable") { continue }
    heading = "Outcome {at + 1}, from {group.titles.size.with_noun("schedule", "schedules")}"
    body += paragraph(heading, group.outcome + group.verdict + group.titles)
  }

  hidden = groups.filter(group => group.is_called("serializable") and not group.open.is_empty())
  if judging == "--anomalies" and not hidden.is_empty() {
    names = List
      .filled_by(plans.size, id => "s{id}")
      .filter(name => hidden.any(group => group.open.has(name)))
    body += "Left open, and not counted, in {hidden.size.with_noun("outcome", "outcomes")} "
      + "not shown: {names.join(", ")}.\n"
  }

  if not judging.is_empty() {
    body += "Serializable: {groups.count(it => it.is_called("serializable"))}. "
      + "Anomalies: {groups.count(it => it.is_called("anomaly"))}. Not judged: 0.\n"
  }

  Expected { body, outcome_count: groups.size, impossible_count }
}

// If the schedule is impossible, this says why.
fn follow(edit world: World, schedule: ModelSchedule) -> Text? {
  for at, id in schedule {
    if world.wait_of(id) is some(wait) {
      return "impossible: {step_names(schedule)[at]} can't run while s{id} {wait}"
    }

    world.step(id)
  }

  none
}

fn paragraph(heading: Str, lines: [Text]) -> Text { "{heading}\n  {lines.join("\n  ")}\n\n" }
