// Runs a script, and writes its report: the transcripts as they come, and then the outcomes.
import ./history { history_of }
import ./machine { Machine }
import ./outcome { Outcome, outcome_of }
import ./schedules { Limit, Refusal, enumerate, has_run_from_setup, run_listed }
import ./script { Schedule, Script }
import ./store { SessionId }
import ./transcript
import ./verdict { Verdict, judge }
import ./wording

pub type Plan = listed | enumerated(Limit)

// Which schedules get a transcript. `first` is the first one with each outcome.
pub type Transcripts = all | first | off

// Whether outcomes get a verdict. `anomalies` also leaves out the serializable ones.
pub type Judging = off | serial | anomalies

// What judging says of an outcome. A session that's left open is no part of the verdict, but is
// named after it.
type Judgment { verdict: Verdict, verdict_lines: List<Text>, left_open: List<SessionId> }

fn Judgment.new(machine: Machine) -> Judgment {
  history = history_of(machine)
  verdict = judge(history, machine.script.setup, machine.store)
  verdict_lines = verdict.lines(machine.script, history)
  Judgment { verdict, verdict_lines, left_open: history.left_open }
}

fn Judgment.lines(self, script: Script) -> List<Text> {
  if @left_open.is_empty() { return @verdict_lines }
  @verdict_lines + ["left open, and not counted: {wording.sessions(script, @left_open)}"]
}

// An outcome's schedules, and its judgment if it gets one.
type Group { titles: List<Text> = [], judgment: Judgment? }

fn Group.new(machine: Machine, judging: Judging) -> Group {
  Group { judgment: if judging is :off { none } else { Judgment.new(machine) } }
}

fn Group.is_left_out(self, judging: Judging) -> Bool {
  judging is :anomalies and @judgment?.verdict is some(:serializable(_))
}

pub type Report {
  transcripts: Transcripts,
  judging: Judging,
  count: Size = 0,
  pub readonly impossible_count: Size = 0,
  groups: Map<Outcome, Group> = Map(),
}

pub fn write_report<E>(
  script: Script,
  plan: Plan,
  transcripts: Transcripts,
  judging: Judging,
  write: fn([u8]) fails E,
) -> Report {
  // Every schedule that's reported, whether listed or enumerated, started from the setup rows.
  claim before Report.add(_, machine) { has_run_from_setup(script, machine) }
  claim before Report.add_impossible(_, machine, _, _) { has_run_from_setup(script, machine) }

  var report = Report { transcripts, judging }, is_complete = true
  match plan {
    :listed => for schedule in script.schedules {
      (machine, refusal) = run_listed(script, schedule)
      write(
        if refusal is some(it) {
          report.add_impossible(machine, schedule, it)
        } else {
          report.add(machine)
        }
      )
    }
    :enumerated(limit) => {
      is_complete = enumerate(script, limit, machine => write(report.add(machine)))
    }
  }

  var number = 0
  for outcome, group in report.groups {
    number += 1
    if group.is_left_out(judging) { continue }
    heading = "Outcome {number}, from {group.titles.size.with_noun("schedule", "schedules")}"
    judged = group.judgment?.lines(script) else []
    write(section(heading, outcome + judged + group.titles))
  }

  if judging is not :off {
    write(report.left_open_warning(script) + report.verdict_counts())
  }

  write(report.summary(plan, is_complete))
  report
}

// Puts a schedule with its outcome, and returns its transcript if that's wanted.
fn Report.add(edit self, machine: Machine) -> Text {
  @count += 1
  title = @title(machine.script, machine.schedule)
  edit group = @groups.get_or_insert_by(outcome_of(machine), () => Group.new(machine, @judging))
  group.titles.push(title)
  is_wanted = match @transcripts {
    :all => true
    :first => group.titles.size == 1
    :off => false
  }

  if not is_wanted or group.is_left_out(@judging) { return "" }
  section(title, transcript.event_lines(machine) + transcript.ending_lines(machine))
}

// An impossible schedule has no outcome to be listed under, so it always gets a transcript.
fn Report.add_impossible(
  edit self,
  machine: Machine,
  schedule: Schedule,
  refusal: Refusal,
) -> Text {
  @count += 1
  @impossible_count += 1
  lines = transcript.event_lines(machine) + [impossible(machine.script, refusal)]
  section(@title(machine.script, schedule), lines)
}

fn Report.title(self, script: Script, schedule: Schedule) -> Text {
  "Schedule {@count}: {wording.steps(script, schedule)}"
}

// Stands in for the `left open` lines of the outcomes that are left out, if they have any.
fn Report.left_open_warning(self, script: Script) -> Text {
  var count = 0, sessions = Set<SessionId>()
  for _, group in @groups {
    judgment = group.judgment else continue
    if group.is_left_out(@judging) and not judgment.left_open.is_empty() {
      count += 1
      sessions.extend(judgment.left_open)
    }
  }

  if count == 0 { return "" }
  outcomes = count.with_noun("outcome", "outcomes")
  names = wording.sessions(script, sessions.keys().sorted())
  "Left open, and not counted, in {outcomes} not shown: {names}.\n"
}

fn Report.verdict_counts(self) -> Text {
  serializable = @count_text(verdict => verdict is :serializable(_))
  anomalies = @count_text(verdict => verdict is :anomaly(_, _))
  not_judged = @count_text(verdict => verdict is :not_judged)
  "Serializable: {serializable}. Anomalies: {anomalies}. Not judged: {not_judged}.\n"
}

fn Report.count_text(self, is_counted: fn(Verdict) -> Bool) -> Text {
  @groups.count((_, group) => group.judgment is some(it) and is_counted(it.verdict)).with_commas()
}

fn Report.summary(self, plan: Plan, is_complete: Bool) -> Text {
  schedules = @count.with_noun("schedule", "schedules")
  outcomes = @groups.size.with_noun("outcome", "outcomes")
  match plan {
    :listed if @impossible_count > 0 =>
      "Listed {schedules}: {outcomes}, {@impossible_count} impossible.\n"
    :listed => "Listed {schedules}: {outcomes}.\n"
    :enumerated(_) if is_complete => "Enumerated {schedules}, which is all of them: {outcomes}.\n"
    :enumerated(_) =>
      "Enumerated {schedules}, and stopped at the limit with more to run: {outcomes} so far.\n"
  }
}

fn impossible(script: Script, refusal: Refusal) -> Text {
  step = script.step(refusal.step).name
  session = script.sessions[refusal.step.session].name
  "impossible: {step} can't run while {session} waits {wording.wait(script, refusal.wait)}"
}

fn section(title: Str, lines: [Text]) -> Text {
  var text = "{title}\n"
  for line in lines { text.add("  {line}\n") }
  text + "\n"
}
