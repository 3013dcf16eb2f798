// Runs a script, and writes its report a piece at a time.
import ./machine { Machine }
import ./schedules { Limit, Refusal, enumerate, run_listed }
import ./script { Schedule, Script }
import ./transcript
import ./wording

pub type Plan = listed | enumerated(Limit)

pub type Report { count: Size = 0, pub readonly impossible_count: Size = 0 }

pub fn write_report<E>(script: Script, plan: Plan, write: fn([u8]) fails E) -> Report {
  var report = Report {}, is_complete = true
  match plan {
    :listed => for schedule in script.schedules {
      (machine, refusal) = run_listed(script, schedule)
      write(
        if refusal is some(it) {
          report.add_impossible(machine, schedule, it)
        } else {
          report.add(machine)
        }
      )
    }
    :enumerated(limit) => {
      is_complete = enumerate(script, limit, machine => write(report.add(machine)))
    }
  }

  write(report.summary(plan, is_complete))
  report
}

// Counts a schedule, and returns its transcript.
fn Report.add(edit self, machine: Machine) -> Text {
  @count += 1
  lines = transcript.event_lines(machine) + transcript.ending_lines(machine)
  section(@title(machine.script, machine.schedule), lines)
}

fn Report.add_impossible(
  edit self,
  machine: Machine,
  schedule: Schedule,
  refusal: Refusal,
) -> Text {
  @count += 1
  @impossible_count += 1
  lines = transcript.event_lines(machine) + [impossible(machine.script, refusal)]
  section(@title(machine.script, schedule), lines)
}

fn Report.title(self, script: Script, schedule: Schedule) -> Text {
  "Schedule {@count}: {wording.steps(script, schedule)}"
}

fn Report.summary(self, plan: Plan, is_complete: Bool) -> Text {
  schedules = @count.with_noun("schedule", "schedules")
  match plan {
    :listed if @impossible_count > 0 =>
      "Listed {schedules}, {@impossible_count} of them impossible.\n"
    :listed => "Listed {schedules}.\n"
    :enumerated(_) if is_complete => "Enumerated {schedules}, which is all of them.\n"
    :enumerated(_) => "Enumerated {schedules}, and stopped at the limit with more to run.\n"
  }
}

fn impossible(script: Script, refusal: Refusal) -> Text {
  step = script.step(refusal.step).name
  session = script.sessions[refusal.step.session].name
  "impossible: {step} can't run while {session} waits {wording.wait(script, refusal.wait)}"
}

fn section(title: Str, lines: [Text]) -> Text {
  var text = "{title}\n"
  for line in lines { text.add("  {line}\n") }
  text + "\n"
}
