// Runs a script, and writes its report a piece at a time.
import ./schedules { Refusal, run_listed }
import ./script { Script }
import ./transcript
import ./wording

// Returns whether every listed schedule was possible.
pub fn write_report<E>(script: Script, write: fn([u8]) fails E) -> Bool {
  var are_all_possible = true
  for at, schedule in script.schedules {
    (machine, refusal) = run_listed(script, schedule)
    if refusal is not none { are_all_possible = false }
    ending: List<Text> = if refusal is some(it) {
      [impossible(script, it)]
    } else {
      transcript.ending_lines(machine)
    }

    title = "Schedule {at + 1}: {wording.steps(script, schedule)}"
    write(section(title, transcript.event_lines(machine) + ending))
  }

  are_all_possible
}

fn impossible(script: Script, refusal: Refusal) -> Text {
  step = script.step(refusal.step).name
  session = script.sessions[refusal.step.session].name
  "impossible: {step} can't run while {session} waits {wording.wait(script, refusal.wait)}"
}

fn section(title: Str, lines: [Text]) -> Text {
  var text = "{title}\n"
  for line in lines { text.add("  {line}\n") }
  text + "\n"
}
