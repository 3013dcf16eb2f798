// What a schedule came to: what each session got back, and how things were left. Waits, and the
// order of different sessions' steps, aren't part of it.
import ./machine { Effect, Machine }
import ./script { Script }
import ./transcript
import ./wording

// An outcome is the lines that describe it, so no two groups of schedules can read the same.
pub type Outcome = List<Text>

pub fn outcome_of(machine: Machine) -> Outcome {
  script = machine.script
  var results = List.filled(script.sessions.size, List<Text>())
  for event in machine.events {
    if result_of(script, event.effect) is some(text) {
      results[event.step.session].push("{script.step(event.step).name} {text}")
    }
  }

  var lines = Outcome()
  for id, session in script.sessions {
    if not results[id].is_empty() { lines.push("{session.name}: {results[id].join("; ")}") }
  }

  lines + transcript.ending_lines(machine)
}

// Which statements a session skips, and which way it branches, follow from its earlier results.
fn result_of(script: Script, effect: Effect) -> Text? {
  match effect {
    :replied(reply, _, _) => wording.reply(reply)
    :failed(:deadlock(_), _) => "error: deadlock"
    :failed(fault, _) => "error: {wording.fault(script, fault)}"
    :committed => "committed"
    :rolled_back(_) => "rolled back"
    :rolled_back_to(savepoint, _) => "back at {savepoint}"
    :waits(_) | :gives_way(_, _) | :skipped_statement | :branched(_) | :done => none
  }
}
