// Tells what happened in one schedule, a line for each statement's turn.
import unicode
import ./machine { Effect, Machine }
import ./script { Script, StepId }
import ./store { RowId }
import ./wording

pub fn event_lines(machine: Machine) -> List<Text> {
  script = machine.script
  cells = machine.events.map(event => {
    resumed = if event.is_resumed { "(resumed) " } else { "" }
    line: List<Text> = [
      script.step(event.step).name,
      script.sessions[event.step.session].name,
      "{resumed}{event.statement.text} -> {describe(script, event.effect)}",
    ]

    line
  })

  unicode.format_table(cells, []).lines().map(line => "{line}")
}

fn describe(script: Script, effect: Effect) -> Text {
  match effect {
    :replied(reply, passed_over, skipped_rows) => wording.reply(reply)
      + aside(script, "passes over", passed_over)
      + aside(script, "skips locked", skipped_rows)
    :waits(wait) => "waits {wording.wait(script, wait)}"
    :gives_way(first, row) =>
      "gives way to {script.sessions[first].name} on {wording.row_id(script, row)}"
    :failed(fault, lost) => "error: {wording.fault(script, fault)}{losses(script, lost)}"
    :skipped_statement => "skipped, as the transaction has failed"
    :branched(holds) => "{holds}"
    :done => "ok"
    :committed => "committed"
    :rolled_back(lost) => "rolled back{losses(script, lost)}"
    :rolled_back_to(savepoint, lost) => "back at {savepoint}{losses(script, lost)}"
  }
}

fn losses(script: Script, lost: [RowId]) -> Text { aside(script, "loses its writes to", lost) }

fn aside(script: Script, words: Str, ids: [RowId]) -> Text {
  if ids.is_empty() { "" } else { "; {words} {wording.row_ids(script, ids)}" }
}

// Says what was left unfinished, and then what's committed in each table.
pub fn ending_lines(machine: Machine) -> List<Text> {
  script = machine.script
  var lines = List<Text>()
  for id, session in script.sessions {
    held = machine.store.held_by(id)
    if not held.is_empty() {
      lines.push("{session.name} still holds {wording.row_ids(script, held)}")
    }

    if machine.waits.by_waiter.get(id) is some(wait) {
      lines.push("{session.name} still waits {wording.wait(script, wait)}")
    }

    left = session.steps[machine.steps_started(id)..].map(step => step.name)
    if not left.is_empty() { lines.push("{session.name} never ran {left.join(" ")}") }
  }

  for source in script.tables {
    lines.push(wording.final_rows(script, source.id, machine.store.committed_rows(source.id)))
  }

  lines
}
