// Short scripts for the tests of judging, written as the turns of their one schedule.
import ./history { History, history_of }
import ./schedules { run_listed }
import ./script { Script }
import ./script_parser { parse_script }

// A turn is a step such as "a1: commit", whose first letter is its session.
pub fn script_of(isolation: Str, turns: [Str]) -> Script {
  var text = "table t (id, n) values (1, 10), (2, 20) table u (id, n) values (1, 0)\n"
  for name in "abcdefgh".chars {
    steps = turns.filter(turn => turn.starts_with("{name}")).join("\n")
    if not steps.is_empty() {
      text += "session {name} snapshot per {isolation} \{ {steps} }\n"
    }
  }

  parse_script(text + "schedule " + turns.map(turn => turn.cut(':').0).join(" "))
}

pub fn play(script: Script) -> History {
  (machine, none) = run_listed(script, script.schedules[0]) else panic("an impossible schedule")
  history_of(machine)
}
