// Builds short scripts, for the tests that run a machine directly.
import ./machine { Machine }
import ./schedules { run_listed }
import ./script { Schedule, Script, StepId }
import ./script_parser { parse_script }

const three_rows = "table t (id, n) values (1, 10), (2, 20), (3, 30)"
const two_tables = "table t (id, n) values (1, 10), (2, 20) table u (id, n) values (1, 0)"
const session_names = "abcdefgh"

// Each session is written as its steps, with "|" between them. The sessions are named a, b and so
// on, and their steps a1, a2 and so on.
pub fn script_of(isolation: Str, sessions: [Str], tables: Str = three_rows) -> Script {
  var text = "{tables}\n"
  for id, steps in sessions {
    name = Char(session_names[id])
    text += "session {name} snapshot per {isolation} \{\n"
    for index, step in steps.split('|').list() { text += "{name}{index + 1}: {step}\n" }
    text += "}\n"
  }

  parse_script(text)
}

// A turn is a session's next step, such as "a: commit". The script lists them as its one schedule.
pub fn script_of_turns(isolation: Str, turns: [Str], tables: Str = two_tables) -> Script {
  var steps = List<List<Text>>(), schedule = Schedule()
  for turn in turns {
    session = session_names.find(turn[0]) else panic("a turn starts with its session's name")
    steps.grow_to(session + 1, [])
    schedule.push(StepId { session, index: steps[session].size })
    steps[session].push(turn[2..])
  }

  sessions = steps.map(own => own.join("|"))
  Script { ..script_of(isolation, sessions.map(text => text[..]), tables), schedules: [schedule] }
}

// Runs the script's one schedule.
pub fn run_turns(script: Script) -> Machine {
  (machine, none) = run_listed(script, script.schedules[0]) else panic("an impossible schedule")
  machine
}
