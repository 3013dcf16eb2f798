// Runs schedules, each on a machine of its own.
import ./machine { Machine }
import ./script { Schedule, Script, StepId }
import ./store { SessionId }
import ./waits { Wait }

// A listed step whose session was blocked when its turn came.
pub data Refusal { step: StepId, wait: Wait }

// Returns the machine as the schedule left it, or as it was at the step that was refused.
pub fn run_listed(script: Script, schedule: Schedule) -> (Machine, Refusal?) {
  var machine = Machine.new(script)
  for step in schedule {
    if machine.take_step(step.session) is some(wait) { return (machine, Refusal { step, wait }) }
  }

  (machine, none)
}

pub type Limit = Int where it >= 1, "has to be at least 1"

// Runs each schedule that goes on until no session can take a step, trying earlier sessions first.
// Returns false if it stopped at the limit with some still to run.
pub fn enumerate<E>(script: Script, limit: Limit, visit: fn(Machine) fails E) -> Bool {
  // For each turn of the schedule, the ready sessions still to be tried, with the current one last.
  var choices = List<List<SessionId>>()
  for _ in 0..limit {
    visit(run_choices(script, edit choices))
    while choices.last() is some(turn) and turn.size == 1 { _ = choices.pop() }
    edit turn = choices.last() else return true
    _ = turn.pop()
  }

  false
}

// Replays the turns that have been chosen, and adds the rest.
fn run_choices(script: Script, edit choices: List<List<SessionId>>) -> Machine {
  var machine = Machine.new(script)
  for turn in choices { take_turn(edit machine, turn) }
  loop {
    turn = machine.ready_sessions().reversed()
    if turn.is_empty() { return machine }
    take_turn(edit machine, turn)
    choices.push(turn)
  }
}

fn take_turn(edit machine: Machine, turn: [SessionId]) {
  proved require machine.is_at_rest()

  if machine.take_step(turn[turn.size - 1]) is not none { panic("a ready session isn't blocked") }
}
