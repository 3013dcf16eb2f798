// Runs schedules, each on a machine of its own.
import ./machine { Machine }
import ./script { Schedule, Script, StepId }
import ./store { SessionId }
import ./waits { Wait }

// A listed step whose session was blocked when its turn came.
pub data Refusal { step: StepId, wait: Wait }

// The machine is just what a new one becomes by taking the steps of its schedule, so it owes
// nothing to any other schedule.
pub spec fn has_run_from_setup(script: Script, machine: Machine) -> Bool {
  replayed(script, machine.schedule) is some(alone) and identical(machine, alone)
}

spec fn replayed(script: Script, schedule: [StepId]) -> Machine? {
  claim if result is some(machine) { machine.is_at_rest() }

  last = schedule.last() else return at_setup(script)
  after_step(try replayed(script, schedule[..schedule.size - 1]), last.session)
}

// These two only serve `replayed`. To a proof, they return none if the call doesn't return.
fn at_setup(script: Script) -> Machine? { Machine.new(script) }

fn after_step(take machine: Machine, session: SessionId) -> Machine? {
  proved require machine.is_at_rest()

  _ = machine.take_step(session)
  machine
}

// Returns the machine as the schedule left it, or as it was at the step that was refused.
pub fn run_listed(script: Script, schedule: Schedule) -> (Machine, Refusal?) {
  claim has_run_from_setup(script, result.0)

  // It gives the turns to the listed sessions, and only stops early at one that's blocked.
  claim follows(result.0.schedule, schedule)
  claim if result.1 is some(refusal) {
    schedule.get(result.0.schedule.size) == refusal.step
      and result.0.waits.by_waiter.get(refusal.step.session) == refusal.wait
  } else {
    result.0.schedule.size == schedule.size
  }

  var machine = Machine.new(script)
  for at, step in schedule {
    invariant machine.is_at_rest() and has_run_from_setup(script, machine)
    invariant machine.schedule.size == at and follows(machine.schedule, schedule)

    if machine.take_step(step.session) is some(wait) { return (machine, Refusal { step, wait }) }
  }

  (machine, none)
}

spec fn follows(taken: [StepId], listed: [StepId]) -> Bool {
  every at, step in taken { listed.get(at)?.session == step.session }
}

pub type Limit = Int where it >= 1, "has to be at least 1"

// Runs each schedule that goes on until no session can take a step, trying earlier sessions first.
// Returns false if it stopped at the limit with some still to run.
pub fn enumerate<E>(script: Script, limit: Limit, visit: fn(Machine) fails E) -> Bool {
  // For each turn of the schedule, the ready sessions still to be tried, with the current one last.
  var choices = List<List<SessionId>>()
  for _ in 0..limit {
    visit(run_choices(script, edit choices))
    while choices.last() is some(turn) and turn.size == 1 { _ = choices.pop() }
    edit turn = choices.last() else return true
    _ = turn.pop()
  }

  false
}

// Replays the turns that have been chosen, and adds the rest.
fn run_choices(script: Script, edit choices: List<List<SessionId>>) -> Machine {
  claim has_run_from_setup(script, result)

  var machine = Machine.new(script)
  for turn in choices { take_turn(edit machine, turn) }
  loop {
    turn = machine.ready_sessions().reversed()
    if turn.is_empty() { return machine }
    take_turn(edit machine, turn)
    choices.push(turn)
  }
}

fn take_turn(edit machine: Machine, turn: [SessionId]) {
  proved require machine.is_at_rest()

  claim if has_run_from_setup(old machine.script, old machine) {
    has_run_from_setup(old machine.script, machine)
  }

  if machine.take_step(turn[turn.size - 1]) is not none { panic("a ready session isn't blocked") }
}
