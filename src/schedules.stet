// Runs schedules, each on a machine of its own.
import ./machine { Machine }
import ./script { Schedule, Script, StepId }
import ./waits { Wait }

// A listed step whose session was blocked when its turn came.
pub data Refusal { step: StepId, wait: Wait }

// Returns the machine as the schedule left it, or as it was at the step that was refused.
pub fn run_listed(script: Script, schedule: Schedule) -> (Machine, Refusal?) {
  var machine = Machine.new(script)
  for step in schedule {
    if machine.take_step(step.session) is some(wait) { return (machine, Refusal { step, wait }) }
  }

  (machine, none)
}
