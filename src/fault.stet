// What can go wrong for a session while a schedule runs. A fault is a result to report, and not a
// mistake in the script.
pub type Fault = division_by_zero | out_of_range | no_value(variable: Text)
