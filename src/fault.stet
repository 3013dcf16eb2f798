// What can go wrong for a session while a schedule runs. A fault is a result to report, and not a
// mistake in the script.
import ./store { RowId, SessionId }

pub type Fault =
  | deadlock(circle: List<SessionId>)
  | write_conflict(RowId)
  | duplicate_key(RowId)
  | no_savepoint(name: Text)
  | not_one_row(found: Size)
  | division_by_zero
  | out_of_range
  | no_value(variable: Text)
