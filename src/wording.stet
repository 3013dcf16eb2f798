// Puts rows, replies and faults into words, with the names that the script gave them.
import ./execution { Reply }
import ./fault { Fault }
import ./script { Script, StepId }
import ./store { Row, RowId, SessionId }
import ./waits { Wait }

pub fn rows(list: [Row]) -> Text {
  if list.is_empty() { return "no rows" }
  list.map(row => "({row.map(value => "{value}").join(", ")})").join(", ")
}

pub fn final_rows(script: Script, table_id: Size, list: [Row]) -> Text {
  "final {script.tables[table_id].name}: {rows(list)}"
}

pub fn row_ids(script: Script, ids: [RowId]) -> Text {
  ids.sorted_by(id => (id.table_id, id.key)).map(id => row_id(script, id)).join(", ")
}

pub fn row_id(script: Script, id: RowId) -> Text { "{script.tables[id.table_id].name}[{id.key}]" }

pub fn sessions(script: Script, ids: [SessionId]) -> Text {
  ids.map(id => script.sessions[id].name).join(", ")
}

pub fn steps(script: Script, ids: [StepId]) -> Text {
  ids.map(id => script.step(id).name).join(" ")
}

pub fn wait(script: Script, it: Wait) -> Text {
  "for {script.sessions[it.holder].name} on {row_id(script, it.row)}"
}

pub fn reply(it: Reply) -> Text {
  match it {
    :rows(list) => "read {rows(list)}"
    :inserted(count) => "inserted {count.with_noun("row", "rows")}"
    :updated(count) => "updated {count.with_noun("row", "rows")}"
    :deleted(count) => "deleted {count.with_noun("row", "rows")}"
  }
}

pub fn fault(script: Script, it: Fault) -> Text {
  match it {
    :deadlock(circle) => {
      names = circle.map(session => script.sessions[session].name)
      "deadlock ({names[names.size - 1]} waits for {names.join(", who waits for ")})"
    }
    :write_conflict(id) => "write conflict on {row_id(script, id)}"
    :duplicate_key(id) => "duplicate key {row_id(script, id)}"
    :no_savepoint(name) => "no savepoint {name}"
    :not_one_row(found) => "into needs one row, but found {found}"
    :division_by_zero => "division by zero"
    :out_of_range => "integer out of range"
    :no_value(variable) => "{variable} has no value"
  }
}
