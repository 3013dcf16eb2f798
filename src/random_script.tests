// Random scripts, as plans that the plain model can run and as text for the program.
import random

// The tables share their keys but not their columns. Neither their names nor their keys are in
// order as text, and the setup rows aren't in order either.
pub type Table = t | r
const keys = [-1, 2, 9, 10]

const setup =
  "table t (id, n) values (2, 1), (-1, 0), (9, 2)\n" + "table r (id, seven, n) values (2, 7, 3)\n"

// A place for a row, which may be empty.
pub data Slot { source: Table, key: Int }

pub const slots: List<Slot> = Table.all.flat_map(source => keys.map(key => Slot { source, key }))

pub fn Slot.name(self) -> Text { "{@source.name}[{@key}]" }

pub fn Slot.row(self, n: Str) -> Text {
  match @source {
    :t => "({@key}, {n})"
    :r => "({@key}, 7, {n})"
  }
}

pub data Rows { source: Table, filter: Filter }
pub type Filter = key(Int) | even | every_row

pub type Op =
  | look(Rows)
  | lock(Rows)
  | add(Rows, Int)
  | delete(Rows)
  | insert(List<(Slot, Int)>)
  | commit
  | rollback
  | savepoint(Int)
  | back_to(Int)
  | release(Int)
  | if_failed(Op)

pub data Plan { has_one_snapshot: Bool, steps: List<List<Op>> }

pub fn random_plan(edit rng: random.Rng, step_count: Size) -> Plan {
  steps =
    List.filled_by(step_count, _ => List.filled_by(1 + rng.below(2), _ => random_op(edit rng)))
  Plan { has_one_snapshot: rng.chance(0.5), steps }
}

fn random_key(edit rng: random.Rng) -> Int { keys[rng.below(keys.size)] }

// Most go to the emptier table, or they would nearly all fail.
fn random_insert(edit rng: random.Rng) -> Op {
  source: Table = if rng.chance(0.7) { :r } else { :t }
  var rows = List<(Slot, Int)>()
  for _ in 0..=rng.below(3) {
    rows.push((Slot { source, key: random_key(edit rng) }, rng.below(99)))
  }

  :insert(rows)
}

fn random_op(edit rng: random.Rng) -> Op {
  // One table is the busier, so that sessions often meet.
  source: Table = if rng.chance(0.7) { :t } else { :r }
  filter: Filter = match rng.below(6) {
    0 => :even
    1 => :every_row
    else => :key(random_key(edit rng))
  }

  rows = Rows { source, filter }
  match rng.below(21) {
    0..=2 => :look(rows)
    3 => :lock(rows)
    4..=8 => :add(rows, 1 + rng.below(9))
    9 => :delete(rows)
    10 | 20 => random_insert(edit rng)
    11..=13 => :commit
    14 => :rollback
    15 | 16 => :savepoint(rng.below(2))
    17 => :back_to(rng.below(2))
    18 => :release(rng.below(2))
    else => :if_failed(if rng.chance(0.5) { :rollback } else { :back_to(0) })
  }
}

pub fn script_text(plans: [Plan]) -> Text {
  var text = "{setup}"
  for id, plan in plans {
    text += "session s{id} snapshot per {if plan.has_one_snapshot { "transaction" } else { "statement" }} \{\n"
    for at, step in plan.steps {
      text += "s{id}_{at}: {step.map(op => op.text()).join("; ")}\n"
    }

    text += "}\n"
  }

  text
}

fn Filter.text(self) -> Text {
  match self {
    :key(key) => " where id = {key}"
    :even => " where n % 2 = 0"
    :every_row => ""
  }
}

pub fn Op.text(self) -> Text {
  match self {
    :look(rows) => "select * from {rows.source.name}{rows.filter.text()}"
    :lock(rows) => "select * from {rows.source.name}{rows.filter.text()} for update"
    :add(rows, amount) => "update {rows.source.name} set n = n + {amount}{rows.filter.text()}"
    :delete(rows) => "delete from {rows.source.name}{rows.filter.text()}"
    :insert(rows) => "insert into {rows[0].0.source.name} values "
      + rows.map(((slot, n)) => slot.row("{n}")).join(", ")
    :commit => "commit"
    :rollback => "rollback"
    :savepoint(name) => "savepoint p{name}"
    :back_to(name) => "rollback to p{name}"
    :release(name) => "release p{name}"
    :if_failed(op) => "if failed \{ {op.text()} }"
  }
}
