// Random scripts, as plans that the plain model can run and as text for the program.
import random

pub const key_count = 4
pub const setup = "table t (id, n) values (0, 0), (1, 1), (2, 2)\n"

pub type Rows = key(Int) | even | every_row

pub type Op =
  | look(Rows)
  | lock(Rows)
  | add(Rows, Int)
  | delete(Rows)
  | insert(key: Int, value: Int)
  | commit
  | rollback
  | savepoint(Int)
  | back_to(Int)
  | release(Int)
  | if_failed(Op)

pub data Plan { has_one_snapshot: Bool, steps: List<List<Op>> }

pub fn random_plan(edit rng: random.Rng, step_count: Size) -> Plan {
  steps =
    List.filled_by(step_count, _ => List.filled_by(1 + rng.below(2), _ => random_op(edit rng)))
  Plan { has_one_snapshot: rng.chance(0.5), steps }
}

fn random_op(edit rng: random.Rng) -> Op {
  key = rng.below(key_count)
  rows: Rows = match rng.below(6) {
    0 => :even
    1 => :every_row
    else => :key(key)
  }

  match rng.below(20) {
    0..=2 => :look(rows)
    3 => :lock(rows)
    4..=8 => :add(rows, 1 + rng.below(9))
    9 => :delete(rows)
    10 => :insert(key, rng.below(99))
    11..=13 => :commit
    14 => :rollback
    15 | 16 => :savepoint(rng.below(2))
    17 => :back_to(rng.below(2))
    18 => :release(rng.below(2))
    else => :if_failed(if rng.chance(0.5) { :rollback } else { :back_to(0) })
  }
}

pub fn script_text(plans: [Plan]) -> Text {
  var text = "{setup}"
  for id, plan in plans {
    text += "session s{id} snapshot per {if plan.has_one_snapshot { "transaction" } else { "statement" }} \{\n"
    for at, step in plan.steps {
      text += "s{id}_{at}: {step.map(op => op.source()).join("; ")}\n"
    }

    text += "}\n"
  }

  text
}

fn Rows.source(self) -> Text {
  match self {
    :key(key) => " where id = {key}"
    :even => " where n % 2 = 0"
    :every_row => ""
  }
}

pub fn Op.source(self) -> Text {
  match self {
    :look(rows) => "select * from t{rows.source()}"
    :lock(rows) => "select * from t{rows.source()} for update"
    :add(rows, amount) => "update t set n = n + {amount}{rows.source()}"
    :delete(rows) => "delete from t{rows.source()}"
    :insert(key, value) => "insert into t values ({key}, {value})"
    :commit => "commit"
    :rollback => "rollback"
    :savepoint(name) => "savepoint p{name}"
    :back_to(name) => "rollback to p{name}"
    :release(name) => "release p{name}"
    :if_failed(op) => "if failed \{ {op.source()} }"
  }
}
