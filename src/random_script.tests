// Random scripts, as plans that the plain model can run and as text for the program.
import random

// The tables share their keys but not their columns. Neither their names nor their keys are in
// order as text, and the setup rows aren't in order either.
pub type Table = t | r

const keys = [-1, 2, 9, 10]

const setup =
  "table t (id, n) values (2, 1), (-1, 0), (9, 2)\n" + "table r (id, seven, n) values (2, 7, 3)\n"

// A place for a row, which may be empty.
pub data Slot { source: Table, key: Int }

pub const slots: List<Slot> = Table.all.flat_map(source => keys.map(key => Slot { source, key }))

pub fn Slot.name(self) -> Text { "{@source.name}[{@key}]" }

pub fn Slot.row(self, n: Str) -> Text {
  match @source {
    :t => "({@key}, {n})"
    :r => "({@key}, 7, {n})"
  }
}

pub data Rows { source: Table, filter: Filter }

// `dividing` names a key, but first divides by each row's n less `pole`, which can fail in two
// ways.
pub type Filter = key(Int) | even | at_least(Value) | every_row | dividing(pole: Int, key: Int)

pub type Variable = x | y

pub type Value = number(Int) | variable(Variable)

// `totals` puts the count in x and the sum in y.
pub type Output = whole_rows | into(Variable) | totals

// `divide` divides 12 by n, so it can fail partway through the rows.
pub type Change = add(Value) | set(Value) | divide

pub type Lock = no_lock | for_update | skip_locked(limit: Int?)

pub type Op =
  | select(Rows, Output, Lock)
  | update(Rows, Change)
  | delete(Rows)
  | insert(List<(Slot, Value)>)
  | commit
  | rollback
  | savepoint(Int)
  | back_to(Int)
  | release(Int)
  | if_failed(Op)
  | if_small(Value, if_true: List<Op>, if_false: List<Op>)

pub data Plan { has_one_snapshot: Bool, steps: List<List<Op>> }

// What a session mostly does.
type Habit =
  | anything
  | crowding    // Writes single rows of one table, so that lines form for them.
  | working     // Also takes rows as a queue's worker does, so that skipping meets those lines.
  | undoing     // Inserts keys, and undoes its writes to rows that it keeps locked.
  | committing  // Has transactions of two steps, which mostly commit, even after an error.

// The kinds of random session. With `skips`, any statement may be a select that skips locked rows,
// and with `divides`, some filters can fail.
pub table Style                | habit: Habit | skips: Bool | divides: Bool {
  mixed                        | :anything    | false       | false
  mixed_skipping               | :anything    | true        | false
  crowding                     | :crowding    | false       | false
  worker                       | :working     | false       | false
  undoing                      | :undoing     | false       | false
  committing                   | :committing  | false       | false
  committing_skipping          | :committing  | true        | false
  committing_dividing          | :committing  | false       | true
  committing_skipping_dividing | :committing  | true        | true
}

pub const committing_styles: List<Style> = Style.all.filter(style => style.habit is :committing)

// `length` counts steps or, for a session that's committing, transactions.
pub fn random_plan(edit rng: random.Rng, style: Style, length: Size) -> Plan {
  var author = Author { rng: random.new(rng.below(1 << 62)), style }, steps = List<List<Op>>()
  for _ in 0..length {
    match style.habit {
      :anything => steps.push(author.block())
      :crowding => steps.push(List.filled_by(1 + rng.below(3), _ => author.crowding_op()))
      :working => steps.push(List.filled_by(1 + rng.below(4), _ => author.worker_op()))
      :undoing => steps.push(author.undoing_block() + author.undoing_block())
      :committing => {
        steps.push(author.recovering_block())
        steps.push(author.recovering_block() + author.recovering_block() + [Op.commit])
      }
    }
  }

  // The other habits are about waiting, which a write conflict would often cut short.
  one_snapshot_chance = if style.habit is :anything | :committing { 0.5 } else { 0.2 }
  Plan { has_one_snapshot: rng.chance(one_snapshot_chance), steps }
}

// Writes one session. It only uses the variables that an earlier select has named.
type Author { rng: random.Rng, style: Style, named: List<Variable> = [] }

fn Author.block(edit self) -> List<Op> {
  if @rng.chance(0.5) { [@op()] } else { [@op(), @op()] }
}

fn Author.recovering_block(edit self) -> List<Op> {
  [Op.savepoint(0)] + @block() + [Op.if_failed(:back_to(0))]
}

fn Author.op(edit self) -> Op {
  if @style.skips and @rng.chance(0.25) { return @skipping_select() }
  match @rng.below(24) {
    0..=3 => :select(@rows(), @output(), :no_lock)
    4 => :select(@rows(), @output(), :for_update)
    5..=10 => :update(@rows(), @change())
    11 => :delete(@rows())
    12 | 13 => @insert()
    14..=16 => :commit
    17 => :rollback
    18 | 19 => :savepoint(@rng.below(2))
    20 => :back_to(@rng.below(2))
    21 => :release(@rng.below(2))
    22 => :if_failed(if @rng.chance(0.5) { :rollback } else { :back_to(0) })
    else => :if_small(@value(), @block(), @block())
  }
}

fn Author.crowding_op(edit self) -> Op {
  match @rng.below(8) {
    0..=4 => :update(Rows { source: :t, filter: :key(@key()) }, :add(@value()))
    5 | 6 => :commit
    else => @op()
  }
}

fn Author.worker_op(edit self) -> Op {
  if @rng.chance(0.25) { @skipping_select() } else { @crowding_op() }
}

fn Author.undoing_block(edit self) -> List<Op> {
  key = if @rng.chance(0.7) { keys[0] } else { keys[1] }
  row = Rows { source: :t, filter: :key(key) }
  write: Op = if @rng.chance(0.5) { :delete(row) } else { :update(row, @change()) }
  insert: Op = :insert([(Slot { source: :t, key }, @value())])
  other_write: Op = :update(Rows { source: :r, filter: :every_row }, :add(:number(1)))
  match @rng.below(11) {
    0 | 1 => [:select(row, :whole_rows, :for_update), :savepoint(0), write]
    2 => [:savepoint(0), write]
    3 => [:back_to(0)]
    4 => [:back_to(0), write]
    5 => [:back_to(0), write, other_write]
    6 => [:back_to(0), :delete(row), :commit]
    7 => [insert, :if_failed(:rollback)]
    8 => [other_write, insert, :if_failed(:rollback)]
    9 => [:commit]
    else => [@op()]
  }
}

// Most match several rows, or a limit would seldom matter.
fn Author.skipping_select(edit self) -> Op {
  rows = match @rng.below(3) {
    0 => Rows { source: :t, filter: :every_row }
    1 => Rows { source: :t, filter: :even }
    else => @rows()
  }

  limit: Int? = if @rng.chance(0.3) { none } else { 1 + @rng.below(3) }
  :select(rows, @output(), :skip_locked(limit))
}

fn Author.key(edit self) -> Int { keys[@rng.below(keys.size)] }

fn Author.value(edit self) -> Value {
  if @rng.chance(0.5) and @rng.choice(@named) is some(variable) { return :variable(variable) }
  :number(@rng.below(5))
}

// One table is the busier, so that sessions often meet.
fn Author.rows(edit self) -> Rows {
  filter: Filter = match @rng.below(7) {
    0..=2 if @style.divides => :dividing(@rng.below(6), @key())
    0 => :even
    1 => :every_row
    2 => :at_least(@value())
    else => :key(@key())
  }

  Rows { source: if @rng.chance(0.8) { :t } else { :r }, filter }
}

fn Author.output(edit self) -> Output {
  match @rng.below(4) {
    0 => {
      variable = Variable.all[@rng.below(2)]
      @named.push(variable)
      :into(variable)
    }
    1 => {
      @named.extend(Variable.all)
      :totals
    }
    else => :whole_rows
  }
}

fn Author.change(edit self) -> Change {
  match @rng.below(8) {
    0 => :divide
    1 | 2 => :set(@value())
    else => :add(@value())
  }
}

// Most go to the emptier table, or they would nearly all fail.
fn Author.insert(edit self) -> Op {
  source: Table = if @rng.chance(0.7) { :r } else { :t }
  count = 1 + @rng.below(3)
  :insert(List.filled_by(count, _ => (Slot { source, key: @key() }, @value())))
}

pub fn script_text(plans: [Plan]) -> Text {
  var text = "{setup}"
  for id, plan in plans {
    text += "session s{id} snapshot per {if plan.has_one_snapshot { "transaction" } else { "statement" }} \{\n"
    for at, step in plan.steps { text += "s{id}_{at}: {block_text(step)}\n" }

    text += "}\n"
  }

  text
}

fn Value.text(self) -> Text {
  match self {
    :number(n) => "{n}"
    :variable(variable) => "@{variable.name}"
  }
}

fn Filter.text(self) -> Text {
  match self {
    :key(key) => " where id = {key}"
    :even => " where n % 2 = 0"
    :at_least(value) => " where n >= {value.text()}"
    :every_row => ""
    :dividing(pole, key) => " where {Int.min_value()} / (n - {pole}) <> 0 and id = {key}"
  }
}

fn Output.text(self) -> Text {
  match self {
    :whole_rows => "*"
    :into(variable) => "n into @{variable.name}"
    :totals => "count(*), sum(n) into @x, @y"
  }
}

fn Lock.text(self) -> Text {
  match self {
    :no_lock => ""
    :for_update => " for update"
    :skip_locked(none) => " for update skip locked"
    :skip_locked(some(limit)) => " for update skip locked limit {limit}"
  }
}

fn Change.text(self) -> Text {
  match self {
    :add(value) => "n + {value.text()}"
    :set(value) => value.text()
    :divide => "12 / n"
  }
}

fn block_text(ops: [Op]) -> Text { ops.map(op => op.text()).join("; ") }

pub fn Op.text(self) -> Text {
  match self {
    :select(rows, output, lock) =>
      "select {output.text()} from {rows.source.name}{rows.filter.text()}{lock.text()}"
    :update(rows, change) => "update {rows.source.name} set n = {change.text()}{rows.filter.text()}"
    :delete(rows) => "delete from {rows.source.name}{rows.filter.text()}"
    :insert(rows) => "insert into {rows[0].0.source.name} values "
      + rows.map(((slot, value)) => slot.row(value.text())).join(", ")
    :commit => "commit"
    :rollback => "rollback"
    :savepoint(name) => "savepoint p{name}"
    :back_to(name) => "rollback to p{name}"
    :release(name) => "release p{name}"
    :if_failed(op) => "if failed \{ {op.text()} }"
    :if_small(value, if_true, if_false) =>
      "if {value.text()} < 3 \{ {block_text(if_true)} } else \{ {block_text(if_false)} }"
  }
}
