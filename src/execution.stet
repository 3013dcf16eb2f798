// Runs one query against the store. It takes rows one at a time, so it can stop at one that another
// session holds, keep those it has, and go on from there later.
import ./expression { Expression, Scope, Variables }
import ./fault { Fault }
import ./query { Output, Query }
import ./store { Row, RowId, SessionId, Snapshot, Store }
import ./waits { Wait }

// How long one snapshot lasts.
pub type Isolation = statement | transaction

pub data View { session: SessionId, isolation: Isolation, snapshot: Snapshot }

pub type Reply = rows(List<Row>) | inserted(Size) | updated(Size) | deleted(Size)

pub type Execution {
  query: Frozen<Query>,
  view: View,
  // The rows that matched in the snapshot, or that are to be inserted.
  targets: List<Row>,
  next: Size = 0,
  taken: List<Row> = [],
  // Targets that had been deleted, or no longer matched, when their turn came.
  pub readonly passed_over: List<RowId> = [],
}

pub fn Execution.new(
  query: Frozen<Query>,
  view: View,
  store: Store,
  variables: Variables,
) -> Execution {
  targets = if query.verb is :insert(rows) {
    rows.map(row => evaluate(row, Scope { variables }))
  } else {
    store.scan(view.session, query.source.id, view.snapshot)
      .filter(row => query.matches(row, variables))
  }

  Execution { query, view, targets }
}

// Takes rows until all are done, or one has to be waited for.
pub fn Execution.advance(edit self, edit store: Store, variables: Variables) -> Wait? {
  while @targets.get(@next) is some(target) {
    id = RowId { table_id: @query.source.id, key: target[0] }
    if @query.verb is :select(select) and not select.is_locking {
      @taken.push(target)
    } else if @wait_before(id, store) is some(wait) {
      return wait
    } else if @take_row(id, target, edit store, variables) is some(row) {
      @taken.push(row)
    } else {
      @passed_over.push(id)
    }

    @next += 1
  }

  none
}

// Decides whether a row may be taken now. It fails if waiting wouldn't help.
fn Execution.wait_before(self, id: RowId, store: Store) -> Wait? {
  claim if succeeds and result is none { store.blocker(@view.session, id) is none }

  // A transaction with one snapshot never takes a row whose newest version it can't see.
  claim if succeeds and result is none and @view.isolation is :transaction {
    not store.is_changed_since(id, @view.snapshot)
  }

  blocker = store.blocker(@view.session, id)
  if @query.verb is :insert(_) {
    // Whether the key is free depends on how its holder ends.
    if blocker is some(holder) { return Wait { holder, row: id } }
    if store.read(@view.session, id, store.now) is not none { fail Fault.duplicate_key(id) }
  }

  if @view.isolation is :transaction and store.is_changed_since(id, @view.snapshot) {
    fail Fault.write_conflict(id)
  }

  Wait { holder: try blocker, row: id }
}

// Writes or locks the row's newest version, and returns it. Others may have committed since the
// statement's snapshot, so the filter is tested again.
fn Execution.take_row(
  self,
  id: RowId,
  target: Row,
  edit store: Store,
  variables: Variables,
) -> Row? {
  proved require store.blocker(@view.session, id) is none

  session = @view.session
  newest = if @query.verb is :insert(_) { target } else { try store.read(session, id, store.now) }
  if not @query.matches(newest, variables) { return none }
  match @query.verb {
    :select(_) => store.lock(session, id)
    :insert(_) => store.write(session, id, newest)
    :delete => store.write(session, id, none)
    :update(assignments) => {
      scope = @query.scope(newest, variables)
      var changed = copy newest
      for assignment in assignments { changed[assignment.column] = scope.value(assignment.value) }
      store.write(session, id, changed)
    }
  }

  newest
}

// Call this once `advance` has nothing to wait for.
pub fn Execution.finish(self, edit variables: Variables) -> Reply {
  require @next == @targets.size

  match @query.verb {
    :insert(_) => :inserted(@taken.size)
    :update(_) => :updated(@taken.size)
    :delete => :deleted(@taken.size)
    :select(select) => {
      rows = @selected(select.output, variables)
      if not select.into.is_empty() and rows.size != 1 { fail Fault.not_one_row(rows.size) }
      for at, name in select.into { variables[name] = rows[0][at] }
      :rows(rows)
    }
  }
}

fn Execution.selected(self, output: Output, variables: Variables) -> List<Row> {
  match output {
    :each_row(values) => @taken.map(row => evaluate(values, @query.scope(row, variables)))
    :totals(values) => [values.map(value => @total(value, variables))]
  }
}

fn Execution.total(self, value: Expression, variables: Variables) -> Int {
  var total: i128 = 0
  for row in @taken { total += @query.scope(row, variables).value(value) }
  Int.of(total) else fail Fault.out_of_range
}

fn evaluate(values: [Expression], scope: Scope) -> Row { values.map(value => scope.value(value)) }
