// Runs one query against the store. It takes rows one at a time, so it can stop at one that another
// session holds, keep those it has, and go on from there later.
import ./expression { Expression, Scope, Variables }
import ./fault { Fault }
import ./lines { Lines }
import ./query { Output, Query }
import ./store { Row, RowId, SessionId, Snapshot, Store }
import ./waits { Wait }

// How long one snapshot lasts.
pub type Isolation = statement | transaction

pub data View { session: SessionId, isolation: Isolation, snapshot: Snapshot }

pub type Reply = rows(List<Row>) | inserted(Size) | updated(Size) | deleted(Size)

// What stops a query at a row: another session holds it, or it's free but another is first in line.
pub type Obstacle = held(Wait) | line(first: SessionId, row: RowId)

pub type Execution {
  pub readonly query: Frozen<Query>,
  pub readonly view: View,
  // The rows that matched in the snapshot, or that are to be inserted.
  targets: List<Row>,
  next: Size = 0,
  taken: List<Row> = [],
  // Which rows those are, if it locked or wrote them.
  pub readonly taken_ids: ProofOnly<List<RowId>> = proof_only([]),
  // Targets that had been deleted, or no longer matched, when their turn came.
  pub readonly passed_over: List<RowId> = [],
  // Targets that another session held when their turn came, if the query skips those.
  pub readonly skipped_rows: List<RowId> = [],
}
  claim @query.is_plain_select() or @taken_ids.size == @taken.size
  claim @next == @taken.size + @passed_over.size + @skipped_rows.size

  // It takes no more rows than its limit.
  claim if @query.verb is :select(select) and select.locking is :skip_locked(some(limit)) {
    @taken.size <= limit
  }

pub fn Execution.new(
  query: Frozen<Query>,
  view: View,
  store: Store,
  variables: Variables,
) -> Execution {
  claim never fails Fault.deadlock(_)

  // A select, an update or a delete starts from the matching rows that its own session sees.
  claim if succeeds and query.verb is not :insert(_) {
    result.targets
      == query.matching(store.scan(view.session, query.source.id, view.snapshot), variables)
  }

  claim if succeeds {
    identical(result, Execution { query, view, targets: result.targets })
  }

  targets = if query.verb is :insert(rows) {
    rows.map(row => Scope { variables }.values(row))
  } else {
    query.matching(store.scan(view.session, query.source.id, view.snapshot), variables)
  }

  Execution { query, view, targets }
}

// The session was behind nobody in line for any row that it has gained.
pub spec fn has_jumped_no_line(
  session: SessionId,
  lines: Lines,
  before: Store,
  after: Store,
) -> Bool {
  every id: RowId, other: SessionId {
    if before.hold(session, id) is none and after.hold(session, id) is not none {
      not lines.is_behind(session, other, id)
    }
  }
}

pub spec fn Execution.holds_taken(self, store: Store) -> Bool {
  every id in @taken_ids { store.hold(@view.session, id) is not none }
}

// The rows that it has taken are the earlier ones and then some more, and no other has been locked.
pub spec fn Execution.has_locked_only_taken(
  self,
  earlier: [RowId],
  before: Store,
  after: Store,
) -> Bool {
  earlier.is_prefix_of(@taken_ids) and every id: RowId {
    @taken_ids.has(id) or after.hold(@view.session, id) == before.hold(@view.session, id)
  }
}

fn Execution.is_at_limit(self) -> Bool { @query.limit() == @taken.size }

// Takes rows until all are done or it's at its limit, or it has to wait or give way for one.
pub fn Execution.advance(
  edit self,
  edit store: Store,
  lines: Lines,
  variables: Variables,
) -> Obstacle? {
  claim never fails Fault.deadlock(_)
  claim @view == old @view and identical(@query, old @query)
  claim store.differs_only_for(@view.session, old store)
  claim store.has_freed_nothing(@view.session, old store)
  claim store.has_same_savepoints(@view.session, old store)

  // It only waits for the row that it needs next, and for the other session that holds it.
  claim if succeeds and result is some(:held(wait)) {
    store.blocker(@view.session, wait.row) == wait.holder
      and wait.row.table_id == @query.source.id
      and @targets.get(@next)?.first() == wait.row.key
      and not @query.is_plain_select()
      and not @query.skips_locked()
  }

  // An insert only waits for a pending write.
  claim if succeeds and result is some(:held(wait)) and @query.verb is :insert(_) {
    store.hold(wait.holder, wait.row) is some(:written(_))
  }

  // It only gives way for a free row, to a session that's ahead of it in line.
  claim if succeeds and result is some(:line(first, id)) {
    store.holder(id) is none
      and lines.is_behind(@view.session, first, id)
      and not @query.is_plain_select()
  }

  claim has_jumped_no_line(@view.session, lines, old store, store)

  // Its session holds each row that it takes, and gains no other.
  claim if (old self).holds_taken(old store) { @holds_taken(store) }
  claim if succeeds { @has_locked_only_taken(old @taken_ids, old store, store) }

  // What a locking select takes is the newest version of the row that it locks.
  claim (old @taken).is_prefix_of(@taken)
  claim if succeeds and @query.verb is :select(_) and not @query.is_plain_select() {
    every at in (old @taken).size..@taken.size {
      store.visible(@view.session, @taken_ids[at], store.now) == @taken[at]
    }
  }

  // It only skips a row if it's asked to, and another session holds that row.
  claim every id in @skipped_rows {
    (old @skipped_rows).has(id)
      or (@query.skips_locked() and (old store).blocker(@view.session, id) is not none)
  }

  // Only its limit lets it finish before each target has had a turn.
  claim if succeeds and result is none and @next < @targets.size {
    @query.verb is :select(select)
      and select.locking is :skip_locked(some(limit))
      and @taken.size == limit
  }

  // A plain select gets just what it saw, and neither waits nor changes anything.
  claim if @query.is_plain_select() and old @next == 0 {
    succeeds
      and result is none
      and @taken == old @taken + old @targets
      and identical(store, old store)
  }

  while not @is_at_limit() and @targets.get(@next) is some(target) {
    invariant has_jumped_no_line(@view.session, lines, old store, store)
    invariant if @query.verb is :select(_) and not @query.is_plain_select() {
      every at in (old @taken).size..@taken.size {
        store.visible(@view.session, @taken_ids[at], store.now) == @taken[at]
      }
    }

    id = RowId { table_id: @query.source.id, key: target[0] }
    if @query.verb is :select(select) and select.locking is :plain {
      @taken.push(target)
    } else if @wait_before(id, store) is some(wait) {
      if not @query.skips_locked() { return :held(wait) }
      @skipped_rows.push(id)
    } else if not store.is_held_by(@view.session, id)
        and lines.first_ahead_of(@view.session, id) is some(first) {
      return :line(first, id)
    } else if @take_row(id, target, edit store, variables) is some(row) {
      @taken.push(row)
      @taken_ids = proof_only(@taken_ids + [id])
    } else {
      @passed_over.push(id)
    }

    @next += 1
  }

  none
}

// An insert only waits to see what becomes of a pending write, since a lock can't change whether
// its key is free. Any other query needs the row itself.
pub fn Execution.is_blocked_by(self, wait: Wait, store: Store) -> Bool {
  if @query.verb is :insert(_) {
    store.is_written_by(wait.holder, wait.row)
  } else {
    store.is_held_by(wait.holder, wait.row)
  }
}

// Decides whether a row may be taken now. It fails if waiting wouldn't help.
fn Execution.wait_before(self, id: RowId, store: Store) -> Wait? {
  claim if succeeds and result is none { store.blocker(@view.session, id) is none }

  // A transaction with one snapshot never takes a row whose newest version it can't see.
  claim if succeeds and result is none and @view.isolation is :transaction {
    not store.is_changed_since(id, @view.snapshot)
  }

  // An insert waits just for another session's pending write. Otherwise a key that's in use is a
  // duplicate, and no other key is.
  spec is_in_doubt =
    store.blocker(@view.session, id) is some(other) and store.hold(other, id) is some(:written(_))
  claim if @query.verb is :insert(_) {
    is_in_doubt == (succeeds and result is not none)
      and (fails Fault.duplicate_key(_))
        == (not is_in_doubt and store.visible(@view.session, id, store.now) is not none)
  }

  wait = store.blocker(@view.session, id).map(holder => Wait { holder, row: id })
  if @query.verb is :insert(_) {
    if wait is some(it) and @is_blocked_by(it, store) { return it }
    if store.read(@view.session, id, store.now) is not none { fail Fault.duplicate_key(id) }
  }

  if @view.isolation is :transaction and store.is_changed_since(id, @view.snapshot) {
    fail Fault.write_conflict(id)
  }

  wait
}

// Writes or locks the row's newest version, and returns it. Others may have committed since the
// statement's snapshot, so the filter is tested again.
fn Execution.take_row(
  self,
  id: RowId,
  target: Row,
  edit store: Store,
  variables: Variables,
) -> Row? {
  proved require store.blocker(@view.session, id) is none
  proved require @view.isolation is :statement or not store.is_changed_since(id, @view.snapshot)

  claim never fails Fault.deadlock(_)
  claim store.differs_only_for(@view.session, old store)
  claim store.has_freed_nothing(@view.session, old store)
  claim store.has_same_savepoints(@view.session, old store)
  claim every other: RowId {
    other == id or store.hold(@view.session, other) == (old store).hold(@view.session, other)
  }

  claim if succeeds and result is none { identical(store, old store) }

  // What's taken is the session's own write, or else the newest committed version.
  claim if succeeds and result is not none and @query.verb is not :insert(_) {
    result == (old store).visible(@view.session, id, old store.now)
  }

  // The session then holds the row, and sees what it did to it.
  claim if succeeds and result is not none {
    match @query.verb {
      :select(_) => store.hold(@view.session, id) is not none
        and store.visible(@view.session, id, store.now) == result
      :insert(_) => store.hold(@view.session, id) == :written(target)
      :delete => store.hold(@view.session, id) == :written(none)
      :update(_) => store.hold(@view.session, id) is some(:written(some(_)))
    }
  }

  session = @view.session
  newest = if @query.verb is :insert(_) { target } else { try store.read(session, id, store.now) }
  if not @query.matches(newest, variables) { return none }
  match @query.verb {
    :select(_) => store.lock(session, id)
    :insert(_) => store.write(session, id, newest)
    :delete => store.write(session, id, none)
    :update(assignments) => {
      scope = @query.scope(newest, variables)
      var changed = copy newest
      for assignment in assignments { changed[assignment.column] = scope.value(assignment.value) }
      store.write(session, id, changed)
    }
  }

  newest
}

// Call this once `advance` meets no obstacle.
pub fn Execution.finish(self, edit variables: Variables) -> Reply {
  require @next == @targets.size or @is_at_limit()

  claim never fails Fault.deadlock(_)
  claim if succeeds and @query.verb is :select(select) {
    result is :rows(rows) and rows == @query.selected(select.output, @taken, old variables)
  }

  match @query.verb {
    :insert(_) => :inserted(@taken.size)
    :update(_) => :updated(@taken.size)
    :delete => :deleted(@taken.size)
    :select(select) => {
      rows = @query.selected(select.output, @taken, variables)
      if not select.into.is_empty() and rows.size != 1 { fail Fault.not_one_row(rows.size) }
      for at, name in select.into { variables[name] = rows[0][at] }
      :rows(rows)
    }
  }
}
