// What one statement does to its session and to the store.
part of machine

fn Machine.perform(edit self, session: SessionId, statement: Statement) -> Effect {
  require not @waits.by_waiter.has(session)
  proved require session < @sessions.size and @sessions[session].may_run(session, statement)
  proved require @holds_taken(session)

  claim @leaves_others(session, old self) and identical(@events, old @events)
  claim every other: SessionId {
    @waits.by_waiter.get(other)
      == if other == session and succeeds and result is :waits(wait) {
        some(wait)
      } else {
        (old @waits.by_waiter).get(other)
      }
  }

  claim if succeeds and result is :waits(wait) { @has_cause_to_wait(session, wait) }
  claim if succeeds and result is :waits(_) | :gives_way(_, _) {
    @sessions[session].may_run(session, statement)
  } else {
    @sessions[session].paused is none
  }

  claim if succeeds and not result.can_free_rows() { @store.has_freed_nothing(session, old @store) }

  // Nobody takes a row while another session is ahead of it in line.
  claim has_jumped_no_line(session, @lines, old @store, @store) and identical(@lines, old @lines)

  // Nobody gives way without cause.
  claim if succeeds and result is :gives_way(first, row) {
    @store.holder(row) is none and @lines.is_behind(session, first, row)
  }

  claim @holds_taken(session)

  // A select that skips locked rows never waits, so it closes no circle.
  claim if statement.action is :query(query) and query.skips_locked() {
    not fails Fault.deadlock(_) and (fails or result is not :waits(_))
  }

  claim if succeeds { result is not :failed(_, _) }
  claim if fails Fault.deadlock(circle) { (old self).leads_back_to(session, circle) }

  // Only a commit publishes anything, and then just its own writes, unless it comes after a fault.
  claim if statement.action is :commit and not (old @sessions)[session].transaction.has_failed {
    every id: RowId {
      @store.committed(id, @store.now) == (old @store).visible(session, id, old @store.now)
    }
  } else {
    @store.differs_only_for(session, old @store)
  }

  claim if statement.action is :commit | :rollback { @has_no_work(session) }
  claim if succeeds and statement.action is :commit | :rollback | :rollback_to(_) {
    not @sessions[session].transaction.has_failed
  }

  claim if statement.action is :rollback_to(name)
      and (old @store).savepoint_depth(session, name) is some(depth) {
    succeeds and @store.is_back_at(session, depth, old @store)
  }

  claim if succeeds and result is :rolled_back(lost) | :rolled_back_to(_, lost) {
    @store.has_lost(session, lost, old @store)
  }

  // A transaction's snapshot is taken by its first query, and is kept just until it ends.
  spec was = (old @sessions)[session].transaction
  claim @sessions[session].transaction.first_snapshot == match statement.action {
    :commit | :rollback => none
    :query(_) if not was.has_failed => some(was.first_snapshot else old @store.now)
    else => was.first_snapshot
  }

  // A failed transaction does nothing more until it ends, or goes back to a savepoint that it has.
  claim if was.has_failed
      and (fails or statement.action is not :commit | :rollback | :rollback_to(_)) {
    @sessions[session].transaction.has_failed
      and identical(@store, old @store)
      and (fails or result is :skipped_statement | :branched(_))
  }

  has_failed = @sessions[session].transaction.has_failed
  match statement.action {
    :commit if not has_failed => {
      @sessions[session].transaction = TransactionState {}
      @store.commit(session)
      :committed
    }
    :commit | :rollback => {
      @sessions[session].transaction = TransactionState {}
      :rolled_back(@store.roll_back(session))
    }
    :rollback_to(name) => {
      depth = @savepoint_depth(session, name)
      @sessions[session].transaction.has_failed = false
      :rolled_back_to(name, @store.roll_back_to(session, depth))
    }
    :branch(condition, if_true, if_false) => {
      edit progress = @sessions[session]
      holds = Scope { variables: progress.variables, has_failed }.holds(condition)
      progress.todo.append(if holds { if_true.reversed() } else { if_false.reversed() })
      :branched(holds)
    }
    _ if has_failed => :skipped_statement
    :query(query) => @perform_query(session, query)
    :savepoint(name) => {
      @store.set_savepoint(session, name)
      :done
    }
    :release(name) => {
      depth = @savepoint_depth(session, name)
      @store.release_savepoint(session, depth)
      :done
    }
  }
}

fn Machine.savepoint_depth(self, session: SessionId, name: Str) -> Size {
  @store.savepoint_depth(session, name) else fail Fault.no_savepoint(name)
}

fn Machine.perform_query(edit self, session: SessionId, query: Frozen<Query>) -> Effect {
  proved require session < @sessions.size and @sessions[session].may_run_query(session, query)
  proved require @holds_taken(session)

  // A query finds its rows as its own session, at the snapshot that its session is due.
  claim before Execution.new(_, view, store, _) {
    view == (old self).due_view(session) and identical(store, old @store)
  }

  // A plain select's reply is made from what its session sees, and from nothing else in the store.
  claim if succeeds and query.verb is :select(select) and select.locking is :plain {
    variables = (old @sessions)[session].variables
    seen = (old @store).scan(session, query.source.id, (old self).due_view(session).snapshot)
    result is :replied(:rows(rows), _, _)
      and rows == query.selected(select.output, query.matching(seen, variables), variables)
  }

  // A reply is made from rows that the session holds, even if they were taken in earlier turns.
  // Each turn goes on from those, and locks just the rows that it adds.
  spec earlier = (old @sessions)[session].taken_ids()
  claim if succeeds and result is :replied(reply, _, _) {
    any Execution.finish(execution, _) returned finished {
      finished == reply
        and identical(execution.query, query)
        and execution.view.session == session
        and execution.holds_taken(@store)
        and execution.has_locked_only_taken(earlier, old @store, @store)
    }
  }

  claim if succeeds and result is not :replied(_, _, _) {
    @sessions[session].paused is some(execution)
      and execution.has_locked_only_taken(earlier, old @store, @store)
  }

  // It's only a deadlock if the query needs a row whose holder's waits lead back to this session.
  claim if fails Fault.deadlock(circle) {
    (old self).leads_back_to(session, circle)
      and any Execution.advance(_, _, _, _) returned obstacle {
        obstacle is some(:held(wait)) and wait.holder == circle[0]
      }
  }

  view = @take_snapshot(session)
  edit progress = @sessions[session]
  var execution = progress.paused.take() else Execution.new(query, view, @store, progress.variables)
  obstacle = execution.advance(edit @store, @lines, progress.variables) else {
    reply = execution.finish(edit progress.variables)
    return :replied(reply, execution.passed_over, execution.skipped_rows)
  }

  if obstacle is :held(wait) and @waits.add(session, wait) is some(circle) {
    fail Fault.deadlock(circle)
  }

  progress.paused = execution
  match obstacle {
    :held(wait) => :waits(wait)
    :line(first, row) => :gives_way(first, row)
  }
}

// Returns what a query that starts now sees. The first query's snapshot is kept for its
// transaction.
fn Machine.take_snapshot(edit self, session: SessionId) -> View {
  claim result == (old self).due_view(session)

  edit transaction = @sessions[session].transaction
  first = transaction.first_snapshot else @store.now
  transaction.first_snapshot = first
  isolation = @script.sessions[session].isolation
  snapshot = match isolation {
    :statement => @store.now
    :transaction => first
  }

  View { session, isolation, snapshot }
}

// A fault undoes the work since the latest savepoint, and a deadlock undoes all of it. The rows are
// freed at once, but the transaction stays failed until the session ends it or goes back.
fn Machine.fail_with(edit self, session: SessionId, fault: Fault) -> Effect {
  claim result is :failed(reported, lost)
    and reported == fault
    and @store.has_lost(session, lost, old @store)
  claim @store.differs_only_for(session, old @store)
  claim @sessions[session].transaction
    == TransactionState { ..(old @sessions)[session].transaction, has_failed: true }
  spec count = (old @store).savepoint_count(session)
  claim if fault is :deadlock(_) or count == 0 {
    @is_aborted(session)
  } else {
    @store.is_back_at(session, count - 1, old @store)
  }

  @sessions[session].transaction.has_failed = true
  savepoints = @store.savepoint_count(session)
  if savepoints == 0 or fault is :deadlock(_) { return :failed(fault, @store.roll_back(session)) }
  :failed(fault, @store.roll_back_to(session, savepoints - 1))
}
