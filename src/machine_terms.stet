// The terms that a machine's claims use. None of this runs.
part of machine

// This holds between steps: each session has either finished its step or is blocked.
pub spec fn Machine.is_at_rest(self) -> Bool {
  @is_consistent() and every session in 0..@sessions.size { not @can_go_on(session) }
}

spec fn Machine.can_go_on(self, session: SessionId) -> Bool {
  @sessions.get(session) is some(progress)
    and not progress.todo.is_empty()
    and not @waits.by_waiter.has(session)
}

// Any other session is where it was, with the same wait and no new event, unless it was released.
pub spec fn Machine.has_moved_only_released(self, session: SessionId, before: Machine) -> Bool {
  @extends_events(before) and every other in 0..@sessions.size {
    other == session
      or @may_have_released(other, before)
      or (@has_not_moved(other, before)
        and @waits.by_waiter.get(other) == before.waits.by_waiter.get(other)
        and every at in before.events.size..@events.size { @events[at].step.session != other })
  }
}

// The session that this one was waiting for has since committed, rolled back or failed.
spec fn Machine.may_have_released(self, waiter: SessionId, before: Machine) -> Bool {
  wait = before.waits.by_waiter.get(waiter) else return false
  any at in before.events.size..@events.size {
    @events[at].step.session == wait.holder and @events[at].effect.can_free_rows()
  }
}

spec fn Machine.last_event(self) -> Event { @events[@events.size - 1] }

spec fn Machine.extends_events(self, before: Machine) -> Bool {
  before.events.size <= @events.size
    and every at, event in before.events { identical(@events[at], event) }
}

spec fn Machine.has_run_only(self, session: SessionId, before: Machine) -> Bool {
  @leaves_others(session, before)
    and @extends_events(before)
    and every at in before.events.size..@events.size { @events[at].step.session == session }
}

// The queue has gained just the other sessions whose waits have ended, and perhaps this one.
spec fn Machine.has_queued_released(
  self,
  session: SessionId,
  before: Machine,
  was: [SessionId],
  queue: [SessionId],
) -> Bool {
  (every other in was { queue.has(other) })
    and (every other in queue {
      was.has(other) or other == session or @may_have_released(other, before)
    })
    and every other: SessionId {
      other == session
        or @waits.by_waiter.get(other) == before.waits.by_waiter.get(other)
        or (queue.has(other) and @may_have_released(other, before))
    }
}

// An insert is only blocked by a pending write to its key, and any other statement by any hold.
spec fn Machine.has_cause_to_wait(self, waiter: SessionId, wait: Wait) -> Bool {
  hold = @store.hold(wait.holder, wait.row) else return false
  execution = @sessions.get(waiter)?.paused else return false
  hold is :written(_) or execution.query.verb is not :insert(_)
}

// This holds between statements: each wait still has its cause, and a statement that's paused is
// the next that its session will run, and has kept its rows.
pub spec fn Machine.is_consistent(self) -> Bool {
  (every waiter, wait in @waits.by_waiter {
    waiter < @sessions.size and @has_cause_to_wait(waiter, wait)
  })
    and every session, progress in @sessions {
      progress.paused is none
        or (progress.todo.last() is some(statement) and progress.may_run(session, statement))
    }
    and every session in 0..@sessions.size { @holds_taken(session) }
}

// If the session's query is paused, it still holds the rows that it has taken so far.
spec fn Machine.holds_taken(self, session: SessionId) -> Bool {
  execution = @sessions.get(session)?.paused else return true
  execution.holds_taken(@store)
}

spec fn Progress.taken_ids(self) -> [RowId] {
  execution = @paused else return []
  execution.taken_ids
}

// Any query that's paused is this session's own, and is the one in this statement.
spec fn Progress.may_run(self, session: SessionId, statement: Statement) -> Bool {
  @paused is none
    or (statement.action is :query(query)
      and @may_run_query(session, query)
      and not @transaction.has_failed)
}

spec fn Progress.may_run_query(self, session: SessionId, query: Frozen<Query>) -> Bool {
  execution = @paused else return true
  execution.view.session == session
    and identical(execution.query, query)
    and not query.is_plain_select()
}

spec fn Machine.leaves_others(self, session: SessionId, before: Machine) -> Bool {
  identical(@script, before.script)
    and @schedule == before.schedule
    and every other in 0..@sessions.size { other == session or @has_not_moved(other, before) }
}

// The session has the same progress, place in line, variables, snapshot, writes, locks and
// savepoints.
pub spec fn Machine.has_not_moved(self, session: SessionId, before: Machine) -> Bool {
  identical(@sessions.get(session), before.sessions.get(session))
    and @lines.has_same_place(session, before.lines)
    and @store.has_same_work(session, before.store)
}

pub spec fn Effect.can_free_rows(self) -> Bool {
  self is :committed | :rolled_back(_) | :rolled_back_to(_, _) | :failed(_, _)
}

// Each member waits for the next, from some other session round to this one.
spec fn Machine.leads_back_to(self, session: SessionId, circle: [SessionId]) -> Bool {
  circle.size >= 2 and @waits.is_chain(circle) and circle[circle.size - 1] == session
}

spec fn Machine.is_aborted(self, session: SessionId) -> Bool {
  @sessions[session].transaction.has_failed and @has_no_work(session)
}

// The session has no write, lock or savepoint.
spec fn Machine.has_no_work(self, session: SessionId) -> Bool {
  @store.savepoint_count(session) == 0 and every id: RowId { @store.hold(session, id) is none }
}

// A query sees all that's committed, unless its transaction has one snapshot and has taken it.
spec fn Machine.due_view(self, session: SessionId) -> View {
  isolation = @script.sessions[session].isolation
  if isolation is :transaction and @sessions[session].transaction.first_snapshot is some(snapshot) {
    return View { session, isolation, snapshot }
  }

  View { session, isolation, snapshot: @store.now }
}
