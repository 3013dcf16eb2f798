// Steps a script's sessions through one schedule, and records what happens. This file
// decides who runs next, and machine_statements.stet what each statement does.
import ./execution { Execution, Reply, View, has_jumped_no_line }
import ./expression { Scope, Variables }
import ./fault { Fault }
import ./lines { Lines }
import ./query { Query }
import ./script { Block, Schedule, Script, Statement, StepId }
import ./store { RowId, SessionId, Snapshot, Store, has_no_repeats }
import ./waits { Wait, Waits }

part machine_statements, machine_terms

pub type Effect =
  | replied(Reply, passed_over: List<RowId>, skipped_rows: List<RowId>)
  | waits(Wait)
  | gives_way(first: SessionId, row: RowId)
  | failed(Fault, lost: List<RowId>)
  | skipped_statement  // Its transaction had failed.
  | committed
  | rolled_back(lost: List<RowId>)
  | rolled_back_to(savepoint: Text, lost: List<RowId>)
  | branched(Bool)
  | done

// Returns the row that the statement stopped at, if it has to be resumed.
fn Effect.needed_row(self) -> RowId? {
  match self {
    :waits(wait) => wait.row
    :gives_way(_, row) => row
    else => none
  }
}

// One statement's turn. One that waits or gives way has another each time that it's resumed.
pub data Event { step: StepId, statement: Frozen<Statement>, is_resumed: Bool, effect: Effect }

// The state of a session's current transaction, which starts as soon as the last one has ended.
type TransactionState { first_snapshot: Snapshot? = none, has_failed: Bool = false }

type Progress {
  steps_started: Size = 0,
  // What's left of the current step, with the next statement last.
  todo: Block = [],
  // How far that statement had got, if it had to wait or give way.
  paused: Execution? = none,
  variables: Variables = Map(),
  transaction: TransactionState = TransactionState {},
}

fn Progress.is_still_waiting(self, wait: Wait, store: Store) -> Bool {
  @paused is some(execution) and execution.is_blocked_by(wait, store)
}

pub type Machine {
  pub readonly script: read Script,
  pub readonly store: Store,
  pub readonly waits: Waits,
  pub readonly schedule: Schedule = [],
  pub readonly events: List<Event> = [],
  lines: Lines = Lines.new(),
  sessions: List<Progress>,
}
  claim @sessions.size == @script.sessions.size and @sessions.size == @store.session_count()

  // No snapshot lies in the future, where a commit could still change what it shows.
  claim every progress in @sessions { (progress.transaction.first_snapshot else 0) <= @store.now }

pub fn Machine.new(script: Script) -> Machine {
  // Every schedule starts from the setup rows, with no row held.
  claim every id: RowId {
    result.store.committed(id, result.store.now) == script.setup.get(id)
  }

  claim every id: RowId { result.store.holder(id) is none }

  // Nothing has happened yet, so nobody waits, or has a variable or a snapshot.
  claim result.schedule.is_empty()
    and result.events.is_empty()
    and result.waits.by_waiter.is_empty()
  claim every progress in result.sessions { identical(progress, Progress {}) }
  claim every session: SessionId { result.lines.row_of(session) is none }
  claim result.is_at_rest()

  count = script.sessions.size
  Machine {
    script,
    store: Store.new(script.setup, count),
    waits: Waits.new(count),
    sessions: List.filled(count, Progress {}),
  }
}

pub fn Machine.steps_started(self, session: SessionId) -> Size { @sessions[session].steps_started }

// Returns the sessions that have a step left and aren't blocked.
pub fn Machine.ready_sessions(self) -> List<SessionId> {
  claim every session: SessionId {
    result.has(session)
      == (session < @sessions.size
        and @steps_started(session) < @script.sessions[session].steps.size
        and not @waits.by_waiter.has(session))
  }

  claim has_no_repeats(result)

  var ready = List<SessionId>()
  for session, progress in @sessions {
    has_step = progress.steps_started < @script.sessions[session].steps.size
    if has_step and not @waits.by_waiter.has(session) { ready.push(session) }
  }

  ready
}

// Runs the session's next step, and the sessions that are released along the way, until each has
// ended its step or is blocked. If the session is blocked already, this returns its wait.
pub fn Machine.take_step(edit self, session: SessionId) -> Wait? {
  proved require @is_at_rest()

  // A blocked session takes no step, and any other does.
  claim result == (old @waits.by_waiter).get(session)
  claim if result is not none { identical(self, old self) }
  claim if result is none {
    @schedule == old @schedule + [StepId { session, index: (old self).steps_started(session) }]
  }

  // Nobody else moves until released, and nobody who is released is left unrun.
  claim @has_moved_only_released(session, old self)
  claim @is_at_rest()

  if @waits.by_waiter.get(session) is some(wait) { return wait }
  step = StepId { session, index: @sessions[session].steps_started }
  @schedule.push(step)
  @sessions[session].steps_started += 1
  @sessions[session].todo = @script.step(step).statements.reversed()

  var runnable = Deque<SessionId>()
  runnable.push_back(session)
  while runnable.pop_front() is some(next) {
    invariant @is_consistent() and @has_moved_only_released(session, old self)
    invariant every other in 0..@sessions.size {
      not @can_go_on(other) or runnable.items().has(other)
    }

    invariant every other in runnable {
      other < @sessions.size and (other == session or @may_have_released(other, old self))
    }

    @run(next, edit runnable)
  }

  none
}

// Runs a session until its step ends or it has to wait, and queues the sessions that it releases.
// If it gives way, it stops there and is queued itself.
fn Machine.run(edit self, session: SessionId, edit runnable: Deque<SessionId>) {
  proved require session < @sessions.size and @is_consistent()

  claim @is_consistent() and (not @can_go_on(session) or runnable.items().has(session))
  claim @has_run_only(session, old self)
  claim @has_queued_released(session, old self, (old runnable).items(), runnable.items())

  while not @sessions[session].todo.is_empty() and not @waits.by_waiter.has(session) {
    invariant @has_queued_released(session, old self, (old runnable).items(), runnable.items())

    released = @run_statement(session)
    enqueue(edit runnable, released)
    if @events[@events.size - 1].effect is :gives_way(_, _) {
      runnable.push_back(session)
      return
    }
  }
}

fn enqueue(edit queue: Deque<SessionId>, sessions: [SessionId]) {
  claim queue.items() == (old queue).items() + sessions

  for session in sessions { queue.push_back(session) }
}

// Gives the session's next statement a turn, and returns the sessions that it released.
fn Machine.run_statement(edit self, session: SessionId) -> List<SessionId> {
  // A blocked session never runs a statement.
  proved require not @waits.by_waiter.has(session)
  proved require session < @sessions.size and @is_consistent()

  claim @is_consistent() and @leaves_others(session, old self)

  // It records one event, which the other claims go by.
  claim @events.last() is some(event)
    and event.step.session == session
    and identical(@events, old @events + [event])

  // Nothing is published unless the transcript is to say "committed".
  claim if @last_event().effect is not :committed { @store.differs_only_for(session, old @store) }

  // A transaction keeps its snapshot until it ends, even through a fault.
  claim if (old @sessions)[session].transaction.first_snapshot is some(snapshot)
      and @last_event().statement.action is not :commit | :rollback {
    @sessions[session].transaction.first_snapshot == snapshot
  }

  // A session is in line from when it waits or gives way, until its statement gets past that row.
  claim match @last_event().effect {
    :waits(wait) => @lines.has_lined_up(session, wait.row, old @lines)
    :gives_way(_, row) => @lines.has_lined_up(session, row, old @lines)
    else => @lines.row_of(session) is none
  }

  claim has_jumped_no_line(session, old @lines, old @store, @store)

  // No other session begins to wait.
  claim every waiter, _ in @waits.by_waiter {
    waiter == session or (old @waits.by_waiter).has(waiter)
  }

  // A wait ends just when its cause does, and those sessions are the ones returned.
  claim every waiter, wait in old @waits.by_waiter {
    is_freed = not @has_cause_to_wait(waiter, wait)
    result.has(waiter) == is_freed
      and @waits.by_waiter.get(waiter) == if is_freed { none } else { wait }
  }

  // Each was waiting for this session, which has committed, rolled back or failed.
  claim every waiter in result {
    (old @waits.by_waiter).get(waiter)?.holder == session and @last_event().effect.can_free_rows()
  }

  // They come once each, in the order of their places in line.
  claim has_no_repeats(result)
  claim every later in 0..result.size {
    every earlier in 0..later {
      @lines.number(result[earlier]) <= @lines.number(result[later])
    }
  }

  // A deadlock aborts the session that would close the circle, and the others keep their work.
  claim if @last_event().effect is :failed(:deadlock(circle), _) {
    (old self).leads_back_to(session, circle) and @is_aborted(session)
  }

  // The circle is then broken, since the member that waited for the victim is released.
  claim if @last_event().effect is :failed(:deadlock(circle), _) {
    circle.size >= 2 and result.has(circle[circle.size - 2]) and not @waits.by_waiter.has(session)
  }

  // A select that skips locked rows never leaves its session blocked, and never gets a deadlock.
  claim if @last_event().statement.action is :query(query) and query.skips_locked() {
    not @waits.by_waiter.has(session)
      and @last_event().effect is not :waits(_) | :failed(:deadlock(_), _)
  }

  step = StepId { session, index: @sessions[session].steps_started - 1 }
  statement = @sessions[session].todo.pop() else panic("the step has a statement left")
  is_resumed = @sessions[session].paused is not none
  effect = @perform(session, statement) catch fault { @fail_with(session, fault) }
  prove if effect is not :committed { @store.differs_only_for(session, old @store) }
  prove if effect is :failed(:deadlock(circle), _) {
    (old self).leads_back_to(session, circle)
      and (old @waits.by_waiter).get(circle[circle.size - 2]) is some(wait)
      and wait.holder == session
      and @store.hold(session, wait.row) is none
  }

  @lines.line_up(session, effect.needed_row())
  @events.push(Event { step, statement, is_resumed, effect })
  if effect is :waits(_) | :gives_way(_, _) {
    @sessions[session].todo.push(statement)
    return []
  }

  released = @waits.release((waiter, wait) => not @sessions[waiter].is_still_waiting(wait, @store))
  prove every waiter in released {
    (old @waits.by_waiter).get(waiter)?.holder == session and effect.can_free_rows()
  }

  released.sorted_by(waiter => @lines.number(waiter))
}
