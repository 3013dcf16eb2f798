// The transactions that an outcome is judged by. They follow from the outcome, so any of its
// schedules gives the same history.
import ./execution { Reply }
import ./expression { Scope, Variables }
import ./fault { Fault }
import ./machine { Event, Machine }
import ./query { Query }
import ./script { Statement, StepId }
import ./store { SessionId }

pub type Answer = replied(Reply) | failed(Fault)

// A query as it really ran. An order is only followed while its queries agree, so it would give
// these variables the same values, and take the same branches.
pub data QueryRun {
  step: StepId,
  statement: Frozen<Statement>,
  query: Frozen<Query>,
  variables: Variables,
  answer: Answer,
}

// Which of its table's rows a query may look at.
pub type Reach = whole_table | keys(List<Int>)

// An insert only looks at its own keys, and any other query scans.
pub fn QueryRun.reach(self) -> Reach {
  :insert(rows) = @query.verb else return :whole_table

  // An insert that fails here does so again when it's repeated, before it looks at any row.
  :keys(rows.map(values => Scope { variables: @variables }.value(values[0])) catch _ {
    List<Int>()
  })
}

// A query, or another statement that took effect. What an error undoes needs no operation, since
// its transaction can only commit after a `rollback to`, which undoes at least as much.
pub type Operation =
  | query(QueryRun)
  | savepoint(name: Text)
  | rollback_to(name: Text)
  | release(name: Text)

pub data Transaction { committed_by: StepId, operations: List<Operation> }

pub data History {
  // The counted transactions of each session that has any, with the sessions in declared order.
  sequences: List<List<Transaction>>,
  // The sessions that ended inside a transaction that had begun a query.
  left_open: List<SessionId>,
}

pub fn history_of(machine: Machine) -> History {
  var logs = List.filled(machine.script.sessions.size, SessionLog {})
  for event in machine.events { logs[event.step.session].add(event) }

  var sequences = List<List<Transaction>>(), left_open = List<SessionId>()
  for session, log in take logs {
    if log.has_begun_query { left_open.push(session) }
    if not log.counted.is_empty() { sequences.push(log.counted) }
  }

  History { sequences, left_open }
}

// Returns the queries of all the counted transactions.
pub fn History.queries(self) -> List<read QueryRun> {
  var runs = List<read QueryRun>()
  for sequence in @sequences {
    for transaction in sequence {
      for operation in transaction.operations {
        if operation is :query(run) { runs.push(run) }
      }
    }
  }

  runs
}

type SessionLog {
  counted: List<Transaction> = [],
  variables: Variables = Map(),
  // These two are about the transaction that's open.
  operations: List<Operation> = [],
  has_begun_query: Bool = false,
}

fn SessionLog.add(edit self, event: Event) {
  match event.effect {
    :replied(reply, _, _) => @add_answer(event, :replied(reply))
    :failed(fault, _) => @add_answer(event, :failed(fault))
    :waits(_) | :gives_way(_, _) => @has_begun_query = true
    :rolled_back_to(name, _) => @operations.push(:rollback_to(name))
    :done => match event.statement.action {
      :savepoint(name) => @operations.push(:savepoint(name))
      :release(name) => @operations.push(:release(name))
      else => panic("any other statement has a result")
    }
    :committed | :rolled_back(_) => {
      operations = replace(edit @operations, [])
      if event.effect is :committed and @has_begun_query {
        @counted.push(Transaction { committed_by: event.step, operations })
      }

      @has_begun_query = false
    }
    :skipped_statement | :branched(_) => {}
  }
}

fn SessionLog.add_answer(edit self, event: Event, take answer: Answer) {
  :query(query) = event.statement.action else return
  var variables = Variables()
  for name in query.variables_used {
    if @variables.get(name) is some(value) { variables[name] = value }
  }

  if query.verb is :select(select) and answer is :replied(:rows(rows)) {
    for at, name in select.into { @variables[name] = rows[0][at] }
  }

  @has_begun_query = true
  run = QueryRun { step: event.step, statement: event.statement, query, variables, answer }
  @operations.push(:query(run))
}
