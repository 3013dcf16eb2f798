// Repeats a counted transaction by itself, and compares its results with the real ones.
import ./execution { Execution, View }
import ./history { Answer, QueryRun, Transaction }
import ./lines { Lines }
import ./script { Statement, StepId }
import ./store { Row, RowId, Store }
import ./tables { Tables }

// A query that got another answer than it really had, after `agreed` others of its transaction.
pub data Mismatch { step: StepId, statement: Frozen<Statement>, answer: Answer, agreed: Size }

pub type Replay = agrees(Tables) | differs(Mismatch)

// Each replay has a store of its own, with one session and no commits.
const alone = View { session: 0, isolation: :statement, snapshot: 0 }

pub fn replay(transaction: Transaction, take tables: Tables) -> Replay {
  // It agrees just if each of its queries is repeated, and gets the answer that it really had.
  claim match result {
    :agrees(_) => every operation in transaction.operations {
      if operation is :query(run) {
        any repeat_query(repeated, _) returned answer {
          identical(repeated, run) and answer == run.answer
        }
      }
    }
    :differs(mismatch) => any repeat_query(run, _) returned answer {
      answer != run.answer and mismatch.answer == answer and mismatch.step == run.step
    }
  }

  var store = Store.new(rows_in_reach(transaction, tables), 1), agreed: Size = 0
  for operation in transaction.operations {
    match operation {
      :savepoint(name) => store.set_savepoint(alone.session, name)
      :rollback_to(name) => _ = store.roll_back_to(alone.session, savepoint_depth(store, name))
      :release(name) => store.release_savepoint(alone.session, savepoint_depth(store, name))
      :query(run) => {
        answer = repeat_query(run, edit store)
        if answer != run.answer {
          return :differs(Mismatch { step: run.step, statement: run.statement, answer, agreed })
        }

        agreed += 1
      }
    }
  }

  for id in store.held_by(alone.session) {
    tables.put(id, store.read(alone.session, id, alone.snapshot))
  }

  :agrees(tables)
}

fn savepoint_depth(store: Store, name: Str) -> Size {
  store.savepoint_depth(alone.session, name) else panic("the real statement found this savepoint")
}

fn repeat_query(run: QueryRun, edit store: Store) -> Answer {
  if run.answer is :failed(:write_conflict(_)) { return run.answer }
  var variables = copy run.variables
  reply = {
    var execution = Execution.new(run.query, alone, store, variables)
    obstacle = execution.advance(edit store, Lines.new(), variables)
    if obstacle is not none { panic("a session that's alone never waits") }
    execution.finish(edit variables)
  } catch fault {
    return :failed(fault)
  }

  :replied(reply)
}

// Returns all the rows of the tables that a transaction scans, and any at the keys that it inserts.
// Without the rest, a replay takes about as long as the transaction did. narrowing.stet says what
// was left out before this.
fn rows_in_reach(transaction: Transaction, tables: Tables) -> Map<RowId, Row> {
  var rows = Map<RowId, Row>(), scanned = Set<Size>()
  for operation in transaction.operations {
    :query(run) = operation else continue
    table_id = run.query.source.id
    match run.reach() {
      :keys(keys) => for key in keys {
        if tables.tree(table_id).get(key) is some(row) { rows[RowId { table_id, key }] = row }
      }
      :whole_table => if scanned.add(table_id) {
        for row in take tables.tree(table_id).rows() { rows[RowId { table_id, key: row[0] }] = row }
      }
    }
  }

  rows
}
