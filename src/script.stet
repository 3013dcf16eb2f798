// A parsed script. Nothing changes one once it's built.
import ./execution { Isolation }
import ./expression { Condition }
import ./query { Query, Table }
import ./store { Row, RowId, SessionId }

pub data Script {
  tables: List<Table> = [],
  setup: Map<RowId, Row> = Map(),
  sessions: List<Session> = [],
  schedules: List<Schedule> = [],
}

pub data Session { name: Text, isolation: Isolation, steps: List<Step> }

// What a session does in one turn. Others only get to run partway through it if it has to wait or
// give way.
pub data Step { name: Text, statements: Block }

pub type Block = List<Frozen<Statement>>

// `text` is the statement as it was written, on one line. A branch's leaves out its blocks.
pub data Statement { text: Text, action: Action }

pub type Action =
  | query(Frozen<Query>)
  | commit
  | rollback
  | savepoint(name: Text)
  | rollback_to(name: Text)
  | release(name: Text)
  | branch(Condition, if_true: Block, if_false: Block)

pub data StepId { session: SessionId, index: Size }

// It has each session's steps in order, from its first, but may leave out its last ones.
pub type Schedule = List<StepId>

pub fn Script.step(self, id: StepId) -> read Step { @sessions[id.session].steps[id.index] }
