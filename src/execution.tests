import ./query { Table }
import ./query_parser { parse_query }
import ./reader { Reader }

const pairs = Table { id: 0, name: "pairs", columns: ["id", "a", "b"] }
const ann = 0
const bob = 1

fn row_id(key: Int) -> RowId { RowId { table_id: 0, key } }

type Bench { store: Store, variables: Variables = Map() }

fn Bench.new() -> Bench {
  rows: List<Row> = [[2, 20, 0], [1, 10, 0]]
  Bench { store: Store.new(Map.of(rows, row => (row_id(row[0]), row)), 2) }
}

fn Bench.start(
  self,
  session: SessionId,
  text: Str,
  isolation: Isolation = :statement,
) -> Execution {
  var input = Reader.new(text), known = Set.of(@variables.keys())
  query = parse_query(edit input, [pairs], edit known) else panic("not a query")
  Execution.new(
    Frozen.of(query),
    View { session, isolation, snapshot: @store.now },
    @store,
    @variables,
  )
}

fn Bench.advance(edit self, edit execution: Execution) -> Obstacle? {
  execution.advance(edit @store, Lines.new(), @variables)
}

fn Bench.run(edit self, session: SessionId, text: Str) -> Reply {
  var execution = @start(session, text)
  obstacle = @advance(edit execution)
  expect obstacle is none
  execution.finish(edit @variables)
}

test "one session's queries" {
  var bench = Bench.new()
  expect bench.run(ann, "update pairs set a = b, b = a where id = 2") == :updated(1)
  expect bench.run(ann, "select count(*), sum(a) into @n, @sum from pairs") == :rows([[2, 10]])
  expect bench.run(ann, "insert into pairs values (0, @n, @sum)") == :inserted(1)
  expect bench.run(ann, "delete from pairs where a = 10") == :deleted(1)
  expect bench.run(ann, "select * from pairs") == :rows([[0, 2, 10], [2, 0, 20]])
  expect bench.run(ann, "select sum(a) from pairs where id = 9") == :rows([[0]])
}

test "faults that need no second session" {
  var bench = Bench.new()
  expect bench.run(ann, "insert into pairs values (1, 0, 0)") fails Fault.duplicate_key(row_id(1))
  expect bench.run(ann, "select a into @a from pairs") fails Fault.not_one_row(2)
  expect bench.run(ann, "select a into @a from pairs where a < 0") fails Fault.not_one_row(0)
  expect bench.run(ann, "select sum(9223372036854775807) from pairs") fails Fault.out_of_range
}

test "a query that waits keeps its earlier rows, and goes on with the newest version" {
  var bench = Bench.new()
  _ = bench.run(ann, "update pairs set a = 25 where id = 2")
  var waiting = bench.start(bob, "update pairs set a = a + 1")
  expect bench.advance(edit waiting) == :held(Wait { holder: ann, row: row_id(2) })
  expect bench.store.holder(row_id(1)) == bob

  bench.store.commit(ann)
  expect bench.advance(edit waiting) is none
  expect bench.run(bob, "select a from pairs") == :rows([[11], [26]])
}

test "a row that's gone or no longer matches is passed over" {
  var bench = Bench.new()
  _ = bench.run(ann, each("delete from pairs where id = 1", "update pairs set b = 1 where id = 1"))
  var waiting = bench.start(bob, "select id from pairs where b = 0 for update")
  expect bench.advance(edit waiting) is not none
  bench.store.commit(ann)
  expect bench.advance(edit waiting) is none
  expect waiting.passed_over == [row_id(1)]
  expect waiting.finish(edit bench.variables) == :rows([[2]])
}

test "past its limit, a select only tests its filter" {
  var bench = Bench.new()
  clause = "for update skip locked limit 1"
  expect bench.run(ann, "select 1 / (2 - id) from pairs {clause}") == :rows([[1]])
  expect bench.store.held_by(ann) == [row_id(1)]
  expect bench.run(
    ann,
    "select id from pairs where 1 / (2 - id) = 1 {clause}",
  ) fails Fault.division_by_zero
}

test "with a snapshot per transaction, the first to commit a write wins" {
  var bench = Bench.new()
  _ = bench.run(ann, "delete from pairs where id = 1")
  text = each(
    "update pairs set a = 0",
    "select * from pairs for update",
    "insert into pairs values (1, 0, 0)",
  )
  var waiting = bench.start(bob, text, :transaction)
  expect bench.advance(edit waiting) is not none
  bench.store.commit(ann)
  expect bench.advance(edit waiting) fails Fault.write_conflict(row_id(1))
}
