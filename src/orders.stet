// Searches the orders in which a history's transactions could run one at a time.
import ./history { Transaction }
import ./replay { Mismatch, Replay, replay }
import ./store { Row, RowId }
import ./tables { Tables }

part orders_terms

// The transactions to put in order, and the rows that an order starts from and has to end with.
pub data Search {
  sequences: List<List<Transaction>>,
  setup: Map<RowId, Row>,
  // This has each table that the other two name, in declared order.
  final_rows: Map<Size, List<Row>>,
}

// Each turn is the position of a sequence, and runs that one's next transaction.
pub type Order = List<Size>

pub type Difference = query(Mismatch) | final_rows(table_id: Size, rows: List<Row>)

// An order, its first difference from the outcome, and how many queries agree before that.
pub data Trial { order: Order, agreed: Size, difference: Difference? }

// Where an order's first turns lead. `taken` counts those of each sequence.
data Point { taken: List<Size>, agreed: Size, so_far: Replay }

fn Point.start(search: Search) -> Point {
  setup = Tables.new(search.final_rows.keys(), search.setup)
  Point { taken: List.filled(search.sequences.size, 0), agreed: 0, so_far: :agrees(setup) }
}

fn Point.has_turn(self, search: Search, turn: Size) -> Bool {
  search.sequences.get(turn) is some(sequence)
    and @taken.get(turn) is some(count)
    and count < sequence.size
}

fn Point.is_end(self, search: Search) -> Bool {
  for turn in 0..search.sequences.size {
    if @has_turn(search, turn) { return false }
  }

  true
}

// Only the first difference matters, so the transactions after it aren't run.
fn Point.after(take self, search: Search, turn: Size) -> Point {
  transaction = search.sequences[turn][@taken[turn]]
  @taken[turn] += 1
  if @so_far is :agrees(tables) {
    @so_far = replay(transaction, tables)
    @agreed += match @so_far {
      :agrees(_) => transaction.operations.count(operation => operation is :query(_))
      :differs(mismatch) => mismatch.agreed
    }
  }

  self
}

// Returns the first difference of an order that ends here.
fn Point.difference(self, search: Search) -> Difference? {
  claim (result is none)
    == (@so_far is :agrees(tables)
      and every table_id, rows in search.final_rows { tables.tree(table_id).rows() == rows })

  match @so_far {
    :differs(mismatch) => :query(mismatch)
    :agrees(tables) => {
      for table_id, expected in search.final_rows {
        rows = tables.tree(table_id).rows()
        if rows != expected { return :final_rows(table_id, rows) }
      }

      none
    }
  }
}

// A turn that's still to be tried, after the first `depth` turns of the current order.
data Branch { from: Point, depth: Size, turn: Size }

// The earliest session's goes last, so that it's tried first.
fn Point.add_branches(self, search: Search, depth: Size, edit pending: List<Branch>) {
  claim (old pending).is_prefix_of(pending)
  claim every at in (old pending).size..pending.size {
    pending[at].from == self and pending[at].depth == depth
  }

  claim every turn in 0..search.sequences.size {
    if @has_turn(search, turn) { @is_pending(turn, pending) }
  }

  for turn in reverse 0..search.sequences.size {
    if @has_turn(search, turn) { pending.push(Branch { from: self, depth, turn }) }
  }
}

// Returns the first order that agrees, or else the first of those in which most queries do.
pub fn best_order(search: Search) -> Trial {
  // The search's shortcuts change no result, and miss no order that agrees or comes closer.
  claim tried(search, result.order) == result
  claim every order: Order {
    if result.difference is not none and tried(search, order) is some(other) {
      other.difference is not none and other.agreed <= result.agreed
    }
  }

  var point = Point.start(search), order = Order()
  var pending = List<Branch>(), closest: Trial? = none

  // Transactions that don't affect each other lead to the same point in any order, and a later
  // order can find nothing new from there. To save memory, this only keeps the latest point for
  // each set of transactions.
  var explored = Map<List<Size>, Point>()
  spec var visited = List<Point>()
  loop {
    invariant reached(search, order) == point
    invariant leads_to_branches(search, order, pending)
    invariant if closest is some(trial) { tried(search, trial.order) == trial }
    invariant every _, known in explored { visited.has(known) }
    invariant at_start(search) is some(start) and (visited.has(start) or start == point)
    invariant every known in visited {
      known.is_handled(search, closest, visited + [point], pending)
    }

    // Once a query differs, the rest of an order only matters if it will be named.
    is_closer = if closest is some(best) { point.agreed > best.agreed } else { true }
    if point.is_end(search) {
      difference = point.difference(search)
      if difference is none { return Trial { order, agreed: point.agreed, difference } }
      if is_closer { closest = Trial { order, agreed: point.agreed, difference } }
    } else if (point.so_far is :agrees(_) or is_closer) and explored.get(point.taken) != point {
      explored[point.taken] = point
      point.add_branches(search, order.size, edit pending)
    }

    spec visited = visited + [point]
    prove every known in visited { known.is_handled(search, closest, visited, pending) }
    if pending.is_empty() {
      proof no_order_is_missed(search, closest, visited)
    }

    branch = pending.pop() else return (closest else panic("the first order is run to its end"))
    order.truncate(branch.depth)
    order.push(branch.turn)
    point = branch.from.after(search, branch.turn)
  }
}
