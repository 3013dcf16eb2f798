// The plain model's verdict. It runs every order in full, from the setup rows.
import ./model { Turn, World }
import ./random_script { Plan }

// One transaction's statements, without the turns in which they waited or gave way.
type Transaction = List<Turn>

fn is_query(turn: Turn) -> Bool {
  turn.op is :select(_, _, _) | :insert(_) | :update(_, _) | :delete(_)
    and not turn.answer.text.starts_with("skipped")
}

// `left` has each session's transactions. The orders come by rank.
fn serial_orders(left: List<List<Transaction>>) -> List<List<Transaction>> {
  var orders = List<List<Transaction>>()
  for id, own in left {
    if own.is_empty() { continue }
    var rest = copy left
    first = rest[id].remove(0)
    for order in serial_orders(rest) { orders.push([first] + order) }
  }

  if orders.is_empty() { [[]] } else { orders }
}

// Returns how many queries agree before the first difference, and that difference.
fn try_order(plans: [Plan], order: [Transaction], ending: [Text]) -> (Int, Text?) {
  var world = World.new(plans), agreed = 0
  for transaction in order {
    world.restore_variables(transaction[0])
    for turn in transaction {
      answer = world.repeat(turn)
      if answer != turn.answer.text {
        expect is_query(turn)
        return (agreed, "{turn.step} {turn.op.text()} -> {answer}")
      }

      if is_query(turn) { agreed += 1 }
    }
  }

  (agreed, world.ending().first_where(line => line.starts_with("final") and not ending.has(line)))
}

// Names the sessions that have begun a query since their last commit or rollback.
pub fn left_open(plans: [Plan], world: World) -> List<Text> {
  var open = List<Text>()
  for id in 0..plans.size {
    own = world.turns.filter(turn => turn.client == id)
    last = own.last_where(turn => is_query(turn) or turn.op is :commit | :rollback) else continue
    if is_query(last) { open.push("s{id}") }
  }

  open
}

pub fn expected_verdict(plans: [Plan], world: World) -> List<Text> {
  var counted = List.filled(plans.size, List<Transaction>())
  for id in 0..plans.size {
    var current = Transaction()
    for turn in world.turns.filter(it => it.client == id) {
      if turn.statement.starts_with("(resumed)") { _ = current.pop() }
      current.push(turn)
      if turn.answer.text == "committed" and current.any(is_query) { counted[id].push(current) }
      if turn.op is :commit | :rollback { current.clear() }
    }
  }

  orders = serial_orders(counted)
  results = orders.map(order => try_order(plans, order, world.ending()))
  most = results.map(it => it.0).max()
  best = results.find_where(it => it.1 is none)
    else results.find_where(it => it.0 == most)
    else panic("there's always an order")
  names = orders[best].map(it => "s{it[0].client} ({it[it.size - 1].step})").join(", ")
  var lines: List<Text> = if results[best].1 is some(difference) {
    ["anomaly, closest to: {names}", "which gives: {difference}"]
  } else {
    ["serializable: {if names.is_empty() { "no transactions" } else { names }}"]
  }

  open = left_open(plans, world)
  if not open.is_empty() { lines.push("left open, and not counted: {open.join(", ")}") }
  lines
}
