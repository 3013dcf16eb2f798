// Says whether an outcome could come from running its transactions one at a time.
import ./history { History }
import ./narrowing { narrow }
import ./orders { Difference, Order, best_order, tried }
import ./script { Script }
import ./store { Row, RowId, Store }
import ./wording

const max_orders = 100_000

pub type Verdict = serializable(Order) | anomaly(closest: Order, Difference) | not_judged

// `store` is as the history left it. The claims are about the search that `narrow` leaves. That the
// whole search would give the same verdict is only tested, in narrowing.tests.
pub fn judge(history: History, setup: Map<RowId, Row>, store: Store) -> Verdict {
  spec cut = narrow(history, setup, store)

  // An outcome is only serializable if the named order agrees with it.
  claim if result is :serializable(order) {
    tried(cut.search, order) is some(trial) and trial.difference is none
  }

  // It's only an anomaly if no order agrees. The named one has this difference, and none is closer.
  claim if result is :anomaly(closest, difference) {
    tried(cut.search, closest) is some(named)
      and named.difference is some(found)
      and cut.widen(found, setup) == difference
      and every order: Order {
        if tried(cut.search, order) is some(other) {
          other.difference is not none and other.agreed <= named.agreed
        }
      }
  }

  // Nothing but the limit keeps an outcome from being judged.
  claim (result is :not_judged) == has_too_many_orders(history.sequences.map(it => it.size))

  if has_too_many_orders(history.sequences.map(sequence => sequence.size)) { return :not_judged }
  narrowed = narrow(history, setup, store)
  best = best_order(narrowed.search)
  difference = best.difference else return :serializable(best.order)
  :anomaly(best.order, narrowed.widen(difference, setup))
}

// `sizes` has each session's number of transactions.
fn has_too_many_orders(sizes: [Size]) -> Bool {
  // This is the number of orders of the transactions so far, which another never lowers.
  var orders = 1, total = 0
  for size in sizes {
    for own in 1..=size {
      total += 1
      orders = orders * total / own
      if orders > max_orders { return true }
    }
  }

  false
}

pub fn Verdict.lines(self, script: Script, history: History) -> List<Text> {
  match self {
    :serializable([]) => ["serializable: no transactions"]
    :serializable(order) => ["serializable: {order_text(script, history, order)}"]
    :anomaly(closest, difference) => [
      "anomaly, closest to: {order_text(script, history, closest)}",
      "which gives: {difference_text(script, difference)}",
    ]
    :not_judged => ["not judged: more than {max_orders.with_commas()} orders"]
  }
}

fn order_text(script: Script, history: History, order: Order) -> Text {
  var taken = List.filled(history.sequences.size, 0), names = List<Text>()
  for turn in order {
    step = history.sequences[turn][taken[turn]].committed_by
    taken[turn] += 1
    names.push("{script.sessions[step.session].name} ({script.step(step).name})")
  }

  names.join(", ")
}

fn difference_text(script: Script, difference: Difference) -> Text {
  match difference {
    :final_rows(table_id, rows) => wording.final_rows(script, table_id, rows)
    :query(mismatch) => {
      answer = match mismatch.answer {
        :replied(reply) => wording.reply(reply)
        :failed(fault) => "error: {wording.fault(script, fault)}"
      }

      "{script.step(mismatch.step).name} {mismatch.statement.text} -> {answer}"
    }
  }
}
