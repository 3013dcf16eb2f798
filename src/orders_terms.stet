// The terms that the search's claims use, and its lemmas. None of this runs.
part of orders

// Runs one whole order from the setup rows. It's none if the turns aren't an order.
pub spec fn tried(history: History, setup: Tables, order: Order) -> Trial? {
  if not is_order(history, order) { return none }
  at_end(try reached(history, setup, order), history, order)
}

// Each sequence has a turn for each of its transactions.
spec fn is_order(history: History, turns: [Size]) -> Bool {
  every turn, sequence in history.sequences { turns.count(it => it == turn) == sequence.size }
}

spec fn reached(history: History, setup: Tables, turns: [Size]) -> Point? {
  claim if result is some(point) {
    point.taken.size == history.sequences.size and every turn, count in point.taken {
      count == turns.count(it => it == turn) and count <= history.sequences[turn].size
    }
  }

  last = turns.last() else return at_start(history, setup)
  sequence = try history.sequences.get(last)
  if turns.count(it => it == last) > sequence.size { return none }
  after_turn(try reached(history, setup, turns[..turns.size - 1]), history, last)
}

// To a proof, these three return none if the call doesn't return.
fn at_start(history: History, setup: Tables) -> Point? { Point.start(history, setup) }

fn after_turn(point: Point, history: History, turn: Size) -> Point? { point.after(history, turn) }

fn at_end(point: Point, history: History, order: Order) -> Trial? {
  Trial { order, agreed: point.agreed, difference: point.difference(history) }
}

// Each branch starts from a point on the current order, and the deepest is last.
spec fn leads_to_branches(
  history: History,
  setup: Tables,
  order: [Size],
  pending: [Branch],
) -> Bool {
  (every branch in pending {
    branch.depth <= order.size and reached(history, setup, order[..branch.depth]) == branch.from
  })
    and every later in 0..pending.size {
      every earlier in 0..later { pending[earlier].depth <= pending[later].depth }
    }
}

// No order that comes through here agrees, or beats the closest so far.
spec fn Point.is_beaten(self, history: History, closest: Trial?) -> Bool {
  closest is some(best)
    and @agreed <= best.agreed
    and (@so_far is :differs(_)
      or (@has_no_turn(history) and first_difference(self, history) is not none))
}

fn first_difference(point: Point, history: History) -> Difference? { point.difference(history) }

spec fn Point.has_no_turn(self, history: History) -> Bool {
  every turn in 0..history.sequences.size { not @has_turn(history, turn) }
}

spec fn Point.is_pending(self, turn: Int, pending: [Branch]) -> Bool {
  any branch in pending { branch.from == self and branch.turn == turn }
}

// The point is beaten, or else it has turns, and each has been tried or is still to be.
spec fn Point.is_handled(
  self,
  history: History,
  closest: Trial?,
  visited: [Point],
  pending: [Branch],
) -> Bool {
  @is_beaten(history, closest)
    or (not @has_no_turn(history) and every turn in 0..history.sequences.size {
      if @has_turn(history, turn) {
        (after_turn(self, history, turn) is some(next) and visited.has(next))
          or @is_pending(turn, pending)
      }
    })
}

proof fn is_visited_or_beaten(
  history: History,
  setup: Tables,
  closest: Trial?,
  visited: [Point],
  turns: [Size],
) {
  require at_start(history, setup) is some(start) and visited.has(start)
  require every known in visited { known.is_handled(history, closest, visited, []) }

  claim if reached(history, setup, turns) is some(point) {
    visited.has(point) or point.is_beaten(history, closest)
  }

  if not turns.is_empty() {
    is_visited_or_beaten(history, setup, closest, visited, turns[..turns.size - 1])
  }
}

proof fn no_order_is_missed(history: History, setup: Tables, closest: Trial?, visited: [Point]) {
  require at_start(history, setup) is some(start) and visited.has(start)
  require every known in visited { known.is_handled(history, closest, visited, []) }

  claim every order: Order {
    if tried(history, setup, order) is some(other) {
      other.difference is not none and closest is some(best) and other.agreed <= best.agreed
    }
  } by {
    is_visited_or_beaten(history, setup, closest, visited, order)
  }
}
