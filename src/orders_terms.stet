// The terms that the search's claims use, and its lemmas. None of this runs.
part of orders

// Runs one whole order from the setup rows. It's none if the turns aren't an order.
pub spec fn tried(search: Search, order: Order) -> Trial? {
  if not is_order(search, order) { return none }
  at_end(try reached(search, order), search, order)
}

// Each sequence has a turn for each of its transactions.
spec fn is_order(search: Search, turns: [Size]) -> Bool {
  every turn, sequence in search.sequences { turns.count(it => it == turn) == sequence.size }
}

spec fn reached(search: Search, turns: [Size]) -> Point? {
  claim if result is some(point) {
    point.taken.size == search.sequences.size and every turn, count in point.taken {
      count == turns.count(it => it == turn) and count <= search.sequences[turn].size
    }
  }

  last = turns.last() else return at_start(search)
  sequence = try search.sequences.get(last)
  if turns.count(it => it == last) > sequence.size { return none }
  after_turn(try reached(search, turns[..turns.size - 1]), search, last)
}

// To a proof, these three return none if the call doesn't return.
fn at_start(search: Search) -> Point? { Point.start(search) }

fn after_turn(point: Point, search: Search, turn: Size) -> Point? { point.after(search, turn) }

fn at_end(point: Point, search: Search, order: Order) -> Trial? {
  Trial { order, agreed: point.agreed, difference: point.difference(search) }
}

// Each branch starts from a point on the current order, and the deepest is last.
spec fn leads_to_branches(search: Search, order: [Size], pending: [Branch]) -> Bool {
  (every branch in pending {
    branch.depth <= order.size and reached(search, order[..branch.depth]) == branch.from
  })
    and every later in 0..pending.size {
      every earlier in 0..later { pending[earlier].depth <= pending[later].depth }
    }
}

// No order that comes through here agrees, or beats the closest so far.
spec fn Point.is_beaten(self, search: Search, closest: Trial?) -> Bool {
  closest is some(best)
    and @agreed <= best.agreed
    and (@so_far is :differs(_)
      or (@has_no_turn(search) and first_difference(self, search) is not none))
}

fn first_difference(point: Point, search: Search) -> Difference? { point.difference(search) }

spec fn Point.has_no_turn(self, search: Search) -> Bool {
  every turn in 0..search.sequences.size { not @has_turn(search, turn) }
}

spec fn Point.is_pending(self, turn: Int, pending: [Branch]) -> Bool {
  any branch in pending { branch.from == self and branch.turn == turn }
}

// The point is beaten, or else it has turns, and each has been tried or is still to be.
spec fn Point.is_handled(
  self,
  search: Search,
  closest: Trial?,
  visited: [Point],
  pending: [Branch],
) -> Bool {
  @is_beaten(search, closest)
    or (not @has_no_turn(search) and every turn in 0..search.sequences.size {
      if @has_turn(search, turn) {
        (after_turn(self, search, turn) is some(next) and visited.has(next))
          or @is_pending(turn, pending)
      }
    })
}

proof fn is_visited_or_beaten(search: Search, closest: Trial?, visited: [Point], turns: [Size]) {
  require at_start(search) is some(start) and visited.has(start)
  require every known in visited { known.is_handled(search, closest, visited, []) }

  claim if reached(search, turns) is some(point) {
    visited.has(point) or point.is_beaten(search, closest)
  }

  if not turns.is_empty() {
    is_visited_or_beaten(search, closest, visited, turns[..turns.size - 1])
  }
}

proof fn no_order_is_missed(search: Search, closest: Trial?, visited: [Point]) {
  require at_start(search) is some(start) and visited.has(start)
  require every known in visited { known.is_handled(search, closest, visited, []) }

  claim every order: Order {
    if tried(search, order) is some(other) {
      other.difference is not none and closest is some(best) and other.agreed <= best.agreed
    }
  } by {
    is_visited_or_beaten(search, closest, visited, order)
  }
}
