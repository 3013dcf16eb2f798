// Who waits for whom. Locks are exclusive, so a session waits for at most one other.
import ./store { RowId, SessionId, has_no_repeats }

pub data Wait { holder: SessionId, row: RowId }

spec data Rank { value: Int }

pub type Waits {
  pub readonly by_waiter: Map<SessionId, Wait>,
  session_count: Size,
  ranks: ProofOnly<List<Rank>>,
}
  // Every session ranks above the one that it waits for, which rules out a circle.
  claim @ranks.size == @session_count
  claim every waiter, wait in @by_waiter {
    waiter < @session_count
      and wait.holder < @session_count
      and @ranks[waiter].value > @ranks[wait.holder].value
  }

pub fn Waits.new(session_count: Size) -> Waits {
  claim result.by_waiter.is_empty()

  spec ranks = range_list(0, session_count).map(_ => Rank { value: 0 })
  Waits { by_waiter: Map(), session_count, ranks: proof_only(ranks) }
}

spec fn Waits.is_waiting_for(self, waiter: SessionId, holder: SessionId) -> Bool {
  @by_waiter.get(waiter) is some(wait) and wait.holder == holder
}

// Each of these sessions waits for the next.
pub spec fn Waits.is_chain(self, sessions: [SessionId]) -> Bool {
  sessions.size > 0
    and every at in 1..sessions.size { @is_waiting_for(sessions[at - 1], sessions[at]) }
}

// Follows the waits from one session to the first that isn't waiting.
fn Waits.chain_from(self, first: SessionId) -> List<SessionId> {
  claim @is_chain(result) and result[0] == first and not @by_waiter.has(result[result.size - 1])

  var chain: List<SessionId> = [first]
  while @by_waiter.get(chain[chain.size - 1]) is some(wait) { chain.push(wait.holder) }

  chain
}

spec fn lowered(ranks: [Rank], sessions: [SessionId], drop: Int) -> [Rank] {
  claim result.size == ranks.size
  claim every at in 0..ranks.size {
    result[at].value
      == ranks[at].value - if sessions.any(session => session == at) { drop } else { 0 }
  }

  last = ranks.last() else return []
  at = ranks.size - 1
  value = last.value - if sessions.any(session => session == at) { drop } else { 0 }
  lowered(ranks[..at], sessions, drop) + [Rank { value }]
}

// Records a wait, unless it would close a circle. Then it returns the circle's members, from the
// holder round to the waiter.
pub fn Waits.add(edit self, waiter: SessionId, wait: Wait) -> List<SessionId>? {
  require waiter < @session_count and wait.holder < @session_count
  require not @by_waiter.has(waiter)

  // A wait is refused only for a real circle, and the other members go on waiting.
  claim if result is some(circle) {
    @is_chain(circle)
      and circle[0] == wait.holder
      and circle[circle.size - 1] == waiter
      and identical(@by_waiter, old @by_waiter)
  }

  claim if result is none { @by_waiter.get(waiter) == wait }
  claim every other: SessionId {
    other == waiter or @by_waiter.get(other) == (old @by_waiter).get(other)
  }

  chain = @chain_from(wait.holder)
  if chain[chain.size - 1] == waiter { return chain }

  // No wait leads out of the chain, so all of it can sink below the waiter.
  spec drop = max(@ranks[wait.holder].value - @ranks[waiter].value + 1, 0)
  prove not chain.has(waiter)
  prove every other, its in @by_waiter {
    if chain.has(other) { chain.has(its.holder) }
  }

  @ranks = proof_only(lowered(@ranks, chain, drop))
  @by_waiter[waiter] = wait
  none
}

// Ends the waits that are over, and returns their sessions. `Lines` decides which of those runs
// first.
pub fn Waits.release(edit self, is_over: pure fn(SessionId, Wait) -> Bool) -> List<SessionId> {
  claim every waiter, wait in old @by_waiter {
    @by_waiter.get(waiter) == if is_over(waiter, wait) { none } else { wait }
  }

  claim every waiter, _ in @by_waiter { (old @by_waiter).has(waiter) }

  // It returns just the sessions whose waits are over, once each.
  claim every session: SessionId {
    result.has(session) == ((old @by_waiter).get(session) is some(wait) and is_over(session, wait))
  }

  claim has_no_repeats(result)

  released =
    @by_waiter.filter_map((waiter, wait) => if is_over(waiter, wait) { waiter } else { none })
  @by_waiter.retain((waiter, wait) => not is_over(waiter, wait))
  released
}

// No sessions ever wait in a circle.
pub proof fn has_no_circle(waits: Waits, sessions: [SessionId]) {
  require waits.is_chain(sessions)

  claim not waits.is_waiting_for(sessions[sessions.size - 1], sessions[0])

  ranks_fall(waits, sessions)
}

proof fn ranks_fall(waits: Waits, sessions: [SessionId]) {
  require waits.is_chain(sessions)

  claim sessions.size == 1
    or waits.ranks[sessions[0]].value > waits.ranks[sessions[sessions.size - 1]].value

  if sessions.size > 1 { ranks_fall(waits, sessions[..sessions.size - 1]) }
}
