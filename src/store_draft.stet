// One session's uncommitted writes, its locks and its savepoints.
part of store

type Holds = Map<RowId, Hold>

// How a session held a row before it locked or wrote it, if it did.
type Earlier { hold: Hold? }

// `undo` has the rows that were locked or written after this savepoint and before the next.
// `holds` is what the session held when it set the savepoint.
type Savepoint { name: Text, undo: Map<RowId, Earlier> = Map(), holds: ProofOnly<Holds> }

type Draft { holds: Holds = Map(), savepoints: List<Savepoint> = [] }
  // Undoing a savepoint's rows leads back to it from the next one, or from the present.
  claim @savepoints.last() is none or @savepoints[@savepoints.size - 1].is_reached_from(@holds)
  claim every next in 1..@savepoints.size {
    @savepoints[next - 1].is_reached_from(@savepoints[next].holds)
  }

  // Going back to a savepoint can free rows, but never takes one.
  claim every savepoint in @savepoints { is_within(savepoint.holds, @holds) }
  claim every later in 0..@savepoints.size {
    every earlier in 0..later {
      is_within(@savepoints[earlier].holds, @savepoints[later].holds)
    }
  }

spec fn Savepoint.is_reached_from(self, later: Holds) -> Bool {
  every id: RowId {
    @holds.get(id) == if @undo.get(id) is some(earlier) { earlier.hold } else { later.get(id) }
  }
}

// The row is locked but not written, or was at a savepoint.
spec fn Draft.has_lock(self, id: RowId) -> Bool {
  @holds.get(id) is some(:locked)
    or any savepoint in @savepoints { savepoint.holds.get(id) is some(:locked) }
}

// The savepoints are the first `count` of those there were, and each stands for the same holds.
spec fn Draft.keeps_savepoints(self, count: Int, before: Draft) -> Bool {
  @savepoints.size == count and count <= before.savepoints.size and every at in 0..count {
    @savepoints[at].name == before.savepoints[at].name
      and identical(@savepoints[at].holds, before.savepoints[at].holds)
  }
}

fn Draft.set_hold(edit self, id: RowId, take hold: Hold) {
  claim every other: RowId {
    @holds.get(other) == if other == id { some(old hold) } else { (old @holds).get(other) }
  }

  claim @keeps_savepoints((old @savepoints).size, old self)

  earlier = Earlier { hold: @holds.put(id, hold) }
  if edit @savepoints.last() is some(newest) and not newest.undo.has(id) {
    newest.undo[id] = earlier
  }
}

// Forgets all but the first `count` savepoints. The last of those takes over what the others undid.
fn Draft.forget_savepoints(edit self, count: Size) {
  claim identical(@holds, old @holds)
  claim @keeps_savepoints(min(count, (old @savepoints).size), old self)

  while @savepoints.size > count { @forget_newest_savepoint() }
}

fn Draft.forget_newest_savepoint(edit self) {
  proved require not @savepoints.is_empty()

  claim identical(@holds, old @holds) and @keeps_savepoints((old @savepoints).size - 1, old self)

  newest = @savepoints.remove(@savepoints.size - 1)
  if edit @savepoints.last() is some(previous) { merge(edit previous.undo, take newest.undo) }
}

// Where both have a row, the older entry is kept. Only the smaller map's entries are moved, so that
// forgetting many savepoints in turn stays quick.
fn merge(edit older: Map<RowId, Earlier>, take newer: Map<RowId, Earlier>) {
  claim every id: RowId {
    older.get(id) == ((old older).get(id) else (old newer).get(id))
  }

  if newer.size > older.size {
    for id, earlier in replace(edit older, newer) { older[id] = earlier }
  } else {
    for id, earlier in newer {
      if not older.has(id) { older[id] = earlier }
    }
  }
}

// Goes back to the newest savepoint, and returns the rows whose writes were undone.
fn Draft.undo(edit self) -> List<RowId> {
  proved require not @savepoints.is_empty()

  claim @keeps_savepoints((old @savepoints).size, old self)
  claim every id: RowId {
    @holds.get(id) == @savepoints[@savepoints.size - 1].holds.get(id)
  }

  claim every id: RowId {
    was = (old @holds).get(id)
    result.has(id) == (was is some(:written(_)) and @holds.get(id) != was)
  }

  undo = replace(edit @savepoints[@savepoints.size - 1].undo, Map())
  lost =
    undo.filter_map((id, earlier) => if is_lost(@holds.get(id), earlier.hold) { id } else { none })
  restore(edit @holds, undo)
  lost
}

fn is_lost(before: Hold?, after: Hold?) -> Bool { before is some(:written(_)) and after != before }

fn restore(edit holds: Holds, undo: Map<RowId, Earlier>) {
  claim every id: RowId {
    holds.get(id) == if undo.get(id) is some(earlier) { earlier.hold } else { (old holds).get(id) }
  }

  for id, earlier in undo {
    if earlier.hold is some(hold) { holds[id] = hold } else { holds.swap_remove(id) }
  }
}

spec fn is_within(some_holds: Holds, all_holds: Holds) -> Bool {
  every id: RowId {
    if some_holds.has(id) { all_holds.has(id) }
  }
}
