// The model's data: the committed versions of each row, and what each session has yet to commit.
// Uncommitted writes are kept apart, with their session, so no other session's read can reach them.

part store_draft

// A session's position in the script.
pub type SessionId = Size

// The number of commits that a reader can see.
pub type Snapshot = Size

// A value for each column. The first is the key.
pub type Row = List<Int>

pub data RowId { table_id: Size, key: Int }

// A deletion is a version with no row.
type Version { committed_at: Snapshot, row: Row? }

// How a session holds a row. Either way, nobody else may lock or write it.
pub type Hold = locked | written(Row?)

pub type Store {
  pub readonly now: Snapshot,
  versions: Map<RowId, List<Version>>,
  drafts: List<Draft>,
}
  claim every _, versions in @versions {
    every version in versions { version.committed_at <= @now }
  }

  // Two sessions never hold the same row.
  claim every a in 0..@drafts.size {
    every b in 0..@drafts.size {
      every id: RowId {
        if @drafts[a].holds.has(id) and @drafts[b].holds.has(id) { a == b }
      }
    }
  }

  // A row that's only locked is a committed one, even after going back to a savepoint.
  claim every draft in @drafts {
    every id: RowId {
      if draft.has_lock(id) { @committed(id, @now) is not none }
    }
  }

pub fn Store.new(setup: Map<RowId, Row>, session_count: Size) -> Store {
  // A store starts with the setup rows and no others, and nobody holds any.
  claim every id: RowId { result.committed(id, result.now) == setup.get(id) }
  claim every id: RowId { result.holder(id) is none }

  var versions = Map<RowId, List<Version>>()
  for id, row in setup {
    invariant every key: RowId { versions.has(key) == (setup.has(key) and not _rest.has(key)) }
    invariant every key, kept in versions {
      kept.size == 1 and kept[0].committed_at == 0 and kept[0].row == setup.get(key)
    }

    versions[id] = [Version { committed_at: 0, row }]
  }

  Store { now: 0, versions, drafts: List.filled(session_count, Draft {}) }
}

pub fn Store.committed(self, id: RowId, snapshot: Snapshot) -> Row? {
  versions = try @versions.get(id)
  (try versions.last_where(version => version.committed_at <= snapshot)).row
}

pub fn Store.is_changed_since(self, id: RowId, snapshot: Snapshot) -> Bool {
  claim result or @committed(id, snapshot) == @committed(id, @now)

  @versions.get(id) is some(versions)
    and versions.last() is some(newest)
    and newest.committed_at > snapshot
}

// Returns the row as this session sees it.
pub fn Store.read(self, session: SessionId, id: RowId, snapshot: Snapshot) -> Row? {
  claim result == @visible(session, id, snapshot)

  if @drafts[session].holds.get(id) is some(:written(row)) { return row }
  @committed(id, snapshot)
}

// How the session holds the row, if it does.
pub spec fn Store.hold(self, session: SessionId, id: RowId) -> Hold? {
  if session < @drafts.size { @drafts[session].holds.get(id) } else { none }
}

// What a reader may see: its own write, or else what had been committed at the snapshot. A reader
// that's none has no writes.
pub spec fn Store.visible(self, reader: SessionId?, id: RowId, snapshot: Snapshot) -> Row? {
  if reader is some(session) and @hold(session, id) is some(:written(row)) { return row }
  @committed(id, snapshot)
}

// `rows` are the visible rows of a table and no others, once each and in the order of their keys.
pub spec fn Store.shows(
  self,
  reader: SessionId?,
  table_id: Size,
  snapshot: Snapshot,
  rows: [Row],
) -> Bool {
  opaque
  any ids: List<RowId> { @shows_at(reader, table_id, snapshot, rows, ids) }
}

spec fn Store.shows_at(
  self,
  reader: SessionId?,
  table_id: Size,
  snapshot: Snapshot,
  rows: [Row],
  ids: [RowId],
) -> Bool {
  is_in_key_order(ids, table_id)
    and rows == ids.filter_map(id => @visible(reader, id, snapshot))
    and every id: RowId {
      if id.table_id == table_id and @visible(reader, id, snapshot) is not none { ids.has(id) }
    }
}

spec fn is_in_key_order(ids: [RowId], table_id: Size) -> Bool {
  (every id in ids { id.table_id == table_id }) and every later in 0..ids.size {
    every earlier in 0..later { ids[earlier].key < ids[later].key }
  }
}

pub spec fn has_no_repeats<T: Exact>(items: [T]) -> Bool {
  every later in 0..items.size {
    every earlier in 0..later { items[earlier] != items[later] }
  }
}

// Returns the rows that this session sees in a table, in the order of their keys.
pub fn Store.scan(self, session: SessionId, table_id: Size, snapshot: Snapshot) -> List<Row> {
  claim @shows(session, table_id, snapshot, result)

  inserted = @drafts[session].holds.keys().filter(id => not @versions.has(id))
  ids = in_key_order(@versions.keys() + inserted, table_id)
  rows = ids.filter_map(id => @read(session, id, snapshot))
  prove @shows_at(session, table_id, snapshot, rows, ids)
  rows
}

pub fn Store.committed_rows(self, table_id: Size) -> List<Row> {
  claim @shows(none, table_id, @now, result)

  ids = in_key_order(@versions.keys(), table_id)
  rows = ids.filter_map(id => @committed(id, @now))
  prove @shows_at(none, table_id, @now, rows, ids)
  rows
}

fn in_key_order(ids: [RowId], table_id: Size) -> List<RowId> {
  proved require has_no_repeats(ids)

  claim is_in_key_order(result, table_id)
  claim every id in ids {
    if id.table_id == table_id { result.has(id) }
  }

  ids.filter(id => id.table_id == table_id).sorted_by(id => id.key)
}

pub fn Store.holder(self, id: RowId) -> SessionId? {
  claim every session in 0..@drafts.size { (result == session) == @drafts[session].holds.has(id) }

  @drafts.find_where(draft => draft.holds.has(id))
}

pub fn Store.is_held_by(self, session: SessionId, id: RowId) -> Bool {
  @drafts[session].holds.has(id)
}

pub fn Store.is_written_by(self, session: SessionId, id: RowId) -> Bool {
  @drafts[session].holds.get(id) is some(:written(_))
}

pub fn Store.held_by(self, session: SessionId) -> List<RowId> {
  claim every id: RowId { result.has(id) == (@holder(id) == session) }

  @drafts[session].holds.keys()
}

// Returns the other session that holds this row, if there is one.
pub fn Store.blocker(self, session: SessionId, id: RowId) -> SessionId? {
  claim every other in 0..@drafts.size {
    (result == other) == (other != session and @drafts[other].holds.has(id))
  }

  holder = try @holder(id)
  if holder == session { none } else { holder }
}

pub spec fn Store.session_count(self) -> Int { @drafts.size }

// The session has the same writes, locks and savepoints.
pub spec fn Store.has_same_work(self, session: SessionId, before: Store) -> Bool {
  identical(@drafts.get(session), before.drafts.get(session))
}

pub spec fn Store.has_same_savepoints(self, session: SessionId, before: Store) -> Bool {
  was = before.drafts.get(session) else return @drafts.get(session) is none
  @drafts.get(session) is some(draft) and draft.keeps_savepoints(was.savepoints.size, was)
}

// The session still holds each row that it held, and has a pending write wherever it had one.
pub spec fn Store.has_freed_nothing(self, session: SessionId, before: Store) -> Bool {
  every id: RowId {
    match before.hold(session, id) {
      none => true
      some(:locked) => @hold(session, id) is not none
      some(:written(_)) => @hold(session, id) is some(:written(_))
    }
  }
}

// Nothing that's committed has changed, and nor has any other session's work.
pub spec fn Store.differs_only_for(self, session: SessionId, before: Store) -> Bool {
  @now == before.now
    and identical(@versions, before.versions)
    and @drafts.size == before.drafts.size
    and every other in 0..@drafts.size {
      other == session or identical(@drafts[other], before.drafts[other])
    }
}

pub fn Store.lock(edit self, session: SessionId, id: RowId) {
  proved require @blocker(session, id) is none and @visible(session, id, @now) is not none

  claim @holder(id) == session and @differs_only_for(session, old self)
  claim @has_same_savepoints(session, old self)
  claim every other: RowId, snapshot: Snapshot {
    @read(session, other, snapshot) == (old self).read(session, other, snapshot)
  }

  if not @drafts[session].holds.has(id) { @drafts[session].set_hold(id, :locked) }
}

// Writes a row, or deletes it if `row` is none.
pub fn Store.write(edit self, session: SessionId, id: RowId, take row: Row?) {
  proved require @blocker(session, id) is none

  claim @holder(id) == session and @differs_only_for(session, old self)
  claim @has_same_savepoints(session, old self)

  // The writer sees the write.
  claim every snapshot: Snapshot { @read(session, id, snapshot) == old row }

  // No other read changes, for this session or any other.
  claim every reader in 0..@drafts.size {
    every other: RowId, snapshot: Snapshot {
      (reader == session and other == id)
        or @read(reader, other, snapshot) == (old self).read(reader, other, snapshot)
    }
  }

  @drafts[session].set_hold(id, :written(row))
}

pub fn Store.commit(edit self, session: SessionId) {
  // What an earlier snapshot shows doesn't change.
  claim every id: RowId, snapshot: Snapshot {
    if snapshot <= old @now {
      @committed(id, snapshot) == (old self).committed(id, snapshot)
    }
  }

  claim every other in 0..@drafts.size {
    other == session or identical(@drafts[other], (old @drafts)[other])
  }

  // A new snapshot shows just what the session saw, so none of anyone else's uncommitted writes.
  claim every id: RowId {
    @committed(id, @now) == (old self).read(session, id, old @now)
  }

  // It changes just the keys that the session wrote, and that have a committed row before or after.
  claim every id: RowId, snapshot: Snapshot {
    is_changed = (old self).hold(session, id) is some(:written(_))
      and ((old self).committed(id, old @now) is not none or @committed(id, @now) is not none)
    if snapshot <= old @now {
      @is_changed_since(id, snapshot) == (is_changed or (old self).is_changed_since(id, snapshot))
    }
  }

  claim every id: RowId { @holder(id) != session }

  draft = replace(edit @drafts[session], Draft {})
  @now += 1
  for id, hold in draft.holds {
    invariant every key: RowId {
      if not _rest.has(key)
          and draft.holds.get(key) is some(:written(kept))
          and (kept is not none or (old self).committed(key, old @now) is not none) {
        @versions.get(key)?.last() == Version { committed_at: @now, row: kept }
      } else {
        @versions.get(key) == (old @versions).get(key)
      }
    }

    if hold is :written(row) and (row is not none or @committed(id, @now) is not none) {
      @versions.get_or_insert(id, []).push(Version { committed_at: @now, row })
    }
  }
}

// Returns the rows whose writes were undone.
pub fn Store.roll_back(edit self, session: SessionId) -> List<RowId> {
  claim @differs_only_for(session, old self)

  claim @has_lost(session, result, old self)

  // The session is left with only what's committed.
  claim every id: RowId, snapshot: Snapshot {
    @read(session, id, snapshot) == (old self).committed(id, snapshot)
  }

  claim every id: RowId { @holder(id) != session }

  draft = replace(edit @drafts[session], Draft {})
  draft.holds.filter_map((id, hold) => if hold is :written(_) { id } else { none })
}

// `ids` are just the rows for which the session had a write that it no longer has.
pub spec fn Store.has_lost(self, session: SessionId, ids: [RowId], before: Store) -> Bool {
  every id: RowId {
    was = before.hold(session, id)
    ids.has(id) == (was is some(:written(_)) and @hold(session, id) != was)
  }
}

pub fn Store.set_savepoint(edit self, session: SessionId, name: Str) {
  claim @differs_only_for(session, old self)
  claim identical(@drafts[session].holds, (old @drafts)[session].holds)
  claim identical(
    @drafts[session].savepoints,
    (old @drafts)[session].savepoints
      + [Savepoint { name, holds: proof_only(@drafts[session].holds) }],
  )

  edit draft = @drafts[session]
  draft.savepoints.push(Savepoint { name, holds: proof_only(draft.holds) })
}

// A savepoint's depth is the number of older ones. A name that's used twice means the newer one.
pub fn Store.savepoint_depth(self, session: SessionId, name: Str) -> Size? {
  claim if result is some(depth) { @drafts[session].savepoints[depth].name == name }
  claim every at, savepoint in @drafts[session].savepoints {
    if savepoint.name == name { result is some(depth) and at <= depth }
  }

  @drafts[session].savepoints.find_last_where(savepoint => savepoint.name == name)
}

pub fn Store.savepoint_count(self, session: SessionId) -> Size { @drafts[session].savepoints.size }

// Forgets a savepoint and those after it, but keeps the writes.
pub fn Store.release_savepoint(edit self, session: SessionId, depth: Size) {
  claim @differs_only_for(session, old self)
  claim identical(@drafts[session].holds, (old @drafts)[session].holds)

  @drafts[session].forget_savepoints(depth)
}

// The session has the writes and locks that it had at this savepoint, and no later savepoint.
pub spec fn Store.is_back_at(self, session: SessionId, depth: Int, before: Store) -> Bool {
  @drafts.get(session) is some(draft)
    and before.drafts.get(session) is some(was)
    and was.savepoints.get(depth) is some(savepoint)
    and draft.keeps_savepoints(depth + 1, was)
    and every id: RowId { draft.holds.get(id) == savepoint.holds.get(id) }
}

// Goes back to a savepoint, which stays set. Returns the rows whose writes were undone.
pub fn Store.roll_back_to(edit self, session: SessionId, depth: Size) -> List<RowId> {
  require depth < @savepoint_count(session)

  claim @differs_only_for(session, old self)
  claim @is_back_at(session, depth, old self) and @has_lost(session, result, old self)

  edit draft = @drafts[session]
  draft.forget_savepoints(depth + 1)
  draft.undo()
}
