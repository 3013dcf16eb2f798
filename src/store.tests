const ann = 0
const bob = 1
const first = RowId { table_id: 0, key: 1 }
const second = RowId { table_id: 0, key: 2 }

fn one_row() -> Store {
  var setup = Map<RowId, Row>()
  setup[second] = [2, 20]
  Store.new(setup, 2)
}

test "a write is seen by its session, and by others once it's committed" {
  var store = one_row()
  store.write(ann, first, [1, 10])
  expect store.scan(ann, 0, store.now) == [[1, 10], [2, 20]]
  expect store.scan(bob, 0, store.now) == [[2, 20]]
  expect store.committed_rows(0) == [[2, 20]]

  store.commit(ann)
  expect store.scan(bob, 0, store.now) == [[1, 10], [2, 20]]
  expect store.scan(bob, 1, store.now).is_empty()
}

test "an old snapshot still shows a row that has been deleted" {
  var store = one_row()
  before = store.now
  store.write(ann, second, none)
  store.commit(ann)
  expect store.read(bob, second, before) == [2, 20]
  expect store.read(bob, second, store.now) is none
  expect store.is_changed_since(second, before)
  expect not store.is_changed_since(second, store.now)
}

test "a commit changes a key that it wrote, unless there's no row before or after" (
  transactions: List<List<Bool>>,
) {
  id = each(first, second)
  var store = one_row(), has_row = id == second
  for writes in transactions {
    before = store.now
    had_row = has_row
    for is_kept in writes {
      store.write(ann, id, if is_kept { [id.key, 20] } else { none })
      has_row = is_kept
    }

    store.commit(ann)
    expect store.is_changed_since(id, before) == (not writes.is_empty() and (had_row or has_row))
  }
}

test "a lock blocks others, but changes nothing" {
  var store = one_row()
  store.lock(ann, second)
  expect store.blocker(bob, second) == ann
  expect store.blocker(ann, second) is none

  store.commit(ann)
  expect store.blocker(bob, second) is none
  expect not store.is_changed_since(second, 0)
}

test "a rollback frees every row, and names the ones that were written" {
  var store = one_row()
  store.write(ann, first, [1, 10])
  store.lock(ann, first)
  store.lock(ann, second)
  expect store.roll_back(ann) == [first]
  expect store.scan(ann, 0, store.now) == [[2, 20]]
  expect store.holder(first) is none and store.holder(second) is none
}

test "going back to a savepoint restores its writes, and frees the rows taken since" {
  var store = one_row()
  store.write(ann, first, [1, 10])
  store.set_savepoint(ann, "outer")
  store.write(ann, first, [1, 11])
  store.set_savepoint(ann, "inner")
  store.lock(ann, second)

  expect store.roll_back_to(ann, 0) == [first]
  expect store.read(ann, first, store.now) == [1, 10]
  expect store.held_by(ann) == [first]
  expect store.savepoint_depth(ann, "outer") == 0
  expect store.savepoint_depth(ann, "inner") is none
}

test "a row that's written back to what the savepoint had isn't lost" {
  var store = one_row()
  store.write(ann, first, [1, 10])
  store.set_savepoint(ann, "s")
  store.write(ann, first, [1, 11])
  store.write(ann, first, [1, 10])

  // This one changes no value either, but undoing it leaves the row unwritten.
  store.write(ann, second, [2, 20])
  expect store.roll_back_to(ann, 0) == [second]
}
