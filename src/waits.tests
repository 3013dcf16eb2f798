fn on(holder: SessionId, key: Int = 1) -> Wait { Wait { holder, row: RowId { table_id: 0, key } } }

test "the wait that would close a circle is refused, and the others stay" {
  var waits = Waits.new(4)
  expect waits.add(0, on(1)) is none
  expect waits.add(3, on(0)) is none
  expect waits.add(1, on(2)) is none
  expect waits.add(2, on(0)) == [0, 1, 2]
  expect waits.by_waiter.keys() == [0, 3, 1]
}

test "a release ends just the waits that are over" {
  var waits = Waits.new(4)
  _ = waits.add(3, on(0))
  _ = waits.add(2, on(0, key: 2))
  _ = waits.add(1, on(0))
  expect waits.release((_, wait) => wait.row.key == 1).sorted() == [1, 3]
  expect waits.by_waiter.keys() == [2]
}
