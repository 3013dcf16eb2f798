// Some of these only differ in their highest bit.
const keys = [Int.min_value(), -2, -1, 0, 1, 2, 3, 1 << 62, Int.max_value()]

test "a tree has the rows that a map would" (writes: List<(u8, Int?)>) {
  var tree = RowTree.empty, plain = Map<Int, Row>()
  for (choice, value) in writes {
    key = keys[Int(choice) % keys.size]
    if value is some(n) { plain[key] = [key, n] } else { plain.swap_remove(key) }
    tree = tree.with_row(key, plain.get(key))
    expect keys.all(it => tree.get(it) == plain.get(it))
    expect tree.rows() == keys.filter_map(it => copy plain.get(it))
  }
}
