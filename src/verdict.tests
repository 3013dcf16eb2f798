// What an outcome is called, and which order is named.

test "the limit is on orders, and not on transactions" {
  (sizes, is_too_many): (List<Size>, Bool) = each(
    ([], false),
    ([200_000], false),
    ([1, 1, 1, 1, 1, 1, 1, 1], false),  // 40,320
    ([1, 1, 1, 1, 1, 1, 1, 2], true),   // 181,440
    ([9, 10], false),                   // 92,378
    ([10, 10], true),                   // 184,756
    ([445, 2], false),                  // 99,681
    ([2, 446], true),                   // 100,128
    ([1, 99_999], false),
    ([99_999, 1], false),
    ([100_000, 1], true),
    ([1000, 1000, 1000], true),
  )
  expect has_too_many_orders(sizes) == is_too_many
}
