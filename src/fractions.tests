import ./plane { Distance }

test "fractions that differ in their last digit are told apart, however large" {
  n = each(i128(7), i128(1 << 40), i128(1 << 62) * (1 << 60))
  (lower, higher) = (Fraction { top: n - 1, bottom: n }, Fraction { top: n, bottom: n + 1 })
  expect (lower.compare(higher), higher.compare(lower)) == (-1, 1)
  expect lower.compare(Fraction { top: 3 * n - 3, bottom: 3 * n }) == 0
}

test "roots are rounded exactly, on each side of where they change" (n: Distance) {
  for root in [n + 2, 2 * n + 2, 3_037_000_499, 3_037_000_500, 1 << 32] {
    square = i128(root) * root
    expect (root_up(square - 1), root_up(square), root_up(square + 1)) == (root, root, root + 1)
    expect (nearest_root(square + root), nearest_root(square + root + 1)) == (root, root + 1)
  }
}

test "a share of a length is rounded halves up" (n: Distance) {
  square = i128(2 * n + 1) * (2 * n + 1)
  half = Fraction { top: max_square / 2, bottom: max_square }
  expect half.of_root(square) == n + 1
  expect Fraction { ..half, top: half.top - 1 }.of_root(square) == n
  expect (zero.of_root(square), one.of_root(square)) == (0, 2 * n + 1)
}

expect (root_up(0), root_up(1), root_up(2)) == (0, 1, 2)
expect root_up(max_square) == 2_828_427_124_746_190_098
expect nearest_root(max_square) == 2_828_427_124_746_190_098
