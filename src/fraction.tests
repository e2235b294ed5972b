expect ratio(1, 10).plus(ratio(2, 10)).equals(ratio(3, 10))
expect ratio(6, 3).is_whole() and not ratio(7, 3).is_whole()

type Positive = u64 where 1 <= it <= 1_000_000

test "it agrees with arithmetic on small integers" (a: u16, b: Positive, c: Positive, d: Positive) {
  (left, right) = (ratio(a, b), ratio(c, d))
  expect left.plus(right).equals(ratio(u64(a) * d + c * b, b * d))
  expect left.times(right).equals(ratio(u64(a) * c, b * d))
  expect left.over(right).equals(ratio(u64(a) * d, b * c))
  expect left.is_below(right) == (u64(a) * d < c * b)
  expect left.equals(right) == (u64(a) * d == c * b)
}

test "it tells apart numbers that a float can't" {
  large = u64.max_value()
  expect ratio(large - 2, large - 1).is_below(ratio(large - 1, large))
}
