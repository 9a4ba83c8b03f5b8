import ./helpers { over }

type Denominator = u16 where it > 0

test "three thirds are exactly the whole" {
  thirds = List.filled(3, over(1, 3))
  expect sum(thirds) == whole() and remainder(thirds) == zero()
  expect remainder([over(1, 3), over(2, 3), over(1, 1_000_000_000_000)]) is none
  expect remainder([]) == whole()
}

test "half isn't a majority, and the least bit more is" {
  expect not is_majority([over(1, 3), over(1, 6)])
  expect is_majority([over(1, 3), over(1, 6), over(1, 1_000_000_000_000)])
  expect not is_majority([])
}

test "a long product loses nothing" {
  var product = whole()
  for _ in 0..100 { product = product.times(over(2, 3)) }
  expect not product.is_zero()
  for _ in 0..100 { product = product.times(over(3, 2)) }
  expect product == whole()
}

test "equal values are equal fractions" (top: u16, bottom: Denominator, factor: Denominator) {
  expect over(u64(top) * factor, u64(bottom) * factor) == over(top, bottom)
}
