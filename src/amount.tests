import big { Nat }
import ./helpers { over }

type Positive = u8 where it > 0

test "amounts work out as fractions do, however they're written" (
  tops: (u8, u8),
  bottoms: (Positive, Positive),
  factor: Positive,
) {
  (a, b) = (over(tops.0, bottoms.0), over(tops.1, bottoms.1))

  // The second pair has the same bottom.
  var (x, y) = each(
    (Amount.expanded(a, Nat.from_u64(factor)), Amount(b)),
    (Amount.expanded(a, b.bottom), Amount.expanded(b, a.bottom)),
  )
  expect x.reduced() == a and x.compare(Amount(a)) == 0
  expect (x.compare(y) > 0) == a.is_over(b) and (x.compare(y) < 0) == b.is_over(a)
  expect x.times(y).reduced() == a.times(b)
  x.add(y)
  expect x.reduced() == a.plus(b)
}
