// Rational numbers for claims, which are never built into the program. Equal values are equal
// Ratios, so a claim about shares can be a plain equation.

pub spec type Ratio { top: Int, bottom: Int }
  claim @top >= 0
    and @bottom > 0
    and lowest_terms(@top, @bottom) == Reduced { top: @top, bottom: @bottom }

spec data Reduced { top: Int, bottom: Int }

// This is Euclid's algorithm.
spec fn lowest_terms(top: Int, bottom: Int) -> Reduced {
  opaque

  decreases bottom
  claim result.top >= 0 and result.bottom >= 0
  claim if top >= 0 and bottom > 0 {
    result.bottom > 0 and result.top * bottom == top * result.bottom
  }

  if top < 0 or bottom <= 0 { return Reduced { top: 0, bottom: 1 } }
  if top % bottom == 0 { return Reduced { top: top / bottom, bottom: 1 } }
  rest = lowest_terms(bottom, top % bottom)
  Reduced { top: top / bottom * rest.top + rest.bottom, bottom: rest.top }
}

proof fn quotients_are_ordered(a: Int, b: Int, c: Int, d: Int) {
  require a >= 0, b > 0, c >= 0, d > 0, a * d == c * b
  claim a / b <= c / d

  prove a / b * b * d <= a * d
}

proof fn lowest_terms_are_unique(a: Int, b: Int, c: Int, d: Int) {
  require a >= 0, b > 0, c >= 0, d > 0, a * d == c * b
  decreases b
  claim lowest_terms(a, b) == lowest_terms(c, d)

  quotients_are_ordered(a, b, c, d)
  quotients_are_ordered(c, d, a, b)
  prove (a % b) * d == (c % d) * b

  if a % b != 0 { lowest_terms_are_unique(b, a % b, d, c % d) }
}

pub spec fn of(top: Int, bottom: Int) -> Ratio {
  opaque

  require top >= 0, bottom > 0
  claim result.top * bottom == top * result.bottom

  lowest = lowest_terms(top, bottom)
  proof lowest_terms_are_unique(top, bottom, lowest.top, lowest.bottom)
  Ratio { top: lowest.top, bottom: lowest.bottom }
}

pub proof fn compare(a: Int, b: Int, c: Int, d: Int) {
  require a >= 0, b > 0, c >= 0, d > 0
  claim (of(a, b) == of(c, d)) == (a * d == c * b)

  if a * d == c * b { lowest_terms_are_unique(a, b, c, d) }
}

pub spec fn Ratio.is_at_most(self, other: Ratio) -> Bool {
  opaque
  @top * other.bottom <= other.top * @bottom
}

pub proof fn ordering(a: Int, b: Int, c: Int, d: Int) {
  require a >= 0, b > 0, c >= 0, d > 0
  claim of(a, b).is_at_most(of(c, d)) == (a * d <= c * b)
}

pub proof fn order_is_transitive(a: Ratio, b: Ratio, c: Ratio) {
  claim if a.is_at_most(b) and b.is_at_most(c) { a.is_at_most(c) }
}

pub proof fn order_is_antisymmetric(a: Ratio, b: Ratio) {
  claim (a.is_at_most(b) and b.is_at_most(a)) == (a == b)

  compare(a.top, a.bottom, b.top, b.bottom)
}

pub spec fn zero() -> Ratio { of(0, 1) }
pub spec fn one() -> Ratio { of(1, 1) }

pub spec fn Ratio.plus(self, other: Ratio) -> Ratio {
  opaque
  of(@top * other.bottom + other.top * @bottom, @bottom * other.bottom)
}

pub spec fn Ratio.times(self, other: Ratio) -> Ratio {
  opaque
  of(@top * other.top, @bottom * other.bottom)
}

pub proof fn adding(a: Int, b: Int, c: Int, d: Int) {
  require a >= 0, b > 0, c >= 0, d > 0
  claim of(a, b).plus(of(c, d)) == of(a * d + c * b, b * d)

  (x, y) = (of(a, b), of(c, d))
  compare(x.top * y.bottom + y.top * x.bottom, x.bottom * y.bottom, a * d + c * b, b * d)
}

pub proof fn multiplying(a: Int, b: Int, c: Int, d: Int) {
  require a >= 0, b > 0, c >= 0, d > 0
  claim of(a, b).times(of(c, d)) == of(a * c, b * d)

  (x, y) = (of(a, b), of(c, d))
  compare(x.top * y.top, x.bottom * y.bottom, a * c, b * d)
}

pub proof fn adding_tops(a: Int, c: Int, bottom: Int) {
  require a >= 0, c >= 0, bottom > 0
  claim of(a, bottom).plus(of(c, bottom)) == of(a + c, bottom)

  adding(a, bottom, c, bottom)
  compare(a * bottom + c * bottom, bottom * bottom, a + c, bottom)
}

proof fn is_lowest(a: Ratio) { claim of(a.top, a.bottom) == a }

pub proof fn zero_adds_nothing(a: Ratio, b: Ratio) {
  about a.plus(b)
  claim if b == zero() { a.plus(b) == a }
  claim if a == zero() { a.plus(b) == b }
}

pub proof fn none_or_all(a: Ratio, b: Ratio) {
  about a.times(b)
  claim if a == zero() { a.times(b) == zero() }
  claim if a == one() { a.times(b) == b }
}

pub proof fn plus_commutes(a: Ratio, b: Ratio) { claim a.plus(b) == b.plus(a) }

pub proof fn plus_associates(a: Ratio, b: Ratio, c: Ratio) {
  claim a.plus(b).plus(c) == a.plus(b.plus(c))

  is_lowest(a)
  adding(a.top * b.bottom + b.top * a.bottom, a.bottom * b.bottom, c.top, c.bottom)
  adding(a.top, a.bottom, b.top * c.bottom + c.top * b.bottom, b.bottom * c.bottom)
}

pub proof fn times_distributes(a: Ratio, b: Ratio, c: Ratio) {
  claim a.plus(b).times(c) == a.times(c).plus(b.times(c))

  (top, bottom) = (a.top * b.bottom + b.top * a.bottom, a.bottom * b.bottom)
  is_lowest(c)
  multiplying(top, bottom, c.top, c.bottom)
  adding(a.top * c.top, a.bottom * c.bottom, b.top * c.top, b.bottom * c.bottom)
  compare(
    top * c.top,
    bottom * c.bottom,
    a.top * c.top * (b.bottom * c.bottom) + b.top * c.top * (a.bottom * c.bottom),
    a.bottom * c.bottom * (b.bottom * c.bottom),
  )
}

pub spec fn sum(parts: [Ratio]) -> Ratio {
  last = parts.last() else return zero()
  sum(parts[..parts.size - 1]).plus(last)
}

pub proof fn sum_takes_out(parts: [Ratio], at: Int) {
  require 0 <= at < parts.size
  claim sum(parts) == sum(parts.without(at)).plus(parts[at])

  (earlier, last) = (parts[..parts.size - 1], parts[parts.size - 1])
  if at < earlier.size {
    sum_takes_out(earlier, at)
    rest = sum(earlier.without(at))
    plus_associates(rest, parts[at], last)
    plus_associates(rest, last, parts[at])
  }
}

pub proof fn sum_ignores_order(a: [Ratio], b: [Ratio]) {
  require is_permutation(a, b)
  claim sum(a) == sum(b)

  if a.last() is some(last) and b.find_where(part => part == last) is some(at) {
    // Taking the same part out of both leaves the same parts again.
    prove is_permutation(a[..a.size - 1], b.without(at))
    sum_ignores_order(a[..a.size - 1], b.without(at))
    sum_takes_out(b, at)
  }
}
