// Exact fractions that are zero or more. They have no size limit, since each link of a chain makes
// the denominator longer.
part proofs/fraction

import big { Nat }
import ./ratio { Ratio }

// A fraction is kept in its lowest terms, so `==` compares values.
pub type Fraction { pub readonly top: Nat, pub readonly bottom: Nat }
  claim @bottom.value() > 0

pub spec fn Fraction.value(self) -> Ratio { ratio.of(@top.value(), @bottom.value()) }

// Says that this fraction equals top / bottom.
pub spec fn Fraction.is_worth(self, top: Int, bottom: Int) -> Bool {
  @top.value() * bottom == top * @bottom.value()
}

pub fn Fraction.new(top: Nat, bottom: Nat) -> Fraction {
  require not bottom.is_zero()
  claim result.value() == ratio.of(top.value(), bottom.value()) by {
    ratio.compare(result.top.value(), result.bottom.value(), top.value(), bottom.value())
  }

  // This says the same in whole numbers. It's kept for the proofs of `sum` and `remainder`, which
  // take a long search without it.
  claim result.is_worth(top.value(), bottom.value())

  common = top.gcd(bottom)
  Fraction { top: divide_exactly(top, common), bottom: divide_exactly(bottom, common) }
}

pub fn divide_exactly(number: Nat, divisor: Nat) -> Nat {
  claim divisor.value() > 0 and result.value() * divisor.value() == number.value()

  division = number.div_rem(divisor) else panic("a common divisor isn't zero")
  if not division.remainder.is_zero() { panic("a common divisor leaves no remainder") }
  division.quotient
}

pub fn zero() -> Fraction { Fraction { top: Nat.from_u64(0), bottom: Nat.from_u64(1) } }
pub fn whole() -> Fraction { Fraction { top: Nat.from_u64(1), bottom: Nat.from_u64(1) } }

pub fn Fraction.is_zero(self) -> Bool {
  claim result == (@top.value() == 0)
  claim result == (@value() == ratio.zero())

  @top.is_zero()
}

pub fn Fraction.is_over(self, other: Fraction) -> Bool {
  claim result == (@top.value() * other.bottom.value() > other.top.value() * @bottom.value())

  @top.mul(other.bottom).compare(other.top.mul(@bottom)) > 0
}

pub fn Fraction.plus(self, other: Fraction) -> Fraction {
  claim result.value() == @value().plus(other.value()) by {
    ratio.adding(@top.value(), @bottom.value(), other.top.value(), other.bottom.value())
  }

  Fraction(@top.mul(other.bottom).add(other.top.mul(@bottom)), @bottom.mul(other.bottom))
}

pub fn Fraction.times(self, other: Fraction) -> Fraction {
  claim result.value() == @value().times(other.value()) by {
    ratio.multiplying(@top.value(), @bottom.value(), other.top.value(), other.bottom.value())
  }

  Fraction(@top.mul(other.top), @bottom.mul(other.bottom))
}

// The sum of some fractions is `sum_top / sum_bottom`, as it's worked out at school.
pub spec fn sum_top(parts: [Fraction]) -> Int {
  claim result >= 0

  last = parts.last() else return 0
  earlier = parts[..parts.size - 1]
  sum_top(earlier) * last.bottom.value() + last.top.value() * sum_bottom(earlier)
}

pub spec fn sum_bottom(parts: [Fraction]) -> Int {
  claim result > 0

  last = parts.last() else return 1
  sum_bottom(parts[..parts.size - 1]) * last.bottom.value()
}

pub spec fn total_of(parts: [Fraction]) -> Ratio { ratio.sum(parts.map(part => part.value())) }

pub proof fn total_grows(parts: [Fraction], next: Fraction) {
  claim total_of(parts + [next]) == total_of(parts).plus(next.value())
}

pub proof fn total_ignores_order(a: [Fraction], b: [Fraction]) {
  require is_permutation(a, b)
  claim total_of(a) == total_of(b)

  ratio.sum_ignores_order(a.map(part => part.value()), b.map(part => part.value()))
}

pub proof fn totals_agree(parts: [Fraction]) {
  claim total_of(parts) == ratio.of(sum_top(parts), sum_bottom(parts))

  if parts.last() is some(last) {
    earlier = parts[..parts.size - 1]
    totals_agree(earlier)
    ratio.adding(sum_top(earlier), sum_bottom(earlier), last.top.value(), last.bottom.value())
  }
}

pub fn sum(parts: [Fraction]) -> Fraction {
  claim result.is_worth(sum_top(parts), sum_bottom(parts))

  var total = zero()
  for at, part in parts {
    invariant total.is_worth(sum_top(parts[..at]), sum_bottom(parts[..at]))

    total = total.plus(part)
  }

  total
}

// Says that the parts and the rest add up to exactly the whole.
pub spec fn fills_whole(parts: [Fraction], rest: Fraction) -> Bool {
  rest.is_worth(sum_bottom(parts) - sum_top(parts), sum_bottom(parts))
}

pub proof fn filling_the_whole(parts: [Fraction], rest: Fraction) {
  require fills_whole(parts, rest)
  claim total_of(parts).plus(rest.value()) == ratio.one()

  (top, bottom) = (rest.top.value(), rest.bottom.value())
  totals_agree(parts)
  ratio.adding(sum_top(parts), sum_bottom(parts), top, bottom)
  ratio.compare(sum_top(parts) * bottom + top * sum_bottom(parts), sum_bottom(parts) * bottom, 1, 1)
}

pub spec fn exceeds_whole(parts: [Fraction]) -> Bool { sum_top(parts) > sum_bottom(parts) }
pub spec fn exceeds_half(parts: [Fraction]) -> Bool { 2 * sum_top(parts) > sum_bottom(parts) }

// Returns what the parts leave of the whole, or none if they're more than the whole.
pub fn remainder(parts: [Fraction]) -> Fraction? {
  claim (result is none) == exceeds_whole(parts)
  claim if result is some(rest) { fills_whole(parts, rest) }

  total = sum(parts)
  Fraction(try total.bottom.checked_sub(total.top), total.bottom)
}

pub fn is_majority(parts: [Fraction]) -> Bool {
  claim result == exceeds_half(parts)

  total = sum(parts)
  total.top.add(total.top).compare(total.bottom) > 0
}
