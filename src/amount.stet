// Exact shares that aren't kept in their lowest terms. Reducing a long fraction costs far more than
// the arithmetic on it, so profits are worked out in these, and only what's shown is reduced.
import big { Nat }
import ./fraction { Fraction }
import ./ratio { Ratio }

// Equal amounts may be written differently, so use `compare` and not `==`.
pub type Amount { top: Nat, pub readonly bottom: Nat }
  claim @bottom.value() > 0

pub spec fn Amount.value(self) -> Ratio { ratio.of(@top.value(), @bottom.value()) }

pub fn Amount.new(share: Fraction) -> Amount {
  claim result.value() == share.value()

  Amount { top: share.top, bottom: share.bottom }
}

// Returns the same share, with its top and its bottom both multiplied by `factor`.
pub fn Amount.expanded(share: Fraction, factor: Nat) -> Amount {
  require not factor.is_zero()
  claim result.value() == share.value() by {
    ratio.compare(
      result.top.value(),
      result.bottom.value(),
      share.top.value(),
      share.bottom.value(),
    )
  }

  Amount { top: share.top.mul(factor), bottom: share.bottom.mul(factor) }
}

pub fn Amount.reduced(self) -> Fraction {
  claim result.value() == @value()

  Fraction(@top, @bottom)
}

pub fn Amount.is_zero(self) -> Bool {
  claim result == (@value() == ratio.zero())

  @top.is_zero()
}

// Returns a negative number, zero or a positive one, as this is less, the same or more.
pub fn Amount.compare(self, other: Amount) -> Int {
  claim (result <= 0) == @value().is_at_most(other.value())
  claim (result >= 0) == other.value().is_at_most(@value())
  claim (result == 0) == (@value() == other.value())

  proof ratio.ordering(@top.value(), @bottom.value(), other.top.value(), other.bottom.value())
  proof ratio.ordering(other.top.value(), other.bottom.value(), @top.value(), @bottom.value())
  proof ratio.order_is_antisymmetric(@value(), other.value())
  if @bottom == other.bottom { return @top.compare(other.top) }
  @top.mul(other.bottom).compare(other.top.mul(@bottom))
}

pub fn Amount.times(self, other: Amount) -> Amount {
  claim result.value() == @value().times(other.value()) by {
    ratio.multiplying(@top.value(), @bottom.value(), other.top.value(), other.bottom.value())
  }

  Amount { top: @top.mul(other.top), bottom: @bottom.mul(other.bottom) }
}

// This is quick only if both have the same bottom.
pub fn Amount.add(edit self, other: Amount) {
  claim @value() == (old self).value().plus(other.value())

  if @bottom == other.bottom {
    proof ratio.adding_tops(@top.value(), other.top.value(), @bottom.value())
    @top = @top.add(other.top)
  } else {
    self = Amount(@reduced().plus(other.reduced()))
  }
}
