// Fractions as reporters type and read them.
import big { Nat }
import system
import ./fraction { Fraction }

// Reads a percentage such as "25", "12.5%" or "33 1/3%". A bare "1/3" is a third of the whole.
pub fn parse(typed: Str) -> Fraction? {
  text = typed.trim()
  if text.strip_suffix("%") is none and parse_ratio(text) is some(ratio) { return ratio }

  number = try parse_number(text.trim_suffix("%").trim())
  number.times(Fraction(Nat.from_u64(1), Nat.from_u64(100)))
}

fn parse_number(text: Str) -> Fraction? {
  if text.cut(' ') is (units, some(ratio)) {
    return Fraction(try parse_digits(units), Nat.from_u64(1)).plus(try parse_ratio(ratio.trim()))
  }

  if text.cut('.') is (units, some(places)) {
    return Fraction(try parse_digits("{units}{places}"), power_of_ten(places.size))
  }

  parse_ratio(text) else Fraction(try parse_digits(text), Nat.from_u64(1))
}

fn parse_ratio(text: Str) -> Fraction? {
  (top, some(after)) = text.cut('/') else return none
  bottom = try parse_digits(after)
  if bottom.is_zero() { return none }
  Fraction(try parse_digits(top), bottom)
}

fn parse_digits(text: Str) -> Nat? { Nat.parse_decimal(text, system.no_limit) }
fn power_of_ten(exponent: Size) -> Nat { Nat.from_u64(10).pow(exponent) }

// Writes the exact percentage, as "12.5%" if its decimals end and otherwise as "33 1/3%".
pub fn text(share: Fraction) -> Text {
  percent = Fraction(share.top.mul(Nat.from_u64(100)), share.bottom)

  // If the decimals end at all, they end within as many places as the denominator has bits.
  places = percent.bottom.bit_length()
  scaled = divide(percent.top.mul(power_of_ten(places)), percent.bottom)
  if scaled.remainder.is_zero() { return "{with_point(scaled.quotient, places)}%" }

  mixed = divide(percent.top, percent.bottom)
  ratio = "{mixed.remainder}/{percent.bottom}%"
  if mixed.quotient.is_zero() { ratio } else { "{mixed.quotient} {ratio}" }
}

// Like `text`, but a figure that's too long to take in is followed by a rounded one.
pub fn text_with_estimate(share: Fraction) -> Text {
  exact = text(share)
  if exact.size <= "66 10/11%".size { return exact }

  half_hundredths = divide(share.top.mul(Nat.from_u64(20_000)), share.bottom).quotient
  hundredths = half_hundredths.add(Nat.from_u64(1)).shr(1)
  if hundredths.is_zero() { return "{exact} (under 0.01%)" }
  "{exact} (about {with_point(hundredths, 2)}%)"
}

fn divide(top: Nat, bottom: Nat) -> big.NatDivision {
  top.div_rem(bottom) else panic("a denominator isn't zero")
}

// Writes number / 10^places, with no zeros at the end.
fn with_point(number: Nat, places: Size) -> Text {
  digits = number.decimal().pad_start(places + 1, '0')
  point = digits.size - places
  last = digits[point..].bytes.find_last_where(digit => digit != '0') else return digits[..point]
  "{digits[..point]}.{digits[point..=point + last]}"
}
