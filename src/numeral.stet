// A number exactly as a device wrote it, and the temperature that's stored for it.
import decimal
import json
import ./units { Celsius, Degrees }

type Digits = Text where it.bytes.all(each => each is '0'..='9')
type Scale = Int where -(1 << 57) <= it <= 1 << 57

// It's `digits` times ten to the power `scale`, and may have more digits than any number type.
pub type Numeral { is_negative: Bool, digits: Digits, scale: Scale }

// Reads a JSON number, which may be in quotes.
pub fn read(raw: json.RawJson) -> Numeral? {
  text = json.try_decode<Text>(raw.text()) else raw.text()
  number = try json.Number.of(text)
  written = decimal.split(number.source) else panic("a JSON number is a decimal")
  Numeral { is_negative: written.is_negative, digits: written.digits(), scale: written.scale() }
}

// Its exact value, in thousandths, is `numerator() / denominator()`.
spec fn Numeral.numerator(self) -> Int {
  size = value_of_digits(@digits.bytes, 10) * pow10(@scale + 3)
  if @is_negative { -size } else { size }
}

spec fn Numeral.denominator(self) -> Int { pow10(-(@scale + 3)) }

// It's from -100 to 150, before any rounding.
pub spec fn Numeral.is_possible(self) -> Bool {
  -100_000 * @denominator() <= @numerator() <= 150_000 * @denominator()
}

// It's under half a hundredth from `stored`, or just half from one that's even.
pub spec fn Numeral.rounds_to(self, stored: Celsius) -> Bool {
  error = @numerator() - stored.units * 10 * @denominator()
  half = 5 * @denominator()
  if stored.units % 2 == 0 { -half <= error <= half } else { -half < error < half }
}

pub fn Numeral.celsius(self) -> Celsius? {
  claim (result is not none) == @is_possible()
  claim if result is some(rounded) { @rounds_to(rounded) }

  (thousandths, has_more) = try whole_part(@digits, @scale + 3)

  // Each tie and each end of the range is a whole thousandth, so one last digit can stand for all
  // that were cut off.
  size = thousandths * 10 + if has_more { 1 } else { 0 }
  fine = Fine.units(if @is_negative { -size } else { size })
  if not (-100 <= fine <= 150) { return none }
  stored = Degrees.from_decimal(fine, :half_even) else panic("it's in range")

  // The exact number is on the same side as `fine` of the tie below `stored`, and of the one above.
  prove -50 <= fine.units - stored.units * 100 <= 50
  spec exact = value_of_digits(@digits.bytes, 10) * pow10(@scale + 3)
  spec nearest = if @is_negative { -stored.units } else { stored.units }
  proof same_side(exact, @denominator(), thousandths, has_more, nearest * 10 - 5)  // one tie
  proof same_side(exact, @denominator(), thousandths, has_more, nearest * 10 + 5)  // the other
  stored
}

type Fine = Decimal(4)

// Returns the whole part of `digits` times ten to the power `scale`, and whether there's a fraction
// too. Returns none if it's a million or more.
fn whole_part(digits: Digits, scale: Int) -> (Int, Bool)? {
  spec exact = value_of_digits(digits.bytes, 10) * pow10(scale)
  spec one = pow10(-scale)
  claim match result {
    some((whole, has_fraction)) => 0 <= whole < 1_000_000
      and whole * one <= exact < (whole + 1) * one
      and has_fraction == (exact != whole * one)
    none => exact >= 1_000_000 * one
  }

  point = digits.size + scale
  var whole = 0, has_fraction = false
  for at, digit in digits.bytes {
    invariant whole * pow10(at - point) <= value_of_digits(digits.bytes[..at], 10)
    invariant value_of_digits(digits.bytes[..at], 10) < (whole + 1) * pow10(at - point)
    invariant has_fraction == (value_of_digits(digits.bytes[..at], 10) != whole * pow10(at - point))

    if at < point {
      whole = whole * 10 + Int(digit - '0')
      proof leading_digits(digits.bytes, at + 1)
      proof pow10_grows(-scale, digits.size - at - 1)
      if whole >= 1_000_000 { return none }
    } else if digit != '0' {
      has_fraction = true
    }
  }

  if whole > 0 {
    for zeros in 0..scale {
      invariant 0 < whole < 1_000_000
      invariant if scale > 0 { whole == value_of_digits(digits.bytes, 10) * pow10(zeros) }

      whole *= 10
      proof pow10_grows(zeros + 1, scale)
      if whole >= 1_000_000 { return none }
    }
  }

  (whole, has_fraction)
}

// The digits that follow can only add to what the first `count` are worth.
proof fn leading_digits(digits: [u8], count: Int) {
  require 0 <= count <= digits.size
  claim value_of_digits(digits, 10)
    >= value_of_digits(digits[..count], 10) * pow10(digits.size - count)

  if count < digits.size { leading_digits(digits[..digits.size - 1], count) }
}

// A number's whole part, and whether it has a fraction, say how it compares with any whole `mark`.
proof fn same_side(exact: Int, one: Int, whole: Int, has_fraction: Bool, mark: Int) {
  require one > 0, whole * one <= exact < (whole + 1) * one, has_fraction == (exact != whole * one)
  claim (exact < mark * one) == (whole < mark)
  claim (exact == mark * one) == (whole == mark and not has_fraction)
}
