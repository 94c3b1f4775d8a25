// The number that a cell stands for, in exact arithmetic. This is only for claims, and shares just
// `decimal.split` with the code that it judges.
import big
import decimal { Written }

// The number in a cell for a field with no scale: hex digits after 0x, or a decimal that has
// neither an exponent nor a fraction.
pub spec fn whole(cell: Str) -> Int? {
  if cell.starts_with("0x") or cell.starts_with("0X") {
    digits = cell.bytes[2..]
    if digits.size == 0 or any digit in digits { digit_of(digit) >= 16 } { return none }
    return value_of_digits(digits, 16)
  }

  if any byte in cell.bytes { byte is not ('0'..='9' | '+' | '-' | '.') } { return none }
  written = try decimal.split(cell)
  if any digit in written.fraction.bytes { digit != '0' } { return none }
  magnitude = value_of_digits(written.whole, 10)
  if written.is_negative { -magnitude } else { magnitude }
}

// Whether a cell is how a spreadsheet writes a long number that it has shortened: one digit,
// perhaps a point and digits, and then E+ and digits.
pub spec fn is_shortened(cell: [u8]) -> Bool {
  any at in 1..cell.size - 1 {
    are_digits(cell[..1])
      and (at == 1 or (cell[1] == '.' and are_digits(cell[2..at])))
      and cell[at] == 'E'
      and cell[at + 1] == '+'
      and are_digits(cell[at + 2..])
  }
}

spec fn are_digits(text: [u8]) -> Bool {
  text.size > 0 and every byte in text { '0' <= byte <= '9' }
}

// The cell's number times the scale, rounded to the nearest, with a tie going away from zero.
pub spec fn scaled(written: Written, scale: Int) -> Int {
  digits = value_of_digits(written.whole.bytes + written.fraction.bytes, 10)
  magnitude = nearest(digits * scale, written.exponent - written.fraction.size)
  if written.is_negative { -magnitude } else { magnitude }
}

// The whole number that's nearest to `units` times 10 to the `exponent`, with a tie going up.
pub spec fn nearest(units: Int, exponent: Int) -> Int {
  if exponent >= 0 { return units * pow10(exponent) }
  (2 * units + pow10(-exponent)) / (2 * pow10(-exponent))
}

// A calibration value is never off by more than half of the field's smallest step.
pub proof fn is_within_half_a_step(units: Int, places: Int) {
  require units >= 0, places >= 0
  claim -pow10(places) < 2 * (nearest(units, -places) * pow10(places) - units) <= pow10(places)
}

// Only one whole number is that close.
pub proof fn nearest_is_unique(units: Int, places: Int, close: Int) {
  require units >= 0, places >= 0
  require -pow10(places) < 2 * (close * pow10(places) - units) <= pow10(places)
  claim nearest(units, -places) == close
}

proof fn zero_moves_to_exponent(units: Int, exponent: Int) {
  require units >= 0
  claim nearest(units * 10, exponent) == nearest(units, exponent + 1)
}

// Zeros at either end of the digits can be left out.
pub proof fn zeros_are_dropped(digits: [u8], from: Int, to: Int, scale: Int, exponent: Int) {
  require 0 <= from <= to <= digits.size, scale >= 1
  require every i in 0..from { digits[i] == '0' }
  require every i in to..digits.size { digits[i] == '0' }
  claim nearest(value_of_digits(digits, 10) * scale, exponent)
    == nearest(value_of_digits(digits[from..to], 10) * scale, exponent + digits.size - to)

  if to < digits.size {
    shorter = digits[..digits.size - 1]
    zeros_are_dropped(shorter, from, to, scale, exponent + 1)
    zero_moves_to_exponent(value_of_digits(shorter, 10) * scale, exponent)
  } else {
    leading_zeros_are_dropped(digits, from)
  }
}

proof fn leading_zeros_are_dropped(digits: [u8], count: Int) {
  require 0 <= count <= digits.size, every i in 0..count { digits[i] == '0' }
  claim value_of_digits(digits, 10) == value_of_digits(digits[count..], 10)

  if digits.size > 0 {
    leading_zeros_are_dropped(digits[..digits.size - 1], min(count, digits.size - 1))
  }
}

proof fn size_bounds_value(digits: [u8]) {
  require every digit in digits { '0' <= digit <= '9' }
  claim value_of_digits(digits, 10) < pow10(digits.size)
  claim if digits.size > 0 and digits[0] != '0' {
    value_of_digits(digits, 10) >= pow10(digits.size - 1)
  }

  if digits.size > 0 { size_bounds_value(digits[..digits.size - 1]) }
}

// A number with 20 zeros after its point is too small for any scale to bring it to a half.
pub proof fn tiny_is_zero(digits: [u8], scale: Int, exponent: Int) {
  require every digit in digits { '0' <= digit <= '9' }
  require 1 <= scale < 1 << 63, digits.size + exponent < -20
  claim nearest(value_of_digits(digits, 10) * scale, exponent) == 0

  size_bounds_value(digits)
  pow10_of_sum(digits.size, 20)
  pow10_grows(digits.size + 20, -exponent)
}

// A number with more than 20 digits before its point is too large for any field.
pub proof fn huge_never_fits(digits: [u8], scale: Int, exponent: Int) {
  require every digit in digits { '0' <= digit <= '9' }
  require digits.size > 0, digits[0] != '0', scale >= 1, digits.size + exponent > 20
  claim nearest(value_of_digits(digits, 10) * scale, exponent) >= 1 << 64

  size_bounds_value(digits)
  if exponent >= 0 {
    pow10_of_sum(digits.size - 1, exponent)
    pow10_grows(20, digits.size - 1 + exponent)
  } else {
    pow10_of_sum(20, -exponent)
    pow10_grows(20 - exponent, digits.size - 1)
  }
}

// `significant` gives the same number, with no zero at either end of its digits.
pub proof fn significant_is_the_same(written: Written, scale: Int) {
  require scale >= 1, every c in written.whole.bytes + written.fraction.bytes { '0' <= c <= '9' }
  claim if written.significant() returns (digits, exponent) {
    magnitude = nearest(value_of_digits(digits, 10) * scale, exponent)
    scaled(written, scale) == (if written.is_negative { -magnitude } else { magnitude })
      and (every c in digits.bytes { '0' <= c <= '9' })
      and (digits.size == 0 or digits[0] != '0')
  }

  all = written.whole.bytes + written.fraction.bytes
  to = all.trim_end_chars("0").size
  zeros_are_dropped(
    all,
    to - all.trim_chars("0").size,
    to,
    scale,
    written.exponent - written.fraction.size,
  )
}

pub proof fn power_of_ten(exponent: Int) { claim big.power(10, exponent) == pow10(exponent) }

// Zeros after the point change nothing.
pub proof fn whole_is_not_rounded(written: Written) {
  require written.exponent == 0, every digit in written.fraction.bytes { digit == '0' }
  claim scaled(written, 1)
    == if written.is_negative {
      -value_of_digits(written.whole, 10)
    } else {
      value_of_digits(written.whole, 10)
    }

  digits = written.whole.bytes + written.fraction.bytes
  zeros_are_dropped(digits, 0, written.whole.size, 1, -written.fraction.size)
}
