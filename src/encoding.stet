// The types that a field can have, and how the text of a cell becomes a field's bytes.
import big
import codec
import decimal
import ./addresses { address_count }
import ./checksums { Checksum }
import ./hex_rules
import ./number_rules

pub type Order = little | big
pub type Width = Int where 1 <= it <= 8  // in bytes
pub type Length = Int where 1 <= it <= address_count
pub type Scale = Int where it >= 1

pub data Integer { width: Width, is_signed: Bool, order: Order }

pub type Encoding =
  | whole(Integer)
  | scaled(Integer, Scale)  // holds the value times the scale, rounded
  | f32(Order)
  | f64(Order)
  | text(Length)
  | hex(Length)
  | checksum(Checksum)  // is computed from the image, and takes no cell

pub fn Encoding.size(self) -> Length {
  match self {
    :whole(integer) | :scaled(integer, _) => integer.width
    :f32(_) => 4
    :f64(_) => 8
    :text(length) | :hex(length) => length
    :checksum(checksum) => checksum.algorithm.size
  }
}

pub fn Encoding.may_round(self) -> Bool {
  match self {
    :scaled(_, _) | :f32(_) | :f64(_) => true
    :whole(_) | :text(_) | :hex(_) | :checksum(_) => false
  }
}

// Why a value can't go in a field.
pub table Misfit | message: Str {
  empty          | "is empty"
  not_a_number   | "isn't a number"
  not_whole      | "isn't a whole number that's written out in full"
  out_of_range   | "is out of range"
  not_ascii      | "isn't printable ASCII"
  shortened      | "has an exponent, so a spreadsheet may have shortened it"
  sheet_error    | "is a spreadsheet's error"
  too_long       | "is too long"
  not_hex        | "isn't two hex digits for each byte"
  computed       | "can't be given, since a checksum is computed"
}

// Whether a field of this type can hold this cell.
pub spec fn Encoding.accepts(self, cell: Str) -> Bool {
  opaque
  cell.size > 0 and match self {
    :whole(integer) => number_rules.whole(cell) is some(number) and integer.can_hold(number)
    :scaled(integer, scale) =>
      decimal.split(cell) is some(written) and integer.can_hold(number_rules.scaled(written, scale))
    :f32(_) => cell.to_f32() is not none
    :f64(_) => cell.to_float() is not none
    :text(length) => cell.size <= length
      and not number_rules.is_shortened(cell)
      and not is_in_place_of_a_value(cell)
      and every byte in cell.bytes { ' ' <= byte <= '~' }
    :hex(length) => hex_rules.bytes_of(cell) is some(bytes) and bytes.size == length
    :checksum(_) => false
  }
}

// Whether a cell is what a spreadsheet shows for a formula that failed, or for a value that's too
// wide for its column.
spec fn is_in_place_of_a_value(cell: Str) -> Bool {
  errors = [
    "#N/A", "#REF!", "#VALUE!", "#DIV/0!", "#NAME?", "#NUM!", "#NULL!", "#SPILL!", "#CALC!",
    "#ERROR!",
  ]
  errors.has(cell) or (cell.size >= 3 and every byte in cell.bytes { byte == '#' })
}

// Whether a device that reads these bytes from a field of this type gets this cell's value.
pub spec fn Encoding.stands_for(self, bytes: [u8], cell: Str) -> Bool {
  opaque
  bytes.size == @size() and match self {
    :whole(integer) => number_rules.whole(cell) == integer.value_of(bytes)
    :scaled(integer, scale) => decimal.split(cell) is some(written)
      and number_rules.scaled(written, scale) == integer.value_of(bytes)
    :f32(order) => cell.to_f32() is some(number) and order.value_of(bytes) == number.bits()
    :f64(order) => cell.to_float() is some(number) and order.value_of(bytes) == number.bits()
    :text(_) => cell.bytes.is_prefix_of(bytes)
      and every i in cell.size..bytes.size { bytes[i] == 0 }
    :hex(_) => hex_rules.bytes_of(cell) == bytes
    :checksum(_) => false
  }
}

// Whether these bytes stand for this cell, and for no cell that has a different value.
pub spec fn Encoding.stands_only_for(self, bytes: [u8], cell: Str) -> Bool {
  opaque
  @stands_for(bytes, cell) and every other: Text {
    if @accepts(other) and @stands_for(bytes, other) { is_same_value(cell, other) }
  }
}

// Whether two cells are the same text, or two spellings of one whole number or of the same bytes.
spec fn is_same_value(one: Str, other: Str) -> Bool {
  one == other
    or (number_rules.whole(one) is some(number) and number_rules.whole(other) == number)
    or (hex_rules.bytes_of(one) is some(bytes) and hex_rules.bytes_of(other) == bytes)
}

pub proof fn is_exact_unless_it_may_round(encoding: Encoding, bytes: [u8], cell: Str) {
  require not encoding.may_round(), encoding.accepts(cell), encoding.stands_for(bytes, cell)

  about encoding.stands_only_for(bytes, cell)
  claim encoding.stands_only_for(bytes, cell)
}

pub fn Encoding.encode(self, value: Str) -> List<u8> {
  // A value fills its field exactly, so it can't spill into the next address.
  claim if succeeds { result.size == @size() }

  // It's refused just when it doesn't fit, and is never wrapped or cut short.
  claim succeeds == @accepts(value)
  claim if succeeds { @stands_for(result, value) }

  if value.is_empty() { fail Misfit.empty }
  match self {
    :whole(integer) => integer.encode(read_whole(value))
    :scaled(integer, scale) => integer.encode(read_scaled(value, scale))
    :f32(order) => order.arrange((value.to_f32() else fail float_misfit(value)).bits().be_bytes())
    :f64(order) => order.arrange((value.to_float() else fail float_misfit(value)).bits().be_bytes())
    :text(length) => encode_text(value, length)
    :hex(length) => {
      proof hex_rules.codec_reads_hex(value)
      bytes = codec.from_hex(value) else fail Misfit.not_hex
      if bytes.size != length { fail Misfit.not_hex }
      bytes
    }
    :checksum(_) => fail Misfit.computed
  }
}

pub fn Order.arrange(self, most_significant_first: [u8]) -> List<u8> {
  claim result.size == most_significant_first.size
  claim @value_of(result) == big_endian(most_significant_first)

  match self {
    :big => copy most_significant_first
    :little => most_significant_first.reversed()
  }
}

fn float_misfit(value: Str) -> Misfit {
  if decimal.split(value) is none { :not_a_number } else { :out_of_range }
}

pub spec fn Order.value_of(self, bytes: [u8]) -> Int {
  big_endian(if self is :big { bytes } else { bytes.reversed() })
}

// The number that a device reads from these bytes.
pub spec fn Integer.value_of(self, bytes: [u8]) -> Int {
  unsigned = @order.value_of(bytes)
  count = 1 << (8 * @width)
  if @is_signed and 2 * unsigned >= count { unsigned - count } else { unsigned }
}

pub spec fn Integer.can_hold(self, number: Int) -> Bool {
  count = 1 << (8 * @width)
  if @is_signed { -count <= 2 * number < count } else { 0 <= number < count }
}

fn Integer.encode(self, number: i128) -> List<u8> {
  claim succeeds == @can_hold(number)
  claim if succeeds { result.size == @width and @value_of(result) == number }

  count = i128(1) << (8 * @width)
  lowest = if @is_signed { -count / 2 } else { 0 }
  if number < lowest or number >= lowest + count { fail Misfit.out_of_range }
  unsigned = u64(if number < 0 { number + count } else { number })
  bytes = big.Nat.from_u64(unsigned).padded_bytes(@width) else panic("the number is in range")
  @order.arrange(bytes)
}

fn read_whole(value: Str) -> i128 {
  claim if succeeds { number_rules.whole(value) == result }
  claim if fails and number_rules.whole(value) is some(number) { number.abs() >= 1 << 64 }

  if (value.strip_prefix("0x") else value.strip_prefix("0X")) is some(digits) {
    is_hex = not digits.is_empty() and digits.bytes.all(digit => digit.to_digit(16) is not none)
    if not is_hex { fail Misfit.not_a_number }
    return digits.bytes.parse_digits_u64(16) else fail Misfit.out_of_range
  }

  // A spreadsheet saves a long serial number as 1.23457E+11, which has lost its last digits.
  written = decimal.split(value) else fail Misfit.not_a_number
  has_exponent = value.has('e') or value.has('E')
  if has_exponent or written.significant().1 < 0 { fail Misfit.not_whole }
  proof number_rules.whole_is_not_rounded(written)
  read_scaled(value, 1)
}

// Every scale, and every number that a field can hold, has at most this many digits.
const max_digits = 20

// Returns the value times the scale, rounded to the nearest whole number, with a tie going away
// from zero. It's exact, since a float would round twice.
fn read_scaled(value: Str, scale: Scale) -> i128 {
  claim if succeeds {
    decimal.split(value) is some(written) and result == number_rules.scaled(written, scale)
  }

  // A number is only refused if no field can hold it.
  claim if fails and decimal.split(value) is some(written) {
    number_rules.scaled(written, scale).abs() >= 1 << 64
  }

  written = decimal.split(value) else fail Misfit.not_a_number
  (digits, exponent) = written.significant()
  proof number_rules.significant_is_the_same(written, scale)

  // These are settled first, so that 1e999999999 isn't worked out.
  if digits.is_empty() or digits.size + exponent < -max_digits {
    prove digits.is_empty() or number_rules.scaled(written, scale) == 0 by {
      if not digits.is_empty() { number_rules.tiny_is_zero(digits, scale, exponent) }
    }

    return 0
  }

  if digits.size + exponent > max_digits {
    proof number_rules.huge_never_fits(digits, scale, exponent)
    fail Misfit.out_of_range
  }

  magnitude = big.Nat.parse_decimal(digits, digits.size) else panic("`split` checked the digits")
  product = big.Integer.from_sign_and_magnitude(written.is_negative, magnitude).mul_int(scale)
  power = big.Integer.from_int(10).pow(exponent.abs())
  rounded = if exponent >= 0 {
    product.mul(power)
  } else {
    product.div_rounded(power, :half_up) else panic("a power of ten isn't zero")
  }

  proof number_rules.power_of_ten(exponent.abs())
  prove power.value() == pow10(exponent.abs())
  spec units = value_of_digits(digits, 10) * scale
  prove product.value() == if written.is_negative { -units } else { units }
  prove rounded.value() == number_rules.scaled(written, scale) by {
    if exponent < 0 {
      number_rules.nearest_is_unique(
        units,
        -exponent,
        if written.is_negative { -rounded.value() } else { rounded.value() },
      )
    }
  }

  rounded.to_i128() else fail Misfit.out_of_range
}

fn encode_text(value: Str, length: Length) -> List<u8> {
  claim succeeds
    == (value.size <= length
      and not number_rules.is_shortened(value)
      and not is_in_place_of_a_value(value)
      and every byte in value.bytes { ' ' <= byte <= '~' })

  // All of the text is there, and only zeros follow it.
  claim if succeeds {
    result.size == length and result[..value.size] == value.bytes
  }

  claim if succeeds {
    every i in value.size..length { result[i] == 0 }
  }

  if not value.bytes.all(byte => byte is ' '..='~') { fail Misfit.not_ascii }
  if looks_shortened(value) { fail Misfit.shortened }
  if is_spreadsheet_error(value) { fail Misfit.sheet_error }
  if value.size > length { fail Misfit.too_long }
  var bytes = copy value.bytes
  bytes.grow_to(length, 0)
  bytes
}

pub fn is_spreadsheet_error(value: Str) -> Bool {
  name = value.strip_prefix("#") else return false
  match name {
    "N/A" | "REF!" | "VALUE!" | "DIV/0!" | "NAME?" => true
    "NUM!" | "NULL!" | "SPILL!" | "CALC!" | "ERROR!" => true
    else => value.size >= 3 and value.bytes.all(byte => byte == '#')
  }
}

// A spreadsheet saves a long number, such as an IMEI, as 8.61235E+14.
pub fn looks_shortened(value: [u8]) -> Bool {
  claim result == number_rules.is_shortened(value)

  (mantissa, some(exponent)) = value.cut('E') else return false
  (first, fraction) = mantissa.cut('.')
  first.size == 1
    and is_number(first)
    and (if fraction is some(digits) { is_number(digits) } else { true })
    and exponent.strip_prefix("+") is some(power)
    and is_number(power)
}

fn is_number(digits: [u8]) -> Bool {
  not digits.is_empty() and digits.all(digit => digit.is_digit())
}
