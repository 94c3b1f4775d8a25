const u16le = Integer { width: 2, is_signed: false, order: :little }
const i16be = Integer { width: 2, is_signed: true, order: :big }
const u64be = Integer { width: 8, is_signed: false, order: :big }
const i64le = Integer { width: 8, is_signed: true, order: :little }

fn hex(encoding: Encoding, value: Str) -> Text { codec.hex(encoding.encode(value)) }

test "whole numbers are written in decimal or hex" {
  expect hex(
    :whole(u16le),
    each("4660", "+4660", "004660", "4660.00", "0x1234", "0X1234", "0x000000000000000001234"),
  ) == "3412"
  expect hex(:whole(i16be), "-2") == "fffe"
  expect hex(:whole(u16le), each("0", "-0", "0.0")) == "0000"
  expect hex(:whole(u16le), each("1.5", "1.2E+3")) fails :not_whole
  expect hex(
    :whole(u16le),
    each("ten", "0x", "0x-1", "0x+1", "0x1g", "0x1_0", "1,000", "-", "１"),
  ) fails :not_a_number
  expect hex(:whole(u16le), "") fails :empty
}

test "a whole number has no exponent, not even 0" {
  // The first is 0x12E0 without its 0x, and the second is how a spreadsheet may show 1.004.
  expect hex(:whole(u16le), each("12E0", "1.00E+00", "7e-00")) fails :not_whole
}

test "the ends of a range fit, and the next numbers don't" {
  expect hex(:whole(u16le), "65535") == "ffff"
  expect hex(:whole(u16le), each("65536", "-1")) fails :out_of_range
  expect hex(:whole(i16be), "-32768") == "8000"
  expect hex(:whole(i16be), each("-32769", "32768", "0xFFFF")) fails :out_of_range
  expect hex(:whole(u64be), each("18446744073709551615", "0xFFFFFFFFFFFFFFFF"))
    == "ffffffffffffffff"
  expect hex(:whole(u64be), each("18446744073709551616", "0x10000000000000000")) fails :out_of_range
  expect hex(:whole(i64le), "-9223372036854775808") == "0000000000000080"
}

test "a scaled value is rounded once, with ties away from zero" {
  expect hex(:scaled(i16be, 32768), "-1") == "8000"
  expect hex(:scaled(i16be, 100), each("1.005", "1005e-3")) == "0065"  // A float gives 100.
  expect hex(:scaled(i16be, 100), "-1.005") == "ff9b"
  expect hex(:scaled(i16be, 100), "1.00499999999999999999999999999999999999999999") == "0064"
  expect hex(:scaled(i16be, 32768), "0.99999") fails :out_of_range
}

test "extreme exponents and scales" {
  expect hex(:scaled(u16le, 10), each("1e-999999999999999999999", "0e999999999")) == "0000"
  expect hex(:scaled(u16le, 10), "1e999999999999999999999") fails :out_of_range
  expect hex(:scaled(u16le, Int.max_value()), "6e-20") == "0100"
  expect hex(:scaled(u64be, Int.max_value()), "99999999999999999999") fails :out_of_range
}

test "scaling matches plain arithmetic" (thousandths: i32, factor: u16) {
  scale = Int(factor) + 1
  nearest = (Int(thousandths).abs() * scale + 500) / 1000 * Int(thousandths).sign()
  expect Encoding.scaled(i64le, scale).encode(decimal.text(thousandths, 3))
    == u64.wrap(nearest).le_bytes()
}

test "floats" {
  expect hex(:f32(:big), "1.5") == "3fc00000"
  expect hex(:f32(:little), "-1e-1") == "cdccccbd"
  expect hex(:f64(:big), "0.1") == "3fb999999999999a"
  expect hex(:f32(:big), "1e39") fails :out_of_range
  expect hex(:f64(:big), each("nan", "inf")) fails :not_a_number
}

test "text is padded with zeros, and hex has to fill its field" {
  expect hex(:text(4), "A 1") == "41203100"
  expect hex(:text(2), "A1") == "4131"
  expect hex(:text(2), "A12") fails :too_long
  expect hex(:text(8), each("深圳", "a\nb")) fails :not_ascii
  expect hex(:hex(3), "00aBcD") == "00abcd"
  expect hex(:hex(3), each("abcd", "00abcdef", "0abcd", "00abcg")) fails :not_hex
}

test "text is only refused if all of it has the spreadsheet's form" {
  expect hex(:text(each(4, 15)), each("8.61235E+14", "1E+3", "0.0E+000")) fails :shortened
  near_miss = each(
    "12E+4",
    "R1.5E+2",
    "1.5E+2B",
    "1.E+3",
    ".5E+3",
    "E+3",
    "1E+",
    "1E3",
    "1E-3",
    "1e+3",
    "-1E+3",
    "1.2.3E+4",
    "1E+2E+3",
    "1,5E+3",
  )
  expect Encoding.text(near_miss.size).encode(near_miss) == near_miss.bytes
}

test "text is only refused if all of it is a spreadsheet's error" {
  error = each(
    "#N/A",
    "#REF!",
    "#VALUE!",
    "#DIV/0!",
    "#NAME?",
    "#NUM!",
    "#NULL!",
    "#SPILL!",
    "#CALC!",
    "#ERROR!",
    "###",
    "########",
  )
  expect hex(:text(each(2, 15)), error) fails :sheet_error
  for near_miss in ["#", "##", "#12", "N/A", "#n/a", "#N/A2", "#REF", "###1", "1###", "## #"] {
    expect Encoding.text(near_miss.size).encode(near_miss) == near_miss.bytes
  }
}

type Places = Int where 0 <= it <= 14

test "a shortened number only goes in a field that's meant to round" (
  number: u64,
  places: Places,
  integer: Integer,
) {
  digits = "{number}"
  kept = digits[1..].first_bytes(places)
  point = if kept.is_empty() { "" } else { "." }
  cell = "{digits[..1]}{point}{kept}E+{(digits.size - 1).zero_pad(2)}"
  for exact in [Encoding.text(32), :whole(integer), :hex(cell.size / 2)] {
    expect exact.encode(cell) fails _
  }

  expect Encoding.f64(:big).encode(cell).size == 8
}

test "no text crashes the reading of a number" (value: Text, integer: Integer, scale: Scale) {
  _ = each(Encoding.whole(integer), :scaled(integer, scale)).encode(value) catch _ { return }
}
