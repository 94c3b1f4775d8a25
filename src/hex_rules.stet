// What the text of a hex file means, as far as both formats agree. This module, intel_rules and
// srec_rules are only for claims. They share no code or constant with the readers and writers that
// they judge, so keep them apart from those.
import codec

pub spec data Placed { address: Int, byte: u8 }

// What a file says: each byte with its address, in the file's order, and any start address.
pub spec data Meaning { bytes: List<Placed>, start: Int? }

pub spec fn Meaning.puts(self, address: Int, byte: u8) -> Bool {
  any placed in @bytes { placed.address == address and placed.byte == byte }
}

// Returns none if a byte is past the last address.
pub spec fn Meaning.with_bytes(self, more: [Placed]) -> Meaning? {
  if any placed in more { placed.address > 0xffff_ffff } { return none }
  Meaning { ..self, bytes: @bytes + more }
}

pub spec fn placed_from(address: Int, bytes: [u8]) -> List<Placed> {
  claim result.size == bytes.size
  claim every i in 0..bytes.size { result[i] == Placed { address: address + i, byte: bytes[i] } }

  range_list(0, bytes.size).map(i => Placed { address: address + i, byte: bytes[i] })
}

// The lines that aren't blank, without the spaces around them.
pub spec fn records_in(text: [u8]) -> List<[u8]> { without_blanks(text.parts('\n')) }

pub spec fn without_blanks(lines: [[u8]]) -> List<[u8]> {
  lines.map(line => line.trim()).filter(line => line.size > 0)
}

// The bytes that these pairs of hex digits stand for.
pub spec fn bytes_of(digits: [u8]) -> List<u8>? {
  if digits.size % 2 != 0 or any digit in digits { digit_of(digit) >= 16 } { return none }
  range_list(0, digits.size / 2)
    .map(i => u8(digit_of(digits[2 * i]) * 16 + digit_of(digits[2 * i + 1])))
}

// Whether a new line can begin after this text.
pub spec fn ends_a_line(text: [u8]) -> Bool { text.size == 0 or text[text.size - 1] == '\n' }

spec fn capital_digit(value: Int) -> u8 {
  require 0 <= value < 16
  claim digit_of(result) == value and result is '0'..='9' | 'A'..='F'

  u8(if value < 10 { '0' + value } else { 'A' + value - 10 })
}

pub spec fn capital_hex(bytes: [u8]) -> List<u8> {
  claim result.size == 2 * bytes.size
  claim every digit in result { digit is '0'..='9' | 'A'..='F' }
  claim every i in 0..bytes.size {
    bytes[i] == digit_of(result[2 * i]) * 16 + digit_of(result[2 * i + 1])
  }

  claim bytes_of(result) == bytes

  last = bytes.last() else return []
  capital_hex(bytes[..bytes.size - 1]) + [capital_digit(last / 16), capital_digit(last % 16)]
}

// The bytes, and then the checksum that brings their sum to `total`.
pub spec fn with_checksum(bytes: [u8], total: u8) -> List<u8> {
  claim result.sum() % 256 == total

  bytes + [u8((total - bytes.sum()).floor_mod(256))]
}

pub proof fn codec_reads_hex(digits: [u8]) { claim codec.hex_decoded(digits) == bytes_of(digits) }

pub proof fn capital_hex_joins(a: [u8], b: [u8]) {
  claim capital_hex(a + b) == capital_hex(a) + capital_hex(b)
}

proof fn records_join(a: [u8], b: [u8]) {
  claim records_in(a + ['\n'] + b) == records_in(a) + records_in(b)

  parts_join(a, '\n', b)
}

// A line that's added is found again as one more record.
pub proof fn line_is_a_record(text: [u8], record: [u8]) {
  require ends_a_line(text), record.size > 0, every c in record { c > ' ' }
  claim records_in(text + record + ['\n']) == records_in(text) + [record]

  prove record.trim() == record

  records_join(record, [])
  prove records_in(record + ['\n']) == [record]
  if text.size > 0 {
    before = text[..text.size - 1]
    records_join(before, [])
    records_join(before, record + ['\n'])
    prove text == before + ['\n'] + []
    prove text + record + ['\n'] == before + ['\n'] + (record + ['\n'])
    prove records_in(text) == records_in(before)
  }
}
