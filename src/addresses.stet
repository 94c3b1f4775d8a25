// Addresses and ranges of them, and how they're written.

// Both record formats have 32-bit addresses.
pub const address_count = 0x1_0000_0000

pub type Address = Int where 0 <= it < address_count

pub fn address_text(address: Address) -> Text { "0x{address.hex(8).upper_ascii()}" }

// The 0x is required, so that 08001000 can't be meant as hex and read as decimal.
pub fn read_hex(word: Str) -> Int? { (try word.lower_ascii().strip_prefix("0x")).parse_digits(16) }

pub fn read_address(word: Str) -> Address? { Address.of(try read_hex(word)) }

// It includes both of its ends.
pub data Range { first: Address, last: Address } where first <= last

pub fn Range.size(self) -> Int { @last - @first + 1 }

pub data WrongRange { message: Text }

// Reads FIRST-LAST.
pub fn Range.read(written: Str) -> Range {
  (from, to) = written.cut('-')
  (some(first), some(last)) = (read_address(from), read_address(to else "")) else fail WrongRange {
    message: "\"{written}\" isn't a range, such as 0x100-0x1FF, of addresses up to 0xFFFFFFFF",
  }

  if first > last {
    fail WrongRange { message: "the range {written} is backward" }
  }

  Range { first, last }
}
