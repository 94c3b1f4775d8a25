// Addresses and ranges of them, and how they're written.

// Both record formats have 32-bit addresses.
pub const address_count = 0x1_0000_0000

pub type Address = Int where 0 <= it < address_count

pub fn address_text(address: Address) -> Text { "0x{address.hex(8).upper_ascii()}" }

// The 0x is required, so that 08001000 can't be meant as hex and read as decimal.
pub fn read_hex(word: Str) -> Int? { (try word.lower_ascii().strip_prefix("0x")).parse_digits(16) }

pub fn read_address(word: Str) -> Address? { Address.of(try read_hex(word)) }

// It includes both of its ends.
pub data Range { first: Address, last: Address } where first <= last

pub fn Range.size(self) -> Int { @last - @first + 1 }

pub data WrongRange { message: Text }

// Reads FIRST-LAST.
pub fn Range.read(written: Str) -> Range {
  (from, to) = written.cut('-')
  (some(first), some(last)) = (read_address(from), read_address(to else "")) else fail WrongRange {
    message: "\"{written}\" isn't a range, such as 0x100-0x1FF, of addresses up to 0xFFFFFFFF",
  }

  if first > last {
    fail WrongRange { message: "the range {written} is backward" }
  }

  Range { first, last }
}

pub spec fn covers(ranges: [Range], address: Int) -> Bool {
  any range in ranges { range.first <= address <= range.last }
}

// Whether the ranges are in order, with a gap between each and the next.
pub spec fn are_apart(ranges: [Range]) -> Bool {
  every j in 0..ranges.size {
    every i in 0..j { ranges[i].last + 1 < ranges[j].first }
  }
}

// The addresses that are in none of these ranges, which may come in any order, and may overlap.
pub fn complement(ranges: [Range]) -> List<Range> {
  claim are_apart(result)
  claim every address in 0..address_count { covers(result, address) == not covers(ranges, address) }
  claim never panics

  in_order = ranges.sorted_by(range => range.first)
  var gaps = List<Range>(), next = 0
  for done, range in in_order {
    invariant every gap in gaps {
      gap.last + 1 < next
        and every later in done..in_order.size { gap.last < in_order[later].first }
    }

    invariant every earlier in in_order[..done] { earlier.last < next }
    invariant every address in 0..next {
      covers(gaps, address) == not covers(in_order[..done], address)
    }

    if next < range.first { gaps.push(Range { first: next, last: range.first - 1 }) }
    next = max(next, range.last + 1)
  }

  if next < address_count { gaps.push(Range { first: next, last: address_count - 1 }) }
  gaps
}
