// The addresses that --omit leaves out of the output.
import ./addresses { Address, Range, address_count, are_apart, complement, covers }
import ./fields { Field }
import ./memory { Image, puts }

// `ranges` are as the user gave them. `omitted` has the same addresses and `kept` has all the
// others, both in order, so that they can be searched and no address is met twice.
pub type Omission { pub readonly ranges: List<Range>, kept: List<Range>, omitted: List<Range> }
  claim are_apart(@kept) and are_apart(@omitted)
  claim every address in 0..address_count { covers(@kept, address) == not covers(@ranges, address) }
  claim every address: Int { covers(@omitted, address) == covers(@ranges, address) }

pub spec fn Omission.has(self, address: Int) -> Bool { covers(@ranges, address) }

pub spec fn Omission.is_absent_from(self, image: Image) -> Bool {
  every address: Int {
    every byte: u8 { not (@has(address) and puts(image.runs, address, byte)) }
  }
}

// The ranges may come in any order, and may overlap.
pub fn Omission.new(ranges: [Range]) -> Omission {
  claim result.ranges == ranges
  claim never panics

  kept = complement(ranges)

  // The complement of that has the user's addresses again, but sorted, and with overlaps joined.
  Omission { ranges, kept, omitted: complement(kept) }
}

// Reads FIRST-LAST,FIRST-LAST,…
pub fn Omission.read(text: Str) -> Omission {
  Omission.new(text.split(',').map(written => Range.read(written)))
}

pub fn Omission.omits(self, address: Address) -> Bool {
  claim result == @has(address)

  @kept_in(Range { first: address, last: address }).is_empty()
}

// The parts of the range that aren't omitted.
pub fn Omission.kept_in(self, range: Range) -> List<Range> {
  claim are_apart(result)
  claim every address: Int {
    covers(result, address) == (range.first <= address <= range.last and not @has(address))
  }

  claim never panics

  var parts = List<Range>()
  for kept in @kept[@kept.partition_point(each => each.last < range.first)..] {
    if kept.first > range.last { break }
    parts.push(Range { first: max(range.first, kept.first), last: min(range.last, kept.last) })
  }

  parts
}

// The lowest omitted address in the range.
pub fn Omission.first_in(self, range: Range) -> Address? {
  claim if result is some(address) { range.first <= address <= range.last and @has(address) }
  claim every address in range.first..(result else (range.last + 1)) { not @has(address) }

  next = try @omitted.get(@omitted.partition_point(each => each.last < range.first))
  if next.first <= range.last { max(next.first, range.first) } else { none }
}

// How many of the omitted addresses have a byte in the image.
pub fn Omission.count_in(self, image: Image) -> Int {
  claim never panics

  var total = 0
  for done, range in @omitted {
    invariant 0 <= total <= if done == 0 { 0 } else { @omitted[done - 1].last + 1 }

    total += image.count_in(range)
  }

  total
}

// Empties the omitted addresses.
pub fn Omission.remove_from(self, edit image: Image) {
  // No byte is left at an omitted address, and every other byte stays where it was.
  claim every address: Int {
    every byte: u8 {
      puts(image.runs, address, byte)
        == (puts((old image).runs, address, byte) and not @has(address))
    }
  }

  claim never panics

  // This saves a run that has no --omit from copying its image.
  if @ranges.is_empty() { return }
  image = image.within(@kept)
}

// A checksum that covers omitted bytes, and the lowest address of those.
pub data Affected { name: Text, from: Address }

// Whether the field is a checksum that covers an omitted byte of the image at this address.
pub spec fn Omission.affects(self, field: Field, image: Image, address: Int) -> Bool {
  field.encoding is :checksum(checksum)
    and covers(checksum.ranges, address)
    and @has(address)
    and image.byte_at(address) is not none
}

// The checksums that may be wrong once the image's omitted bytes are programmed, in the order
// given.
pub fn Omission.affected(self, declared: [Field], image: Image) -> List<Affected> {
  // None is left out, and no lower address is passed over.
  claim every field in declared {
    every address: Int {
      if @affects(field, image, address) {
        any found in result { found.name == field.name and found.from <= address }
      }
    }
  }

  // There's no false alarm.
  claim every found in result {
    any field in declared {
      field.name == found.name and @affects(field, image, found.from)
    }
  }

  // This saves a run that has no checksums from copying the omitted bytes.
  if not declared.any(field => field.is_checksum()) { return [] }

  lost = image.within(@omitted)
  var checksums = List<Affected>()
  for field in declared {
    if field.encoding is :checksum(checksum) and lowest_used(lost, checksum.ranges) is some(from) {
      checksums.push(Affected { name: field.name, from })
    }
  }

  checksums
}

fn lowest_used(image: Image, ranges: [Range]) -> Address? {
  claim if result is some(lowest) { covers(ranges, lowest) and image.byte_at(lowest) is not none }
  claim every address: Int {
    if covers(ranges, address) and image.byte_at(address) is not none {
      result is some(lowest) and lowest <= address
    }
  }

  ranges.filter_map(range => image.first_used(range)).min()
}
