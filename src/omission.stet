// The addresses that --omit leaves out of the output.
import ./memory { Address, Image, Range, address_count }

// `ranges` are as the user gave them. `kept` has all the other addresses, in order, so that they
// can be searched.
pub type Omission { pub readonly ranges: List<Range>, kept: List<Range> }

pub spec fn Omission.has(self, address: Int) -> Bool {
  any range in @ranges { range.first <= address <= range.last }
}

// The ranges may come in any order, and may overlap.
pub fn Omission.new(ranges: [Range]) -> Omission {
  var kept = List<Range>(), next = 0
  for range in ranges.sorted_by(each => each.first) {
    if next < range.first { kept.push(Range { first: next, last: range.first - 1 }) }
    next = max(next, range.last + 1)
  }

  if next < address_count { kept.push(Range { first: next, last: address_count - 1 }) }
  Omission { ranges, kept }
}

// Reads FIRST-LAST,FIRST-LAST,…
pub fn Omission.read(text: Str) -> Omission {
  Omission.new(text.split(',').map(written => Range.read(written)))
}

pub fn Omission.omits(self, address: Address) -> Bool {
  @kept_between(address, address + 1).is_empty()
}

// The addresses from `start` up to `end` that aren't omitted.
pub fn Omission.kept_between(self, start: Address, end: Int) -> List<Range> {
  require start < end

  var parts = List<Range>()
  for range in @kept[@kept.partition_point(each => each.last < start)..] {
    if range.first >= end { break }
    parts.push(Range { first: max(start, range.first), last: min(end - 1, range.last) })
  }

  parts
}

// The lowest omitted address from `start` up to `end`.
pub fn Omission.first_between(self, start: Address, end: Int) -> Address? {
  require start < end <= address_count

  part = @kept_between(start, end).first() else return start
  if part.first > start { start } else if part.last + 1 < end { part.last + 1 } else { none }
}

// Empties the omitted addresses, and returns how many of them had a byte.
pub fn Omission.remove_from(self, edit image: Image) -> Int {
  // This saves a run that has no --omit from copying its image.
  if @ranges.is_empty() { return 0 }

  before = image.size()
  parts = @kept.flat_map(range => image.between(range.first, range.last + 1))
  image = memory.assemble(parts) catch _ { panic("the parts of one image agree") }
  before - image.size()
}
