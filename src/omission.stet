// The addresses that --omit leaves out of the output.
import ./memory { Image, Range, address_count }

// `ranges` are as the user gave them. `kept` has all the other addresses, in order, so that they
// can be searched.
pub type Omission { pub readonly ranges: List<Range>, kept: List<Range> }

// The ranges may come in any order, and may overlap.
pub fn Omission.new(ranges: [Range]) -> Omission {
  var kept = List<Range>(), next = 0
  for range in ranges.sorted_by(each => each.first) {
    if next < range.first { kept.push(Range { first: next, last: range.first - 1 }) }
    next = max(next, range.last + 1)
  }

  if next < address_count { kept.push(Range { first: next, last: address_count - 1 }) }
  Omission { ranges, kept }
}

// Reads FIRST-LAST,FIRST-LAST,…
pub fn Omission.read(text: Str) -> Omission {
  Omission.new(text.split(',').map(written => Range.read(written)))
}

// Empties the omitted addresses, and returns how many of them had a byte.
pub fn Omission.remove_from(self, edit image: Image) -> Int {
  // This saves a run that has no --omit from copying its image.
  if @ranges.is_empty() { return 0 }

  before = image.size()
  parts = @kept.flat_map(range => image.between(range.first, range.last + 1))
  image = memory.assemble(parts) catch _ { panic("the parts of one image agree") }
  before - image.size()
}
