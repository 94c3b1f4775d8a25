import ./addresses { WrongRange }
import ./samples { Span, block, image_of, ranges_of }

test "a range includes both of its ends, even those of memory" {
  var image = image_of([block(0, [1, 2, 3, 4, 5]), block(0xffff_fffe, [6, 7])])
  omission = Omission.read("0xFFFFFFFF-0xffffffff,0x2-0x3,0X0-0x0")
  expect omission.count_in(image) == 4
  omission.remove_from(edit image)
  expect image.runs == [block(1, [2]), block(4, [5]), block(0xffff_fffe, [6])]
}

test "a range that's malformed or past the last address is quoted" {
  range = each(
    "",
    "0x5",
    "0x5-",
    "-0x5",
    "5-0x6",
    "0x5-6",
    "0x-0x6",
    "0x5-0x6-0x7",
    " 0x5-0x6",
    "0x5-0xG",
    "0x+5-0x6",
    "0x0-0x100000000",
    "0x0-0x10000000000000001",
  )
  expect Omission.read("0x1-0x2,{range}") fails WrongRange {
    message: "\"{range}\" isn't a range, such as 0x100-0x1FF, of addresses up to 0xFFFFFFFF",
  }
}

test "removing matches a model that takes a byte at a time" (
  used: List<Span>,
  omitted: List<Span>,
) {
  addresses = List.filled_by(32, i => i).filter(address => used.any(span => span.has(address)))
  left = addresses.filter(address => not omitted.any(span => span.has(address)))
  var image = image_of(addresses.map(address => block(address, [u8(address)])))
  omission = Omission.new(ranges_of(omitted))
  expect omission.count_in(image) == addresses.size - left.size
  omission.remove_from(edit image)
  expect image == image_of(left.map(address => block(address, [u8(address)])))
}

test "the first omitted address is the lowest one" (field: Span, omitted: List<Span>) {
  lowest = List
    .filled_by(field.size, i => field.start + i)
    .first_where(address => omitted.any(span => span.has(address)))
  found = Omission.new(ranges_of(omitted)).first_in(field.range())
  expect found.map(address => Int(address)) == lowest
}
