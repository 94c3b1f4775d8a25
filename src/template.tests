import ./samples { block, image_of }

fn stamped(blocks: [Block], declared: Str, values: [List<u8>]) -> List<Block> {
  Template.new(image_of(blocks), fields.read(declared)).stamp(values).runs
}

test "a field replaces the bytes under it" {
  expect stamped([block(0, [1, 2, 3, 4])], "a 0x1 hex:2", [[8, 9]]) == [block(0, [1, 8, 9, 4])]
}

test "a field in a gap fills only its own addresses" {
  expect stamped([block(0, [1])], "a 0x4 u8\nb 0x2 u8", [[9], [8]])
    == [block(0, [1]), block(2, [9]), block(4, [8])]
}

test "a field may span runs and gaps" {
  expect stamped([block(0, [1, 2]), block(3, [3]), block(5, [4, 5])], "a 0x1 hex:5", [
    [9, 8, 7, 6, 0],
  ]) == [block(0, [1, 9, 8, 7, 6, 0, 5])]
}

test "a field may end at the last address" {
  expect stamped([block(0xffff_fffe, [1, 2])], "a 0xFFFFFFFF u8", [[9]])
    == [block(0xffff_fffe, [1, 9])]
}
