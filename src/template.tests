import ./fields_file
import ./samples { block, image_of }

fn stamped(blocks: [Block], declared: Str, values: [List<u8>]) -> List<Block> {
  Template.new(image_of(blocks), fields_file.read(declared)).stamp(values).runs
}

test "a field replaces the bytes under it" {
  expect stamped([block(0, [1, 2, 3, 4])], "a 0x1 hex:2", [[8, 9]]) == [block(0, [1, 8, 9, 4])]
}

test "a field in a gap fills only its own addresses" {
  expect stamped([block(0, [1])], "a 0x4 u8\nb 0x2 u8", [[9], [8]])
    == [block(0, [1]), block(2, [9]), block(4, [8])]
}

test "a field may span runs and gaps" {
  expect stamped([block(0, [1, 2]), block(3, [3]), block(5, [4, 5])], "a 0x1 hex:5", [
    [9, 8, 7, 6, 0],
  ]) == [block(0, [1, 9, 8, 7, 6, 0, 5])]
}

test "a field may end at the last address" {
  expect stamped([block(0xffff_fffe, [1, 2])], "a 0xFFFFFFFF u8", [[9]])
    == [block(0xffff_fffe, [1, 9])]
}

test "a checksum covers the firmware, the values and the fill, and changes only its own bytes" {
  expect stamped(
    [block(0, "12??"), block(5, "678"), block(0x10, [1, 2, 3, 4])],
    "c 0x11 ccitt16be range=0x0-0x7 fill=0x35\na 0x2 text:2",
    [[0x33, 0x34]],
  ) == [block(0, "1234"), block(5, "678"), block(0x10, [1, 0xa1, 0x2b, 4])]
}

test "a checksum covers another's finished bytes, whichever comes first" {
  inner = "inner 0x20 modbus16le range=0x0-0x7"
  at = each(0x10, 0x30)
  outer = "outer 0x{at.hex(1)} crc32be range=0x20-0x21"
  expect stamped([block(0, "12345678")], each("{inner}\n{outer}", "{outer}\n{inner}"), [])
    == image_of([
      block(0, "12345678"),
      block(0x20, [0xdd, 0x37]),
      block(at, [0xcd, 0xf2, 0xc, 0xa2]),
    ]).runs
}

test "with no fill, a range may have fields in it, but no empty address" {
  declared = "b 0x20 crc32le range=0x9-0x9\na 0x10 crc32le range=0x0-0x2,0x20-0x24\nv 0x1 u16le"
  expect stamped([block(0, [1])], declared, [[2, 3]]) fails Unfilled { name: "a", address: 0x24 }
  expect stamped([block(0, [1]), block(9, [1]), block(0x24, [1])], declared, [[2, 3]]).size == 4
}
