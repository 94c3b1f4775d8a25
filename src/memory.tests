import ./samples { Low, block }

test "blocks are sorted, and those that touch are joined" {
  image = assemble([block(9, [9]), block(2, [3, 4]), block(5, []), block(0, [1, 2])])
  expect image.runs == [block(0, [1, 2, 3, 4]), block(9, [9])]
}

test "overlaps are allowed if they're identical" {
  expect assemble([block(0, [1, 2, 3]), block(1, [2]), block(2, [3, 4])]).runs
    == [block(0, [1, 2, 3, 4])]
  expect assemble([block(0, [1, 2, 3]), block(1, [2]), block(2, [7, 4])]) fails Conflict {
    address: 2,
    one: 3,
    other: 7,
  }
}

test "a block may end at the last address, but not beyond it" {
  expect Block.at(0xffff_fffe, [1, 2]) is not none
  expect Block.at(0xffff_ffff, [1, 2]) is none
}

test "overwriting changes just the bytes that it's given" {
  var image = assemble([block(0, [1, 2]), block(3, [3, 4, 5]), block(7, [6])])
  image.overwrite(4, [8, 9])
  image.overwrite(0, [7])
  expect image.runs == [block(0, [7, 2]), block(3, [3, 8, 9]), block(7, [6])]
}

// With so few values, blocks often agree where they overlap.
type Bit = u8 where it <= 1

test "assembling matches a map of single bytes" (parts: List<(Low, List<Bit>)>) {
  var expected = Map<Int, u8>(), disagree = false
  for (start, bytes) in parts {
    for i, byte in bytes {
      if expected.put(start + i, byte) is some(earlier) and earlier != byte { disagree = true }
    }
  }

  blocks = parts.map(((start, bytes)) => block(start, bytes.map(bit => u8(bit))))
  if disagree {
    expect assemble(blocks) fails Conflict { .. }
    return
  }

  var found = Map<Int, u8>()
  for run in assemble(blocks).runs {
    for i, byte in run.bytes { found[run.start + i] = byte }
  }

  expect found == expected
}
