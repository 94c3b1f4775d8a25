import ./samples { Stretch, block, image_near_edges, image_of }

const end = ":00000001FF\n"

test "data goes to its offset from the latest base" {
  text = ":0300300002337A1E\n:020000021200EA\n:01000100AA54\n:020000020000FC\n:020000040800F2\n:01000100BB43\n{end}"
  expect read(text).blocks()
    == [block(0x30, [0x02, 0x33, 0x7a]), block(0x1_2001, [0xaa]), block(0x800_0001, [0xbb])]
}

test "only a data record is refused while the other kind of base isn't 0" {
  bases = each(":020000021200EA\n:020000040800F2\n", ":020000040800F2\n:020000021200EA\n")
  expect read("{bases}{each(":01000100BB43", ":0000000000")}\n{end}") fails Damage {
    line: 3,
    problem: :two_bases,
  }

  expect read("{bases}:04000005080001C12D\n{end}").start == 0x800_01c1
}

test "an offset wraps around in a segment, and carries from a linear base" {
  expect read(":020000021000EC\n:02FFFF000102FD\n{end}").blocks()
    == [block(0x1_ffff, [1]), block(0x1_0000, [2])]
  expect read(":020000040001F9\n:02FFFF000102FD\n{end}").blocks() == [block(0x1_ffff, [1, 2])]
}

test "both kinds of start address are read" {
  expect read(":0400000312000034B3\n{end}").start == 0x1_2034
  expect read(":04000005080001C12D\n{end}").start == 0x800_01c1
  expect read(end).start is none
}

test "small letters, blank lines, spaces and CR LF are accepted" {
  expect read("\r\n :01000100aa54 \r\n\r\n:00000001ff").blocks() == [block(1, [0xaa])]
}

test "damage is refused, with its line" {
  expect read("\nS9030000FC\n") fails Damage { line: 2, problem: :not_a_record }
  expect read(":0100010GAA54\n") fails Damage { line: 1, problem: :not_hex }
  expect read(":\n") fails Damage { line: 1, problem: :wrong_length }
  expect read(":02000100AA53\n") fails Damage { line: 1, problem: :wrong_length }
  expect read(":01000100AA55\n") fails Damage { line: 1, problem: :wrong_checksum }
  expect read(":00000006FA\n") fails Damage { line: 1, problem: :unknown_type }
  expect read(":0100000408F3\n") fails Damage { line: 1, problem: :wrong_shape }
  expect read(":02000004FFFFFC\n:02FFFF000102FD\n") fails Damage {
    line: 2,
    problem: :past_last_address,
  }

  expect read(":0400000312000034B3\n:04000005080001C12D\n") fails Damage {
    line: 2,
    problem: :second_start,
  }

  expect read("{end}:01000100AA54\n") fails Damage { line: 2, problem: :after_end }
  expect read(":01000100AA54\n") fails Damage { line: 1, problem: :no_end }
}

const sample = ":02FFFE000102FE\n:020000040001F9\n:0100000003FC\n:04000005080001C12D\n{end}"

test "a run is cut at a 64 KiB boundary" {
  expect write(image_of([block(0xfffe, [1, 2, 3])]), 0x800_01c1) == sample.bytes
}

test "a file that's cut short anywhere is refused" {
  expect read(sample.bytes[..each(0..sample.size - 1)]) fails Damage { .. }
}

test "no change to one character goes unnoticed" {
  var text = copy sample.bytes
  at = each(0..text.size)
  for byte in "0123456789ABCDEF:S \n".bytes {
    text[at] = byte
    if text.trim() != sample.bytes.trim() { expect read(text) fails Damage { .. } }
  }
}

test "what's written reads back the same" (stretches: List<Stretch>, salt: u8, start: Address?) {
  image = image_near_edges(stretches, salt)
  contents = read(write(image, start))
  expect image_of(contents.blocks()) == image
  expect contents.start == start
}

test "a record with a good checksum never crashes the reader" (frames: List<(u16, u8, List<u8>)>) {
  var text = List<u8>()
  for (offset, kind, bytes) in frames {
    body = bytes.first_items(255)
    records.add_line(
      edit text,
      ":",
      concat([[u8(body.size)], offset.be_bytes(), [kind % 7]]),
      body,
      0,
    )
  }

  _ = read(concat([text, end])) catch Damage { .. } { return }
}
