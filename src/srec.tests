import ./samples { Stretch, block, image_near_edges, image_of }

const end = "S9030000FC\n"

test "addresses of all three widths are read, and the header is skipped" {
  contents = read(
    "S00600004844521B\nS1041234AA0B\nS205123456BBA3\nS30612345678CC19\nS5030003F9\nS705080001C130\n"
  )
  expect contents.blocks()
    == [block(0x1234, [0xaa]), block(0x12_3456, [0xbb]), block(0x1234_5678, [0xcc])]
  expect contents.start == 0x800_01c1
}

test "an end record with 0 gives no start address" { expect read(end).start is none }

test "a final count can stand in for the end record" {
  expect read("S1041234AA0B\nS5030001FB\n").blocks() == [block(0x1234, [0xaa])]
}

test "damage is refused, with its line" {
  expect read("\n:00000001FF\n") fails Damage { line: 2, problem: :not_a_record }
  expect read("S4030000FC\n") fails Damage { line: 1, problem: :unknown_type }
  expect read("S1041234AA0\n") fails Damage { line: 1, problem: :not_hex }
  expect read("S1051234AA0A\n") fails Damage { line: 1, problem: :wrong_length }
  expect read("S1041234AA0C\n") fails Damage { line: 1, problem: :wrong_checksum }
  expect read("S3031234B6\n") fails Damage { line: 1, problem: :wrong_shape }
  expect read("S9041234AA0B\n") fails Damage { line: 1, problem: :wrong_shape }
  expect read("S307FFFFFFFF0102F9\n") fails Damage { line: 1, problem: :past_last_address }
  expect read("S1041234AA0B\nS5030002FA\n") fails Damage { line: 2, problem: :wrong_count }
  expect read("{end}S1041234AA0B\n") fails Damage { line: 2, problem: :after_end }
  expect read("S1041234AA0B\n") fails Damage { line: 1, problem: :no_end }
}

// No checksum covers the type digit, and many tools write no count that would show the loss.
test "a data record that's damaged into a header is refused" {
  record = each("S1041234AA0B", "S205123456BBA3", "S30612345678CC19")
  expect read("S0030000FC\nS0{record[2..]}\n{end}") fails Damage {
    line: 2,
    problem: :header_address,
  }
}

test "only blank lines may come before a header" {
  header = "S0030000FC\n"
  expect read("\n \r\n{header}{end}").pieces.is_empty()
  first = each(header, "S1041234AA0B\n", "S1030000FC\n", "S5030000FC\n")
  expect read("{first}\n{header}{end}") fails Damage { line: 3, problem: :late_header }
}

const counted = "S00600004844521B\nS1051234AABB4F\nS5030001FB"
const sample = "{counted}\nS9031234B6\n"

test "a file that's cut short is refused, unless it stops at its count" {
  size = each(0..sample.size - 1)
  if sample[..size].trim() == counted {
    expect read(sample[..size]).blocks() == read(sample).blocks()
  } else {
    expect read(sample[..size]) fails Damage { .. }
  }
}

// These changes of a type digit give valid files. The first two move the bytes of the only data
// record, which README.md warns of. The third makes the count a data record with no bytes, which
// does no harm.
const valid_changes: List<Text> = ["S2051234", "S3051234", "S1030001"]

test "no other change to one character goes unnoticed" {
  var text = copy sample.bytes
  at = each(0..text.size)
  for byte in "0123456789ABCDEF:S \n".bytes {
    text[at] = byte
    if text.trim() != sample.bytes.trim()
        and not valid_changes.any(change => text.contains(change)) {
      expect read(text) fails Damage { .. }
    }
  }
}

fn written(address: Address, start: Address?) -> Text {
  write(image_of([block(address, [0xaa])]), start).utf8_lossy()
}

test "the narrowest records that hold every address are written" {
  expect written(0xffff, none) == "S0030000FC\nS104FFFFAA53\nS5030001FB\n{end}"
  expect written(0x1_0000, none) == "S0030000FC\nS205010000AA4F\nS5030001FB\nS804000000FB\n"
  expect written(0, 0x800_01c1) == "S0030000FC\nS30600000000AA4F\nS5030001FB\nS705080001C130\n"
}

test "a count is as wide as it has to be" {
  expect narrowest(:count, 0xffff) == :s5
  expect narrowest(:count, 0x1_0000) == :s6
  expect narrowest(:count, 0x100_0000) is none
}

test "what's written reads back the same" (stretches: List<Stretch>, salt: u8, start: Address?) {
  image = image_near_edges(stretches, salt)
  contents = read(write(image, start))
  expect image_of(contents.blocks()) == image
  expect contents.start == if start == 0 { none } else { start }
}

test "a record with a good checksum never crashes the reader" (frames: List<(u8, List<u8>)>) {
  var text = List<u8>()
  for (kind, bytes) in frames {
    body = bytes.first_items(254)
    records.add_line(edit text, "S{kind % 10}", [u8(body.size + 1)], body, 0xff)
  }

  _ = read(concat([text, end])) catch Damage { .. } { return }
}
