import ./samples { LineEnd }

test "fields are read, and comments are skipped" {
  layout = read(
    "\u{feff}# name address type\r\n\r\n序列号\t0x10 text:4 # the label\ngain 0XfC  i16le  scale=100"
  )
  i16le = Integer { width: 2, is_signed: true, order: :little }
  expect layout.fields == [
    Field { name: "序列号", start: 0x10, encoding: :text(4), type_name: "text:4" },
    Field {
      name: "gain",
      start: 0xfc,
      encoding: :scaled(i16le, 100),
      type_name: "i16le scale=100",
    },
  ]
}

test "types" {
  expect read_type("u8") == :whole(Integer { width: 1, is_signed: false, order: :big })
  expect read_type("i8") == :whole(Integer { width: 1, is_signed: true, order: :big })
  expect read_type("i24be") == :whole(Integer { width: 3, is_signed: true, order: :big })
  expect read_type("u64le") == :whole(Integer { width: 8, is_signed: false, order: :little })
  expect read_type("f32be") == :f32(:big)
  expect read_type("f64le") == :f64(:little)
  expect read_type("hex:6") == :hex(6)
  expect read_type(
    each("u16", "f32", "u12le", "u0le", "u72le", "f16le", "le", "text", "text:0", "word:2")
  ) is none
}

fn mistake(text: Str) -> Text {
  _ = read(text) catch e { return "{e.line}: {e.message}" }
  "none"
}

test "fields may touch, but not overlap" {
  expect mistake("a 0x4 u32le\nb 0x8 u8\nc 0x3 u8\na 0xFFFFFFFC u32le") == "none"
  expect mistake("a 0x4 u32le\nb " + each("0x7 u8", "0x3 u16le", "0x0 text:16", "0x4 u32le"))
    == "2: b overlaps a"
}

test "mistakes are refused, with their line" {
  expect mistake("# nothing") == "1: no field is declared"
  expect mistake(each("\na 0x0", "\na 0x0 u8 scale=2 more"))
    == "2: expected NAME ADDRESS TYPE, and perhaps scale=N"
  expect mistake("a 1000 u8") == "1: 1000 isn't an address from 0x0 to 0xFFFFFFFF"
  expect mistake("a 0x100000000 u8") == "1: 0x100000000 isn't an address from 0x0 to 0xFFFFFFFF"
  expect mistake("a 0x0 int").starts_with("1: int isn't a type")
  expect mistake("a 0x0 u8 scale=0") == "1: scale=0 isn't scale=N, with a whole number above 0"
  expect mistake("a 0x0 f32le scale=2") == "1: only an integer field can have a scale"
  expect mistake("a 0xFFFFFFFF u16le") == "1: a runs past address 0xFFFFFFFF"
}

test "a value's surplus options are refused before its address, and a checksum's after" {
  expect mistake("a 1000 int scale=2 fill=0xFF").starts_with("1: only a checksum")
  expect mistake("a 1000 int scale=2 more").starts_with("1: expected NAME")
  expect mistake(each("a 1000 int scale=0", "a 1000 crc32le scale=2 more more"))
    .starts_with("1: 1000 isn't an address")
}

test "a comment can't swallow the lines after a lone CR" {
  expect mistake("serial 0x0 text:4 # the label\rgain 0x4 u8\r")
    == "1: a CR isn't followed by an LF"
}

test "a checksum is read, with its ranges in their own order" {
  expect read("c 0x10  stm32be  range=0x20-0X2b,0x1-0x4 fill=0x0fF # the app").fields == [
    Field {
      name: "c",
      start: 0x10,
      encoding: :checksum(Checksum {
        algorithm: :stm32,
        order: :big,
        ranges: [Range { first: 0x20, last: 0x2b }, Range { first: 1, last: 4 }],
        fill: 0xff,
      }),
      type_name: "stm32be range=0x20-0X2b,0x1-0x4 fill=0x0fF",
    },
  ]
}

test "a checksum's options are refused unless they have their form" {
  options = each(
    "",
    "fill=0xFF",
    "fill=0xFF range=0x4-0x7",
    "scale=2",
    "range=0x4-0x7 scale=2",
    "range=0x4-0x7 fill=0xFF scale=2",
    "range=0x4-0x7 range=0x8-0xB",
  )
  expect mistake("\nc 0x0 crc32le {options}") == "2: {checksum_form}"
}

test "a range is two addresses that begin with 0x" {
  range = each("", "0x8", "8-11", "0x8-B", "0x8-", "0x8-0x9-0xB", "0x8-0x100000000")
  expect mistake("c 0x0 crc32le range=0x4-0x7,{range}").starts_with("1: \"{range}\" isn't a range")
}

test "a fill is a byte that begins with 0x" {
  fill = each("", "0", "FF", "0x", "0x100", "0x-1")
  expect mistake("c 0x0 crc32le range=0x4-0x7 fill={fill}")
    == "1: fill={fill} isn't a byte from 0x0 to 0xFF"
}

test "only a checksum has a range or a fill" {
  kind = each("u32le", "text:4", "crc32", "crc16le")
  options = each("range=0x4-0x7", "fill=0xFF", "range=0x4-0x7 fill=0xFF", "scale=2 fill=0xFF")
  expect mistake("c 0x0 {kind} {options}")
    == "1: only a checksum, such as crc32le, can have a range or a fill, and {kind} isn't one"
}

test "mistakes in ranges are refused" {
  expect mistake("c 0x0 crc32le range=0x5-0x4") == "1: the range 0x5-0x4 is backward"
  expect mistake("c 0x0 crc32le range=0x8-0x9,0x20-0x20,0x4-0x8")
    == "1: two ranges overlap at 0x00000008"
  expect mistake("c 0x0 stm32le range=0x4-0x5,0x6-0x7")
    == "1: the length of 0x4-0x5 isn't a multiple of 4, as stm32 needs"
}

test "a checksum covers up to 16 MiB" {
  expect mistake("c 0x0 crc32le range=" + each("0x4-0x1000003", "0x4-0x4,0xFF000001-0xFFFFFFFF"))
    == "none"
  expect mistake(
    "c 0x0 crc32le range="
      + each("0x4-0x1000004", "0x4-0x4,0xFF000000-0xFFFFFFFF", "0x4-0xFFFFFFFF")
  ) == "1: a checksum can't cover more than 16 MiB"
}

test "a checksum is placed like any other field" {
  expect mistake("a 0x2 u8\nc 0x0 ccitt16le range=0x4-0x7") == "none"
  expect mistake("a 0x3 u8\nc 0x0 crc32le range=0x4-0x7") == "2: c overlaps a"
  expect mistake("c 0xFFFFFFFD crc32le range=0x4-0x7") == "1: c runs past address 0xFFFFFFFF"
}

test "a checksum can't share its name" {
  checksum = "modbus16le range=0x10-0x17"
  (one, other) = each((checksum, "u8"), ("u8", checksum), (checksum, checksum))
  expect mistake("c 0x0 {one}\nd 0x2 u8\nc 0x4 {other}")
    == "3: c is also declared on line 1, and a checksum can't share its name"
}

test "a checksum can't cover any of its own bytes" {
  expect mistake("c 0x10 crc32le range=0x0-0xF,0x14-0x20") == "none"
  expect mistake(
    "\nc 0x10 crc32le range=" + each("0x0-0x10", "0x0-0x1,0x13-0x20", "0x11-0x11", "0x0-0xFF")
  ) == "2: c covers its own bytes"
}

test "a ring of checksums is refused at its last line" {
  expect mistake(
    "a 0x0 ccitt16le range=0x3-0x3\nc 0x4 ccitt16le range=0x0-0x0\nb 0x2 ccitt16le range=0x5-0x6\nd 0x8 ccitt16le range=0x0-0x7"
  ) == "3: b covers its own bytes, through c, a"
}

fn type_name(encoding: Encoding) -> Text {
  match encoding {
    :whole(integer) => integer_name(integer)
    :scaled(integer, scale) => "{integer_name(integer)} scale={scale}"
    :f32(order) => "f32{order_name(order)}"
    :f64(order) => "f64{order_name(order)}"
    :text(length) => "text:{length}"
    :hex(length) => "hex:{length}"
    :checksum(_) => panic("checksums have a test of their own")
  }
}

fn integer_name(integer: Integer) -> Text {
  sign = if integer.is_signed { "i" } else { "u" }
  "{sign}{integer.width * 8}{order_name(integer.order)}"
}

fn order_name(order: Order) -> Str {
  if order is :little { "le" } else { "be" }
}

// Fields that are this close to one of two addresses often touch or overlap.
type Offset = Int where 0 <= it < 32

test "declared fields read back, unless one overlaps another or the end of memory" (
  declared: List<(Bool, Offset, Encoding)>,
) {
  var text = "", expected = List<Field>()
  for i, (is_high, offset, encoding) in declared.filter(
    ((_, _, kind)) => kind is not :checksum(_)
  ) {
    start = if is_high { 0xffff_ffff - offset } else { 0x800_0000 + offset }
    end = start + encoding.size()
    text += "f{i} 0x{start.hex(8)} {type_name(encoding)}\n"
    if end > 1 << 32 or expected.any(other => max(start, other.start) < min(end, other.end())) {
      expect mistake(text).starts_with("{i + 1}: f{i} ")
      return
    }

    expected.push(Field { name: "f{i}", start, encoding, type_name: type_name(encoding) })
    expect read(text).fields == expected.sorted_by(field => field.start)
  }
}

test "ranges are refused just when one is backward or not whole words, or two overlap" (
  algorithm: Algorithm,
  order: Order,
  earlier_ends: List<(Offset, Offset)>,
  last_ends: (Offset, Offset),
  fill: u8?,
) {
  var ends = copy earlier_ends
  ends.push(last_ends)
  listed = ends.map(((first, last)) => "0x{first.hex(1)}-0x{last.hex(1)}").join(",")
  option = if fill is some(byte) { " fill=0x{byte.hex(1)}" } else { "" }
  text = "c 0x100 {algorithm.name}{order_name(order)} range={listed}{option}"
  var seen = Set<Int>(), is_valid = true
  for (first, last) in ends {
    if first > last or (algorithm is :stm32 and (last - first) % 4 != 3) { is_valid = false }
    for address in first..=last {
      if not seen.add(address) { is_valid = false }
    }
  }

  if is_valid {
    ranges = ends.map(((first, last)) => Range { first, last })
    expect read(text).fields[0].encoding == :checksum(Checksum { algorithm, order, ranges, fill })
  } else {
    expect read(text) fails Mistake { line: 1, .. }
  }
}

// A range this short reaches at most two of the next test's checksums.
type RangeSize = Int where 1 <= it <= 4

// Each checksum has two bytes, and the ranges lie among them.
test "checksums are put in order, unless one can reach its own bytes" (
  last_range: (Offset, RangeSize),
  earlier_ranges: List<(Offset, RangeSize)>,
) {
  var ranges = copy earlier_ranges, text = ""
  ranges.push(last_range)
  for i, (first, size) in reverse ranges {
    text += "{i} 0x{(3 * i).hex(1)} ccitt16le range=0x{first.hex(1)}-0x{(first + size - 1).hex(1)}\n"
  }

  covers = ranges.map(
    ((first, size)) => List.filled_by(ranges.size, i => first <= 3 * i + 1 and 3 * i < first + size)
  )
  var reaches = copy covers
  for via in 0..ranges.size {
    for from in 0..ranges.size {
      for to in 0..ranges.size {
        if reaches[from][via] and reaches[via][to] { reaches[from][to] = true }
      }
    }
  }

  layout = read(text) catch refusal {
    named = ranges.size - refusal.line
    expect reaches[named][named] and refusal.message.starts_with("{named} covers its own bytes")
    return
  }

  order = layout.checksums.map(field => field.start / 3)
  expect order.sorted() == List.filled_by(ranges.size, i => i)
  for at, i in order { expect not order[at..].any(later => covers[i][later]) }
}

table Comment | written: Str {
  absent      | ""
  spaced      | "  # 增益"
  tight       | "#"
  like_field  | "# old 0x0 u8"
}

test "no field is lost, whatever the comments and line ends" (
  lines: List<(Bool, Comment, LineEnd)>,
) {
  var text = "first 0x0 u8\n", names: List<Text> = ["first"]
  for i, (has_field, comment, line_end) in lines {
    if has_field {
      text += "f{i} 0x{(i + 1).hex(1)} u8"
      names.push("f{i}")
    }

    text += comment.written + line_end.written
  }

  layout = read(text) catch _ {
    expect lines.any(((_, _, line_end)) => not line_end.is_usual)
    return
  }

  expect layout.fields.map(field => field.name) == names
}
