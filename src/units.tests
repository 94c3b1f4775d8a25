import ./fields_file
import ./samples { LineEnd }

fn batch(text: Str, serial_type: Str = "u16be") -> Batch {
  read(text, fields_file.read("serial 0x0 {serial_type}\ngain 0x10 u8 scale=10").fields, "serial")
}

fn mistake(text: Str, serial_type: Str = "u16be") -> Text {
  _ = batch(text, serial_type) catch Mistake(e) { return "{e.line}: {e.message}" }
  "none"
}

test "columns are found by name, in a table as a spreadsheet saves it" {
  expect batch("\u{feff}gain,\" 备注\n\",serial,,\r\n1.5,\"a,b\", 258 ,,\r\n\r\n0,,7,,\r\n,,,,\r\n")
    == Batch {
      units: [
        Unit { serial: "258", line: 3, values: [[1, 2], [15]] },
        Unit { serial: "7", line: 5, values: [[0, 7], [0]] },
      ],
      unused_columns: [Column { at: 1, title: "备注" }],
      unended: none,
    }
}

test "a serial number can't repeat, however it's spelled" {
  expect mistake("serial,gain\n7,1\n8,1\n7,2") == "4: the serial number 7 repeats 7, on line 2"
  expect mistake("serial,gain\n7,1\n007,1") == "3: the serial number 007 repeats 7, on line 2"
  expect mistake("serial,gain\n16,1\n0x10,1") == "3: the serial number 0x10 repeats 16, on line 2"
  expect mistake("serial,gain\nA1,1\na1,1", "text:4")
    == "3: the serial number a1 repeats A1, on line 2"
  expect mistake("serial,gain\n7,1\n007,1", "text:4") == "none"
}

test "a serial number has to be a plain file name" {
  serial = each("", "../a", "a/b", ".a", "-a", "a b", "a:b", "1.23457E+11")
  expect mistake("serial,gain\n{serial},1", "text:12")
    .starts_with("2: the serial number \"{serial}\" has to")
}

test "mistakes are refused, with their line" {
  expect mistake("") == "1: the table is empty"
  expect mistake("serial,gain\n") == "1: the table has no units"
  expect mistake("serial,Gain\n1,1") == "1: there's no column called gain"
  expect mistake("serial,gain,gain\n1,1,2") == "1: there's more than one column called gain"
  expect mistake("serial,gain\n1,1,5") == "2: the row has 3 cells, but the header has 2"
  expect mistake("serial,gain\n1") == "2: the row has 1 cell, but the header has 2"
  expect mistake("serial,gain\n1,1\n2,") == `3: gain (u8 scale=10): "" is empty`
  expect mistake("serial,gain\n1,25.55") == `2: gain (u8 scale=10): "25.55" is out of range`
  expect mistake("serial,gain\n1,\"1").starts_with("2: ")
}

// How a cell is written, and what it holds.
table Cell     | written: Str | value: Str {
  empty        | ""           | ""
  spaces       | " \t"        | ""
  plain        | "1.5"        | "1.5"
  padded       | " a b "      | "a b"
  chinese      | "深圳"       | "深圳"
  comma        | `"1,5"`      | "1,5"
  quote        | `"a""b"`     | `a"b`
  two_lines    | "\"a\nb\""   | "a\nb"
  lone_cr      | "\"a\rb\""   | "a\rb"
  ends_line    | "\"1.5\n\""  | "1.5"
  only_a_break | "\"\r\n\""   | ""
}

// The claims on `read` begin where `read_rows` ends.
test "every row that isn't empty is found, unless one below the header has a line break" (
  written: List<List<Cell>>,
  has_cr: Bool,
  has_last_line_end: Bool,
) {
  line_end = if has_cr { "\r\n" } else { "\n" }
  var text = "", expected = List<Row>(), refused_lines = List<Int>()
  for i, cells in written {
    has_line_end = has_last_line_end or i + 1 < written.size
    line = text.count("\n") + 1
    has_break = cells.any(cell => cell is :two_lines | :lone_cr | :ends_line | :only_a_break)
    if has_break and not expected.is_empty() { refused_lines.push(line) }
    if cells.any(cell => not cell.value.is_empty()) {
      expected.push(Row { line, cells: cells.map(cell => copy cell.value), has_line_end })
    }

    text += cells.map(cell => cell.written).join(",")
    if has_line_end { text += line_end }
  }

  if refused_lines.first() is some(first) {
    expect mistake(text).starts_with("{first}: a cell has a line break")
  } else {
    expect read_rows(text) == expected
  }
}

// What a person may type under serial,remark,gain. Each N stands for the line's number.
table TypedLine | written: Str   | has_value: Bool | is_sound: Bool {
  plain         | "N,ok,N"       | true            | true
  quoted        | `"N","""","N"` | true            | true
  blank         | ""             | false           | true
  empty_cells   | `,"", `        | false           | true
  ditto         | `N,",N`        | true            | false
  inches        | `N,5",N`       | true            | false
  unclosed_gain | `N,,"N`        | true            | false
  only_a_ditto  | `"`            | true            | false
}

// An editor shows each of these as one new line, so the test can tell each unit's line number.
type OneLineEnd = LineEnd where it is :lf | :cr_lf | :cr

test "each line that has a value becomes a unit with its own values, or the table is refused" (
  lines: List<(TypedLine, OneLineEnd)>,
) {
  declared = fields_file.read("serial 0x0 u16be\ngain 0x10 u16be").fields
  var text = "serial,remark,gain\n", expected = List<Unit>()
  for i, (typed, end) in [(TypedLine.plain, LineEnd.lf)] + lines {
    line = i + 2
    text += typed.written.replace("N", "{line}") + end.written
    if typed.has_value {
      bytes = u16(line).be_bytes()
      expected.push(Unit { serial: "{line}", line, values: [bytes, bytes] })
    }
  }

  found = read(text, declared, "serial") catch Mistake { .. } {
    expect lines.any(((typed, end)) => not typed.is_sound or end is :cr)
    return
  }

  expect found.units == expected
}

test "a serial number can't repeat in any of its fields" {
  declared = fields_file.read("serial 0x0 text:4\nserial 0x4 u8").fields
  expect read("serial\n7\n8", declared, "serial").units.size == 2
  expect read("serial\n7\n8\n07", declared, "serial") fails Mistake { line: 4, .. }
}
