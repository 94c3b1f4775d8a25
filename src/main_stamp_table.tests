// What the stamp command makes of the table of units.
import server/scenarios { CommandResult, read_file, run_command, write_file }
import ./main { with_sample }
import ./main_samples { cut_short_note, failed, loader_at_0x100, stamp_command, tiny }

const could_round = "could round a serial number, so use text, hex or an integer with no scale"

const drift_fields = "serial 0x10 text:12\ndrift 0x20 f32le\n"

// What a row has after any serial number.
table TableRow | written: Str | is_unit: Bool {
  plain        | ",-2.25e-4"  | true
  padded       | ", 75 "      | true
  quoted       | `,"1.5"`     | true
  blank        | ""           | false
  spaces       | "  "         | false
  empty_cells  | ",,"         | false
  quoted_empty | `"",`        | false
}

// Columns and rows

test "stamp reports a column that has values but no name" with scenarios {
  with_sample(tiny, () => {
    // The decimal comma in 1,5 pushes the 5 into one of the blank columns that a spreadsheet left.
    write_file("units.csv", "serial,gain,,\nA1,1,5,\nB,2,,\n")
    expect run_command(stamp_command).stderr
      == "hexstamp: note: these columns have no field, and aren't stamped: column 3 (no name)\n"
  })
}

test "a note is one line, whatever a heading holds" with scenarios {
  with_sample(tiny, () => {
    write_file("units.csv", "serial,gain,\"temp\n(C)\",\u{1b}[8m,offset\nA1,1,,,\n")
    expect run_command(stamp_command).stderr
      == "hexstamp: note: these columns have no field, and aren't stamped: temp\\x0a(C), \\x1b[8m, offset\n"
  })
}

test "one bad row stops the whole batch" with scenarios {
  with_sample(tiny, () => {
    write_file("units.csv", "{tiny.units}C,327.68\n")
    expect run_command(stamp_command)
      == failed(1, `units.csv:4: gain (i16le scale=100): "327.68" is out of range`)
    expect read_file("batch/A1.hex") is none
  })
}

test "ditto marks can't give a unit its neighbor's values" with scenarios {
  with_sample(tiny, () => {
    write_file("fields.txt", "serial 0x10 u8\ngain 0x20 u8\n")
    write_file("units.csv", "serial,remark,gain\n1,reworked,10\n2,\",20\n3,\",30\n")
    expect run_command(stamp_command) == failed(
      1,
      "units.csv:3: a cell has a line break, so a stray quote may have joined two rows",
    )
    expect read_file("batch/map.txt") is none
  })
}

// Serial numbers

test "the serial number has to be stamped" with scenarios {
  with_sample(tiny, () => {
    write_file("fields.txt", "gain 0x13 f32le")
    expect run_command(stamp_command) == failed(
      1,
      "fields.txt has no field called serial, so declare one, or name another with --serial",
    )
  })
}

test "007 repeats 7 in an integer field" with scenarios {
  with_sample(tiny, () => {
    write_file("loader.hex", loader_at_0x100)
    write_file("fields.txt", "serial 0x200 u16le\n")
    write_file("units.csv", "serial\n7\n8\n007\n")
    expect run_command("stamp loader.hex --fields fields.txt --units units.csv -o batch")
      == failed(1, "units.csv:4: the serial number 007 repeats 7, on line 2")
  })
}

test "a serial number can't be in a float or a scaled field" with scenarios {
  with_sample(tiny, () => {
    write_file("units.csv", "serial\n20270001\n")
    for type_name in ["f32le", "f64be", "u32le scale=1"] {
      write_file("fields.txt", "serial 0x10 {type_name}\n")
      expect run_command(stamp_command)
        == failed(1, "fields.txt: the field serial ({type_name}) {could_round}")
      expect run_command("map loader.hex --fields fields.txt").exit_code == 0
    }

    write_file("fields.txt", "id 0x10 text:8\nid 0x20 u32le scale=10\n")
    write_file("units.csv", "id\n2027.01\n")
    expect run_command("{stamp_command} --serial id")
      == failed(1, "fields.txt: the field id (u32le scale=10) {could_round}")
    expect read_file("batch/map.txt") is none

    // With --serial, a column that's called serial is like any other.
    write_file("fields.txt", "id 0x10 text:8\nserial 0x20 f32le\n")
    write_file("units.csv", "id,serial\nA1,1.5\n")
    expect run_command("{stamp_command} --serial id")
      == CommandResult { stdout: "Wrote 1 unit and map.txt\n" }
  })
}

// What a spreadsheet does to a cell

test "a text field refuses a number that a spreadsheet has shortened" with scenarios {
  with_sample(tiny, () => {
    write_file("fields.txt", "serial 0x10 text:4\nimei 0x20 text:15\n")
    write_file("units.csv", "serial,imei\nA1,861235040000017\nA2,8.61235E+14\n")
    expect run_command(stamp_command) == failed(
      1,
      `units.csv:3: imei (text:15): "8.61235E+14" has an exponent, so a spreadsheet may have shortened it`,
    )
    expect run_command("{stamp_command} --serial imei") == failed(
      1,
      `units.csv:3: the serial number "8.61235E+14" has to be written out in full, and a spreadsheet may have shortened it`,
    )
    expect read_file("batch/map.txt") is none
  })
}

test "other text with E+ is stamped, as are exponents in float and scaled fields" with scenarios {
  with_sample(tiny, () => {
    write_file(
      "fields.txt",
      "serial 0x10 text:4\nlot 0x20 text:15\nspan 0x30 f32le\ngain 0x34 u16le scale=10\n",
    )
    write_file(
      "units.csv",
      "serial,lot,span,gain\nA1,12E+4,8.61235E+14,1.5E+2\nA2,R1.5E+2,1E+3,2E+0\n",
    )
    expect run_command(stamp_command) == CommandResult { stdout: "Wrote 2 units and map.txt\n" }
  })
}

test "a text field refuses a failed lookup, with its line and its column" with scenarios {
  with_sample(tiny, () => {
    write_file("fields.txt", "serial 0x10 text:4\nimei 0x20 text:15\n")
    write_file("units.csv", "serial,imei\nA1,861235040000017\nA2, #N/A\n")
    expect run_command(stamp_command)
      == failed(1, `units.csv:3: imei (text:15): "#N/A" is a spreadsheet's error`)
    expect run_command("{stamp_command} --serial imei") == failed(
      1,
      `units.csv:3: the serial number "#N/A" in the column imei is a spreadsheet's error`,
    )
    expect read_file("batch/map.txt") is none
  })
}

test "other text with # is stamped, and a column with no field may have errors and quoted marks"
    with scenarios {
  with_sample(tiny, () => {
    write_file("fields.txt", "serial 0x10 text:4\nlot 0x20 text:8\n")
    rows = [`A1,#REF!,#12`, `A2,"""",N/A`, `A3,"""",##`, `A4,########,#N/A2`]
    write_file("units.csv", "serial,\"remark\n(free text)\",lot\n{rows.join("\n")}\n")
    run = run_command(stamp_command)
    expect run.exit_code == 0 and run.stdout == "Wrote 4 units and map.txt\n"
  })
}

// A table that's cut short

test "stamp notes a last row that has no line end" with scenarios {
  with_sample(tiny, () => {
    write_file("fields.txt", drift_fields)
    write_file("units.csv", "serial,drift\nSZ27-0001,1.5e-4\nSZ27-0002,-2.25")
    stdout = "Wrote 2 units and map.txt\n"
    expect run_command(stamp_command)
      == CommandResult { stdout, stderr: cut_short_note(3, "SZ27-0002") }

    write_file("units.csv", "serial,drift\nSZ27-0001,1.5e-4\nSZ27-0002,-2.25\n,")
    expect run_command("{stamp_command}2") == CommandResult { stdout }
    expect read_file("batch/SZ27-0002.hex") is some(text)
      and read_file("batch2/SZ27-0002.hex") == text
  })
}

test "wherever a table is cut, a unit is stamped from its whole row, or else gets a note" (
  rows: List<TableRow>,
  has_cr: Bool,
  lost: u8,
) with scenarios {
  line_end = if has_cr { "\r\n" } else { "\n" }
  var text = "serial,drift{line_end}", units = List<(Int, Int, Text)>()
  for i, row in rows {
    start = text.size
    note_if_cut = cut_short_note(text.count("\n") + 1, "U{i}")
    text += "{if row.is_unit { "U{i}" } else { "" }}{row.written}{line_end}"
    if row.is_unit { units.push((start, text.size, note_if_cut)) }
  }

  size = text.size - Int(lost) % text.size
  cut_unit = units.first_where(((start, end, _)) => start < size < end)
  with_sample(tiny, () => {
    write_file("fields.txt", drift_fields)
    write_file("units.csv", text[..size])
    run = run_command(stamp_command)
    if run.exit_code == 0 {
      expect run.stderr == if cut_unit is some((_, _, expected)) { expected } else { "" }
    } else {
      // The loss of just the last line end is never refused.
      expect run.exit_code == 1 and (units.is_empty() or size != text.size - line_end.size)
    }
  })
}
