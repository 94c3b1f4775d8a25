// The stamp command. Its tests of the table of units are in main_stamp_table.tests.
import server/scenarios {
  CommandResult, check_all_or_nothing, check_concurrent, read_file, run_command, write_file,
}
import ./main { with_sample }
import ./main_samples {
  Sample, covers_note, cut_short_note, failed, loader_at_0x100, mixed_widths_note, omitted_note,
  sensor, stamp_command, start_note, tiny, tiny_map, untrimmed, unwanted,
}

const app_crc = "app_crc 0x08001020 stm32le range=0x0800FC00-0x0800FC0B,0x08001000-0x0800101F,0x08001024-0x0800103F fill=0xFF"
const cal_crc = "cal_crc 0x0800FC08 modbus16le range=0x0800FC00-0x0800FC07"

// What a batch holds

test "stamp writes a file for each unit, and the map" with scenarios {
  with_sample(tiny, () => {
    expect run_command(stamp_command) == CommandResult { stdout: "Wrote 2 units and map.txt\n" }
    expect read_file("batch/A1.hex")
      == ":050000000102030405EC\n:050010004131FF9600E4\n:00000001FF\n"
    expect read_file("batch/B.hex") == ":050000000102030405EC\n:050010004200FFFEFFAD\n:00000001FF\n"
    expect read_file("batch/map.txt") == tiny_map
  })
}

test "stamp takes another format and serial column, and reports columns that it leaves out"
    with scenarios {
  with_sample(tiny, () => {
    write_file("fields.txt", "编号 0x5 u8")
    write_file("units.csv", "编号,gain,date\n6,1,\n")
    expect run_command("{stamp_command} --serial 编号 --format srec") == CommandResult {
      stdout: "Wrote 1 unit and map.txt\n",
      stderr: "hexstamp: note: these columns have no field, and aren't stamped: gain, date\n",
    }

    expect read_file("batch/6.srec")
      == "S0030000FC\nS1090000010203040506E1\nS1070010FFFFFFFFEC\nS5030002FA\nS9030000FC\n"
  })
}

test "a spreadsheet's table is stamped into fields of every kind, but not twice" with scenarios {
  with_sample(tiny, () => {
    write_file("loader.hex", loader_at_0x100)
    write_file(
      "fields.txt",
      """
        id 0x200 text:4
        id 0x204 u24be
        mac 0x208 hex:6
        trim 0x20E i16be scale=100
        span 0x210 f64le
        crc 0x218 ccitt16be range=0x200-0x217 fill=0xFF

        """,
    )
    write_file(
      "units.csv",
      "\u{feff}mac,id,trim,span,operator\r\n00a1B2c3D4e5, 258 ,-1.005,0.1,Li\r\n\r\n00A1B2C3D4E6,259,1.005,-2,Li\r\n,,,,\r\n",
    )
    command = "stamp loader.hex --fields fields.txt --units units.csv -o batch --serial id"
    unused_note = "hexstamp: note: these columns have no field, and aren't stamped: operator\n"
    expect run_command("{command} --format srec")
      == CommandResult { stdout: "Wrote 2 units and map.txt\n", stderr: unused_note }
    expect run_command(command) == CommandResult {
      exit_code: 2,
      stderr: "{unused_note}hexstamp: batch already exists, and isn't an empty folder\n",
    }

    stdout = """
      S0030000FC
      S10B0100101112131415161757
      S10A02003235380000010251
      S10B020800A1B2C3D4E5FF9B81
      S10D02109A9999999999B93FCDA8DC
      S5030004F8
      S9030100FB

      """
    expect run_command("merge batch/258.srec") == CommandResult { stdout }
  })
}

test "stamp writes the first file's format" with scenarios {
  with_sample(tiny, () => {
    expect run_command(
      stamp_command.replace("loader.hex app.srec", "app.srec loader.hex")
    ).exit_code == 0
    expect read_file("batch/B.srec") is some(text) and text.starts_with("S0")
  })
}

test "each unit's file and the map have the start address" with scenarios {
  with_sample(tiny, () => {
    write_file("app.srec", "S9031234B6\n")
    expect run_command(stamp_command).exit_code == 0
    for name in ["A1", "B"] {
      expect (read_file("batch/{name}.hex") else "").ends_with(":0400000500001234B1\n:00000001FF\n")
    }

    expect (read_file("batch/map.txt") else "").ends_with(
      "Start address: 0x00001234, from app.srec\n"
    )
  })
}

test "inputs that disagree stop the batch, even under a field" with scenarios {
  with_sample(tiny, () => {
    write_file("loader.hex", ":01001000AA45\n:00000001FF\n")
    expect run_command(stamp_command) == failed(
      1,
      "the inputs disagree at 0x00000010: loader.hex:1 has 0xAA, but app.srec:2 has 0xFF",
    )
    expect read_file("batch/map.txt") is none
  })
}

// Checksums

test "stamp computes each unit's checksums, and check accepts them" with scenarios {
  with_sample(Sample { ..sensor, fields: "{app_crc}\n{sensor.fields}{cal_crc}\n" }, () => {
    expect run_command(stamp_command)
      == CommandResult { stdout: "Wrote 2 units and map.txt\n", stderr: start_note }
    expect run_command("merge batch/SZ27-0002.hex").stdout == """
      :020000040800F2
      :100000000020002009000008FEE700BF00BF00BF7D
      :100010006C6F6164657220312E30000000000000BA
      :101000000020002009100008FEE700BF00BF00BF5D
      :10101000535A32372D30303032000000617070206A
      :04102000DF6DDC5B49
      :0AFC0000C27F0700FAED6BB90C9DFE
      :0400000508000000EF
      :00000001FF

      """
    expect run_command("check batch/SZ27-0001.hex --fields fields.txt")
      == CommandResult { stdout: "app_crc 0x8F7C5BEB ok\ncal_crc 0x0C8D ok\n" }
  })
}

test "stamp refuses an empty address in a range with no fill, and map accepts it" with scenarios {
  sample = Sample {
    ..sensor,
    fields: "{sensor.fields}app_crc 0x08001FFC crc32le range=0x08001000-0x08001FFB\n",
  }

  with_sample(sample, () => {
    expect run_command(stamp_command) == CommandResult {
      exit_code: 1,
      stderr: "{start_note}hexstamp: app_crc covers 0x08001024, which is empty, and has no fill\n",
    }

    expect read_file("batch/map.txt") is none
    stdout = """
      First       Last             Bytes  Use    Contents
      0x00000000  0x07FFFFFF   134217728  empty
      0x08000000  0x0800001F          32  used   loader.hex
      0x08000020  0x08000FFF        4064  empty
      0x08001000  0x0800100F          16  used   app.srec
      0x08001010  0x0800101B          12  field  serial (text:12), over app.srec
      0x0800101C  0x08001023           8  used   app.srec
      0x08001024  0x08001FFB        4056  empty
      0x08001FFC  0x08001FFF           4  field  app_crc (crc32le range=0x08001000-0x08001FFB), in a gap
      0x08002000  0x0800FBFF       56320  empty
      0x0800FC00  0x0800FC01           2  field  gain (u16le scale=32768), in a gap
      0x0800FC02  0x0800FC03           2  field  offset (i16le), in a gap
      0x0800FC04  0x0800FC07           4  field  drift (f32le), in a gap
      0x0800FC08  0xFFFFFFFF  4160685048  empty

      Bytes used: 80
      Start address: 0x08000000, from loader.hex

      """
    expect run_command("map loader.hex app.srec --fields fields.txt")
      == CommandResult { stdout, stderr: start_note }
  })
}

test "a checksum has no column" with scenarios {
  sample = Sample {
    ..sensor,
    fields: "{sensor.fields}cal_crc 0x0800FC08 crc32le range=0x0800FC00-0x0800FC07\n",
  }

  with_sample(sample, () => {
    for cell in ["0x1234", ""] {
      write_file(
        "units.csv",
        "serial,gain,offset,drift,cal_crc\nSZ27-0001,1.0023,-12,1.5e-4,{cell}\n",
      )
      expect run_command(stamp_command) == failed(
        1,
        "units.csv has a column called cal_crc, but that's a checksum, which is computed",
      )
    }

    expect run_command("{stamp_command} --serial cal_crc")
      == failed(1, "fields.txt: the field cal_crc is a checksum, so it can't hold a serial number")
    expect read_file("batch/map.txt") is none
  })
}

// Omitting

test "stamp leaves the omitted addresses out of each unit's file and the map" with scenarios {
  with_sample(untrimmed, () => {
    expect run_command("{stamp_command} --omit {unwanted}")
      == CommandResult { stdout: "Wrote 2 units and map.txt\n", stderr: omitted_note("20 bytes") }
    stdout = """
      :020000040800F2
      :1000000000500020090000080D0000080F00000843
      :10100000404142434445464748494A4B4C4D4E4F68
      :10101000535A32372D303030320000005C5D5E5F55
      :04FC0000C27F11307E
      :0400000508000009E6
      :00000001FF

      """
    expect run_command("merge batch/SZ27-0002.hex") == CommandResult { stdout }
    expect read_file("batch/map.txt")
      == run_command("map loader.hex app.srec --fields fields.txt --omit {unwanted}").stdout
  })
}

test "stamp refuses to omit any byte of a value or a checksum" with scenarios {
  with_sample(Sample { ..sensor, fields: "{sensor.fields}{cal_crc}\n" }, () => {
    for (ranges, name, address) in [
      ("0x0-0xFFFFFFFF", "serial", "0x08001010"),
      ("0x0800FC00-0x0800FC01,0x0800101B-0x0800101F", "serial", "0x0800101B"),
      ("0x0800FC05-0x0800FC05", "drift", "0x0800FC05"),
      ("0x0800FC08-0x0800FC09", "cal_crc", "0x0800FC08"),
    ] {
      expect run_command("{stamp_command} --omit {ranges}") == failed(
        1,
        "fields.txt: the field {name} has a byte at {address}, which --omit leaves out",
      )
    }

    expect read_file("batch/map.txt") is none
    around_fields = "0x0-0x0800100F,0x0800101C-0x0800FBFF,0x0800FC0A-0xFFFFFFFF"
    expect run_command("{stamp_command} --omit {around_fields}").exit_code == 0
  })
}

test "an omitted field is refused before a value that doesn't fit it" with scenarios {
  with_sample(tiny, () => {
    write_file("loader.hex", loader_at_0x100)
    write_file("fields.txt", "serial 0x200 u16le\ngain 0x210 u32le\n")
    write_file("units.csv", "serial,gain\n1,-1\n")
    expect run_command(
      "stamp loader.hex --fields fields.txt --units units.csv -o batch --omit 0x212-0x2FF"
    ) == failed(1, "fields.txt: the field gain has a byte at 0x00000212, which --omit leaves out")
  })
}

test "a checksum counts an omitted byte as its fill, and is refused if it has none" with scenarios {
  with_sample(tiny, () => {
    // The text is 1234?678, and the fill is a 5.
    write_file("app.srec", "S10B0100313233343F36373845\nS9030000FC\n")
    write_file("units.csv", "serial\nA1\n")
    fields_file = "serial 0x10 text:2\nc 0x20 ccitt16be range=0x100-0x107"
    command = "{stamp_command} --omit 0x104-0x104"
    write_file("fields.txt", fields_file)
    expect run_command(command) == failed(1, "c covers 0x00000104, which is empty, and has no fill")

    write_file("fields.txt", "{fields_file} fill=0x35")
    expect run_command(command).stderr == covers_note("c", "0x00000104") + omitted_note("1 byte")
    expect run_command("check batch/A1.hex --fields fields.txt")
      == CommandResult { stdout: "c 0xA12B ok\n" }
    expect run_command("merge batch/A1.hex --omit 0x104-0x104").stderr == omitted_note("0 bytes")
  })
}

test "stamp notes a checksum that covers omitted bytes" with scenarios {
  checksum = "app_crc 0x0800FC00 crc32le range=0x08000F00-0x08007FFF fill=0xFF"
  with_sample(Sample { ..sensor, fields: "serial 0x08001010 text:12\n{checksum}\n" }, () => {
    write_file("units.csv", "serial\nSZ27-0001\n")
    expect run_command("{stamp_command} --omit 0x08001020-0x0800102F,0x08000010-0x08000FFF")
      == CommandResult {
        stdout: "Wrote 1 unit and map.txt\n",
        stderr: start_note + covers_note("app_crc", "0x08001020") + omitted_note("20 bytes"),
      }
  })
}

test "notes about omitted bytes come in their checksums' order, each with the lowest address"
    with scenarios {
  with_sample(tiny, () => {
    write_file(
      "fields.txt",
      """
        high 0x40 crc32le range=0x0-0x1 fill=0xFF
        over_a_gap 0x30 crc32le range=0x5-0xF,0x20-0x23 fill=0xFF
        low 0x20 crc32le range=0x12-0x12,0x40-0x43,0x2-0x4 fill=0xFF
        {tiny.fields}
        """,
    )
    omit = "--omit 0x12-0x12,0x3-0xF,0x1-0x1"
    count = omitted_note("4 bytes")
    expect run_command("{stamp_command} {omit}").stderr
      == covers_note("low", "0x00000003") + covers_note("high", "0x00000001") + count
    expect run_command("{stamp_command} {omit}")
      == failed(2, "batch already exists, and isn't an empty folder")
    expect run_command("map loader.hex app.srec --fields fields.txt {omit}").stderr == count
  })
}

test "however the disk fails, a checksum over omitted bytes is noted just when a batch is written"
    with scenarios {
  with_sample(tiny, () => {
    write_file("fields.txt", "{tiny.fields}c 0x20 crc32le range=0x0-0x4 fill=0xFF\n")
    var stderr = ""
    simulate(only: [:error], () => {
      stderr = run_command("{stamp_command} --omit 0x1-0x1").stderr
    })

    // If the disk also fails when stamp looks for its batch, it has to assume that it's there.
    cannot_tell = last Fs.stat_path returned :failed(:other)
    expect stderr.contains(covers_note("c", "0x00000001"))
      == (read_file("batch/A1.hex") is not none or cannot_tell)
  })
}

// Saving

test "an earlier batch is left alone" with scenarios {
  with_sample(tiny, () => {
    expect run_command(stamp_command).exit_code == 0
    before = read_file("batch/A1.hex")
    write_file("units.csv", "serial,gain\nA1,2\nC,3\n")
    expect run_command(stamp_command)
      == failed(2, "batch already exists, and isn't an empty folder")
    expect read_file("batch/A1.hex") == before
    expect read_file("batch/C.hex") is none
  })
}

test "a batch never replaces an input, or a folder of them" with scenarios {
  with_sample(tiny, () => {
    write_file("inputs/loader.hex", tiny.loader)
    command = "stamp inputs/loader.hex app.srec --fields fields.txt --units units.csv -o"
    for out in ["inputs", "inputs/loader.hex", "units.csv"] {
      expect run_command("{command} {out}")
        == failed(2, "{out} already exists, and isn't an empty folder")
    }

    expect read_file("inputs/loader.hex") == tiny.loader
    expect read_file("units.csv") == tiny.units
  })
}

test "whatever fails, a batch is whole or isn't there" with scenarios {
  with_sample(tiny, () => check_all_or_nothing(stamp_command))
}

test "two runs at once don't mix their batches" with scenarios {
  with_sample(tiny, () => check_concurrent(stamp_command, "{stamp_command} --format srec", busy: [
    "busy",
  ]))
}

// The order of refusals and notes

test "of several faults, stamp refuses the one that it meets first" with scenarios {
  with_sample(tiny, () => {
    // Every file starts out wrong, and each step mends just what the one before was refused for.
    write_file("loader.hex", "damaged")
    write_file("fields.txt", "gain 0x13")
    write_file("units.csv", [0xff])
    write_file("batch/earlier.hex", "")
    command = "{stamp_command} --omit 0x30-0x30"
    expect run_command(command).stderr.contains("neither Intel HEX nor S-records")

    checksum = "c 0x20 crc32le range=0x0-0x5"
    for (file, contents, refusal) in [
      ("loader.hex", ":01001000AA45\n:00000001FF\n", "fields.txt:1: expected NAME"),
      ("fields.txt", "gain 0x30 u8", "which --omit leaves out"),
      ("fields.txt", "gain 0x13 u8", "has no field called serial"),
      ("fields.txt", "serial 0x10 f32le", "could round a serial number"),
      ("fields.txt", "serial 0x10 u8\n{checksum}", "units.csv isn't UTF-8"),
      ("units.csv", "serial,c\n256,1\n", "is out of range"),
      ("units.csv", "serial,c\n1,1\n", "has a column called c"),
      ("units.csv", "serial\n1\n", "the inputs disagree"),
      ("loader.hex", tiny.loader, "which is empty, and has no fill"),
      ("fields.txt", "serial 0x10 u8\n{checksum} fill=0xFF", "batch already exists"),
    ] {
      write_file(file, contents)
      expect run_command(command).stderr.contains(refusal)
    }
  })
}

test "a run that has every kind of note prints them in order" with scenarios {
  with_sample(sensor, () => {
    write_file("app.srec", sensor.application.replace("S705", "S204000000FB\nS705"))
    write_file("fields.txt", "serial 0x0 u8\nc 0x4 crc32le range=0x08000000-0x08000003 fill=0xFF")
    write_file("units.csv", "serial,remark\n1,new")
    expect run_command("{stamp_command} --omit 0x08000001-0x08000001").stderr
      == [
        mixed_widths_note("app.srec", 5),
        "hexstamp: note: these columns have no field, and aren't stamped: remark\n",
        cut_short_note(2, "1"),
        start_note,
        covers_note("c", "0x08000001"),
        omitted_note("1 byte"),
      ].join("")
  })
}
