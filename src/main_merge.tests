// The merge command.
import server/scenarios { CommandResult, check_all_or_nothing, read_file, run_command, write_file }
import ./main { with_sample }
import ./main_samples {
  failed, loader_at_0x100, omitted_note, sensor, tiny, tiny_as_ihex, tiny_as_srec, untrimmed,
  unwanted,
}

fn only_hex(name: Str) -> CommandResult {
  failed(2, "\"{name}\" names a binary file, but only hex formats are written")
}

// What a programmer takes a file to hold, from its name.
table Promise | names: Str {
  binary      | "a.bin a.elf a.hex.bin .bin"
  ihex        | "a.hex a.ihex a.ihx a.bin.hex"
  srec        | "a.srec a.s19 a.s28 a.s37 a.mot a.s1 a.s2 a.s3 a.sx"
  nothing     | "a.txt a.s4 a.bin2 cabin bin a.bin/b"
}

// The format of the output

test "merge writes the first file's format, unless it's told otherwise" with scenarios {
  with_sample(tiny, () => {
    expect run_command("merge loader.hex app.srec") == CommandResult { stdout: tiny_as_ihex }
    expect run_command("merge app.srec loader.hex") == CommandResult { stdout: tiny_as_srec }
    expect run_command("merge loader.hex app.srec --format srec").stdout == tiny_as_srec
    expect run_command("merge loader.hex app.srec -o all.S19") == CommandResult {}
    expect read_file("all.S19") == tiny_as_srec
    expect run_command("merge loader.hex app.srec -o all.S19 --format ihex") == CommandResult {}
    expect read_file("all.S19") == tiny_as_ihex
  })
}

test "merge doesn't write hex text to fw.bin, and fw.S3 gets S-records" with scenarios {
  with_sample(sensor, () => {
    expect run_command("merge loader.hex -o fw.bin") == only_hex("fw.bin")
    expect run_command("merge absent units.csv -o fw.bin") == only_hex("fw.bin")
    expect read_file("fw.bin") is none
    expect run_command("merge loader.hex -o fw.S3") == CommandResult {}
    expect run_command("merge fw.S3").stdout == """
      S0030000FC
      S315080000000020002009000008FEE700BF00BF00BF6F
      S315080000106C6F6164657220312E30000000000000AC
      S5030002FA
      S70508000000F2

      """
  })
}

test "without --format, a merged file holds what its name promises, or is left alone"
    with scenarios {
  promise = each(Promise.all)
  names = each(copy promise.names, promise.names.upper_ascii())
  (inputs, as_first) =
    each(("loader.hex app.srec", tiny_as_ihex), ("app.srec loader.hex", tiny_as_srec))
  with_sample(tiny, () => {
    for name in names.words() {
      write_file(name, "earlier")
      expect run_command("merge {inputs} -o {name}")
        == if promise is :binary { only_hex(name) } else { CommandResult {} }
      expect read_file(name) == match promise {
        :binary => "earlier"
        :ihex => tiny_as_ihex
        :srec => tiny_as_srec
        :nothing => as_first
      }

      expect run_command("merge {inputs} -o {name} --format ihex") == CommandResult {}
      expect read_file(name) == tiny_as_ihex
    }
  })
}

// Combining

test "a disagreement is refused, with the line of each byte" with scenarios {
  with_sample(tiny, () => {
    write_file("old.hex", "\u{feff}\n:01000400AA51\n:00000001FF\n")
    expect run_command("merge loader.hex old.hex app.srec -o all.hex")
      == failed(1, "the inputs disagree at 0x00000004: old.hex:2 has 0xAA, but app.srec:1 has 0x05")
    expect read_file("all.hex") is none

    write_file("twice.hex", ":01000400AA51\n:01000400AB50\n:00000001FF\n")
    expect run_command("merge twice.hex") == failed(
      1,
      "the inputs disagree at 0x00000004: twice.hex:1 has 0xAA, but twice.hex:2 has 0xAB",
    )
  })
}

test "the first start address is kept, and any other is reported" with scenarios {
  with_sample(tiny, () => {
    write_file("a.hex", ":04000005080001C12D\n:00000001FF\n")
    write_file("b.s19", "S9031234B6\n")
    expect run_command("merge a.hex b.s19 a.hex") == CommandResult {
      stdout: ":04000005080001C12D\n:00000001FF\n",
      stderr: "hexstamp: note: kept the start address 0x080001C1 of a.hex, and not 0x00001234 of b.s19\n",
    }
  })
}

test "Intel HEX has to set one kind of base back to 0 before it uses the other" with scenarios {
  with_sample(tiny, () => {
    write_file("app.hex", ":020000040800F2\n:020000020000FC\n{tiny.loader}")
    expect run_command("merge app.hex -o all.hex") == failed(
      1,
      "app.hex:3: the other kind of base (type 02 or 04) wasn't set back to 0, so tools disagree on this record's address",
    )
    expect read_file("all.hex") is none

    write_file(
      "app.hex",
      ":020000021000EC\n:01000000AA55\n:020000020000FC\n:020000040800F2\n{tiny.loader}",
    )
    expect run_command("merge app.hex")
      == CommandResult { stdout: ":020000040001F9\n:01000000AA55\n:020000040800F2\n{tiny.loader}" }
  })
}

// Omitting

test "merge leaves out the omitted addresses, and counts each of them once" with scenarios {
  with_sample(untrimmed, () => {
    stdout = """
      :020000040800F2
      :1000000000500020090000080D0000080F00000843
      :10100000404142434445464748494A4B4C4D4E4F68
      :10101000505152535455565758595A5B5C5D5E5F58
      :0400000508000009E6
      :00000001FF

      """
    stderr = omitted_note("20 bytes")
    command = "merge loader.hex app.srec --omit {unwanted}"
    expect run_command(command) == CommandResult { stdout, stderr }
    expect run_command("{command} -o all.hex") == CommandResult { stderr }
    expect read_file("all.hex") == stdout
  })
}

test "omitted ranges may overlap, split a record and cover the start address" with scenarios {
  with_sample(tiny, () => {
    write_file(
      "app.srec",
      """
        S0030000FC
        S31500000100A0A1A2A3A4A5A6A7A8A9AAABACADAEAF71
        S31500000110B0B1B2B3B4B5B6B7B8B9BABBBCBDBEBF61
        S3092000000001020304CC
        S5030003F9
        S70500000104F5

        """,
    )
    stdout = """
      S0030000FC
      S1070100A0A1A2A371
      S109010AAAABACADAEAFE0
      S1120110B0B1B2B3B4B5B6B7B8B9BABBBCBDBE23
      S5030003F9
      S9030104F7

      """
    expect run_command(
      "merge app.srec --omit 0x20000000-0x2000FFFF,0x106-0x109,0x104-0x107,0x11f-0x130"
    ) == CommandResult { stdout, stderr: omitted_note("11 bytes") }
  })
}

test "all of the bytes may be omitted, or one, or none" with scenarios {
  with_sample(untrimmed, () => {
    expect run_command("merge loader.hex --omit 0x0-0xFFFFFFFF") == CommandResult {
      stdout: ":0400000508000009E6\n:00000001FF\n",
      stderr: omitted_note("32 bytes"),
    }

    expect run_command("merge loader.hex --omit 0x0-0xFFFFFFFF --format srec").stdout
      == "S0030000FC\nS5030000FC\nS70508000009E9\n"
    expect run_command("merge loader.hex --omit 0x0-0x08000000").stderr == omitted_note("1 byte")
    expect run_command("merge loader.hex --omit 0x08000010-0x1FFFF7FF")
      == CommandResult { stdout: untrimmed.loader, stderr: omitted_note("0 bytes") }
  })
}

test "omitting all of two inputs doesn't hide that they disagree" with scenarios {
  with_sample(tiny, () => {
    write_file("loader.hex", loader_at_0x100)
    write_file("old.srec", "S0030000FC\nS105010616AA33\nS5030001FB\nS9030000FC\n")
    expect run_command("merge loader.hex old.srec --omit 0x100-0x1FF") == failed(
      1,
      "the inputs disagree at 0x00000107: loader.hex:1 has 0x17, but old.srec:2 has 0xAA",
    )
  })
}

test "a run that can't write doesn't say that it omitted anything" with scenarios {
  with_sample(tiny, () => {
    expect run_command("merge loader.hex -o absent/all.hex --omit 0x0-0x1")
      == failed(3, "absent/all.hex: no such file or folder")
  })
}

// Failures, and saving

test "each failure of merge has its message and exit code" with scenarios {
  with_sample(tiny, () => {
    write_file("bad.hex", tiny.loader.replace("F2", "F3"))
    write_file("empty.hex", "")
    expect run_command("merge bad.hex") == failed(1, "bad.hex:1: the record's checksum is wrong")
    expect run_command("merge empty.hex")
      == failed(1, "empty.hex:1: the file is neither Intel HEX nor S-records")
    expect run_command("merge absent") == failed(2, "absent: no such file or folder")
    expect run_command("merge").exit_code == 2
    expect run_command("merge loader.hex app.srec -o ./app.srec")
      == failed(2, "./app.srec is one of the inputs")
    expect read_file("app.srec") == tiny.application
    expect run_command("merge loader.hex -o absent/all.hex")
      == failed(3, "absent/all.hex: no such file or folder")
  })
}

test "none of the inputs can be the output" with scenarios {
  with_sample(tiny, () => {
    write_file("third.hex", tiny.loader)
    for out in ["loader.hex", "app.srec", "third.hex"] {
      expect run_command("merge loader.hex app.srec third.hex -o {out}")
        == failed(2, "{out} is one of the inputs")
    }
  })
}

test "whatever fails, a merged file is whole or isn't there" with scenarios {
  with_sample(tiny, () => check_all_or_nothing("merge loader.hex app.srec -o all.hex"))
}
