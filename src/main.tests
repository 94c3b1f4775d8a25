// These tests run the real main on a simulated machine.
import server/scenarios { CommandResult, check_all_or_nothing, read_file, run_command, write_file }

// The loader has 01 02 03 04 at 0. The application has 03 04 05 at 2, and FF FF FF FF at 0x10.
const loader = ":0400000001020304F2\n:00000001FF\n"
const application = "S1060002030405EB\nS1070010FFFFFFFFEC\nS9030000FC\n"

const merged_ihex = ":050000000102030405EC\n:04001000FFFFFFFFF0\n:00000001FF\n"
const merged_srec = "S0030000FC\nS10800000102030405E8\nS1070010FFFFFFFFEC\nS5030002FA\nS9030000FC\n"

fn with_tool(scene: fn()) {
  scenarios.run(
    main,
    autostart: false,
    files: [("loader.hex", loader), ("app.s19", application)],
    scene,
  )
}

fn failed(exit_code: Int, message: Str) -> CommandResult {
  CommandResult { exit_code, stderr: "hexstamp: {message}\n" }
}

test "merge writes the first file's format, unless it's told otherwise" with scenarios {
  with_tool(() => {
    expect run_command("merge loader.hex app.s19") == CommandResult { stdout: merged_ihex }
    expect run_command("merge app.s19 loader.hex") == CommandResult { stdout: merged_srec }
    expect run_command("merge loader.hex app.s19 --format srec").stdout == merged_srec
    expect run_command("merge loader.hex app.s19 -o all.S19") == CommandResult {}
    expect read_file("all.S19") == merged_srec
    expect run_command("merge loader.hex app.s19 -o all.S19 --format ihex") == CommandResult {}
    expect read_file("all.S19") == merged_ihex
  })
}

test "a disagreement is refused, with the line of each byte" with scenarios {
  with_tool(() => {
    write_file("old.hex", "\u{feff}\n:01000400AA51\n:00000001FF\n")
    expect run_command("merge loader.hex old.hex app.s19 -o all.hex")
      == failed(1, "the inputs disagree at 0x00000004: old.hex:2 has 0xAA, but app.s19:1 has 0x05")
    expect read_file("all.hex") is none

    write_file("twice.hex", ":01000400AA51\n:01000400AB50\n:00000001FF\n")
    expect run_command("merge twice.hex") == failed(
      1,
      "the inputs disagree at 0x00000004: twice.hex:1 has 0xAA, but twice.hex:2 has 0xAB",
    )
  })
}

test "the first start address is kept, and any other is reported" with scenarios {
  with_tool(() => {
    write_file("a.hex", ":04000005080001C12D\n:00000001FF\n")
    write_file("b.s19", "S9031234B6\n")
    expect run_command("merge a.hex b.s19 a.hex") == CommandResult {
      stdout: ":04000005080001C12D\n:00000001FF\n",
      stderr: "hexstamp: note: kept the start address 0x080001C1 of a.hex, and not 0x00001234 of b.s19\n",
    }
  })
}

test "each failure of merge has its message and exit code" with scenarios {
  with_tool(() => {
    write_file("bad.hex", loader.replace("F2", "F3"))
    write_file("empty.hex", "")
    expect run_command("merge bad.hex") == failed(1, "bad.hex:1: the record's checksum is wrong")
    expect run_command("merge empty.hex")
      == failed(1, "empty.hex:1: the file is neither Intel HEX nor S-records")
    expect run_command("merge absent") == failed(2, "absent: no such file or folder")
    expect run_command("merge").exit_code == 2
    expect run_command("merge loader.hex app.s19 -o ./app.s19")
      == failed(2, "./app.s19 is one of the inputs")
    expect read_file("app.s19") == application
    expect run_command("merge loader.hex -o absent/all.hex")
      == failed(3, "absent/all.hex: no such file or folder")
  })
}

test "whatever fails, a merged file is whole or isn't there" with scenarios {
  with_tool(() => check_all_or_nothing("merge loader.hex app.s19 -o all.hex"))
}
