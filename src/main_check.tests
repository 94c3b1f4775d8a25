// The check command.
import server/scenarios { CommandResult, run_command, write_file }
import ./main { with_sample }
import ./main_samples { failed, tiny }

// The dump has the text 12345678 at 0x100, and EE FF C0 00 FE FC 54 F9 A1 2B 37 DD at 0x110.
fn check_with(fields_file: Str, other_inputs: Str = "") -> CommandResult {
  write_file(
    "dump.srec",
    "S0030000FC\nS10B010031323334353637384F\nS10F0110EEFFC000FEFC54F9A12B37DD0B\nS5030002FA\nS9030000FC\n",
  )
  write_file("fields.txt", fields_file)
  run_command("check dump.srec {other_inputs} --fields fields.txt")
}

test "check prints each checksum in address order, and exits with 1 if any is wrong"
    with scenarios {
  with_sample(tiny, () => {
    fields_file = """
      d 0x11A modbus16le range=0x100-0x107
      c 0x118 ccitt16be range=0x100-0x103,0x104-0x107
      b 0x114 stm32be range=0x100-0x107
      a 0x110 crc32le range=0x100-0x107

      """
    stdout = """
      a 0x00C0FFEE should be 0x9AE0DAAF
      b 0xFEFC54F9 ok
      c 0xA12B ok
      d 0xDD37 should be 0x37DD

      """
    expect check_with(fields_file) == CommandResult { exit_code: 1, stdout }
  })
}

test "check reads the stored bytes of a checksum that another covers" with scenarios {
  with_sample(tiny, () => {
    expect check_with("a 0x110 crc32le range=0x11A-0x11B\nd 0x11A modbus16le range=0x100-0x107")
      == CommandResult {
        exit_code: 1,
        stdout: "a 0x00C0FFEE should be 0x29BC1CA2\nd 0xDD37 should be 0x37DD\n",
      }
  })
}

test "check prints no lines if a byte that it needs is empty, even in a field" with scenarios {
  with_sample(tiny, () => {
    right = "b 0x114 stm32be range=0x100-0x107\nv 0x108 u8\n"
    expect check_with(right) == CommandResult { stdout: "b 0xFEFC54F9 ok\n" }
    expect check_with("{right}c 0x118 ccitt16be range=0x100-0x108")
      == failed(1, "c covers 0x00000108, which is empty, and has no fill")
    expect check_with("{right}c 0x11B ccitt16be range=0x100-0x107 fill=0xFF")
      == failed(1, "c isn't all there, since 0x0000011C is empty")
    expect check_with(tiny.fields) == failed(1, "fields.txt declares no checksum")
    expect run_command("check dump.srec").exit_code == 2
  })
}

test "check counts an empty address in a dump as the fill" with scenarios {
  with_sample(tiny, () => {
    write_file("dump.hex", ":040100003132333431\n:0301050036373852\n:02011000A12B21\n:00000001FF\n")
    write_file("fields.txt", "crc 0x110 ccitt16be range=0x100-0x107 fill=0x35\n")
    expect run_command("check dump.hex --fields fields.txt")
      == CommandResult { stdout: "crc 0xA12B ok\n" }
  })
}

test "check combines its inputs" with scenarios {
  with_sample(tiny, () => {
    write_file("crc.hex", ":020000002BA132\n:00000001FF\n")
    fields_file = "\u{1b}c 0x0 ccitt16le range=0x100-0x107"
    expect check_with(fields_file, "crc.hex") == CommandResult { stdout: "\u{fffd}c 0xA12B ok\n" }
    expect check_with(fields_file, "crc.hex loader.hex") == failed(
      1,
      "the inputs disagree at 0x00000000: crc.hex:1 has 0x2B, but loader.hex:1 has 0x01",
    )
  })
}

test "check doesn't take --omit" with scenarios {
  with_sample(tiny, () => {
    run = check_with("b 0x114 stm32be range=0x100-0x107", "--omit 0x0-0x1")
    expect run.exit_code == 2 and run.stderr.contains("unknown option --omit")
  })
}
