// The map command.
import server/scenarios { CommandResult, run_command, write_file }
import ./main { with_sample }
import ./main_samples { failed, loader_at_0x100, omitted_note, tiny, tiny_map, untrimmed, unwanted }

test "the map shows inputs, overlaps, gaps and fields" with scenarios {
  with_sample(tiny, () => {
    expect run_command("map loader.hex app.srec --fields fields.txt")
      == CommandResult { stdout: tiny_map }
  })
}

test "the map splits a field where an input ends, and gives the first start address"
    with scenarios {
  with_sample(tiny, () => {
    write_file("loader.hex", loader_at_0x100)
    write_file("app.srec", "S0030000FC\nS10D01041415161718191A1B1C1DF8\nS5030001FB\nS9030108F3\n")
    write_file("fields.txt", "serial 0x10C text:4\n")
    stdout = """
      First       Last             Bytes  Use    Contents
      0x00000000  0x000000FF         256  empty
      0x00000100  0x00000103           4  used   loader.hex
      0x00000104  0x00000107           4  used   loader.hex, app.srec
      0x00000108  0x0000010B           4  used   app.srec
      0x0000010C  0x0000010D           2  field  serial (text:4), over app.srec
      0x0000010E  0x0000010F           2  field  serial (text:4), in a gap
      0x00000110  0xFFFFFFFF  4294967024  empty

      Bytes used: 16
      Start address: 0x00000100, from loader.hex

      """
    expect run_command("map loader.hex app.srec --fields fields.txt") == CommandResult {
      stdout,
      stderr: "hexstamp: note: kept the start address 0x00000100 of loader.hex, and not 0x00000108 of app.srec\n",
    }
  })
}

test "the map of a file that has only a start address" with scenarios {
  with_sample(tiny, () => {
    write_file("start.s19", "S9031234B6\n")
    expect run_command("map start.s19").stdout == """
      First       Last             Bytes  Use    Contents
      0x00000000  0xFFFFFFFF  4294967296  empty

      Bytes used: 0
      Start address: 0x00001234, from start.s19

      """
  })
}

test "map refuses what the other commands do" with scenarios {
  with_sample(tiny, () => {
    write_file("old.hex", ":01000400AA51\n:00000001FF\n")
    expect run_command("map old.hex app.srec").exit_code == 1
    write_file("fields.txt", "a 0x0 u16le\nb 0x1 u8")
    expect run_command("map app.srec --fields fields.txt")
      == failed(1, "fields.txt:2: b overlaps a")
    write_file("fields.txt", [0xd0, 0xf2])
    expect run_command("map app.srec --fields fields.txt")
      == failed(1, "fields.txt isn't UTF-8, so save it as that")
  })
}

test "the map shows omitted addresses as empty, like any other gap" with scenarios {
  with_sample(untrimmed, () => {
    stdout = """
      First       Last             Bytes  Use    Contents
      0x00000000  0x07FFFFFF   134217728  empty
      0x08000000  0x0800000F          16  used   loader.hex
      0x08000010  0x08000FFF        4080  empty
      0x08001000  0x08001003           4  used   app.srec
      0x08001004  0x08001004           1  empty
      0x08001005  0x0800101F          27  used   app.srec
      0x08001020  0xFFFFFFFF  4160745440  empty

      Bytes used: 47
      Start address: 0x08000009, from loader.hex

      """
    expect run_command("map loader.hex app.srec --omit 0x08001004-0x08001004,{unwanted}")
      == CommandResult { stdout, stderr: omitted_note("21 bytes") }
  })
}

test "the map shows omitted addresses as empty even in a field, and only inputs are counted"
    with scenarios {
  with_sample(tiny, () => {
    stdout = """
      First       Last             Bytes  Use    Contents
      0x00000000  0x00000010          17  empty
      0x00000011  0x00000011           1  field  serial (text:2), over app.srec
      0x00000012  0x00000012           1  used   app.srec
      0x00000013  0xFFFFFFFF  4294967277  empty

      Bytes used: 2

      """
    expect run_command("map app.srec --fields fields.txt --omit 0x1-0x10,0x13-0x14")
      == CommandResult { stdout, stderr: omitted_note("5 bytes") }
  })
}
