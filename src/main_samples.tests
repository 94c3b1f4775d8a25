// The files that the tests of the commands start from, and what the program says about them.
import server/scenarios { CommandResult }

// The contents of loader.hex, app.srec, fields.txt and units.csv.
pub data Sample { loader: Str, application: Str, fields: Str, units: Str }

pub const stamp_command = "stamp loader.hex app.srec --fields fields.txt --units units.csv -o batch"

// Use this one unless a test needs what another has. It's small enough to check by hand, and has no
// start address. The loader has 01 02 03 04 at 0. The application has 03 04 05 at 2, and
// FF FF FF FF at 0x10.
pub const tiny = Sample {
  loader: ":0400000001020304F2\n:00000001FF\n",
  application: "S1060002030405EB\nS1070010FFFFFFFFEC\nS9030000FC\n",
  fields: "serial 0x10 text:2\ngain 0x13 i16le scale=100\n",
  units: "serial,gain\nA1,1.5\nB,-0.02\n",
}

pub const tiny_as_ihex = ":050000000102030405EC\n:04001000FFFFFFFFF0\n:00000001FF\n"

pub const tiny_as_srec =
  "S0030000FC\nS10800000102030405E8\nS1070010FFFFFFFFEC\nS5030002FA\nS9030000FC\n"

pub const tiny_map = """
  First       Last             Bytes  Use    Contents
  0x00000000  0x00000001           2  used   loader.hex
  0x00000002  0x00000003           2  used   loader.hex, app.srec
  0x00000004  0x00000004           1  used   app.srec
  0x00000005  0x0000000F          11  empty
  0x00000010  0x00000011           2  field  serial (text:2), over app.srec
  0x00000012  0x00000012           1  used   app.srec
  0x00000013  0x00000013           1  field  gain (i16le scale=100), over app.srec
  0x00000014  0x00000014           1  field  gain (i16le scale=100), in a gap
  0x00000015  0xFFFFFFFF  4294967275  empty

  Bytes used: 10

  """

// Use this one to add checksums to a real chip's layout. It's example/ without its checksum. The
// two inputs have different start addresses, so a command that combines them prints `start_note`.
pub const sensor = Sample {
  loader: """
    :020000040800F2
    :100000000020002009000008FEE700BF00BF00BF7D
    :100010006C6F6164657220312E30000000000000BA
    :0400000508000000EF
    :00000001FF

    """,
  application: """
    S0030000FC
    S315080010000020002009100008FEE700BF00BF00BF4F
    S315080010103F3F3F3F3F3F3F3F3F3F3F3F617070206D
    S30908001020322E33002B
    S70508001000E2

    """,
  fields: """
    serial 0x08001010 text:12
    gain 0x0800FC00 u16le scale=32768
    offset 0x0800FC02 i16le
    drift 0x0800FC04 f32le

    """,
  units: """
    serial,gain,offset,drift
    SZ27-0001,1.0023,-12,1.5e-4
    SZ27-0002,0.9981,7,-2.25e-4

    """,
}

pub const start_note = "hexstamp: note: kept the start address 0x08000000 of loader.hex, and not 0x08001000 of app.srec\n"

// Use this one for --omit. Both inputs have option bytes at 0x1FFFF800, and the application has a
// section in RAM. Those are the `unwanted` addresses.
pub const untrimmed = Sample {
  loader: """
    :020000040800F2
    :1000000000500020090000080D0000080F00000843
    :020000041FFFDC
    :10F8000000FF55AAFF00FF00FF00FF00FF00FF0000
    :0400000508000009E6
    :00000001FF

    """,
  application: """
    S0030000FC
    S31508001000404142434445464748494A4B4C4D4E4F5A
    S31508001010505152535455565758595A5B5C5D5E5F4A
    S3091FFFF80000FF55AAE2
    S30920000000DEADBEEF9E
    S5030004F8
    S70500000000FA

    """,
  fields: """
    serial 0x08001010 text:12
    gain 0x0800FC00 u16le scale=32768
    cal_crc 0x0800FC02 modbus16le range=0x0800FC00-0x0800FC01

    """,
  units: "serial,gain\nSZ27-0001,1.0023\nSZ27-0002,0.9981\n",
}

pub const unwanted = "0x1FFFF800-0x1FFFF80F,0x20000000-0xFFFFFFFF"

// A loader for tests that write their other files. It has 10 to 17 at 0x100, and starts there.
pub const loader_at_0x100 = ":0801000010111213141516175B\n:0400000500000100F6\n:00000001FF\n"

pub fn failed(exit_code: Int, message: Str) -> CommandResult {
  CommandResult { exit_code, stderr: "hexstamp: {message}\n" }
}

pub fn mixed_widths_note(file: Str, line: Int) -> Text {
  "hexstamp: note: {file}:{line}: the data records' widths are mixed, so a damaged type digit may have moved some bytes\n"
}

pub fn cut_short_note(line: Int, serial: Str) -> Text {
  "hexstamp: note: units.csv:{line}: the row of {serial} has no line end, so it may be cut short\n"
}

pub fn omitted_note(count: Str) -> Text { "hexstamp: note: omitted {count}\n" }

pub fn covers_note(name: Str, address: Str) -> Text {
  "hexstamp: note: {name} covers omitted bytes, from {address}\n"
}
