// These tests run the real main on a simulated machine. This file has what several commands share.
// Each command's own tests are beside it, as in main_merge.tests.
import server/scenarios { CommandResult, read_file, run_command, write_file }
import ./main_samples { Sample, failed, mixed_widths_note, sensor, stamp_command, tiny, untrimmed }
import ./samples { Stretch, image_near_edges }

// Runs the scene on a machine that has the program and the sample's four files.
pub fn with_sample(sample: Sample, scene: fn()) {
  scenarios.run(
    main,
    autostart: false,
    files: [
      ("loader.hex", sample.loader),
      ("app.srec", sample.application),
      ("fields.txt", sample.fields),
      ("units.csv", sample.units),
    ],
    scene,
  )
}

// Lines that can come in any order. Only a data record has a width.
table SrecLine | written: Str       | width: Int? {
  blank        | ""                 | none
  s1           | "S1041234AA0B"     | 2
  s2           | "S205123456BBA3"   | 3
  s3           | "S30612345678CC19" | 4
  empty_s2     | "S204000000FB"     | 3
}

type Digit = Int where 0 <= it <= 9

const ring = """
  one 0x0800FC08 ccitt16be range=0x0800FC0B-0x0800FC0F fill=0xFF
  two 0x0800FC0A ccitt16be range=0x0800FC00-0x0800FC08

  """

// Damaged inputs

test "every command notes S-records of mixed widths" with scenarios {
  with_sample(tiny, () => {
    write_file(
      "app.srec",
      "S0030000FC\nS3090800000001020304E4\nS2090800000405060708D0\nS5030002FA\nS70508000001F1\n",
    )
    stderr = mixed_widths_note("app.srec", 3)
    stdout = """
      First       Last             Bytes  Use    Contents
      0x00000000  0x0007FFFF      524288  empty
      0x00080000  0x00080004           5  used   app.srec
      0x00080005  0x07FFFFFF   133693435  empty
      0x08000000  0x08000003           4  used   app.srec
      0x08000004  0xFFFFFFFF  4160749564  empty

      Bytes used: 9
      Start address: 0x08000001, from app.srec

      """
    expect run_command("map app.srec") == CommandResult { stdout, stderr }
    expect run_command("merge app.srec -o all.hex") == CommandResult { stderr }
    expect run_command(stamp_command)
      == CommandResult { stdout: "Wrote 2 units and map.txt\n", stderr }
  })
}

test "each input gets one note, at its first data record of another width" (
  inputs: [(Bool, List<SrecLine>); 2],
) with scenarios {
  with_sample(tiny, () => {
    var notes = ""
    for i, (has_header, lines) in inputs {
      header = if has_header { "S0030000FC\n" } else { "" }
      body = lines.map(line => "{line.written}\n").join("")
      write_file("{i}.srec", "{header}{body}S804000000FB\n")
      widths = lines.filter_map(line => line.width)
      if lines.find_where(line => line.width is some(width) and width != widths[0]) is some(at) {
        notes += mixed_widths_note("{i}.srec", header.count("\n") + at + 1)
      }
    }

    expect run_command("merge 0.srec 1.srec -o all.hex") == CommandResult { stderr: notes }
  })
}

test "every command refuses a data record that's been damaged into a header" with scenarios {
  with_sample(tiny, () => {
    write_file(
      "app.srec",
      """
        S0060000617070B8
        S3150000100001010101010101010101010101010101CA
        S0150000101002020202020202020202020202020202AA
        S31500001020030303030303030303030303030303038A
        S70500001000EA

        """,
    )
    for command in [
      "merge app.srec",
      "merge app.srec -o all.hex",
      "map app.srec",
      "check app.srec --fields fields.txt",
      stamp_command,
    ] {
      expect run_command(command) == failed(
        1,
        "app.srec:3: the header record isn't the file's first, so it may be a damaged data record",
      )
    }

    expect read_file("all.hex") is none and read_file("batch/map.txt") is none
  })
}

test "a damaged type digit is refused or noted, or does no harm" (
  stretches: List<Stretch>,
  position: u16,
  digit: Digit,
) with scenarios {
  text = Format.srec.write(image_near_edges(stretches, 0), none).utf8_lossy()
  var lines: List<Text> = text.lines().map(line => copy line)

  // A file's only data record has no other to be compared with, as README.md says.
  if lines.count(line => line[1] is '1'..='3') < 2 { return }
  at = position % lines.size
  lines[at] = "S{digit}{lines[at][2..]}"
  with_sample(tiny, () => {
    write_file("app.srec", lines.join("\n"))
    run = run_command("merge app.srec")
    expect run.exit_code == 1 or run.stderr.contains("widths are mixed") or run.stdout == text
  })
}

// The fields file

test "every command refuses checksums that cover each other" with scenarios {
  with_sample(Sample { ..sensor, fields: sensor.fields + ring }, () => {
    for command in [
      stamp_command,
      "map loader.hex --fields fields.txt",
      "check loader.hex --fields fields.txt",
    ] {
      expect run_command(command)
        == failed(1, "fields.txt:6: two covers its own bytes, through one")
    }

    expect read_file("batch/map.txt") is none
  })
}

// Omitting

test "a wrong range is a wrong command line, whatever the files hold" with scenarios {
  with_sample(untrimmed, () => {
    write_file("app.srec", "damaged")
    for command in [
      "merge loader.hex",
      "merge app.srec -o all.hex",
      "map app.srec",
      stamp_command,
    ] {
      expect run_command("{command} --omit 0x20000000-0x2000FFFF,0x1FFFF80F-0x1FFFF800")
        == failed(2, "--omit: the range 0x1FFFF80F-0x1FFFF800 is backward")
      expect run_command("{command} --omit 0x0-0x100000000") == failed(
        2,
        `--omit: "0x0-0x100000000" isn't a range, such as 0x100-0x1FF, of addresses up to 0xFFFFFFFF`,
      )
      expect run_command("{command} --omit=").exit_code == 2
      expect run_command("{command} --omit 0x0-0x1 --omit 0x2-0x3").exit_code == 2
    }

    expect read_file("all.hex") is none and read_file("batch/map.txt") is none
  })
}

test "inputs that disagree are refused, even at an omitted address" with scenarios {
  with_sample(tiny, () => {
    write_file("loader.hex", ":01001000AA45\n:00000001FF\n")
    write_file("fields.txt", "serial 0x20 text:2\n")
    write_file("units.csv", "serial\nA1\n")
    for command in ["merge loader.hex app.srec", "map loader.hex app.srec", stamp_command] {
      expect run_command("{command} --omit 0x10-0x10") == failed(
        1,
        "the inputs disagree at 0x00000010: loader.hex:1 has 0xAA, but app.srec:2 has 0xFF",
      )
    }
  })
}
