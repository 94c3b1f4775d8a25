# Reviews

## 2027-01-08, of 2d07801
One bug, which is slowness on a very wide table. No wrong byte came from an undamaged input.

### What was tried
- 1,500 random sets of inputs with `--omit`, through all four commands, against a new model: both
  formats, split records, 64 KiB and 32-bit edges, fields, a checksum, the map and the note's count.
- 3,000 floats at or beside a tie, and as many scaled values, against exact fractions. Huge
  exponents, `nan`, `inf`, and 20 odd ways to write `--omit`.
- Tables with a byte-order mark, lone CRs, stray quotes, a repeated header, Chinese headings, and
  serial numbers such as `map.txt`.
- Output onto an input by a link, a hard link and /dev/stdin, and onto a full device. Three runs at
  once, four signals in mid-batch, and a file put in the folder during a run.
- 16 MiB in reverse order (0.7 s), 100,000 units (3.4 s), a 1 MB field, and a map of 2,000 inputs (11 s).

### Bugs
1. **`stamp` takes over six minutes for one unit of a 640 by 480 sensor with a value for each pixel.**
   It's the layout of test/many_fields.py, for a larger sensor. A spreadsheet can't hold so many
   columns, so it only hits a table that a calibration rig or a script writes.

       n = 640 * 480
       open("fields.txt", "w").write("serial 0x0 u32le\n"
           + "".join(f"p{i} {0x1000 + 2 * i:#x} i16le\n" for i in range(n)))
       open("units.csv", "w").write("serial," + ",".join(f"p{i}" for i in range(n))
           + "\n1" + ",1" * n + "\n")

       hexstamp stamp example/loader.hex --fields fields.txt --units units.csv -o batch

   It should take seconds: the table is 3 MB, no limit on fields is stated, and `map` handles the same
   fields in 0.3 s. It took 380 s, and then succeeded. A sensor of 320 by 240 took 25 s.

### Gaps for the owner to decide
Each was tried, and could hurt a user, but the README or the notes allow it, or an owner might.

These weren't described, or are wider than was described:
1. **A damaged type digit can drop data with no note, at more addresses than 0.** Any S3 record below
   0x10000, or S2 record below 0x100, passes for a header if its digit becomes 0, even in the middle of
   a file. Only a count record catches it. The third line here was an S3. `map` exits with 0, prints no
   note, and shows 0x1010-0x101F as empty. Should a header that follows data be refused or noted?

       S0060000617070B8
       S3150000100001010101010101010101010101010101CA
       S0150000101002020202020202020202020202020202AA
       S31500001020030303030303030303030303030303038A
       S70500001000EA

2. **A fields file that's cut short gets no note,** as a table does. If `scale=32768` is cut to
   `scale=32` with no line end, every unit's gain of 1.0023 is stamped as 32.
3. **Ditto marks can swallow a unit.** The rows `1,"` and `2,"` under `serial,remark` are one row of
   valid CSV, so unit 2 gets no file. Only the count that's printed shows it.
4. **Ctrl-C leaves part of a batch** in the hidden folder `.partial-tree-of-NAME`, until the next run
   to that name. The batch's own folder is absent, as promised, but a copy of its parent has the files.
5. **A start address in Intel HEX's end record,** as in `:00010001FE`, is dropped with no note.

These are as README.md and NOTES.md describe them:
- **Omitting under a checksum with a fill.** `stamp` succeeds, with only its usual count, and `check`
  rejects the module once the omitted bytes are programmed. `merge --omit` on a stamped file leaves a
  wrong checksum too. This is the likeliest one to be met, and a note could name the checksum.
- **Inputs that disagree only at omitted addresses are refused,** so two linkers' different option
  bytes still have to be deleted by hand.
- **IDs outside the serial column.** 16777217 in an `f32be` becomes 16777216. A text field takes
  `8.61235e+14` and `8,61235E+14`, and a scaled one takes `8.61235E+14`. The real code `1E+3` is refused.
- **Serial numbers can repeat between batches,** and 0.004 with `scale=100` is stamped as 0.
- **A table cut inside its last number** stamps 12 for 1234, with a note and exit code 0.
- **`check` passes a dump that lacks the serial number,** if no checksum covers it, and counts missing
  addresses as the fill.
- **Damage that leaves a valid file.** A lost Intel HEX line, S-records cut after their count, and a
  file's only S3 record turned into an S2, which moves it from 0x08000000 to 0x00080000, get no note.
- **Start address 0 in S-records** gives way to the application's, with no note. A record that passes
  the end of a type 02 segment wraps, where objcopy doesn't.
- **An empty output folder is replaced,** and loses its group, so a line that reads it may be shut out.

## 2027-01-08, of 32f9da6
No new bug. The code is as the review above found it, so its bug and its gaps still stand.

### What was tried
- 300 programs from GNU ld and objcopy, with sections across the 64 KiB, 1 MiB and 16 MiB edges, in
  each format and in both together. Every byte and start address was kept.
- Hex files joined by `cat`, every damaged type digit in nine shapes of S-record file, the program
  piped into itself, and a stamped file stamped again.
- 6,000 random edits of a fields file and a table. None caused a panic, and `check` passed every file
  that was stamped. Full-width spaces and digits, UTF-16, and numbers of a million digits.
- A disk error at each read, write, sync and rename of `stamp` and `merge`, a limit on file size, and
  closed standard streams. The output was always whole, or as it had been.
- Paths in Chinese and in GBK, with trailing slashes, through a linked parent, and in a shared folder.
- 1,000 units with each CRC over 256 KiB (1 s) and over 16 MiB of fill (2 s), a CRC for each of 65,536
  pages against zlib (3 s), a chain of 100,000 checksums, 500,000 gaps, and a million empty rows.

### Gaps for the owner to decide
Each was tried, and could hurt a user, but the README or the notes allow it, or an owner might.
1. **A checksum whose range misses the firmware gets no note, if it has a fill.** This range has lost
   a digit at each end. With example/app.srec, `stamp` exits with 0. `check` then prints `ok`, even for
   a dump that has only the checksum's four bytes. Should a checksum of nothing but fill be refused?

       app_crc 0x0800FC00 crc32le range=0x0801000-0x0807FFF fill=0xFF

2. **`merge -o` replaces a file with no note.** With the output's name forgotten, `hexstamp merge -o
   *.hex` turns app.hex into a copy of loader.hex, and exits with 0. It also replaces a unit's file in
   an earlier batch.
3. **A spreadsheet's error is stamped as text.** `#N/A` from a failed lookup, `#REF!` and `########`
   all go into a text field with no note.
4. **Only the serial column is checked for repeats.** Two units get one MAC address in a `hex:6`, with
   no note.
5. **`merge -o` gives no note for an extension that it doesn't know.** From an Intel HEX input, fw.bin,
   fw.s3 and fw.sx all get Intel HEX. A programmer that goes by the name would load the text as bytes.
6. **`check` passes an erased calibration of four bytes,** since the `crc32` of four 0xFF bytes is
   0xFFFFFFFF. That's the right CRC, and the loader would pass it too, so the range has to be longer.
7. **If the disk fails at the last sync,** `stamp` says "can't write the batch" and exits with 3, but
   the whole batch is in place. `merge -o` has likewise replaced its file.
8. **A final S5 count that's damaged to S9 becomes a start address,** with no note. README.md's list of
   damaged type digits doesn't have this one.
