# hexstamp

hexstamp prepares the files that a production line programs into sensor modules. It combines a loader
and an application, in Intel HEX or Motorola S-records, and writes a copy for each module, with that
module's serial number, calibration values and checksums stamped into it.

This page shows [how to stamp a batch](#stamp-a-batch), and then gives the details. It ends with
[what's proved](#whats-proved), [what's only tested](#whats-only-tested) and
[what the checks miss](#what-the-checks-miss). NOTES.md has the finer rules.

## Stamp a batch
Build the program from the top of this repository, and go to the example.

    $ stet build -o tmp/hexstamp
    $ export PATH="$PWD/tmp:$PATH"
    $ cd example

Besides the firmware, which here is loader.hex and app.srec, you need two files. The fields file says
where each value goes, and the table of units has a row for each module.

    $ cat fields.txt
    # name   address     type
    serial   0x08001010  text:12
    gain     0x0800FC00  u16le  scale=32768
    offset   0x0800FC02  i16le
    drift    0x0800FC04  f32le
    cal_crc  0x0800FC08  crc32le  range=0x0800FC00-0x0800FC07
    $ cat units.csv
    serial,gain,offset,drift
    SZ27-0001,1.0023,-12,1.5e-4
    SZ27-0002,0.9981,7,-2.25e-4

`stamp` writes the batch to a folder, which has to be new or empty. If it refuses any row, it writes
nothing.

    $ hexstamp stamp loader.hex app.srec --fields fields.txt --units units.csv -o ../tmp/batch
    hexstamp: note: kept the start address 0x08000000 of loader.hex, and not 0x08001000 of app.srec
    Wrote 2 units and map.txt
    $ ls -1 ../tmp/batch
    SZ27-0001.hex
    SZ27-0002.hex
    map.txt

The note appears because each input names an address at which the processor should start, and a file
can hold only one. The first is kept, so **list the loader first.** This note is harmless, but others
may point to a damaged input, so **read the notes before you program a batch.**

The map shows what's at each address. A field replaces any firmware bytes under it, so look at the map
whenever you declare a new one.

    $ cat ../tmp/batch/map.txt
    First       Last             Bytes  Use    Contents
    0x00000000  0x07FFFFFF   134217728  empty
    0x08000000  0x0800001F          32  used   loader.hex
    0x08000020  0x08000FFF        4064  empty
    0x08001000  0x0800100F          16  used   app.srec
    0x08001010  0x0800101B          12  field  serial (text:12), over app.srec
    0x0800101C  0x08001023           8  used   app.srec
    0x08001024  0x0800FBFF       60380  empty
    0x0800FC00  0x0800FC01           2  field  gain (u16le scale=32768), in a gap
    0x0800FC02  0x0800FC03           2  field  offset (i16le), in a gap
    0x0800FC04  0x0800FC07           4  field  drift (f32le), in a gap
    0x0800FC08  0x0800FC0B           4  field  cal_crc (crc32le range=0x0800FC00-0x0800FC07), in a gap
    0x0800FC0C  0xFFFFFFFF  4160685044  empty

    Bytes used: 80
    Start address: 0x08000000, from loader.hex

After you program a module, you can read it back and have `check` test its checksums. Here a unit's
own file stands in for what was read back.

    $ hexstamp check ../tmp/batch/SZ27-0001.hex --fields fields.txt
    cal_crc 0x6382E2D1 ok

## The commands
| Command | What it does |
|-|-|
| `stamp FILE… --fields FILE --units FILE -o FOLDER` | It writes `SERIAL.hex` or `SERIAL.srec` for each unit, and `map.txt`. |
| `merge FILE… [-o FILE]` | It combines files into one, or converts one. Without `-o`, it prints the result. |
| `map FILE… [--fields FILE]` | It prints the addresses that are used, empty or in a field, and the inputs that fill them. |
| `check FILE… --fields FILE` | It says whether each checksum is right in a module that's been read back. |

`--format ihex` or `--format srec` chooses what `stamp` and `merge` write. Otherwise `merge` goes by
the extension of `-o`, in capitals or not, and the default is the first input's format.

| The name ends in | Without `--format`, `merge` writes |
|-|-|
| `.hex`, `.ihex`, `.ihx` | Intel HEX |
| `.srec`, `.s19`, `.s28`, `.s37`, `.s1`, `.s2`, `.s3`, `.sx`, `.mot` | S-records |
| `.bin`, `.elf` | Nothing. It's a wrong command line, since only hex formats are written. |

Notes go to standard error, and change neither the exit code nor any output.

| Exit code | What it means |
|-|-|
| 1 | An input was refused, or a checksum is wrong. |
| 2 | The command line is wrong, or a file can't be read. |
| 3 | The output can't be written. |

## Fields and units
The fields file has a line for each field, with its name, its address and its type, and `#` begins a
comment. The name is the column that the field's values come from, unless it's a checksum.

| Type | Its values |
|-|-|
| `u8`, `i8`, `u16le`, `i16be`, `u24le` … `i64be` | Whole numbers, in decimal or as `0x1F`. `u` is unsigned and `i` is two's complement. `le` and `be` give the byte order. |
| An integer type with `scale=N` | Decimals, such as `1.0023` or `1.5e-4`. They're multiplied by the whole number N and rounded to the nearest, with a tie going away from zero. |
| `f32le`, `f32be`, `f64le`, `f64be` | Decimals, stored as the nearest IEEE 754 float. |
| `text:N` | Up to N printable ASCII characters, padded with zero bytes. A number that a spreadsheet may have shortened, such as `8.61235E+14`, is refused. So are its errors: `#N/A`, `#REF!`, `#VALUE!`, `#DIV/0!`, `#NAME?`, `#NUM!`, `#NULL!`, `#SPILL!`, `#CALC!`, `#ERROR!`, and a cell of nothing but three or more `#`. |
| `hex:N` | Exactly N bytes as hex digits, such as a MAC address. |

The table of units is CSV in UTF-8, with a header row.
- Its serial numbers are in the column `serial`, or the one that `--serial` names. `stamp` refuses a
  fields file in which any field of that column is a float or has a scale.
- A heading may have a line break, but no cell below the header may, since that's how two ditto marks
  join their rows. Write a lone quote as `""""`.

## Checksums
A checksum is a field that `stamp` computes for each unit. It's placed like any other, but it has no
column, and a table that has one of its name is refused.

    cal_crc  0x0800FC08  crc32le  range=0x0800FC00-0x0800FC07
    app_crc  0x08001004  stm32le  range=0x08001000-0x08001003,0x08001008-0x08007FFF  fill=0xFF

Each type takes `le` or `be`, the order in which it's stored. `stm32` reverses each four bytes first,
as that chip reads words.

| Type | Bytes | Polynomial | Initial | Reflected | Final XOR | For the text 12345678 |
|-|-|-|-|-|-|-|
| `crc32` | 4 | 0x04C11DB7 | 0xFFFFFFFF | yes | 0xFFFFFFFF | 0x9AE0DAAF |
| `stm32` | 4 | 0x04C11DB7 | 0xFFFFFFFF | no | 0 | 0xFEFC54F9 |
| `ccitt16` | 2 | 0x1021 | 0xFFFF | no | 0 | 0xA12B |
| `modbus16` | 2 | 0x8005 | 0xFFFF | yes | 0 | 0x37DD |

A range includes both of its ends, and several are read in the order written. They're read from the
unit's finished image, with its values and its other checksums, whatever the order of the lines. An
empty address counts as the `fill` byte, and stays empty in the file. Without `fill`, `stamp` refuses
it, and `map` accepts it.

The fields file is refused if a checksum:
- has a backward range, ranges that overlap, more than 16 MiB of them, or an `stm32` range whose
  length isn't a multiple of 4
- covers any of its own bytes, directly or through other checksums
- has a scale, a fill above 0xFF, or the name of another field.

Memory grows with the number of pairs in which one checksum covers another. That only matters if
there are millions: 5,000 checksums that each cover all of the earlier ones take about 440 MB.

### Checking a module
`check` combines its inputs as `merge` does, and uses only their bytes. So a field doesn't fill a gap,
and a checksum that covers another reads the stored one. It prints a line for each checksum, in address
order, with the stored value first:

    app_crc 0x0B51C2E7 ok
    cal_crc 0x00C0FFEE should be 0x9AE0DAAF

It refuses, and prints no lines, if no checksum is declared, if any of a checksum's own bytes is empty,
or if a range with no `fill` has an empty address.

## Leaving addresses out
`stamp`, `merge` and `map` take `--omit`, for bytes that mustn't be programmed, such as option bytes or
a section in RAM. `check` doesn't.

    hexstamp merge loader.hex app.srec --omit 0x1FFFF800-0x1FFFF80F,0x20000000-0xFFFFFFFF

Each range includes both of its ends. They may come in any order, overlap and cover empty addresses.
One that's malformed, backward or past 0xFFFFFFFF is a wrong command line.

No hex file gets a byte at those addresses, and the map shows them as empty. The start address stays,
even if it's one of them. A run that succeeds prints a note such as `omitted 4096 bytes`, which counts
the omitted addresses at which any input has a byte. If that's not what you expect, check the ranges.

- Inputs that disagree are refused, even at an omitted address.
- `stamp` refuses a field or a checksum whose own bytes include an omitted address. `map` accepts it,
  and leaves those bytes of it out.
- To a checksum that covers it, an omitted address is empty. So it counts as the `fill`, and without
  one `stamp` refuses it.
- If an input has a byte there, the module may fail `check` once that byte is programmed. So `stamp`
  prints a note for each such checksum, with the lowest such address, as in `app_crc covers omitted
  bytes, from 0x08001020`. They come in the order of the checksums' addresses, before the count. A run
  that fails has none, unless it may have left its batch in place.

## What's proved
These steps of the program are proved, for every input. The proofs rely on Stet's own libraries, and
assume that memory doesn't run out.

**Reading and writing hex files**
- A file is refused just when it breaks its format's rules, as with a wrong checksum or no end. Those
  rules are written out apart from the code, in src/hex_rules.stet, src/intel_rules.stet and
  src/srec_rules.stet.
- Otherwise each byte gets the address that the file gives it, with base records, the wrap in a segment
  and all three widths of S-record.
- Intel HEX is refused if adding its type 02 and type 04 bases would move a data record, and S-records
  are refused if any but the first is a header.
- What's written is valid by the same rules, checksums included. It has every byte of the image at its
  address, and no others, and it reads back the same. It has the start address too, unless that's 0 in
  S-records.

**Combining**
- Inputs are refused just when two records put different bytes at one address, and the refusal names
  two such records.
- Otherwise the image has every byte of every input, and no others, and the first input that has a
  start address gives it.

**Values**
- An integer, text or hex cell is refused just when it's empty, isn't written as its type asks, doesn't
  fit, or is text that's a shortened number or one of the errors above.
- An integer field gets the cell's exact number. A scaled one is rounded once, with a tie going away
  from zero, so a tiny value becomes 0.
- Text and hex are there in full. For a float, just the byte order is proved.

**Units and serial numbers**
- Each row after the header becomes a unit, and each of its fields, checksums aside, gets that row's
  cell in the column of that name. A cell that has no field is empty, or its column is listed as unused.
- A table that keeps the rules on this page and in NOTES.md is read without a refusal.
- A serial number is never rounded: the bytes in its fields stand for the one in the row, and for no
  other value. 7 and 007 count as one value, as do `ab` and `AB` as hex digits.
- No two units of a batch get the same bytes there, or serial numbers that differ only in case.

**Stamping and checksums**
- Each field holds its value, and no two fields overlap. Outside the fields, every byte and gap is the
  firmware's, so a checksum changes only its own bytes, and a fill goes in no file.
- Each checksum is computed from the finished image's bytes in its ranges, with the fill for empty
  addresses, and is stored in its byte order.
- A gap is refused just when it's in a range with no fill and no field lies there.
- An image passes `check` just when each of its checksums is what stamping would compute for it. So a
  stamped image passes after it's written in either format and read back, if those steps finish.

**Omitting**
- No image that's turned into a hex file has a byte at an omitted address.
- The image that `merge` writes has every other byte of every input, at its address, and the first
  start address.
- `stamp` refuses a field as omitted just when one of its addresses is. It finds just the checksums
  that cover an omitted byte, and the lowest such address for each.

**The map and saving**
- The map's regions list every address once, in order, each with its right use, inputs and field. An
  omitted address is empty.
- `stamp` starts to write only after the inputs and the table have been accepted, and never asks to
  replace a folder that has anything in it. It does replace an empty one.

That each value passed to stamping has its field's size is checked on every call.

## What's only tested
The proofs stop at these jobs.

| Part | What's only tested |
|-|-|
| The formats | That the written rules are the real formats. The built program is compared with a separate model, and with GNU objcopy on images of up to 16 MiB. |
| The commands | Joining the proved steps up, so that each unit's file gets the combined firmware, the start address and that unit's own values. |
| The fields file | Reading it, and which checksums it's refused for. |
| The table | Splitting the CSV into rows and trimmed cells, and skipping empty rows. Refusing a line break in a cell, so that each line below the header is a row of its own. Refusing a column that has a checksum's name. |
| Numbers | Splitting a decimal into its sign, digits and exponent. Finding the nearest float, which may be 0, and refusing `nan`, `inf` or a number too large for one. |
| The CRCs | Their arithmetic, which stamping and checking share. All four are compared with the table's check values and with models that take a bit at a time, and two of them with Python's on 16 MiB. |
| `--omit` | Reading its ranges, counting the omitted bytes, and that `stamp` omits no others. |
| The notes | Printing them, and finding S-records of mixed widths or a last row that has no line end. That each batch comes with its notes about checksums, in order, even if the disk or the last print fails. |
| What's printed | The map and its total, the line numbers in messages, and the lines that `check` prints, with its exit code. |
| The output's format | Choosing it from the output's name, refusing `.bin` and `.elf`, and that the S-records written are the narrowest that fit. |
| Saving | That a batch is whole or absent after a kill, a power cut, a failing disk or a second run at the same time, and that no input or earlier batch is replaced. |
| Speed | That one unit with a column for each of 640 by 480 pixels takes only seconds. |

## What the checks miss

### In the table and the fields file
- **Only the serial column is checked for repeats,** so two units can share a MAC address. Earlier
  batches aren't checked either.
- **An ID in another column can be rounded,** like any other value, if its field is a float or has a
  scale. `map` has no serial column, so it accepts a fields file that `stamp` refuses.
- **Some of a spreadsheet's damage gets through.**
  - A text field only refuses a cell that's wholly one digit, perhaps a point and digits, and then `E+`
    and digits. It does so even if that's a real code, such as `1E+3`.
  - It accepts `8.61235e+14`, `8,61235E+14` and `861235000000000`, and can't tell that leading zeros
    were lost. Float and scaled fields accept `8.61235E+14`.
- **Some failed lookups get through.**
  - A text field only refuses a trimmed cell that's exactly one of the errors above. It does so even if
    that's a real label, such as `###`.
  - It accepts `#n/a`, `##`, `LOT-#N/A`, other errors such as `#BUSY!`, `#NV` and `Err:502`, and a
    lookup that gave `0`, `N/A` or the wrong row. Columns with no field aren't checked.
- **Ditto marks are only caught by the line break that they quote.**
  - A line break below the header is refused even in a real remark, in a column with no field.
  - Headings aren't checked, so a stray quote that opens one, and is closed on a later line, takes the
    units up to there into the header. Only the count and the note about unused columns show it.
  - A mark that's properly quoted, as a spreadsheet saves it, doesn't repeat the cell above. A text
    field gets the `"` itself.
- **A table that's cut short may still be stamped.** Compare the count that `stamp` prints with your
  order, and look at the last row.
  - If no LF follows the last unit's row, the unit is stamped, and a note names it. A whole table that
    just lacks its last line end gets the same note.
  - There's no note if the cut came between two rows, or if an editor has since added the line end.
- **A fields file that's cut short gets no note.** If `scale=32768` is cut to `scale=32`, a gain of
  1.0023 is stamped as 32.

### In hex files
- **Intel HEX may use both kinds of base.** A data record is only refused while the other kind isn't 0,
  so a file that sets one back to 0 before it uses the other is accepted. A record that runs past the
  end of a type 02 segment wraps around, as Intel specifies, although GNU objcopy carries on.
- **A start address in Intel HEX's end record is dropped,** as in `:00010001FE`.
- **No checksum covers the type digit of an S-record.**
  - A file that mixes S1, S2 and S3 is accepted, since some linkers write that. It gets one note, at the
    first data record whose width differs from the first's. Either of the two may be the damaged one,
    and in a file that was already mixed the note may be the same as ever.
  - There's no note if a file's only data record is damaged, or if all are damaged alike. Without a
    count record, there's also none if a header becomes data of the same width as the rest.
  - An S0 is refused unless it's the file's first record. That includes sound files that have several,
    as when a tool writes one for each module or each line of a comment.
  - In a file with neither a header nor a count, the first record is lost with no note if its digit
    becomes 0. That can happen to an S1 record at address 0, an S2 below 0x100 or an S3 below 0x10000.
  - A final S5 that's damaged to S9 becomes a start address.
- **Other damage that leaves a valid file isn't noticed.** That includes a lost line in Intel HEX or in
  S-records that have no count, and S-records that are cut off just after their count.

### In checksums
- **Bytes that no checksum covers aren't checked.** `check` looks at nothing else, and `stamp` doesn't
  notice a range that leaves out a field or some of the firmware. The ranges have to be those that the
  loader reads.
- **A checksum whose ranges hold only fill gets no note,** so a mistyped range can miss all of the
  firmware.
- **Four erased bytes pass under an erased `crc32`,** since the CRC of four 0xFF bytes is 0xFFFFFFFF.
- **The fill may not be what the chip holds.** It's never written, so it has to be the value of erased
  flash. `check` counts any address that's missing from a dump as the fill, so it can accept a partial
  dump although the module has other bytes in those gaps.
- **Omitted bytes that are programmed later can make a checksum wrong.** It counts them as its fill, so
  it's right for the file, but may be wrong on the module once they're there.
  - `stamp` only notes that for bytes that are in its inputs, and a run that's killed just as its batch
    appears may not get to.
  - `merge` knows no fields, so omitting bytes from a file that's already stamped can leave its
    checksums wrong, with no note.

### In saving
- **Ctrl-C can leave a hidden folder with part of a batch.** It's `.partial-tree-of-NAME`, beside where
  the batch would have been, and it stays until the next batch is saved to that name.
- **The exit code can be 3 although the output is in place.** That happens if the last sync fails, or
  if `stamp` can't print its last line.
- **`merge -o` replaces a file with no note,** unless it's one of the inputs, which is refused.
