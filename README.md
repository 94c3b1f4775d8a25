# hexstamp

Combines Intel HEX and Motorola S-record files, and stamps each sensor module's serial number and
calibration values into its own copy. `stet build` builds it as tmp/main, which you can copy to your
PATH as `hexstamp`.

    cd example
    hexstamp stamp loader.hex app.srec --fields fields.txt --units units.csv -o /tmp/batch
    hexstamp merge loader.hex app.srec -o /tmp/firmware.s37
    hexstamp map loader.hex app.srec --fields fields.txt

- `stamp` writes a folder, which has to be new or empty. It gets `SERIAL.hex` or `SERIAL.srec` for
  each unit, and `map.txt`. If any row is refused, nothing is written.
- `merge` combines files into one, or converts one. Without `-o`, it prints the result.
- `map` prints the addresses that are used, empty or in a field, and the inputs that fill them.

`--format ihex` or `--format srec` chooses what's written. Otherwise `merge` goes by the extension of
`-o`, if it's a usual one, and the default is the first input's format. **List the loader first,**
since the first start address is the one that's kept.

The exit code is 1 if an input is refused, 2 for a wrong command line or a file that can't be read,
and 3 if the output can't be written.

## Fields and units
The fields file has a line for each field. Its name is the column that its values come from.

    # name   address     type
    serial   0x08001010  text:12
    gain     0x0800FC00  u16le  scale=32768
    offset   0x0800FC02  i16le
    drift    0x0800FC04  f32le

| Type | Its values |
|-|-|
| `u8`, `i8`, `u16le`, `i16be`, `u24le` … `i64be` | Whole numbers, in decimal or as `0x1F`. `u` is unsigned and `i` is two's complement. `le` and `be` give the byte order. |
| An integer type with `scale=N` | Decimals, such as `1.0023` or `1.5e-4`. They're multiplied by the whole number N and rounded to the nearest, with a tie going away from zero. |
| `f32le`, `f32be`, `f64le`, `f64be` | Decimals, stored as the nearest IEEE 754 float. |
| `text:N` | Up to N printable ASCII characters, padded with zero bytes. |
| `hex:N` | Exactly N bytes as hex digits, such as a MAC address. |

A field replaces any firmware bytes under it, so look at the map when you declare a new one.

The table of units is CSV in UTF-8, with a header row. Its serial numbers are in the column `serial`,
or the one that `--serial` names. NOTES.md has the finer rules.

    serial,gain,offset,drift
    SZ27-0001,1.0023,-12,1.5e-4
    SZ27-0002,0.9981,7,-2.25e-4

## What's proved, and what's tested
Proved, for every input:
- Once records have been read, combining them is refused just when two put different bytes at one
  address. Otherwise the image has all of their bytes, at their addresses, and no others.
- In a stamped image, each field holds the bytes that were encoded for it, and every other byte and
  gap is the firmware's. No two fields overlap, and values of their sizes can always be stamped.
- Cutting an image into records moves, adds and loses no byte.
- A record whose bytes don't match its count or its checksum isn't decoded.
- An integer is refused just when its field can't hold it, and otherwise its bytes stand for that
  number. Text is never cut short, and every value is exactly as long as its field.
- No two units of a batch get the same bytes in a serial number's field.

Only tested:
- Working out a record's address, writing its line, and noticing that a file was cut short. These
  are compared with a separate model and with GNU objcopy, on images of up to 16 MiB.
- Reading the fields file, finding each unit's cells, and reading and scaling their numbers.
- The commands that join these steps up, so that each unit's image goes in its own file, and the map.
- That a batch is whole or absent after a kill, a power cut, a failing disk or a second run at the
  same time, and that no input or earlier batch is replaced.
