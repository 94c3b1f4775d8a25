# Notes

## Rules that must always hold
1. Inputs that put different bytes at one address are refused. Inputs that agree are never refused
   for overlapping.
2. Every byte keeps its address, and gaps remain gaps, in whichever format it's read or written.
   `merge` keeps every byte that isn't omitted.
3. Stamping changes only the declared fields. So a checksum changes only its own bytes, and `fill`
   never puts a byte in a file.
4. Each line below the table's header that has a value becomes one unit, whose file holds that line's
   values and no other's, or the table is refused.
5. A value that doesn't fit its field is refused. It's never wrapped or cut short.
6. No two units of a batch get the same serial number. The one that a module holds is exactly the
   one in its row, never a rounded one.
7. A damaged or unfinished hex file is refused, unless what's left is a valid file. README.md lists
   those cases. No S-record after a file's first is passed over as a header.
8. No Intel HEX file is accepted if adding its two kinds of base would put a data record somewhere
   else.
9. A batch is written whole or not at all, and never over an input or an earlier batch.
10. In every file that `stamp` writes, each checksum is right for that file's own bytes, so `check`
    accepts it.
11. No hex file that's written or printed has a byte at an omitted address.
12. `stamp` never writes a batch without naming each checksum that covers a byte that it omitted. A
    batch that's in place gets those notes even if the run then fails.

## Other rules

### Line ends
- In every input, lines end in LF or CR LF, and a file whose lines end in CR alone is refused. In a
  cell below the table's header, an LF or a CR is refused even if trimming would remove it, or the
  row is otherwise empty. The lines of the output end in LF.
- The note about a last row that has no line end gives its line and its serial number. An empty row
  after it needs no line end.

### Reading hex files
- An input's contents decide its format. Small letters in hex digits, blank lines and a byte-order
  mark are accepted. A file may have no data records, but data past 0xFFFFFFFF is refused.
- A file has to finish with its end record, but S-records may stop at their count record, and then
  have no start address. Any count has to be right, and a header's address has to be 0.
- In Intel HEX, the latest base record (type 02 or 04) applies, and data carries on past a type 04
  base's 64 KiB.
- An empty data record counts as data, both for refusing two kinds of base and for the note about
  mixed widths. Header, count and end records have no width. Every command prints that note as soon
  as the input is accepted, even if the run then fails.
- One file can't have two different start addresses. In S-records 0 means none, so a loader there
  that starts at 0 gives way to a later input, with no note.

### The fields file
- A field's address has to begin with 0x. Two fields that aren't checksums may have one name, to
  stamp a column twice.
- A field may lie in a gap, where it fills its own addresses and no others.
- A checksum's `fill=` comes after its `range=`, and neither can be given twice. An `stm32` range may
  start anywhere, and its words count from there.
- Checksums that cover each other in a ring are refused at the line of the ring's last one.

### The table of units
- Cells are trimmed, empty rows are skipped, and the first row that's left is the header. A table
  with no units is refused.
- The serial column has to have a field, which can't be a checksum. A serial number has ASCII
  letters, digits, `-`, `_` and `.`, and begins with a letter or a digit.
- Columns that have no field are listed in a note, unless they're wholly blank. One whose heading is
  blank is listed by its number. One that has a checksum's name is refused even if all of its cells
  are empty.
- An integer field with no scale refuses a fraction, and any exponent, since 1.23457E+11 is how a
  spreadsheet damages a long number. `0x` gives a number, so 0xFFFF doesn't fit an `i16le`.

### Empty and omitted addresses
- If several checksums meet an empty address, the refusal names the checksum at the lowest address.
  It gives the lowest empty address in the first range that has one, even for `stm32`. `check` looks
  at a checksum's own bytes before its ranges.
- If several fields have an omitted address, the refusal gives the lowest such address.
- `--omit` can only be given once, and has no spaces or empty ranges. Its ranges are read before any
  file, and the first wrong one is quoted.
- `stamp`'s line on standard output comes after the notes about checksums that cover omitted bytes,
  and before the count of those bytes, which is always a run's last note. A checksum that only covers
  such a checksum gets no note.

### Output
- Hex files have capitals, and at most 16 bytes in a record. A CS:IP start address (type 03) is
  written as a linear one (type 05). S-records use the narrowest addresses that fit, and an empty
  header, so an input's S0 text is dropped.
- Each start address that's left out gets one note, however many inputs have it.
- The map covers all 32-bit addresses, since the size of the chip isn't known. All units share it.
- `merge` refuses a name that ends in `.bin` or `.elf` before it reads any file.
- `stamp -o` needs the folder's parent to exist, and can't be `.` or a link, since the finished
  folder is renamed into place. So an empty folder that was there loses its group and any access list.
