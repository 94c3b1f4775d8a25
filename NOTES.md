# Notes

## Open questions
- **Should a run that fails after its batch is in place note the checksums that cover omitted bytes?**
  A run that fails is meant to have no such notes, but rule 14 asks for them with every batch. The two
  clash if the last sync fails, or the last line can't be printed. Rule 14 is kept, since that batch
  could still be programmed.

## Rules that must always hold
1. Inputs that put different bytes at one address are refused. Inputs that agree are never refused
   for overlapping.
2. Every byte keeps its address, and gaps remain gaps, in whichever format it's read or written.
   `merge` keeps every byte that isn't omitted.
3. Stamping changes only the declared fields, and a unit's file holds that unit's values.
4. A value that doesn't fit its field is refused. It's never wrapped or cut short.
5. A damaged or unfinished hex file is refused, unless what's left is a valid file. README.md lists
   those cases.
6. No two units of a batch get the same serial number. The one that a module holds is exactly the
   one in its row, never a rounded one.
7. A batch is written whole or not at all, and never over an input or an earlier batch.
8. No Intel HEX file is accepted if adding its two kinds of base would put a data record somewhere
   else.
9. In every file that `stamp` writes, each checksum is right for that file's own bytes, so `check`
   accepts it.
10. A checksum changes only its own bytes, and `fill` never puts a byte in a file.
11. No hex file that's written or printed has a byte at an omitted address.
12. Each line below the table's header that has a value becomes one unit, with that line's values
    alone, or the table is refused.
13. No S-record after a file's first is passed over as a header.
14. `stamp` never writes a batch without naming each checksum that covers a byte that it omitted.

## Other rules
- An input's contents decide its format. Small letters in hex digits, blank lines, CR LF and a
  byte-order mark are accepted. A file may have no data records.
- A file has to finish with its end record, but S-records may stop at their count record, and then
  have no start address. Any count has to be right, and a header's address has to be 0.
- In Intel HEX, the latest base record (type 02 or 04) applies. A data record, even an empty one, is
  refused if the latest base of the other type isn't 0. Data wraps around within a type 02 segment,
  and carries on past a type 04 base's 64 KiB. Data past 0xFFFFFFFF is refused.
- Every command prints one note for each input whose data records mix S1, S2 and S3, at the first
  one whose width differs from the first's. An empty data record counts, and header, count and end
  records don't. The note is printed as soon as that input is accepted, even if the run then fails.
- One file can't have two different start addresses. A CS:IP start (type 03) is written as a linear
  one (type 05).
- The first input that has a start address gives it, and a note names each different one that's left
  out. In S-records 0 means none, so a loader there that starts at 0 gives way, with no note.
- Output has capitals, LF line ends and at most 16 bytes in a record. S-records use the narrowest
  addresses that fit, and an empty header, so an input's S0 text is dropped.
- The map covers all 32-bit addresses, since the size of the chip isn't known. All units share it.
- In every input, lines end in LF or CR LF. A file whose lines end in CR alone is refused.
- A field may lie in a gap, where it fills its own addresses and no others, or over firmware bytes,
  which it replaces. The map says which.
- A field's address has to begin with 0x. Two fields may have one name, to stamp a column twice,
  unless either is a checksum.
- A checksum's `fill=` comes after its `range=`, and neither can be given twice. Each `stm32` range
  has to be a multiple of 4 bytes long, but may start anywhere, and its words count from there.
- Checksums that cover each other in a ring are refused at the line of the ring's last one.
- If several checksums meet an empty address, the refusal names the checksum at the lowest address.
  It gives the lowest empty address in the first range that has one, even for `stm32`. `check` looks
  at a checksum's own bytes before its ranges.
- A column that has a checksum's name is refused even if all of its cells are empty.
- The serial column has to have a field, which can't be a checksum. A serial number has ASCII
  letters, digits, `-`, `_` and `.`, and begins with a letter or a digit. Two that differ only in
  case, or that encode alike, as 7 and 007 do in an integer, are repeats. Earlier batches aren't
  checked.
- Cells are trimmed, empty rows are skipped, and an empty cell in a field's column is refused.
  A table with no units is refused.
- If no LF follows the last unit's row, `stamp` prints a note with its line and serial number. An
  empty row after it needs no line end.
- The header is the first row that isn't empty. Below it, a cell is refused for an LF or a CR, even
  one that trimming would remove, or in a row that's otherwise empty.
- Columns that have no field are listed in a note on standard error, unless they're wholly blank.
  Values under a blank heading aren't refused, and the note gives their column's number.
- An integer field with no scale refuses a fraction, and any exponent, since 1.23457E+11 is how a
  spreadsheet damages a long number. `0x` gives a number, so 0xFFFF doesn't fit an `i16le`.
- `--omit` can only be given once, and has no spaces or empty ranges. Its ranges are read before any
  file, and the first wrong one is quoted. Its note comes last, and a run that fails has none.
- The notes about checksums that cover omitted bytes are printed as soon as the batch is in place. So
  on a terminal, `stamp`'s line on standard output comes between them and the count. A checksum that
  only covers such a checksum gets no note.
- If several fields have an omitted address, the refusal gives the lowest such address.
- `merge` refuses a name that ends in `.bin` or `.elf` before it reads any file. `stamp -o` names a
  folder, so its ending means nothing.
- `merge -o` replaces an existing file, unless it's an input. `stamp -o` needs the folder's parent
  to exist, and can't be `.` or a link, since the finished folder is renamed into place. So an empty
  folder that was there is replaced, and loses its group and any access list.
- If `stamp` can't print its last line, it exits with 3, although the batch has been written.
