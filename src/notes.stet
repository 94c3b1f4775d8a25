// The notes on standard error, which point out what may be a mistake, and stop nothing.
import system
import ./addresses { address_text }
import ./firmware { Input, Start }
import ./omission { Affected, Omission }
import ./units { Batch }

fn note(message: Str) { Log.line("hexstamp: note: {system.unquoted_line(message)}") }

pub fn mixed_widths(input: Input) {
  line = input.contents.mixed_width_line else return
  note(
    "{input.name}:{line}: the data records' widths are mixed, so a damaged type digit may have moved some bytes"
  )
}

pub fn dropped_starts(starts: [Start]) {
  [kept, ..] = starts else return
  for other in starts[1..] {
    note(
      "kept the start address {address_text(kept.address)} of {kept.input}, and not {address_text(other.address)} of {other.input}"
    )
  }
}

pub fn about_table(file: Str, batch: Batch) {
  if not batch.unused_columns.is_empty() {
    labels = batch.unused_columns.map(column => column.label())
    note("these columns have no field, and aren't stamped: {labels.join(", ")}")
  }

  if batch.unended is some(unit) {
    note("{file}:{unit.line}: the row of {unit.serial} has no line end, so it may be cut short")
  }
}

pub fn affected_checksums(checksums: [Affected]) {
  for checksum in checksums {
    note("{checksum.name} covers omitted bytes, from {address_text(checksum.from)}")
  }
}

// The count has no commas, like those in the map.
pub fn omitted_bytes(omission: Omission, count: Int) {
  if omission.ranges.is_empty() { return }
  note("omitted {count} {if count == 1 { "byte" } else { "bytes" }}")
}
