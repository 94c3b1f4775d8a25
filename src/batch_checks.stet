// What stamp refuses in a fields file or a table that's otherwise sound. `file` is its name, for
// the message.
import ./addresses { address_text }
import ./failure { Failure }
import ./layout { Layout }
import ./omission { Omission }
import ./units { Batch }

// A unit's file has to hold all of its values and checksums, and can't have an omitted byte.
pub fn refuse_omitted_fields(file: Str, layout: Layout, omission: Omission) {
  claim succeeds == every field in layout.fields {
    every address in field.start..field.end() { not omission.has(address) }
  }

  for field in layout.fields {
    if omission.first_in(field.range()) is some(address) {
      fail Failure.refused(
        "{file}: the field {field.name} has a byte at {address_text(address)}, which --omit leaves out"
      )
    }
  }
}

// A module has to hold its serial number, exactly as the table gives it.
pub fn refuse_unfit_serial_fields(file: Str, layout: Layout, serial_column: Str) {
  claim succeeds
    == ((any field in layout.fields { field.name == serial_column })
      and every field in layout.fields {
        if field.name == serial_column {
          not field.is_checksum() and not field.encoding.may_round()
        }
      })

  if not layout.fields.any(field => field.name == serial_column) {
    fail Failure.refused(
      "{file} has no field called {serial_column}, so declare one, or name another with --serial"
    )
  }

  for field in layout.fields {
    if field.name != serial_column { continue }
    if field.is_checksum() {
      fail Failure.refused(
        "{file}: the field {field.name} is a checksum, so it can't hold a serial number"
      )
    }

    if field.encoding.may_round() {
      fail Failure.refused(
        "{file}: the field {field.name} ({field.type_name}) could round a serial number, so use text, hex or an integer with no scale"
      )
    }
  }
}

// Whoever adds such a column expects its cells to be stamped, and they wouldn't be.
pub fn refuse_checksum_columns(file: Str, layout: Layout, batch: Batch) {
  checksum_names = Set.of(layout.checksums.map(field => field.name))
  for column in batch.unused_columns {
    if checksum_names.has(column.title) {
      fail Failure.refused(
        "{file} has a column called {column.title}, but that's a checksum, which is computed"
      )
    }
  }
}
