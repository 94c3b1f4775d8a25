// The table of units: CSV with a header row, and then a row for each unit.
import csv
import ./fields { Field, Mistake }

// `values` has the bytes of each field, in the order that they were declared.
pub data Unit { serial: Text, line: Int, values: List<List<u8>> }

pub data Batch { units: List<Unit>, unused_columns: List<Text> }

pub fn read(text: Str, declared: [Field], serial_column: Str) -> Batch {
  // No two units get the same bytes in a field that holds the serial number.
  claim if succeeds {
    every f, field in declared {
      if field.name == serial_column { differ_in_field(result.units, f) }
    }
  }

  rows = read_rows(text)
  header = rows.first() else fail Mistake { line: 1, message: "the table is empty" }
  serial_at = header.column(serial_column)
  columns = declared.map(field => header.column(field.name))
  if rows.size == 1 {
    fail Mistake { line: header.line, message: "the table has no units" }
  }

  units = rows[1..].map(row => {
    if row.cells.size != header.cells.size {
      fail Mistake {
        line: row.line,
        message: "the row has {row.cells.size.with_noun("cell", "cells")}, but the header has {header.cells.size}",
      }
    }

    Unit { serial: row.serial(serial_at), line: row.line, values: row.values(declared, columns) }
  })

  // Names that differ only in case are one file on Windows, and 7 and 007 are one number.
  refuse_repeats(units, units.map(unit => unit.serial.lower_ascii().into_bytes()))
  for f, field in declared {
    if field.name == serial_column { refuse_repeats(units, units.map(unit => unit.values[f])) }
  }

  unused_columns = header.cells.filter(
    name => not name.is_empty() and not declared.any(field => field.name == name)
  )
  Batch { units, unused_columns }
}

pub spec fn differ_in_field(units: [Unit], field: Int) -> Bool {
  (every unit in units { 0 <= field < unit.values.size }) and every i in 0..units.size {
    every j in 0..i { units[i].values[field] != units[j].values[field] }
  }
}

type Row { line: Int, cells: List<Text> }

// Skips rows that have only empty cells, which spreadsheets often leave at the end.
fn read_rows(text: Str) -> List<Row> {
  var reader = csv.reader(text, ','), rows = List<Row>()
  while reader.next() catch e { fail Mistake { line: e.line, message: "{e.kind.message()}" } } {
    cells: List<Text> = reader.row.map(cell => copy cell.trim())
    if cells.any(cell => not cell.is_empty()) { rows.push(Row { line: reader.line, cells }) }
  }

  rows
}

fn Row.column(self, name: Str) -> Int {
  at = @cells.find_where(cell => cell == name)
    else fail Mistake { line: @line, message: "there's no column called {name}" }
  if @cells.count(cell => cell == name) > 1 {
    fail Mistake { line: @line, message: "there's more than one column called {name}" }
  }

  at
}

// A serial number also names its unit's file.
fn Row.serial(self, column: Int) -> Text {
  serial = @cells[column]
  is_name = serial.get(0) is some(first)
    and is_letter_or_digit(first)
    and serial.bytes.all(byte => is_letter_or_digit(byte) or byte is '-' | '_' | '.')
  if not is_name {
    fail Mistake {
      line: @line,
      message: "the serial number \"{serial}\" has to begin with a letter or a digit, and have only those, -, _ and .",
    }
  }

  serial
}

fn is_letter_or_digit(byte: u8) -> Bool { byte.is_letter() or byte.is_digit() }

fn Row.values(self, declared: [Field], columns: [Int]) -> List<List<u8>> {
  var values = List<List<u8>>()
  for f, field in declared {
    cell = @cells[columns[f]]
    bytes = field.encoding.encode(cell) catch misfit {
      fail Mistake {
        line: @line,
        message: "{field.name} ({field.type_name}): \"{cell}\" {misfit.message}",
      }
    }

    values.push(bytes)
  }

  values
}

// `keys` has one form of each unit's serial number.
fn refuse_repeats(units: [Unit], keys: [List<u8>]) {
  claim succeeds == every i in 0..keys.size {
    every j in 0..i { keys[i] != keys[j] }
  }

  var seen = Map<List<u8>, Int>()
  for i, key in keys {
    invariant every known, at in seen { 0 <= at < i and keys[at] == known }

    if seen.put(key, i) is some(earlier) {
      fail Mistake {
        line: units[i].line,
        message: "the serial number {units[i].serial} repeats {units[earlier].serial}, on line {units[earlier].line}",
      }
    }
  }
}
