// The table of units: CSV with a header row, and then a row for each unit.
import csv
import ./encoding { is_spreadsheet_error, looks_shortened }
import ./fields { Field }
import ./mistake { Mistake }

// `values` has the bytes of each field, in the order of those that `read` was given.
pub data Unit { serial: Text, line: Int, values: List<List<u8>> }

// `at` counts from 0, and `title` is empty if the header gives the column no name.
pub data Column { at: Size, title: Text }

pub fn Column.label(self) -> Text {
  if @title.is_empty() { "column {@at + 1} (no name)" } else { @title }
}

// `unended` is the last unit if no LF follows its row, which may then have been cut short.
pub data Batch { units: List<Unit>, unused_columns: List<Column>, unended: Unit? }

pub fn read(text: Str, declared: [Field], serial_column: Str) -> Batch {
  proved require every field in declared {
    if field.name == serial_column { not field.encoding.may_round() }
  }

  // A module holds exactly its own serial number, in bytes that can't be read as any other.
  claim if succeeds {
    every f, field in declared {
      if field.name == serial_column {
        every unit in result.units { field.encoding.stands_only_for(unit.values[f], unit.serial) }
      }
    }
  }

  // No two units get the same bytes in a field that holds the serial number.
  claim if succeeds {
    every f, field in declared {
      if field.name == serial_column { differ_in_field(result.units, f) }
    }
  }

  // Nor do they get the same file, even where case is ignored.
  claim if succeeds {
    every i, unit in result.units {
      is_plain_name(unit.serial) and every earlier in result.units[..i] {
        earlier.serial.lower_ascii() != unit.serial.lower_ascii()
      }
    }
  }

  // Every row after the header becomes a unit, which has that row's values.
  claim if succeeds and read_rows(text) returns rows {
    rows.size == result.units.size + 1 and every i, unit in result.units {
      unit.is_from(rows[i + 1], rows[0], declared, serial_column)
    }
  }

  // Nothing in the table is left out silently: each cell has a field, or its column is reported.
  claim if succeeds and read_rows(text) returns rows {
    accounts_for_cells(rows, declared, result.unused_columns)
  }

  // A table is only refused for one of the reasons that README.md and NOTES.md give.
  claim if read_rows(text) returns rows and is_valid(rows, declared, serial_column) { succeeds }

  rows = read_rows(text)
  header = rows.first() else fail Mistake { line: 1, message: "the table is empty" }
  places = header.places()
  serial_at = header.column(serial_column, places)
  columns = declared.map(field => header.column(field.name, places))
  if rows.size == 1 {
    fail Mistake { line: header.line, message: "the table has no units" }
  }

  prove every f, field in declared {
    header.cells.find_where(title => title == field.name) == columns[f]
  }

  var units = List<Unit>()
  for done, row in rows[1..] {
    invariant units.size == done
    invariant every i, unit in units {
      is_plain_name(unit.serial) and unit.is_from(rows[i + 1], header, declared, serial_column)
    }

    prove if is_valid(rows, declared, serial_column) {
      rows[done + 1].fits(header, declared, serial_column)
    }

    if row.cells.size != header.cells.size {
      fail Mistake {
        line: row.line,
        message: "the row has {row.cells.size.with_noun("cell", "cells")}, but the header has {header.cells.size}",
      }
    }

    units.push(Unit {
      serial: row.serial(serial_at, serial_column),
      line: row.line,
      values: row.values(declared, columns),
    })
  }

  // Names that differ only in case are one file on Windows, and 7 and 007 are one number.
  refuse_repeats(units, units.map(unit => unit.serial.lower_ascii().into_bytes()))
  for f, field in declared {
    if field.name == serial_column { refuse_repeats(units, units.map(unit => unit.values[f])) }
  }

  unended = if rows[rows.size - 1].has_line_end { none } else { units.last() }
  Batch { units, unused_columns: unused_columns(rows, declared), unended }
}

// Leaves out blank columns, which spreadsheets often add at the right.
fn unused_columns(rows: [Row], declared: [Field]) -> List<Column> {
  proved require rows.size > 0, every row in rows { row.cells.size == rows[0].cells.size }
  claim accounts_for_cells(rows, declared, result)

  names = Set.of(declared.map(field => field.name))
  var unused = List<Column>()
  for at, title in rows[0].cells {
    invariant every earlier in 0..at {
      (every row in rows { row.cells[earlier].is_empty() })
        or (any field in declared { rows[0].cells[earlier] == field.name })
        or any column in unused { column.at == earlier }
    }

    is_blank = rows.all(row => row.cells[at].is_empty())
    if not is_blank and not names.has(title) { unused.push(Column { at, title }) }
  }

  unused
}

pub spec fn differ_in_field(units: [Unit], field: Int) -> Bool {
  (every unit in units { 0 <= field < unit.values.size }) and every i in 0..units.size {
    every j in 0..i { units[i].values[field] != units[j].values[field] }
  }
}

type Row { line: Int, cells: List<Text>, has_line_end: Bool }

// This row's cell in the column that the header gives this name.
spec fn Row.cell(self, header: Row, name: Str) -> Text? {
  @cells.get(try header.cells.find_where(title => title == name))
}

spec fn Unit.is_from(self, row: Row, header: Row, declared: [Field], serial_column: Str) -> Bool {
  @line == row.line
    and row.cell(header, serial_column) == @serial
    and @values.size == declared.size
    and every f, field in declared {
      row.cell(header, field.name) is some(cell)
        and field.encoding.accepts(cell)
        and field.encoding.stands_for(@values[f], cell)
    }
}

spec fn accounts_for_cells(rows: [Row], declared: [Field], unused: [Column]) -> Bool {
  every row in rows {
    every at, cell in row.cells {
      cell.is_empty()
        or (any field in declared { rows[0].cells.get(at) == field.name })
        or any column in unused { column.at == at }
    }
  }
}

spec fn is_plain_name(name: [u8]) -> Bool {
  name.size > 0
    and name[0] is not ('-' | '_' | '.')
    and every byte in name { byte is '0'..='9' | 'A'..='Z' | 'a'..='z' | '-' | '_' | '.' }
}

spec fn is_valid(rows: [Row], declared: [Field], serial_column: Str) -> Bool {
  rows.size >= 2
    and rows[0].has_one(serial_column)
    and (every field in declared { rows[0].has_one(field.name) })
    and every i in 1..rows.size {
      rows[i].fits(rows[0], declared, serial_column) and every j in 1..i {
        rows[i].cell(rows[0], serial_column) is some(one)
          and rows[j].cell(rows[0], serial_column) is some(other)
          and are_distinct(one, other, declared, serial_column)
      }
    }
}

spec fn Row.has_one(self, name: Str) -> Bool { @cells.count(title => title == name) == 1 }

spec fn Row.fits(self, header: Row, declared: [Field], serial_column: Str) -> Bool {
  @cells.size == header.cells.size
    and @cell(header, serial_column) is some(serial)
    and is_plain_name(serial)
    and every field in declared {
      @cell(header, field.name) is some(cell) and field.encoding.accepts(cell)
    }
}

// Whether two serial numbers differ in more than case, and no bytes can stand for both.
spec fn are_distinct(one: Str, other: Str, declared: [Field], serial_column: Str) -> Bool {
  one.lower_ascii() != other.lower_ascii() and every field in declared {
    field.name != serial_column or every bytes: List<u8> {
      not (field.encoding.stands_for(bytes, one) and field.encoding.stands_for(bytes, other))
    }
  }
}

// Skips rows that have only empty cells, which spreadsheets often leave at the end.
fn read_rows(text: Str) -> List<Row> {
  line_ends = text.count("\n")
  var reader = csv.reader(text, ','), rows = List<Row>()
  while reader.next() catch e { fail Mistake { line: e.line, message: "{e.kind.message()}" } } {
    // Two ditto marks quote all that's between them, which trimming could hide.
    is_below_header = not rows.is_empty()
    if is_below_header and reader.row.any(cell => cell.has('\n') or cell.has('\r')) {
      fail Mistake {
        line: reader.line,
        message: "a cell has a line break, so a stray quote may have joined two rows",
      }
    }

    cells: List<Text> = reader.row.map(cell => copy cell.trim())
    if cells.any(cell => not cell.is_empty()) {
      // A heading may have line breaks of its own.
      last_line = reader.line + reader.row.sum(cell => cell.count("\n"))
      rows.push(Row { line: reader.line, cells, has_line_end: last_line <= line_ends })
    }
  }

  rows
}

// The first column that has a title, and whether another has it too.
type Place { at: Int, is_repeated: Bool }

spec fn are_places(places: Map<Text, Place>, titles: [Text]) -> Bool {
  every name: Text {
    places.get(name)?.at == titles.find_where(title => title == name)
      and (places.get(name)?.is_repeated == true) == (titles.count(title => title == name) > 1)
  }
}

fn Row.places(self) -> Map<Text, Place> {
  claim are_places(result, @cells)

  var places = Map<Text, Place>()
  for at, title in @cells {
    invariant are_places(places, @cells[..at])

    first = places.get(title)?.at else at
    places[title] = Place { at: first, is_repeated: first < at }
  }

  places
}

fn Row.column(self, name: Str, places: Map<Text, Place>) -> Int {
  proved require are_places(places, @cells)
  claim succeeds == @has_one(name)
  claim if succeeds { @cells.find_where(title => title == name) == result }

  place = places.get(name)
    else fail Mistake { line: @line, message: "there's no column called {name}" }
  if place.is_repeated {
    fail Mistake { line: @line, message: "there's more than one column called {name}" }
  }

  place.at
}

// A serial number also names its unit's file.
fn Row.serial(self, column: Int, title: Str) -> Text {
  proved require 0 <= column < @cells.size
  claim succeeds == is_plain_name(@cells[column])
  claim if succeeds { result == @cells[column] }

  serial = @cells[column]
  is_name = serial.get(0) is some(first)
    and is_letter_or_digit(first)
    and serial.bytes.all(byte => is_letter_or_digit(byte) or byte is '-' | '_' | '.')
  if not is_name {
    rule = if looks_shortened(serial) {
      "has to be written out in full, and a spreadsheet may have shortened it"
    } else if is_spreadsheet_error(serial) {
      "in the column {title} is a spreadsheet's error"
    } else {
      "has to begin with a letter or a digit, and have only those, -, _ and ."
    }

    fail Mistake { line: @line, message: "the serial number \"{serial}\" {rule}" }
  }

  serial
}

fn is_letter_or_digit(byte: u8) -> Bool { byte.is_letter() or byte.is_digit() }

fn Row.values(self, declared: [Field], columns: [Int]) -> List<List<u8>> {
  proved require columns.size == declared.size,
    every column in columns { 0 <= column < @cells.size }
  claim succeeds == every f, field in declared { field.encoding.accepts(@cells[columns[f]]) }
  claim if succeeds {
    result.size == declared.size
      and every f, field in declared { field.encoding.stands_for(result[f], @cells[columns[f]]) }
  }

  var values = List<List<u8>>()
  for f, field in declared {
    cell = @cells[columns[f]]
    bytes = field.encoding.encode(cell) catch misfit {
      fail Mistake {
        line: @line,
        message: "{field.name} ({field.type_name}): \"{cell}\" {misfit.message}",
      }
    }

    values.push(bytes)
  }

  values
}

// `keys` has one form of each unit's serial number.
fn refuse_repeats(units: [Unit], keys: [List<u8>]) {
  claim succeeds == every i in 0..keys.size {
    every j in 0..i { keys[i] != keys[j] }
  }

  var seen = Map<List<u8>, Int>()
  for i, key in keys {
    invariant every known, at in seen { 0 <= at < i and keys[at] == known }

    if seen.put(key, i) is some(earlier) {
      fail Mistake {
        line: units[i].line,
        message: "the serial number {units[i].serial} repeats {units[earlier].serial}, on line {units[earlier].line}",
      }
    }
  }
}
