// The fields file, in which each line declares a field: NAME ADDRESS TYPE, and perhaps scale=N.
// A checksum has range=FIRST-LAST,… instead, and perhaps fill=BYTE.
import sorted { SortedMap }
import ./addresses { Address, Range, address_count, address_text, read_address, read_hex }
import ./checksum_order { Ring }
import ./checksums { Algorithm, Checksum }
import ./encoding { Encoding, Integer, Length, Order, Scale, Width }
import ./fields { Field }
import ./layout { Layout }
import ./mistake { Mistake }

type Declaration { line: Int, is_checksum: Bool }

pub fn read(text: Str) -> Layout {
  var by_end = SortedMap<Int, Field>(), names = Map<Text, Declaration>()
  for index, line in text.trim_prefix("\u{feff}").lines() {
    invariant is_by_end(by_end)

    // An editor shows a new line there, which a comment would swallow.
    if line.trim().has('\r') {
      fail Mistake { line: index + 1, message: "a CR isn't followed by an LF" }
    }

    words = line.cut('#').0.words().list()
    if words.is_empty() { continue }
    field = read_field(words, index + 1)
    declaration = Declaration { line: index + 1, is_checksum: field.is_checksum() }
    if names.put(field.name, declaration) is some(earlier)
        and (earlier.is_checksum or declaration.is_checksum) {
      fail Mistake {
        line: index + 1,
        message: "{field.name} is also declared on line {earlier.line}, and a checksum can't share its name",
      }
    }

    add(edit by_end, field, index + 1)
  }

  fields = by_end.values()
  if fields.is_empty() { fail Mistake { line: 1, message: "no field is declared" } }
  Layout.new(fields) catch ring { fail ring_mistake(ring, names) }
}

// Whether each field's key is its end, and no two of them overlap.
spec fn is_by_end(fields: SortedMap<Int, Field>) -> Bool {
  fields.is_valid() and every entry in fields.entries() {
    entry.key == entry.value.end() and every other in fields.entries() {
      if other.key < entry.key { other.key <= entry.value.start }
    }
  }
}

fn add(edit fields: SortedMap<Int, Field>, take field: Field, line: Int) {
  proved require is_by_end(fields)
  claim is_by_end(fields)

  // Only a field that really overlaps another is refused.
  claim fails == any other in (old fields).entries() {
    other.value.start < field.end() and field.start < other.value.end()
  }

  var later = fields.iter().greater_than(field.start)
  if later.next() is some(next) and next.value.start < field.end() {
    fail Mistake { line, message: "{field.name} overlaps {next.value.name}" }
  }

  _ = fields.put(field.end(), field)
}

fn ring_mistake(ring: Ring, declarations: Map<Text, Declaration>) -> Mistake {
  lines = ring.names.map(name => declarations[name].line)
  last = lines.find_max_by(line => line) else panic("a ring has a checksum")
  others = ring.names[last + 1..] + ring.names[..last]
  path = if others.is_empty() { "" } else { ", through {others.join(", ")}" }
  Mistake { line: lines[last], message: "{ring.names[last]} covers its own bytes{path}" }
}

const usual_form = "expected NAME ADDRESS TYPE, and perhaps scale=N"

fn read_field(words: [Str], line: Int) -> Field {
  [name, address, kind, ..] = words else fail Mistake { line, message: usual_form }
  options = words[3..]
  (start, encoding) = if read_checksum_type(kind) is some((algorithm, order)) {
    (read_start(address, line), Encoding.checksum(read_checksum(algorithm, order, options, line)))
  } else {
    scale_option = only_option(kind, options, line)
    (read_start(address, line), read_value_type(kind, scale_option, line))
  }

  if start + encoding.size() > address_count {
    fail Mistake { line, message: "{name} runs past address 0xFFFFFFFF" }
  }

  Field { name, start, encoding, type_name: words[2..].join(" ") }
}

fn read_start(word: Str, line: Int) -> Address {
  read_address(word)
    else fail Mistake { line, message: "{word} isn't an address from 0x0 to 0xFFFFFFFF" }
}

// A field that holds a value has at most one option, which should be its scale.
fn only_option(kind: Str, options: [Str], line: Int) -> Str? {
  if options.any(option => option.cut('=').0 is "range" | "fill") {
    fail Mistake {
      line,
      message: "only a checksum, such as crc32le, can have a range or a fill, and {kind} isn't one",
    }
  }

  if options.size > 1 { fail Mistake { line, message: usual_form } }
  options.first()
}

fn read_value_type(kind: Str, scale_option: Str?, line: Int) -> Encoding {
  encoding = read_type(kind) else fail Mistake {
    line,
    message: "{kind} isn't a type, such as u8, i16le, u32be, f32le, text:12 or hex:6",
  }

  option = scale_option else return encoding
  scale = read_scale(option)
    else fail Mistake { line, message: "{option} isn't scale=N, with a whole number above 0" }
  :whole(integer) = encoding
    else fail Mistake { line, message: "only an integer field can have a scale" }
  :scaled(integer, scale)
}

fn read_scale(word: Str) -> Scale? {
  Scale.of(try (try word.strip_prefix("scale=")).parse_digits(10))
}

fn read_type(word: Str) -> Encoding? {
  if word.cut(':') is (kind, some(digits)) {
    length = try Length.of(try digits.parse_digits(10))
    return match kind {
      "text" => :text(length)
      "hex" => :hex(length)
      else => none
    }
  }

  // A wrong byte order gives a wrong value that looks fine, so there's no default for it.
  if word.strip_suffix("le") is some(number) { return read_number_type(number, :little) }
  if word.strip_suffix("be") is some(number) { return read_number_type(number, :big) }
  if word is "u8" | "i8" { read_number_type(word, :big) } else { none }
}

fn read_number_type(word: Str, order: Order) -> Encoding? {
  if word == "f32" { return :f32(order) }
  if word == "f64" { return :f64(order) }
  bits = try (try (word.strip_prefix("u") else word.strip_prefix("i"))).parse_digits(10)
  if bits % 8 != 0 { return none }
  :whole(Integer { width: try Width.of(bits / 8), is_signed: word.starts_with("i"), order })
}

fn read_checksum_type(word: Str) -> (Algorithm, Order)? {
  if word.strip_suffix("le") is some(name) { return (try Algorithm.from_name(name), :little) }
  (try Algorithm.from_name(try word.strip_suffix("be")), :big)
}

const checksum_form = "a checksum takes range=FIRST-LAST, then perhaps fill=BYTE, and nothing else"

fn read_checksum(algorithm: Algorithm, order: Order, options: [Str], line: Int) -> Checksum {
  if not 1 <= options.size <= 2 { fail Mistake { line, message: checksum_form } }
  listed = options[0].strip_prefix("range=") else fail Mistake { line, message: checksum_form }
  ranges = listed.split(',').map(written => read_range(written, algorithm, line))
  refuse_overlap_or_excess(ranges, line)

  var fill: u8? = none
  if options.get(1) is some(option) {
    written = option.strip_prefix("fill=") else fail Mistake { line, message: checksum_form }
    fill = read_byte(written)
      else fail Mistake { line, message: "{option} isn't a byte from 0x0 to 0xFF" }
  }

  Checksum { algorithm, order, ranges, fill }
}

fn read_byte(word: Str) -> u8? { u8.of(try read_hex(word)) }

fn read_range(written: Str, algorithm: Algorithm, line: Int) -> Range {
  range = Range.read(written) catch wrong { fail Mistake { line, message: wrong.message } }
  if range.size() % algorithm.word_size != 0 {
    fail Mistake {
      line,
      message: "the length of {written} isn't a multiple of {algorithm.word_size}, as {algorithm.name} needs",
    }
  }

  range
}

const max_checksummed_bytes = 16 * 1024 * 1024

fn refuse_overlap_or_excess(ranges: [Range], line: Int) {
  in_order = ranges.sorted_by(range => range.first)
  for i in 1..in_order.size {
    if in_order[i].first <= in_order[i - 1].last {
      fail Mistake { line, message: "two ranges overlap at {address_text(in_order[i].first)}" }
    }
  }

  if ranges.sum(range => range.size()) > max_checksummed_bytes {
    fail Mistake { line, message: "a checksum can't cover more than 16 MiB" }
  }
}
