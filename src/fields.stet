// The fields file, in which each line declares a field: NAME ADDRESS TYPE, and perhaps scale=N.
import ./encoding { Encoding, Integer, Length, Order, Scale, Width }
import ./memory { Address, address_count }

// `name` is the column that the field's values come from, and `type_name` is its type as written.
pub data Field { name: Text, start: Address, encoding: Encoding, type_name: Text }
  where start + encoding.size() <= address_count

// The address after the field's last byte.
pub fn Field.end(self) -> Int { @start + @encoding.size() }

pub fn Field.covers(self, address: Int) -> Bool {
  // The claims about stamping and the map rest on this, and would follow it into a mistake.
  claim result == (0 <= address - @start < @encoding.size())

  @start <= address < @end()
}

pub type Layout { pub readonly fields: List<Field> }
  // The fields are in the order of their addresses, and no address is in two of them.
  claim every i in 0..@fields.size {
    every j in 0..i { @fields[j].end() <= @fields[i].start }
  }

pub fn Layout.empty() -> Layout { Layout { fields: [] } }

pub fn Layout.field_at(self, address: Int) -> Field? {
  claim result == @fields.first_where(field => field.covers(address))

  field = try @fields.get(@count_before(address))
  if field.covers(address) { field } else { none }
}

// How many fields lie wholly below this address.
fn Layout.count_before(self, address: Int) -> Int {
  claim 0 <= result <= @fields.size
  claim every i, field in @fields { (i < result) == (field.end() <= address) }

  @fields.partition_point(field => field.end() <= address)
}

// What's wrong with a line of the fields file or of the table of units.
pub data Mistake { line: Int, message: Text }

pub fn read(text: Str) -> Layout {
  var layout = Layout.empty()
  for index, line in text.trim_prefix("\u{feff}").lines() {
    // An editor shows a new line there, which a comment would swallow.
    if line.trim().has('\r') {
      fail Mistake { line: index + 1, message: "a CR isn't followed by an LF" }
    }

    words = line.cut('#').0.words().list()
    if not words.is_empty() { layout.add(read_field(words, index + 1), index + 1) }
  }

  if layout.fields.is_empty() { fail Mistake { line: 1, message: "no field is declared" } }
  layout
}

fn Layout.add(edit self, take field: Field, line: Int) {
  // Only a field that really overlaps another is refused.
  claim fails
    == any other in old @fields { other.start < field.end() and field.start < other.end() }

  at = @count_before(field.start)
  if @fields.get(at) is some(next) and next.start < field.end() {
    fail Mistake { line, message: "{field.name} overlaps {next.name}" }
  }

  @fields.insert(at, field)
}

fn read_field(words: [Str], line: Int) -> Field {
  if not 3 <= words.size <= 4 {
    fail Mistake { line, message: "expected NAME ADDRESS TYPE, and perhaps scale=N" }
  }

  start = read_address(words[1])
    else fail Mistake { line, message: "{words[1]} isn't an address from 0x0 to 0xFFFFFFFF" }
  var encoding = read_type(words[2]) else fail Mistake {
    line,
    message: "{words[2]} isn't a type, such as u8, i16le, u32be, f32le, text:12 or hex:6",
  }

  if words.get(3) is some(option) {
    scale = read_scale(option)
      else fail Mistake { line, message: "{option} isn't scale=N, with a whole number above 0" }
    :whole(integer) = encoding
      else fail Mistake { line, message: "only an integer field can have a scale" }
    encoding = :scaled(integer, scale)
  }

  if start + encoding.size() > address_count {
    fail Mistake { line, message: "{words[0]} runs past address 0xFFFFFFFF" }
  }

  Field { name: words[0], start, encoding, type_name: words[2..].join(" ") }
}

// The 0x is required, so that 08001000 can't be meant as hex and read as decimal.
fn read_address(word: Str) -> Address? {
  Address.of(try (try word.lower_ascii().strip_prefix("0x")).parse_digits(16))
}

fn read_scale(word: Str) -> Scale? {
  Scale.of(try (try word.strip_prefix("scale=")).parse_digits(10))
}

fn read_type(word: Str) -> Encoding? {
  if word.cut(':') is (kind, some(digits)) {
    length = try Length.of(try digits.parse_digits(10))
    return match kind {
      "text" => :text(length)
      "hex" => :hex(length)
      else => none
    }
  }

  // A wrong byte order gives a wrong value that looks fine, so there's no default for it.
  if word.strip_suffix("le") is some(number) { return read_number_type(number, :little) }
  if word.strip_suffix("be") is some(number) { return read_number_type(number, :big) }
  if word is "u8" | "i8" { read_number_type(word, :big) } else { none }
}

fn read_number_type(word: Str, order: Order) -> Encoding? {
  if word == "f32" { return :f32(order) }
  if word == "f64" { return :f64(order) }
  bits = try (try (word.strip_prefix("u") else word.strip_prefix("i"))).parse_digits(10)
  if bits % 8 != 0 { return none }
  :whole(Integer { width: try Width.of(bits / 8), is_signed: word.starts_with("i"), order })
}
