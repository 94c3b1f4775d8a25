// Intel HEX. A record is a colon, a byte count, a 16-bit offset, a type, its data and a checksum.
import ./addresses { Address }
import ./hex_rules { Meaning, capital_hex, ends_a_line, placed_from, records_in, with_checksum }
import ./intel_rules { State, state_after }
import ./memory { Image }
import ./records { Contents, Damage, Problem, number_in, placed_by }

// The cases are in the order of their type numbers, 00 to 05.
table Kind      | size: Int? {
  bytes         | none
  end           | 0
  segment_base  | 2
  segment_start | 4
  linear_base   | 2
  linear_start  | 4
}

const frame_size = 5  // the count, the offset, the type and the checksum
const checksum_total = 0
const segment_size = 0x1_0000

// A data record's offset is added to the latest base, and `is_segment` says which kind that is.
type Reader {
  contents: Contents = Contents {},
  segment_base: Address = 0,
  linear_base: Address = 0,
  is_segment: Bool = false,
  has_ended: Bool = false,
}

spec fn Reader.state(self) -> State {
  State {
    meaning: @contents.meaning(),
    segment_base: @segment_base,
    linear_base: @linear_base,
    is_segment: @is_segment,
    has_ended: @has_ended,
  }
}

pub fn read(text: [u8]) -> Contents {
  // A file is refused just when it's damaged or unfinished, and otherwise it's read as it's meant.
  claim if succeeds {
    intel_rules.meaning(text) == result.meaning()
  } else {
    intel_rules.meaning(text) is none
  }

  var reader = Reader {}, lines = records.lines(text)
  spec var done = 0
  while lines.next() is some(record) {
    invariant 0 <= done <= records_in(text).size and lines.remaining() == records_in(text)[done..]
    invariant state_after(records_in(text)[..done]) == reader.state()

    spec done += 1
    proof intel_rules.damage_stays(records_in(text), done)
    reader.add(record, lines.number) catch problem { fail Damage { line: lines.number, problem } }
  }

  if not reader.has_ended { fail Damage { line: lines.number, problem: :no_end } }
  take reader.contents
}

fn Reader.add(edit self, record: [u8], line: Int) {
  spec expected = (old self).state().after(record)
  claim if succeeds { expected == @state() } else { expected is none }

  if @has_ended { fail Problem.after_end }
  digits = record.strip_prefix(":") else fail Problem.not_a_record
  frame = records.decode(digits, frame_size, checksum_total)
  kind = Kind.all.get(frame[3]) else fail Problem.unknown_type
  body = frame[4..frame.size - 1]
  if kind.size is some(size) and body.size != size { fail Problem.wrong_shape }
  match kind {
    :bytes => @add_data(number_in(frame[1..3]), body, line)
    :end => @has_ended = true
    :segment_base => {
      @segment_base = number_in(body) * 16
      @is_segment = true
    }
    :linear_base => {
      @linear_base = number_in(body) * segment_size
      @is_segment = false
    }
    :segment_start => @set_start(number_in(body[..2]) * 16 + number_in(body[2..]))
    :linear_start => @set_start(number_in(body))
  }
}

fn Reader.add_data(edit self, offset: Address, bytes: [u8], line: Int) {
  proved require offset < 0x1_0000, bytes.size < 256
  spec expected = (old self).state().after_fields(0, offset, bytes)
  claim if succeeds { expected == @state() } else { expected is none }

  // Some tools add the other kind of base, and some ignore it.
  other_base = if @is_segment { @linear_base } else { @segment_base }
  if other_base != 0 { fail Problem.two_bases }

  if @is_segment {
    // Intel's specification has an offset wrap around to the start of its segment.
    before_wrap = min(bytes.size, segment_size - offset)
    @contents.add(@segment_base + offset, bytes[..before_wrap], line)
    @contents.add(@segment_base, bytes[before_wrap..], line)
  } else {
    @contents.add(@linear_base + offset, bytes, line)
  }
}

fn Reader.set_start(edit self, start: Address) {
  if @contents.start is some(earlier) and earlier != start { fail Problem.second_start }
  @contents.start = start
}

pub fn write(image: Image, start: Address?) -> List<u8> {
  // The file is a valid one, and says just what it was given.
  claim intel_rules.meaning(result) is some(meaning)
    and records.holds(meaning, image)
    and meaning.start == start
  claim result.first() == ':'
  claim never panics

  rows = records.rows(image)
  var out = List<u8>(), segment = 0
  for done, row in rows {
    invariant ends_a_line(out) and (out.size == 0 or out[0] == ':')
    invariant state_after(records_in(out)) == State {
      meaning: Meaning { bytes: placed_by(rows[..done]), start: none },
      segment_base: 0,
      linear_base: segment * 0x1_0000,
      is_segment: false,
      has_ended: false,
    }

    if row.start / segment_size != segment {
      segment = row.start / segment_size
      add_record(edit out, :linear_base, 0, u16(segment).be_bytes())
    }

    add_record(edit out, :bytes, u16(row.start % segment_size), row.bytes)
  }

  if start is some(address) {
    add_record(edit out, :linear_start, 0, u32(address).be_bytes())
  }

  add_record(edit out, :end, 0, [])
  proof records.puts_what_is_placed(Meaning { bytes: placed_by(rows), start }, rows)
  out
}

fn add_record(edit out: List<u8>, kind: Kind, offset: u16, body: [u8]) {
  proved require ends_a_line(out), body.size < 256
  claim ends_a_line(out) and out.first() == ((old out).first() else ':')
  claim if state_after(records_in(old out)) is some(state) and not state.has_ended {
    state_after(records_in(out)) == state.after_fields(Int(kind), offset, body)
  }

  [high, low] = offset.be_bytes()
  head = [u8(body.size), high, low, u8(Int(kind))]
  spec frame = with_checksum(head + body, 0)
  spec record = [':'] + capital_hex(frame)
  proof hex_rules.line_is_a_record(out, record)
  records.add_line(edit out, ":", head, body, checksum_total)
}
