// Motorola S-records. A record is an S, a type digit, a byte count, an address, its data and a
// checksum.
import ./addresses { Address }
import ./hex_rules { Meaning, capital_hex, ends_a_line, records_in, with_checksum }
import ./memory { Image }
import ./records { Contents, Damage, Problem, number_in, placed_by }
import ./srec_rules { State, state_after }

type Role = header | bytes | count | end

table Kind | marker: Str | role: Role | address_size: Int {
  s0       | "S0"        | :header    | 2
  s1       | "S1"        | :bytes     | 2
  s2       | "S2"        | :bytes     | 3
  s3       | "S3"        | :bytes     | 4
  s5       | "S5"        | :count     | 2
  s6       | "S6"        | :count     | 3
  s7       | "S7"        | :end       | 4
  s8       | "S8"        | :end       | 3
  s9       | "S9"        | :end       | 2
}

const uncounted_size = 1  // The count includes all but itself.
const checksum_total = 0xff

type Reader {
  contents: Contents = Contents {},
  data_records: Int = 0,
  first_data_kind: Kind? = none,
  latest: Role? = none,
}
  claim @latest is some(:end) or @contents.start is none

spec fn Reader.state(self) -> State {
  State {
    meaning: @contents.meaning(),
    data_records: @data_records,
    has_begun: @latest is not none,
    may_stop: @latest is some(:end | :count),
    has_ended: @latest is some(:end),
  }
}

pub fn read(text: [u8]) -> Contents {
  // A file is refused just when it's damaged or unfinished, and otherwise it's read as it's meant.
  claim if succeeds {
    srec_rules.meaning(text) == result.meaning()
  } else {
    srec_rules.meaning(text) is none
  }

  // No record after the first is passed over as a header.
  claim if succeeds {
    every i, record in records_in(text) { i == 0 or not record.starts_with("S0") }
  }

  var reader = Reader {}, lines = records.lines(text)
  spec var done = 0
  while lines.next() is some(record) {
    invariant 0 <= done <= records_in(text).size and lines.remaining() == records_in(text)[done..]
    invariant state_after(records_in(text)[..done]) == reader.state()
    invariant (reader.latest is none) == (done == 0)

    spec done += 1
    proof srec_rules.damage_stays(records_in(text), done)
    reader.add(record, lines.number) catch problem { fail Damage { line: lines.number, problem } }
  }

  // Some tools write no end record if there's no start address. A final count also shows that no
  // data is missing.
  if reader.latest is not some(:end | :count) {
    fail Damage { line: lines.number, problem: :no_end }
  }

  take reader.contents
}

fn Reader.add(edit self, record: [u8], line: Int) {
  spec expected = (old self).state().after(record)
  claim if succeeds { expected == @state() } else { expected is none }
  claim if succeeds and record.starts_with("S0") { old @latest is none }

  if @latest is some(:end) { fail Problem.after_end }
  if not record.starts_with("S") { fail Problem.not_a_record }
  kind =
    Kind.all.first_where(kind => record.starts_with(kind.marker)) else fail Problem.unknown_type
  frame = records.decode(record[kind.marker.size..], uncounted_size, checksum_total)
  address_end = 1 + kind.address_size
  body = frame.slice(address_end, frame.size - 1) else fail Problem.wrong_shape
  if kind.role is :count | :end and not body.is_empty() { fail Problem.wrong_shape }
  address = number_in(frame[1..address_end])
  match kind.role {
    // No checksum covers the type digit, so one wrong bit can make a header of a data record.
    :header => {
      if address != 0 { fail Problem.header_address }
      if @latest is not none { fail Problem.late_header }
    }
    :bytes => {
      @contents.add(address, body, line)
      @data_records += 1
      if @first_data_kind is none { @first_data_kind = kind }
      if @first_data_kind != kind and @contents.mixed_width_line is none {
        @contents.mixed_width_line = line
      }
    }
    :count => if address != @data_records { fail Problem.wrong_count }
    // An end record has to hold an address, so a file that has no start address puts 0 there.
    :end => if address != 0 { @contents.start = address }
  }

  @latest = kind.role
}

pub fn write(image: Image, start: Address?) -> List<u8> {
  // The file is a valid one, and says just what it was given, except that 0 means no start address.
  claim srec_rules.meaning(result) is some(meaning)
    and records.holds(meaning, image)
    and meaning.start == if start == 0 { none } else { start }
  claim result.first() == 'S'
  claim never panics

  rows = records.rows(image)
  entry = start else 0
  highest = if rows.last() is some(last) { max(last.end() - 1, entry) } else { entry }
  data_kind = narrowest(:bytes, highest) else panic("an S3 record holds any address")
  end_kind = narrowest(:end, highest) else panic("an S7 record holds any address")

  var out = List<u8>()
  add_record(edit out, :s0, 0, [])
  for done, row in rows {
    invariant ends_a_line(out) and out.first() == 'S'
    invariant state_after(records_in(out)) == State {
      meaning: Meaning { bytes: placed_by(rows[..done]), start: none },
      data_records: done,
      has_begun: true,
      may_stop: false,
      has_ended: false,
    }

    add_record(edit out, data_kind, row.start, row.bytes)
  }

  // The count is optional, and no record can hold one of more than 24 bits.
  if narrowest(:count, rows.size) is some(kind) { add_record(edit out, kind, rows.size, []) }
  add_record(edit out, end_kind, entry, [])
  proof records.puts_what_is_placed(
    Meaning { bytes: placed_by(rows), start: if entry == 0 { none } else { entry } },
    rows,
  )
  out
}

spec fn Kind.can_hold(self, number: Int) -> Bool { number < pow256(@address_size) }

// The kind of record for this role whose address field is the smallest that holds the number.
fn narrowest(role: Role, number: Int) -> Kind? {
  claim if result is some(kind) { kind.role == role and kind.can_hold(number) }
  claim every other: Kind {
    if other.role == role and other.can_hold(number) {
      result is some(kind) and kind.address_size <= other.address_size
    }
  }

  Kind.all
    .filter(kind => kind.role == role and number < 1 << (8 * kind.address_size))
    .min_by(kind => kind.address_size)
}

fn add_record(edit out: List<u8>, kind: Kind, address: Address, body: [u8]) {
  proved require ends_a_line(out), kind.can_hold(address), body.size <= 250
  claim ends_a_line(out) and out.first() == ((old out).first() else 'S')
  claim if state_after(records_in(old out)) is some(state) and not state.has_ended {
    state_after(records_in(out)) == state.after_fields(kind.marker[1], address, body)
  }

  count = u8(kind.address_size + body.size + 1)
  head = concat([[count], u32(address).be_bytes().last_items(kind.address_size)])
  spec frame = with_checksum(head + body, 255)
  spec record = kind.marker.bytes + capital_hex(frame)
  proof hex_rules.line_is_a_record(out, record)
  prove srec_rules.address_size(record[1]) == kind.address_size
  prove big_endian(head[1..]) == address
  prove record[2..] == capital_hex(frame)
    and frame[1..1 + kind.address_size] == head[1..]
    and frame[1 + kind.address_size..frame.size - 1] == body
  records.add_line(edit out, kind.marker, head, body, checksum_total)
  prove records_in(out) == records_in(old out) + [record]
}
