// What a file of S-records means, from Motorola's description and the choices in NOTES.md.
import ./hex_rules { Meaning, bytes_of, placed_from, records_in }

// What the records so far have said. A file may stop after a count, and has to after an end record.
pub spec data State {
  meaning: Meaning,
  data_records: Int,
  has_begun: Bool,
  may_stop: Bool,
  has_ended: Bool,
}

// Returns none if the file is damaged or unfinished.
pub spec fn meaning(text: [u8]) -> Meaning? {
  state = try state_after(records_in(text))
  if state.may_stop { state.meaning } else { none }
}

pub spec fn state_after(records: [[u8]]) -> State? {
  last = records.last() else return State {
    meaning: Meaning { bytes: [], start: none },
    data_records: 0,
    has_begun: false,
    may_stop: false,
    has_ended: false,
  }

  (try state_after(records[..records.size - 1])).after(last)
}

pub spec fn address_size(digit: u8) -> Int? {
  match digit {
    '0' | '1' | '5' | '9' => 2
    '2' | '6' | '8' => 3
    '3' | '7' => 4
    else => none
  }
}

pub spec fn State.after(self, record: [u8]) -> State? {
  if @has_ended or record.size < 2 or record[0] != 'S' { return none }
  size = try address_size(record[1])
  frame = try bytes_of(record[2..])
  if frame.size < size + 2 or frame.size != frame[0] + 1 or frame.sum() % 256 != 255 { return none }
  @after_fields(record[1], big_endian(frame[1..1 + size]), frame[1 + size..frame.size - 1])
}

pub spec fn State.after_fields(self, digit: u8, address: Int, body: [u8]) -> State? {
  next = State { ..self, has_begun: true, may_stop: digit >= '5', has_ended: digit >= '7' }
  match digit {
    '0' if address == 0 and not @has_begun => next
    '1'..='3' => State {
      ..next,
      meaning: try @meaning.with_bytes(placed_from(address, body)),
      data_records: @data_records + 1,
    }
    '5' | '6' if body.size == 0 and address == @data_records => next
    '7'..='9' if body.size == 0 => State {
      ..next,
      meaning: Meaning { ..@meaning, start: if address == 0 { none } else { address } },
    }
    else => none
  }
}

// Nothing that comes later makes up for a bad record.
pub proof fn damage_stays(records: [[u8]], count: Int) {
  require 0 <= count <= records.size
  claim if state_after(records[..count]) is none { state_after(records) is none }

  if count < records.size { damage_stays(records[..records.size - 1], count) }
}
