// What an Intel HEX file means, from Intel's specification and the choices in NOTES.md.
import ./hex_rules { Meaning, Placed, bytes_of, placed_from, records_in }

// What the records so far have said. `is_segment` is whether the latest base record had type 02.
pub spec data State {
  meaning: Meaning,
  segment_base: Int,
  linear_base: Int,
  is_segment: Bool,
  has_ended: Bool,
}

// Returns none if the file is damaged or unfinished.
pub spec fn meaning(text: [u8]) -> Meaning? {
  state = try state_after(records_in(text))
  if state.has_ended { state.meaning } else { none }
}

pub spec fn state_after(records: [[u8]]) -> State? {
  last = records.last() else return State {
    meaning: Meaning { bytes: [], start: none },
    segment_base: 0,
    linear_base: 0,
    is_segment: false,
    has_ended: false,
  }

  (try state_after(records[..records.size - 1])).after(last)
}

pub spec fn State.after(self, record: [u8]) -> State? {
  if @has_ended or record.size == 0 or record[0] != ':' { return none }
  frame = try bytes_of(record[1..])
  if frame.size < 5 or frame.size != frame[0] + 5 or frame.sum() % 256 != 0 { return none }
  @after_fields(frame[3], frame[1] * 256 + frame[2], frame[4..frame.size - 1])
}

pub spec fn State.after_fields(self, kind: Int, offset: Int, body: [u8]) -> State? {
  other_base = if @is_segment { @linear_base } else { @segment_base }
  match (kind, body.size) {
    (0, _) if other_base == 0 => State {
      ..self,
      meaning: try @meaning.with_bytes(@placed(offset, body)),
    }
    (1, 0) => State { ..self, has_ended: true }
    (2, 2) => State { ..self, segment_base: big_endian(body) * 0x10, is_segment: true }
    (3, 4) => @with_start(big_endian(body[..2]) * 0x10 + big_endian(body[2..]))
    (4, 2) => State { ..self, linear_base: big_endian(body) * 0x1_0000, is_segment: false }
    (5, 4) => @with_start(big_endian(body))
    else => none
  }
}

// An offset wraps around within a segment, and carries on from a linear base.
pub spec fn State.placed(self, offset: Int, body: [u8]) -> List<Placed> {
  // GNU objcopy adds the two bases, while the reader uses the latest. Keeping the sum here is what
  // proves that no accepted file depends on the difference.
  base = @segment_base + @linear_base
  if not @is_segment { return placed_from(base + offset, body) }
  range_list(0, body.size)
    .map(i => Placed { address: base + (offset + i) % 0x1_0000, byte: body[i] })
}

pub spec fn State.with_start(self, start: Int) -> State? {
  if @meaning.start is some(earlier) and earlier != start { return none }
  State { ..self, meaning: Meaning { ..@meaning, start } }
}

// Nothing that comes later makes up for a bad record.
pub proof fn damage_stays(records: [[u8]], count: Int) {
  require 0 <= count <= records.size
  claim if state_after(records[..count]) is none { state_after(records) is none }

  if count < records.size { damage_stays(records[..records.size - 1], count) }
}
