// What the two formats share. In both, a line is a record: a marker, and then bytes in hex, the
// last of which is a checksum.
import codec
import ./addresses { Address }
import ./hex_rules {
  Meaning, Placed, bytes_of, placed_from, capital_hex, records_in, with_checksum,
}
import ./memory { Block, Image, puts }

// The data of one record, and the line that it's on.
pub data Piece { block: Block, line: Int }

// What a file holds. Its start address is where the processor should begin to run.
pub data Contents {
  pieces: List<Piece> = [],
  start: Address? = none,
  mixed_width_line: Int? = none,  // in S-records, where the data records first change width
}

pub table Problem   | message: Str {
  unknown_format    | "the file is neither Intel HEX nor S-records"
  not_a_record      | "the line isn't a record of this file's format"
  not_hex           | "the record isn't made of pairs of hex digits"
  wrong_length      | "the record's length doesn't match its byte count"
  wrong_checksum    | "the record's checksum is wrong"
  unknown_type      | "the record's type is unknown"
  wrong_shape       | "the record has the wrong size for its type"
  header_address    | "the header record's address isn't 0, so it may be a damaged data record"
  late_header       | "the header record isn't the file's first, so it may be a damaged data record"
  past_last_address | "the record runs past address 0xFFFFFFFF"
  two_bases         | "the other kind of base (type 02 or 04) wasn't set back to 0, so tools disagree on this record's address"
  second_start      | "the file has two different start addresses"
  wrong_count       | "the count record doesn't match the number of data records before it"
  after_end         | "there's more after the end record"
  no_end            | "the file stops with no end record, so it may have been cut short"
}

pub data Damage { line: Int, problem: Problem }

pub spec fn Contents.meaning(self) -> Meaning {
  claim every address: Int {
    every byte: u8 { result.puts(address, byte) == @puts(address, byte) }
  }

  Meaning {
    bytes: @pieces.flat_map(piece => placed_from(piece.block.start, piece.block.bytes)),
    start: @start,
  }
}

pub fn Contents.add(edit self, address: Int, bytes: [u8], line: Int) {
  proved require address >= 0
  spec expected = (old self).meaning().with_bytes(placed_from(address, bytes))
  claim if succeeds { expected == @meaning() } else { expected is none }

  if bytes.is_empty() { return }
  block = Block.at(address, bytes) else fail Problem.past_last_address
  @pieces.push(Piece { block, line })
}

// Whether any record puts this byte at this address.
pub spec fn Contents.puts(self, address: Int, byte: u8) -> Bool {
  any piece in @pieces { piece.block.puts(address, byte) }
}

pub fn Contents.blocks(self) -> List<Block> {
  claim every address: Int {
    every byte: u8 { puts(result, address, byte) == @puts(address, byte) }
  }

  @pieces.map(piece => piece.block)
}

// The lines of a file that aren't blank. `number` is that of the latest one, or 1 before the first.
pub type Lines { rest: ByteParts, seen: Int = 0, pub readonly number: Int = 1 }
  claim @seen + @rest.remaining().size <= Size.largest() + 1

pub spec fn Lines.remaining(self) -> List<[u8]> { hex_rules.without_blanks(@rest.remaining()) }

pub fn lines(text: [u8]) -> Lines {
  claim result.remaining() == records_in(text)

  Lines { rest: text.split('\n') }
}

// Returns the next record, without the spaces around it.
pub fn Lines.next(edit self) -> [u8]? {
  claim if result is some(record) {
    (old self).remaining() == [record] + @remaining()
  } else {
    (old self).remaining().size == 0
  }

  while @rest.next() is some(spaced) {
    invariant @remaining() == (old self).remaining()

    @seen += 1
    record = spaced.trim()
    if not record.is_empty() {
      @number = @seen
      return record
    }
  }

  none
}

// Decodes a record's digits. Its first byte counts all of its bytes but `uncounted`, and the
// checksum brings their sum to `total`.
pub fn decode(digits: [u8], uncounted: u8, total: u8) -> List<u8> {
  claim if succeeds { result.size > 0 and result.size == result[0] + uncounted }
  claim if succeeds { result.sum() % 256 == total }
  claim if succeeds { bytes_of(digits) == result }

  // Nothing else is refused.
  claim if bytes_of(digits) is some(bytes)
      and bytes.size > 0
      and bytes.size == bytes[0] + uncounted
      and bytes.sum() % 256 == total {
    succeeds
  }

  proof hex_rules.codec_reads_hex(digits)
  bytes = codec.from_hex(digits) else fail Problem.not_hex
  if bytes.is_empty() or bytes.size != Int(bytes[0]) + uncounted { fail Problem.wrong_length }
  if low_byte_of_sum(bytes) != total { fail Problem.wrong_checksum }
  bytes
}

// Adds a line with the marker, the bytes, and the checksum that brings their sum to `total`.
pub fn add_line(edit out: List<u8>, marker: [u8], head: [u8], body: [u8], total: u8) {
  claim out == old out + marker + capital_hex(with_checksum(head + body, total)) + ['\n']

  out.extend(marker)
  add_digits(edit out, head)
  add_digits(edit out, body)
  add_digits(edit out, [total -% low_byte_of_sum(head) -% low_byte_of_sum(body)])
  out.push('\n')
  proof hex_rules.capital_hex_joins(head, body)
}

// Some programmers only accept capitals, which `codec.hex` doesn't write.
fn add_digits(edit out: List<u8>, bytes: [u8]) {
  claim out == old out + capital_hex(bytes)

  digits = "0123456789ABCDEF"
  for byte in bytes { out.extend([digits[byte >> 4], digits[byte & 15]]) }
}

fn low_byte_of_sum(bytes: [u8]) -> u8 {
  claim result == bytes.sum() % 256

  var sum: u8 = 0
  for byte in bytes { sum = sum +% byte }
  sum
}

// The number that an address field holds, with its most significant byte first.
pub fn number_in(bytes: [u8]) -> Address {
  require bytes.size <= 4
  claim result == big_endian(bytes)

  var number = 0
  for byte in bytes { number = number * 256 + byte }
  number
}

pub spec fn placed_by(blocks: [Block]) -> List<Placed> {
  blocks.flat_map(block => placed_from(block.start, block.bytes))
}

// Whether a file with this meaning has all of the image's bytes, at their addresses, and no others.
pub spec fn holds(meaning: Meaning, image: Image) -> Bool {
  every address: Int {
    every byte: u8 {
      meaning.puts(address, byte) == puts(image.runs, address, byte)
    }
  }
}

pub proof fn puts_what_is_placed(meaning: Meaning, blocks: [Block]) {
  require meaning.bytes == placed_by(blocks)
  claim every address: Int {
    every byte: u8 { meaning.puts(address, byte) == puts(blocks, address, byte) }
  }
}

// Whether each block ends before the later ones begin, and none is empty.
pub spec fn are_in_order(blocks: [Block]) -> Bool {
  (every block in blocks { block.bytes.size > 0 }) and every i in 0..blocks.size {
    every j in i + 1..blocks.size { blocks[i].start + blocks[i].bytes.size <= blocks[j].start }
  }
}

const row_size = 16

// Cuts an image into the data of its records. None crosses a multiple of 16, so none crosses a
// 64 KiB boundary, where readers of Intel HEX disagree about the next address.
pub fn rows(image: Image) -> List<Block> {
  claim every address: Int {
    every byte: u8 {
      puts(result, address, byte) == puts(image.runs, address, byte)
    }
  }

  claim every row in result { row.start % 16 + row.bytes.size <= 16 }
  claim are_in_order(result)

  var found = List<Block>()
  for done, run in image.runs {
    invariant every row in found {
      every later in done..image.runs.size { row.end() <= image.runs[later].start }
    }

    found.append(rows_of(run))
  }

  found
}

fn rows_of(run: Block) -> List<Block> {
  claim every address: Int {
    every byte: u8 { puts(result, address, byte) == run.puts(address, byte) }
  }

  claim every row in result { row.start % 16 + row.bytes.size <= 16 }
  claim are_in_order(result)
  claim every row in result { run.start <= row.start and row.end() <= run.end() }

  var found = List<Block>(), start = Int(run.start)
  while start < run.end() {
    end = min(start - start % row_size + row_size, run.end())
    found.push(Block { start, bytes: run.bytes[start - run.start..end - run.start] })
    start = end
  }

  found
}
