// A sparse memory image: the bytes at some addresses, and gaps at all the others.
import ./addresses { Address, Range, address_count, covers }

// Bytes at consecutive addresses.
pub data Block { start: Address, bytes: List<u8> } where start + bytes.size <= address_count

// Returns none if the bytes would run past the last address.
pub fn Block.at(start: Int, bytes: [u8]) -> Block? {
  if start < 0 or start >= address_count or bytes.size > address_count - start { return none }
  Block { start, bytes }
}

// The address after the last byte.
pub fn Block.end(self) -> Int { @start + @bytes.size }

pub fn Block.byte_at(self, address: Int) -> u8? {
  if @start <= address < @end() { @bytes[address - @start] } else { none }
}

// Those of its bytes that lie in a range that it reaches.
fn Block.bytes_in(self, range: Range) -> [u8] {
  proved require @start <= range.last and range.first < @end()

  @bytes[max(range.first, @start) - @start..min(range.last + 1, @end()) - @start]
}

pub spec fn Block.puts(self, address: Int, byte: u8) -> Bool {
  @start <= address < @start + @bytes.size and @bytes[address - @start] == byte
}

// Whether any of the blocks puts this byte at this address.
pub spec fn puts(blocks: [Block], address: Int, byte: u8) -> Bool {
  any block in blocks { block.puts(address, byte) }
}

// Whether the blocks are in order, with a gap between each and the next, and none is empty.
pub spec fn are_apart(runs: [Block]) -> Bool {
  (every run in runs { run.bytes.size > 0 }) and every i in 0..runs.size {
    every j in i + 1..runs.size { runs[i].start + runs[i].bytes.size < runs[j].start }
  }
}

// An image has just one form, so two are equal if they hold the same bytes at the same addresses.
pub type Image { pub readonly runs: List<Block> }
  claim are_apart(@runs)

pub Image is Equal

// How many addresses in the range have a byte.
pub fn Image.count_in(self, range: Range) -> Int {
  claim 0 <= result <= range.size()
  claim never panics

  var total = 0
  skipped = @runs.partition_point(run => run.end() <= range.first)
  for done, run in @runs[skipped..] {
    invariant 0
      <= total
      <= if done == 0 {
        0
      } else {
        min(range.size(), @runs[skipped + done - 1].end() - range.first)
      }

    if run.start > range.last { break }
    total += run.bytes_in(range).size
  }

  total
}

pub fn Image.is_used(self, address: Int) -> Bool {
  claim result == any run in @runs { run.start <= address < run.end() }

  later = @runs.partition_point(run => run.start <= address)
  later > 0 and address < @runs[later - 1].end()
}

// The lowest address in the range that has a byte.
pub fn Image.first_used(self, range: Range) -> Address? {
  claim if result is some(address) {
    range.first <= address <= range.last and @byte_at(address) is not none
  }

  claim every address in range.first..(result else (range.last + 1)) { @byte_at(address) is none }

  run = try @runs.get(@runs.partition_point(each => each.end() <= range.first))
  if run.start <= range.last { max(run.start, range.first) } else { none }
}

// The byte at this address, or none if it's empty.
pub spec fn Image.byte_at(self, address: Int) -> u8? {
  opaque

  claim every byte: u8 { (result == byte) == puts(@runs, address, byte) }
  claim (result is not none) == any run in @runs { run.start <= address < run.end() }

  run = try @runs.first_where(each => each.start <= address < each.end())
  run.bytes[address - run.start]
}

// An empty address, where a byte was needed.
pub data Gap { address: Address }

// The bytes in the range, with `fill` standing for each empty address.
pub fn Image.read(self, range: Range, fill: u8?) -> List<u8> {
  claim if succeeds {
    result.size == range.size()
      and every i, byte in result { (@byte_at(range.first + i) else fill) == byte }
  }

  claim if fails Gap { address } {
    fill is none
      and range.first <= address <= range.last
      and @byte_at(address) is none
      and every earlier in range.first..address { @byte_at(earlier) is not none }
  }

  var bytes = List<u8>()
  skipped = @runs.partition_point(run => run.end() <= range.first)
  for done, run in @runs[skipped..] {
    invariant bytes.size
      == if done == 0 {
        0
      } else {
        min(range.size(), @runs[skipped + done - 1].end() - range.first)
      }

    if run.start > range.last { break }
    next = range.first + bytes.size
    if next < run.start {
      bytes.grow_to(run.start - range.first, fill else fail Gap { address: next })
    }

    bytes.extend(run.bytes_in(range))
  }

  next = range.first + bytes.size
  if next <= range.last {
    bytes.grow_to(range.size(), fill else fail Gap { address: next })
  }

  bytes
}

// Replaces bytes that are already there, so it never fills a gap.
pub fn Image.overwrite(edit self, start: Int, bytes: [u8]) {
  proved require bytes.size > 0
  proved require every address in start..start + bytes.size { @byte_at(address) is not none }
  claim every address: Int {
    @byte_at(address) == (bytes.get(address - start) else (old self).byte_at(address))
  }

  claim never panics

  at = @runs.partition_point(run => run.end() <= start)
  prove @byte_at(@runs[at].end()) is none
  offset = start - @runs[at].start
  @runs[at].bytes[offset..offset + bytes.size].copy_from(bytes)
}

// The parts of the runs that lie in the range.
pub fn Image.blocks_in(self, range: Range) -> List<Block> {
  claim every address: Int {
    every byte: u8 {
      puts(result, address, byte)
        == (puts(@runs, address, byte) and range.first <= address <= range.last)
    }
  }

  var parts = List<Block>()
  for run in @runs[@runs.partition_point(each => each.end() <= range.first)..] {
    if run.start > range.last { break }
    parts.push(Block { start: max(range.first, run.start), bytes: run.bytes_in(range) })
  }

  parts
}

// The part of the image that lies in these ranges.
pub fn Image.within(self, ranges: [Range]) -> Image {
  claim every address: Int {
    every byte: u8 {
      puts(result.runs, address, byte) == (puts(@runs, address, byte) and covers(ranges, address))
    }
  }

  claim every address: Int {
    result.byte_at(address) == if covers(ranges, address) { @byte_at(address) } else { none }
  }

  claim never panics

  parts = ranges.flat_map(range => @blocks_in(range))
  part = assemble(parts) catch _ { panic("the parts of one image agree") }
  prove every address: Int {
    every byte: u8 {
      (part.byte_at(address) == byte) == (covers(ranges, address) and @byte_at(address) == byte)
    }
  }

  part
}

// Two blocks put different bytes at this address.
pub data Conflict { address: Address, one: u8, other: u8 }

// Combines blocks, which may come in any order, and may overlap where they agree.
pub fn assemble(blocks: [Block]) -> Image {
  // The image has every byte that it was given, at its address, and nothing else.
  claim if succeeds {
    every address: Int {
      every byte: u8 {
        puts(result.runs, address, byte) == puts(blocks, address, byte)
      }
    }
  }

  // Blocks are only refused if they really disagree.
  claim if fails Conflict { address, one, other } {
    one != other and puts(blocks, address, one) and puts(blocks, address, other)
  }

  in_order = blocks.sorted_by(block => block.start)
  var runs = List<Block>()
  for done, block in in_order {
    // No block that's still to come starts before a run, so only the last run can be touched.
    invariant every run in runs {
      every later in done..in_order.size { run.start <= in_order[later].start }
    }

    invariant every address: Int {
      every byte: u8 {
        puts(runs, address, byte) == puts(in_order[..done], address, byte)
      }
    }

    add_in_order(edit runs, block)
  }

  Image { runs }
}

// Adds a block that starts no earlier than any of the runs, so it can only touch the last one.
fn add_in_order(edit runs: List<Block>, block: Block) {
  proved require are_apart(runs), every run in runs { run.start <= block.start }
  claim are_apart(runs), every run in runs { run.start <= block.start }
  claim if succeeds {
    every address: Int {
      every byte: u8 {
        puts(runs, address, byte) == (puts(old runs, address, byte) or block.puts(address, byte))
      }
    }
  }

  claim if fails Conflict { address, one, other } {
    one != other and puts(old runs, address, one) and block.puts(address, other)
  }

  if block.bytes.is_empty() { return }
  if runs.is_empty() or runs[runs.size - 1].end() < block.start {
    runs.push(block)
  } else {
    runs[runs.size - 1].absorb(block)
  }
}

// Extends this block with one that starts inside it or right after it.
fn Block.absorb(edit self, next: Block) {
  require @start <= next.start <= @end()
  claim @start == old @start and @bytes.size >= old @bytes.size
  claim if succeeds {
    every address: Int {
      every byte: u8 {
        @puts(address, byte) == ((old self).puts(address, byte) or next.puts(address, byte))
      }
    }
  }

  claim if fails Conflict { address, one, other } {
    one != other and (old self).puts(address, one) and next.puts(address, other)
  }

  overlap = min(@end(), next.end()) - next.start
  for i in 0..overlap {
    one = @bytes[next.start - @start + i]
    other = next.bytes[i]
    if one != other { fail Conflict { address: next.start + i, one, other } }
  }

  @bytes.extend(next.bytes[overlap..])
}

// No image holds two bytes at one address, so `assemble` can't accept blocks that disagree.
pub proof fn holds_one_byte(image: Image, address: Int, one: u8, other: u8) {
  require puts(image.runs, address, one), puts(image.runs, address, other)
  claim one == other
}
