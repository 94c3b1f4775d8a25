// The CRCs that a loader checks, and the addresses that each of them is computed from.
import crc
import ./addresses { Address, Range }
import ./encoding { Order, Width }
import ./memory { Gap, Image }

// `size` is that of the CRC, in bytes, and `word_size` is how many bytes it reads at a time.
pub table Algorithm | size: Width | word_size: Width {
  crc32             | 4           | 1
  stm32             | 4           | 4
  ccitt16           | 2           | 1
  modbus16          | 2           | 1
}

const stm32_table = crc.HighCrc.of(0x04c1_1db7, 32)
const ccitt16_table = crc.HighCrc.of(0x1021, 16)
const modbus16_table = crc.Crc.of(0xa001)  // This is 0x8005, reflected.

// Returns the CRC with its most significant byte first.
pub fn Algorithm.compute(self, message: [u8]) -> List<u8> {
  claim result.size == @size

  match self {
    :crc32 => crc.crc32(0, message).be_bytes()
    :stm32 => stm32_table.update_raw(0xffff_ffff, with_words_reversed(message)).be_bytes()
    :ccitt16 => u16.wrap(ccitt16_table.update_raw(0xffff, message)).be_bytes()
    :modbus16 => u16.wrap(modbus16_table.update_raw(0xffff, message)).be_bytes()
  }
}

fn with_words_reversed(message: [u8]) -> List<u8> {
  var bytes = copy message
  for word in 0..bytes.size / 4 { bytes[4 * word..4 * word + 4].reverse() }
  bytes
}

// `order` is the one that it's stored in, and `fill` is what an empty address counts as.
pub data Checksum { algorithm: Algorithm, order: Order, ranges: List<Range>, fill: u8? }

// The addresses that it's computed from, in the order that they're read.
pub spec fn Checksum.addresses(self) -> [Int] { addresses_in(@ranges) }

spec fn addresses_in(ranges: [Range]) -> [Int] {
  ranges.flat_map(range => range_list(range.first, range.last + 1))
}

pub spec fn Checksum.can_read(self, image: Image) -> Bool {
  @fill is not none or every address in @addresses() { image.byte_at(address) is not none }
}

// Whether these are the bytes that it's computed from, in this image.
pub spec fn Checksum.reads(self, image: Image, message: [u8]) -> Bool {
  message.size == @addresses().size
    and every i, address in @addresses() { (image.byte_at(address) else @fill) == message[i] }
}

// The bytes that it's computed from.
pub fn Checksum.message(self, image: Image) -> List<u8> {
  claim succeeds == @can_read(image)
  claim if succeeds { @reads(image, result) }
  claim if fails Gap { address } {
    @addresses().first_where(each => image.byte_at(each) is none) == Int(address)
  }

  var bytes = List<u8>()
  for done, range in @ranges {
    invariant bytes.size == addresses_in(@ranges[..done]).size
    invariant every i, address in addresses_in(@ranges[..done]) {
      (image.byte_at(address) else @fill) == bytes[i]
    }

    prove @addresses()
      == addresses_in(@ranges[..done])
        + range_list(range.first, range.last + 1)
        + addresses_in(@ranges[done + 1..])
    part = image.read(range, @fill) catch gap {
      prove @addresses()[bytes.size + gap.address - range.first] == gap.address
      prove every i in 0..bytes.size + gap.address - range.first {
        image.byte_at(@addresses()[i]) is not none
      }

      fail gap
    }

    bytes.append(part)
  }

  bytes
}

// Whether the image holds this CRC from `start` on, in the checksum's byte order.
pub spec fn Checksum.is_stored(self, image: Image, start: Int, value: [u8]) -> Bool {
  value.size == @algorithm.size and every i, byte in value {
    image.byte_at(start + if @order is :big { i } else { value.size - 1 - i }) == byte
  }
}

// Whether a loader that checks the CRC at `start` would accept this image.
pub spec fn Checksum.is_right(self, image: Image, start: Int) -> Bool {
  any message: List<u8> {
    @reads(image, message) and @is_stored(image, start, @algorithm.compute(message))
  }
}

// Whether it's computed from any address from `start` up to `end`.
pub spec fn Checksum.covers_any(self, start: Int, end: Int) -> Bool {
  any range in @ranges { range.first < end and start <= range.last }
}

// Whether the images are the same, except from `start` up to `end`.
pub spec fn agree_outside(one: Image, other: Image, start: Int, end: Int) -> Bool {
  every address: Int {
    start <= address < end or one.byte_at(address) == other.byte_at(address)
  }
}

// Computes the checksum, and stores it over the bytes at `start`.
pub fn Checksum.write(self, edit image: Image, start: Address) {
  spec end = start + @algorithm.size
  proved require @can_read(image), not @covers_any(start, start + @algorithm.size)
  proved require every address in start..start + @algorithm.size {
    image.byte_at(address) is not none
  }

  claim never panics
  claim @is_right(image, start)

  // It changes only its own bytes, and the fill goes nowhere.
  claim agree_outside(old image, image, start, end)
  claim every address in start..end { image.byte_at(address) is not none }

  message = @message(image) catch _ { panic("the caller made sure that it can be read") }
  value = @algorithm.compute(message)
  image.overwrite(start, @order.arrange(value))
  proof reads_the_same(self, message, old image, image, start, end)
}

proof fn reads_the_same(
  checksum: Checksum,
  message: [u8],
  before: Image,
  after: Image,
  start: Int,
  end: Int,
) {
  require checksum.reads(before, message),
    agree_outside(before, after, start, end),
    not checksum.covers_any(start, end)
  claim checksum.reads(after, message)
}

// A checksum at `own` stays right after a change to bytes that it neither covers nor lies in.
pub proof fn stays_right(
  checksum: Checksum,
  own: Address,
  before: Image,
  after: Image,
  start: Int,
  end: Int,
) {
  require checksum.is_right(before, own),
    agree_outside(before, after, start, end),
    not checksum.covers_any(start, end)
  require own + checksum.algorithm.size <= start or end <= own
  claim checksum.is_right(after, own)
}
