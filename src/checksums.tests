import codec
import ./samples { block, image_of }

fn hex(algorithm: Algorithm, message: [u8]) -> Text { codec.hex(algorithm.compute(message)) }

test "each algorithm gives its check value" {
  expect hex(:crc32, "12345678") == "9ae0daaf"
  expect hex(:stm32, "12345678") == "fefc54f9"
  expect hex(:ccitt16, "12345678") == "a12b"
  expect hex(:modbus16, "12345678") == "37dd"
}

// README.md's table of types.
table Model | bits: Int | polynomial: u64 | initial: u64 | is_reflected: Bool | final_xor: u64 {
  crc32     | 32        | 0x04c1_1db7     | 0xffff_ffff  | true               | 0xffff_ffff
  stm32     | 32        | 0x04c1_1db7     | 0xffff_ffff  | false              | 0
  ccitt16   | 16        | 0x1021          | 0xffff       | false              | 0
  modbus16  | 16        | 0x8005          | 0xffff       | true               | 0
}

fn reflected(number: u64, bits: Int) -> u64 {
  var out: u64 = 0
  for bit in 0..bits { out = (out << 1) | ((number >> bit) & 1) }
  out
}

fn Model.compute(self, words: [[u8; 4]]) -> u64 {
  var register = @initial
  for word in words {
    for i in 0..4 {
      byte = word[if self is :stm32 { 3 - i } else { i }]
      for bit in 0..8 {
        incoming = u64(byte >> (if @is_reflected { bit } else { 7 - bit })) & 1
        outgoing = register >> (@bits - 1)
        register = (register << 1) % (u64(1) << @bits)
        if incoming != outgoing { register ^= @polynomial }
      }
    }
  }

  (if @is_reflected { reflected(register, @bits) } else { register }) ^ @final_xor
}

test "each algorithm matches a model that takes a bit at a time" (words: List<[u8; 4]>) {
  model = each(Model.all)
  algorithm = Algorithm.from_name(model.name) else panic("the names are the same")
  expect algorithm.compute(words.flat_map(word => word.list()))
    == model.compute(words).be_bytes().last_items(model.bits / 8)
}

fn message(ranges: [(Address, Address)], fill: u8?) -> List<u8> {
  checksum = Checksum {
    algorithm: :crc32,
    order: :little,
    ranges: ranges.map(((first, last)) => Range { first, last }),
    fill,
  }

  checksum.message(image_of([block(2, [1, 2, 3]), block(6, [4]), block(0xffff_ffff, [5])]))
}

test "ranges include both ends, and are read in their own order" {
  expect message([(0xffff_ffff, 0xffff_ffff), (3, 4), (2, 2)], none) == [5, 2, 3, 1]
}

test "an empty address counts as the fill" {
  expect message([(0, 8)], 9) == [9, 9, 1, 2, 3, 9, 4, 9, 9]
  expect message([(7, 8), (4, 5)], 0) == [0, 0, 3, 0]
}

test "with no fill, the first empty address that's read is refused" {
  expect message([(2, 8)], none) fails Gap { address: 5 }
  expect message([(6, 8), (0, 4)], none) fails Gap { address: 7 }
  expect message([(2, 4), (1, 1)], none) fails Gap { address: 1 }
}
