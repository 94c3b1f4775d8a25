// Hex files of either format, and the firmware that several of them make up.
import ./addresses { Address, address_text }
import ./hex_rules { Meaning }
import ./intel
import ./intel_rules
import ./memory { Image, puts }
import ./records { Contents, Damage }
import ./srec
import ./srec_rules

pub table Format | extension: Str {
  ihex           | "hex"
  srec           | "srec"
}

// What a file of this format says, or none if it's damaged or unfinished.
pub spec fn Format.meaning(self, text: [u8]) -> Meaning? {
  match self {
    :ihex => intel_rules.meaning(text)
    :srec => srec_rules.meaning(text)
  }
}

pub fn Format.write(self, image: Image, start: Address?) -> List<u8> {
  claim @meaning(result) is some(meaning)
    and records.holds(meaning, image)
    and meaning.start == if self is :srec and start == 0 { none } else { start }
  claim result.first() == if self is :ihex { ':' } else { 'S' }

  match self {
    :ihex => intel.write(image, start)
    :srec => srec.write(image, start)
  }
}

pub data Input { name: Text, format: Format, contents: Contents }

const byte_order_mark = "\u{feff}"

// The contents decide the format, since files of both formats are often named .hex.
pub fn Input.read(name: Str, file: [u8]) -> Input {
  spec unmarked = if file.starts_with([0xef, 0xbb, 0xbf]) { file[3..] } else { file }

  // The input has just the bytes that the file puts, at their addresses.
  claim if succeeds {
    result.name == name
      and result.format.meaning(unmarked) is some(meaning)
      and meaning == result.contents.meaning()
      and every address: Int {
        every byte: u8 {
          result.contents.puts(address, byte) == meaning.puts(address, byte)
        }
      }
  }

  // A file that begins with a record is only refused if it isn't valid.
  claim if unmarked.trim_start().first() == ':' and intel_rules.meaning(unmarked) is not none {
    succeeds and result.format is :ihex
  }

  claim if unmarked.trim_start().first() == 'S' and srec_rules.meaning(unmarked) is not none {
    succeeds and result.format is :srec
  }

  claim never panics

  text = file.strip_prefix(byte_order_mark) else file
  match text.trim_start().first() {
    some(':') => Input { name, format: :ihex, contents: intel.read(text) }
    some('S') => Input { name, format: :srec, contents: srec.read(text) }
    else => fail Damage { line: 1, problem: :unknown_format }
  }
}

// Whatever is written reads back, with every byte at its address and every gap still a gap.
pub proof fn converting_moves_no_byte(image: Image, start: Address?, format: Format) {
  claim every address: Int {
    every byte: u8 {
      Input.read("", format.write(image, start)).contents.puts(address, byte)
        == puts(image.runs, address, byte)
    }
  }
}

pub data Start { address: Address, input: Text }

// `starts` has the inputs' different start addresses, in the order that they were given.
pub data Firmware { image: Image, starts: List<Start> }

pub fn Firmware.start(self) -> Address? { @starts.first()?.address }

// A byte, and the line that it came from.
pub data Origin { input: Text, line: Int, byte: u8 }
pub data Clash { address: Address, first: Origin, second: Origin }

pub fn Clash.message(self) -> Text {
  "the inputs disagree at {address_text(@address)}: {@first.message()}, but {@second.message()}"
}

fn Origin.message(self) -> Text { "{@input}:{@line} has 0x{Int(@byte).hex(2).upper_ascii()}" }

// Whether any of the inputs puts this byte at this address.
pub spec fn any_puts(inputs: [Input], address: Int, byte: u8) -> Bool {
  any input in inputs { input.contents.puts(address, byte) }
}

// Whether no two records, of one input or of two, put different bytes at one address.
pub spec fn agree(inputs: [Input]) -> Bool {
  every address: Int {
    every one: u8 {
      every other: u8 {
        if any_puts(inputs, address, one) and any_puts(inputs, address, other) { one == other }
      }
    }
  }
}

pub spec fn first_start(inputs: [Input]) -> Address? {
  (try inputs.first_where(input => input.contents.start is not none)).contents.start
}

// Whether the input and the line that it names really have its byte at this address.
spec fn Origin.is_in(self, inputs: [Input], address: Int) -> Bool {
  any input in inputs {
    input.name == @input and any piece in input.contents.pieces {
      piece.line == @line and piece.block.puts(address, @byte)
    }
  }
}

pub fn combine(inputs: [Input]) -> Firmware {
  // The image has every byte of every input, at its address, and nothing else.
  claim if succeeds {
    every address: Int {
      every byte: u8 {
        puts(result.image.runs, address, byte) == any_puts(inputs, address, byte)
      }
    }
  }

  // Inputs that disagree are never accepted.
  claim if succeeds { agree(inputs) }

  // Inputs are only refused for two lines that really disagree.
  claim if fails Clash { address, first, second } {
    first.byte != second.byte and first.is_in(inputs, address) and second.is_in(inputs, address)
  }

  // The first input that has a start address gives it.
  claim if succeeds { result.start() == first_start(inputs) }
  claim never panics

  image = memory.assemble(inputs.flat_map(input => input.contents.blocks())) catch conflict {
    fail clash_at(inputs, conflict.address)
  }

  var starts = List<Start>()
  for input in inputs {
    if input.contents.start is some(address) and not starts.any(start => start.address == address) {
      starts.push(Start { address, input: input.name })
    }
  }

  Firmware { image, starts }
}

fn clash_at(inputs: [Input], address: Address) -> Clash {
  proved require any one: u8 {
    any other: u8 {
      one != other and any_puts(inputs, address, one) and any_puts(inputs, address, other)
    }
  }

  claim result.address == address and result.first.byte != result.second.byte
  claim result.first.is_in(inputs, address) and result.second.is_in(inputs, address)
  claim never panics

  var origins = List<Origin>()
  for done, input in inputs {
    invariant every origin in origins { origin.is_in(inputs, address) }
    invariant every byte: u8 {
      if any_puts(inputs[..done], address, byte) {
        any origin in origins { origin.byte == byte }
      }
    }

    for seen, piece in input.contents.pieces {
      invariant every byte: u8 {
        if any_puts(inputs[..done], address, byte)
            or any earlier in input.contents.pieces[..seen] { earlier.block.puts(address, byte) } {
          any origin in origins { origin.byte == byte }
        }
      }

      if piece.block.byte_at(address) is some(byte) {
        origins.push(Origin { input: input.name, line: piece.line, byte })
      }
    }
  }

  first = origins[0]
  second = origins.first_where(origin => origin.byte != first.byte)
    else panic("a conflict has two different bytes")
  Clash { address, first, second }
}
