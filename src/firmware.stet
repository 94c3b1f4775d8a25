// Hex files of either format, and the firmware that several of them make up.
import ./intel
import ./memory { Address, Image, address_text }
import ./records { Contents, Damage }
import ./srec

pub table Format | extension: Str {
  ihex           | "hex"
  srec           | "srec"
}

pub table format_for_extension(extension: Str) -> Format? {
  "hex" or "ihex" or "ihx"                   => :ihex
  "srec" or "s19" or "s28" or "s37" or "mot" => :srec
  else                                       => none
}

pub fn Format.write(self, image: Image, start: Address?) -> List<u8> {
  match self {
    :ihex => intel.write(image, start)
    :srec => srec.write(image, start)
  }
}

pub data Input { name: Text, format: Format, contents: Contents }

const byte_order_mark = "\u{feff}"

// The contents decide the format, since files of both formats are often named .hex.
pub fn Input.read(name: Str, file: [u8]) -> Input {
  text = file.strip_prefix(byte_order_mark) else file
  match text.trim_start().first() {
    some(':') => Input { name, format: :ihex, contents: intel.read(text) }
    some('S') => Input { name, format: :srec, contents: srec.read(text) }
    else => fail Damage { line: 1, problem: :unknown_format }
  }
}

pub data Start { address: Address, input: Text }

// `starts` has the inputs' different start addresses, in the order that they were given.
pub data Firmware { image: Image, starts: List<Start> }

pub fn Firmware.start(self) -> Address? { @starts.first()?.address }

// A byte, and the line that it came from.
pub data Origin { input: Text, line: Int, byte: u8 }
pub data Clash { address: Address, first: Origin, second: Origin }

pub fn Clash.message(self) -> Text {
  "the inputs disagree at {address_text(@address)}: {@first.message()}, but {@second.message()}"
}

fn Origin.message(self) -> Text { "{@input}:{@line} has 0x{Int(@byte).hex(2).upper_ascii()}" }

pub fn combine(inputs: [Input]) -> Firmware {
  image = memory.assemble(inputs.flat_map(input => input.contents.blocks())) catch conflict {
    fail clash_at(inputs, conflict.address)
  }

  var starts = List<Start>()
  for input in inputs {
    if input.contents.start is some(address) and not starts.any(start => start.address == address) {
      starts.push(Start { address, input: input.name })
    }
  }

  Firmware { image, starts }
}

fn clash_at(inputs: [Input], address: Address) -> Clash {
  var origins = List<Origin>()
  for input in inputs {
    for piece in input.contents.pieces {
      if piece.block.byte_at(address) is some(byte) {
        origins.push(Origin { input: input.name, line: piece.line, byte })
      }
    }
  }

  first = origins[0]
  second = origins.first_where(origin => origin.byte != first.byte)
    else panic("a conflict has two different bytes")
  Clash { address, first, second }
}
