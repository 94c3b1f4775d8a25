import ./records
import ./samples { block }

fn input(name: Str, bytes: [u8], start: Address?) -> Input {
  var contents = Contents { start }
  for address, byte in bytes {
    contents.pieces.push(records.Piece { block: block(address, [byte]), line: address + 1 })
  }

  Input { name, format: :ihex, contents }
}

test "a clash names the first line at its address, and the first that differs" {
  expect combine([
    input("a", [1], none),
    input("b", [1, 2], none),
    input("c", [1, 2], none),
    input("d", [1, 3], none),
  ]) fails Clash {
    address: 1,
    first: Origin { input: "b", line: 2, byte: 2 },
    second: Origin { input: "d", line: 2, byte: 3 },
  }
}

test "each different start address is listed once, with the first input that has it" {
  combined =
    combine([input("a", [], none), input("b", [], 8), input("c", [], 0), input("d", [], 8)])
  expect combined.starts == [Start { address: 8, input: "b" }, Start { address: 0, input: "c" }]
}
