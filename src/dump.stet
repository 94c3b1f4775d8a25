// Checking the checksums in an image that was read back from a module.
import codec
import printf
import ./addresses { Address, address_text }
import ./checksums { Checksum }
import ./fields { Field }
import ./firmware { Format, Input }
import ./memory { Image }
import ./template { Template, Unfilled, are_right }

// Both values have their most significant byte first.
pub data Verdict { name: Text, stored: List<u8>, computed: List<u8> }

pub fn Verdict.is_ok(self) -> Bool { @stored == @computed }

pub fn Verdict.line(self) -> Text {
  outcome = if @is_ok() { "ok" } else { "should be {value_text(@computed)}" }
  "{printf.replace_control_chars(@name)} {value_text(@stored)} {outcome}\n"
}

fn value_text(bytes: [u8]) -> Text { "0x{codec.hex(bytes).upper_ascii()}" }

// One of a checksum's own bytes is empty.
pub data Unstored { name: Text, address: Address }

pub fn Unstored.message(self) -> Text {
  "{@name} isn't all there, since {address_text(@address)} is empty"
}

// Returns a verdict for each of the fields that's a checksum.
pub fn verdicts(image: Image, declared: [Field]) -> List<Verdict> {
  // An image is accepted just when all of its checksums are right.
  claim (succeeds and result.all(verdict => verdict.is_ok())) == are_right(declared, image)
  claim if succeeds { result.size == declared.count(field => field.is_checksum()) }
  claim never panics

  var found = List<Verdict>()
  for field in declared {
    if field.encoding is :checksum(checksum) { found.push(verdict_on(image, field, checksum)) }
  }

  found
}

fn verdict_on(image: Image, field: Field, checksum: Checksum) -> Verdict {
  proved require field.encoding == :checksum(checksum)
  claim (succeeds and result.is_ok()) == checksum.is_right(image, field.start)

  // It's only refused for an empty address that it needs.
  claim succeeds
    == (checksum.can_read(image)
      and every address in field.start..field.end() { image.byte_at(address) is not none })

  own = image.read(field.range(), none) catch gap {
    fail Unstored { name: field.name, address: gap.address }
  }

  message = checksum.message(image) catch gap {
    fail Unfilled { name: field.name, address: gap.address }
  }

  // Arranging bytes a second time puts them back.
  Verdict {
    name: field.name,
    stored: checksum.order.arrange(own),
    computed: checksum.algorithm.compute(message),
  }
}

// `check` accepts every file that `stamp` writes, in either format.
pub proof fn stamped_files_are_accepted(
  template: Template,
  values: [List<u8>],
  start: Address?,
  format: Format,
) {
  require values.size == template.value_fields.size
  require every i in 0..values.size { values[i].size == template.value_fields[i].encoding.size() }

  spec image = template.stamp(values)
  spec input = Input.read("", format.write(image, start))
  claim firmware.combine([input]) returns read_back
    and verdicts(read_back.image, template.layout.fields) returns found
    and found.all(verdict => verdict.is_ok())

  // The file reads back with the same bytes, and a checksum depends on nothing else.
  firmware.converting_moves_no_byte(image, start, format)
  prove firmware.combine([input]) returns _
  dumped = firmware.combine([input]).image
  prove checksums.agree_outside(image, dumped, 0, 0)
  prove every field in template.layout.fields {
    if field.encoding is :checksum(checksum) { checksum.is_right(dumped, field.start) }
  } by {
    if field.encoding is :checksum(checksum) {
      checksums.stays_right(checksum, field.start, image, dumped, 0, 0)
    }
  }
}
