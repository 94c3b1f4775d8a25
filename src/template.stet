// Stamping: the firmware, with one unit's values in its fields, and the checksums for them.
import ./addresses { Address, address_text, complement }
import ./checksums
import ./fields { Field }
import ./layout { Layout }
import ./memory { Block, Image, puts }

// `blank` is what every unit's copy starts as: the firmware, with zeros in its fields.
pub type Template {
  pub readonly firmware: Image,
  pub readonly layout: Layout,
  pub readonly value_fields: List<Field>,
  blank: Image,
}
  claim @value_fields == @layout.value_fields()
  claim is_blank(@blank, @firmware, @layout.fields)
  claim can_read(@layout.fields, @blank)

spec fn can_read(declared: [Field], image: Image) -> Bool {
  every field in declared {
    if field.encoding is :checksum(checksum) { checksum.can_read(image) }
  }
}

pub spec fn are_right(declared: [Field], image: Image) -> Bool {
  every field in declared {
    if field.encoding is :checksum(checksum) { checksum.is_right(image, field.start) }
  }
}

spec fn is_blank(image: Image, firmware: Image, declared: [Field]) -> Bool {
  every address: Int {
    image.byte_at(address)
      == if is_declared(declared, address) { some(0) } else { firmware.byte_at(address) }
  }
}

pub spec fn is_declared(declared: [Field], address: Int) -> Bool {
  any field in declared { field.covers(address) }
}

// A checksum meets an empty address, and has no fill.
pub data Unfilled { name: Text, address: Address }

pub fn Unfilled.message(self) -> Text {
  "{@name} covers {address_text(@address)}, which is empty, and has no fill"
}

pub fn Template.new(firmware: Image, layout: Layout) -> Template {
  claim if succeeds { result.firmware == firmware and result.layout == layout }

  // It's refused just when a checksum with no fill covers an address that no unit will have.
  claim succeeds == every field in layout.fields {
    if field.encoding is :checksum(checksum) and checksum.fill is none {
      every address in checksum.addresses() {
        firmware.byte_at(address) is not none or is_declared(layout.fields, address)
      }
    }
  }

  blank = blank_of(firmware, layout)
  for field in layout.fields {
    if field.encoding is :checksum(checksum) {
      _ = checksum.message(blank) catch gap {
        fail Unfilled { name: field.name, address: gap.address }
      }
    }
  }

  Template { firmware, layout, value_fields: layout.value_fields(), blank }
}

fn blank_of(firmware: Image, layout: Layout) -> Image {
  claim is_blank(result, firmware, layout.fields)
  claim never panics

  outside_fields = complement(layout.fields.map(field => field.range()))
  kept = outside_fields.flat_map(range => firmware.blocks_in(range))
  prove every address: Int {
    every byte: u8 {
      puts(kept, address, byte)
        == (puts(firmware.runs, address, byte) and not is_declared(layout.fields, address))
    }
  }

  zeros = layout.fields.map(field => Block {
    start: field.start,
    bytes: List.filled(field.encoding.size(), u8(0)),
  })

  blank = memory.assemble(kept + zeros) catch _ {
    panic("fields overlap neither each other nor what's kept")
  }

  prove every address: Int {
    every byte: u8 {
      (blank.byte_at(address) == byte)
        == if is_declared(layout.fields, address) {
          byte == 0
        } else {
          firmware.byte_at(address) == byte
        }
    }
  }

  blank
}

// `values` has the bytes of each of `value_fields`.
pub fn Template.stamp(self, values: [List<u8>]) -> Image {
  require values.size == @value_fields.size
  require every i in 0..values.size { values[i].size == @value_fields[i].encoding.size() }

  // Outside the fields, every byte is the firmware's, and every gap is still a gap.
  claim every address: Int {
    every byte: u8 {
      is_declared(@layout.fields, address)
        or puts(result.runs, address, byte) == puts(@firmware.runs, address, byte)
    }
  }

  // Values of the right sizes can always be stamped.
  claim never panics

  // Each field holds its value.
  claim every i, field in @value_fields {
    every offset, byte in values[i] { puts(result.runs, field.start + offset, byte) }
  }

  // Each checksum is right for the finished image.
  claim are_right(@layout.fields, result)

  var image = copy @blank
  write_values(edit image, @value_fields, values)
  write_checksums(edit image, @layout.checksums)
  image
}

// Whether the image has a byte at every address of these fields.
spec fn has_room(image: Image, declared: [Field]) -> Bool {
  every field in declared {
    every address in field.start..field.end() { image.byte_at(address) is not none }
  }
}

// Whether the same addresses are empty, and only the bytes in these fields may have changed.
spec fn differ_only_in(before: Image, after: Image, declared: [Field]) -> Bool {
  every address: Int {
    (after.byte_at(address) is none) == (before.byte_at(address) is none)
      and (after.byte_at(address) == before.byte_at(address) or is_declared(declared, address))
  }
}

fn write_values(edit image: Image, declared: [Field], values: [List<u8>]) {
  proved require fields.are_in_order(declared), has_room(image, declared)
  proved require values.size == declared.size,
    every i, field in declared { values[i].size == field.encoding.size() }
  claim never panics
  claim differ_only_in(old image, image, declared)
  claim every i, field in declared {
    every offset, byte in values[i] { image.byte_at(field.start + offset) == byte }
  }

  for done, field in declared { image.overwrite(field.start, values[done]) }
}

fn write_checksums(edit image: Image, in_order: [Field]) {
  proved require has_room(image, in_order), can_read(in_order, image)
  proved require every i, field in in_order {
    field.is_checksum() and every later in in_order[i..] { not field.reads(later) }
  }

  proved require every i, field in in_order {
    every earlier in in_order[..i] {
      earlier == field or earlier.end() <= field.start or field.end() <= earlier.start
    }
  }

  claim never panics
  claim differ_only_in(old image, image, in_order)
  claim are_right(in_order, image)

  for done, field in in_order {
    // Those already written stay right, since none of them reads a later one.
    invariant are_right(in_order[..done], image)

    :checksum(checksum) = field.encoding else panic("these fields are checksums")
    spec before = image
    checksum.write(edit image, field.start)
    prove every earlier in in_order[..done] {
      if earlier != field and earlier.encoding is :checksum(other) {
        other.is_right(image, earlier.start)
      }
    } by {
      if earlier != field and earlier.encoding is :checksum(other) {
        checksums.stays_right(other, earlier.start, before, image, field.start, field.end())
      }
    }
  }
}
