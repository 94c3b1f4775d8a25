// Stamping: the firmware, with one unit's values in its fields, and the checksums for them.
import ./fields { Field, Layout, Unfilled }
import ./memory { Block, Image, address_count, puts }

// `blank` is what every unit's copy starts as: the firmware, with zeros in its fields.
pub type Template {
  pub readonly firmware: Image,
  pub readonly layout: Layout,
  pub readonly value_fields: List<Field>,
  blank: Image,
}
  claim @value_fields == @layout.value_fields()
  claim is_blank(@blank, @firmware, @layout.fields)
  claim can_read(@layout.fields, @blank)

spec fn can_read(declared: [Field], image: Image) -> Bool {
  every field in declared {
    if field.encoding is :checksum(checksum) { checksum.can_read(image) }
  }
}

pub spec fn are_right(declared: [Field], image: Image) -> Bool {
  every field in declared {
    if field.encoding is :checksum(checksum) { checksum.is_right(image, field.start) }
  }
}

spec fn is_blank(image: Image, firmware: Image, declared: [Field]) -> Bool {
  every address: Int {
    image.byte_at(address)
      == if is_declared(declared, address) { some(0) } else { firmware.byte_at(address) }
  }
}

pub spec fn is_declared(declared: [Field], address: Int) -> Bool {
  any field in declared { field.covers(address) }
}

pub fn Template.new(firmware: Image, layout: Layout) -> Template {
  claim if succeeds { result.firmware == firmware and result.layout == layout }

  // It's refused just when a checksum with no fill covers an address that no unit will have.
  claim succeeds == every field in layout.fields {
    if field.encoding is :checksum(checksum) and checksum.fill is none {
      every address in checksum.addresses() {
        firmware.byte_at(address) is not none or is_declared(layout.fields, address)
      }
    }
  }

  blank = blank_of(firmware, layout)
  for field in layout.fields {
    if field.encoding is :checksum(checksum) {
      _ = checksum.message(blank) catch gap {
        fail Unfilled { name: field.name, address: gap.address }
      }
    }
  }

  Template { firmware, layout, value_fields: layout.value_fields(), blank }
}

fn blank_of(firmware: Image, layout: Layout) -> Image {
  claim is_blank(result, firmware, layout.fields)
  claim never panics

  var kept = List<Block>(), start = 0
  for done, field in layout.fields {
    invariant start == if done == 0 { 0 } else { layout.fields[done - 1].end() }
    invariant every address: Int {
      every byte: u8 {
        puts(kept, address, byte)
          == (puts(firmware.runs, address, byte)
            and address < start
            and not is_declared(layout.fields, address))
      }
    }

    kept.append(firmware.between(start, field.start))
    start = field.end()
  }

  kept.append(firmware.between(start, address_count))
  zeros = layout.fields.map(field => Block {
    start: field.start,
    bytes: List.filled(field.encoding.size(), u8(0)),
  })

  memory.assemble(kept + zeros) catch _ {
    panic("fields overlap neither each other nor what's kept")
  }
}

// `values` has the bytes of each of `value_fields`.
pub fn Template.stamp(self, values: [List<u8>]) -> Image {
  require values.size == @value_fields.size
  require every i in 0..values.size { values[i].size == @value_fields[i].encoding.size() }

  // Outside the fields, every byte is the firmware's, and every gap is still a gap.
  claim every address: Int {
    every byte: u8 {
      is_declared(@layout.fields, address)
        or puts(result.runs, address, byte) == puts(@firmware.runs, address, byte)
    }
  }

  // Values of the right sizes can always be stamped.
  claim never panics

  // Each field holds its value.
  claim every i, field in @value_fields {
    every offset, byte in values[i] { puts(result.runs, field.start + offset, byte) }
  }

  // Each checksum is right for the finished image.
  claim are_right(@layout.fields, result)

  var image = copy @blank
  for i, field in @value_fields { image.overwrite(field.start, values[i]) }
  for field in @layout.checksums {
    :checksum(checksum) = field.encoding else panic("these fields are checksums")
    message = checksum.message(image) catch _ { panic("it was read from the blank") }
    image.overwrite(field.start, checksum.order.arrange(checksum.algorithm.compute(message)))
  }

  image
}
