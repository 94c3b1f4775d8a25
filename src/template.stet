// Stamping: the firmware, with one unit's values in its fields.
import ./fields { Field, Layout }
import ./memory { Block, Image, address_count, puts }

// `blank` is what every unit's copy starts as: the firmware, with zeros in its fields.
pub type Template { pub readonly firmware: Image, pub readonly layout: Layout, blank: Image }
  claim is_blank(@blank, @firmware, @layout.fields)

spec fn is_blank(image: Image, firmware: Image, declared: [Field]) -> Bool {
  every address: Int {
    image.byte_at(address)
      == if is_declared(declared, address) { some(0) } else { firmware.byte_at(address) }
  }
}

pub spec fn is_declared(declared: [Field], address: Int) -> Bool {
  any field in declared { field.covers(address) }
}

pub fn Template.new(firmware: Image, layout: Layout) -> Template {
  claim result.firmware == firmware and result.layout == layout

  Template { firmware, layout, blank: blank_of(firmware, layout) }
}

fn blank_of(firmware: Image, layout: Layout) -> Image {
  claim is_blank(result, firmware, layout.fields)
  claim never panics

  var kept = List<Block>(), start = 0
  for done, field in layout.fields {
    invariant start == if done == 0 { 0 } else { layout.fields[done - 1].end() }
    invariant every address: Int {
      every byte: u8 {
        puts(kept, address, byte)
          == (puts(firmware.runs, address, byte)
            and address < start
            and not is_declared(layout.fields, address))
      }
    }

    kept.append(firmware.between(start, field.start))
    start = field.end()
  }

  kept.append(firmware.between(start, address_count))
  zeros = layout.fields.map(field => Block {
    start: field.start,
    bytes: List.filled(field.encoding.size(), u8(0)),
  })

  memory.assemble(kept + zeros) catch _ {
    panic("fields overlap neither each other nor what's kept")
  }
}

// `values` has the bytes of each field, in the layout's order.
pub fn Template.stamp(self, values: [List<u8>]) -> Image {
  require values.size == @layout.fields.size
  require every i in 0..values.size { values[i].size == @layout.fields[i].encoding.size() }

  // Outside the fields, every byte is the firmware's, and every gap is still a gap.
  claim every address: Int {
    every byte: u8 {
      is_declared(@layout.fields, address)
        or puts(result.runs, address, byte) == puts(@firmware.runs, address, byte)
    }
  }

  // Values of the right sizes can always be stamped.
  claim never panics

  // Each field holds its value.
  claim every i, field in @layout.fields {
    every offset, byte in values[i] { puts(result.runs, field.start + offset, byte) }
  }

  var image = copy @blank
  for i, field in @layout.fields { image.overwrite(field.start, values[i]) }
  image
}
