// Stamping: the firmware, with one unit's values in its fields.
import ./fields { Field, Layout }
import ./memory { Block, Image, address_count, puts }

// `kept` is what every unit's copy shares: the firmware's bytes outside the fields.
pub type Template { pub readonly firmware: Image, pub readonly layout: Layout, kept: List<Block> }
  claim every address: Int {
    every byte: u8 {
      puts(@kept, address, byte)
        == (puts(@firmware.runs, address, byte) and not is_declared(@layout.fields, address))
    }
  }

pub spec fn is_declared(declared: [Field], address: Int) -> Bool {
  any field in declared { field.covers(address) }
}

pub fn Template.new(firmware: Image, layout: Layout) -> Template {
  claim result.firmware == firmware and result.layout == layout

  var kept = List<Block>(), start = 0
  for done, field in layout.fields {
    invariant start == if done == 0 { 0 } else { layout.fields[done - 1].end() }
    invariant every address: Int {
      every byte: u8 {
        puts(kept, address, byte)
          == (puts(firmware.runs, address, byte)
            and address < start
            and not is_declared(layout.fields, address))
      }
    }

    kept.append(firmware.between(start, field.start))
    start = field.end()
  }

  kept.append(firmware.between(start, address_count))
  Template { firmware, layout, kept }
}

// `values` has the bytes of each field, in the layout's order.
pub fn Template.stamp(self, values: [List<u8>]) -> Image {
  require values.size == @layout.fields.size
  require every i in 0..values.size { values[i].size == @layout.fields[i].encoding.size() }

  // Outside the fields, every byte is the firmware's, and every gap is still a gap.
  claim every address: Int {
    every byte: u8 {
      is_declared(@layout.fields, address)
        or puts(result.runs, address, byte) == puts(@firmware.runs, address, byte)
    }
  }

  // Values of the right sizes can always be stamped.
  claim never panics

  // Each field holds its value.
  claim every i, field in @layout.fields {
    every offset, byte in values[i] { puts(result.runs, field.start + offset, byte) }
  }

  patches =
    List.filled_by(values.size, i => Block { start: @layout.fields[i].start, bytes: values[i] })
  memory.assemble(@kept + patches) catch _ {
    panic("fields overlap neither each other nor what's kept")
  }
}
