import ./fields_file
import ./records { Contents }
import ./samples { Few, Low, Span, ranges_of }

type File = a | b | c

test "each address is listed once, with what fills it" (
  parts: List<(File, Low, Few)>,
  field_at: Low,
  field_size: Few,
  omitted: List<Span>,
) {
  inputs = File.all.map(file => {
    var contents = Contents {}
    for (owner, start, size) in parts {
      if owner == file { contents.add(start, List.filled(size, u8(0)), 1) }
    }

    Input { name: file.name, format: :ihex, contents }
  })

  layout = fields_file.read("x 0x{field_at.hex(1)} hex:{field_size}")
  found = regions(inputs, layout, Omission.new(ranges_of(omitted)))
  expect found.sum(region => region.range.size()) == 1 << 32

  // No gap or other region is listed in two parts.
  for i in 1..found.size {
    expect found[i].inputs != found[i - 1].inputs or found[i].field != found[i - 1].field
  }

  for address in 0..32 {
    [region] = found.filter(each => each.range.first <= address <= each.range.last)
      else panic("one region has it")
    if omitted.any(span => span.has(address)) {
      expect region.use() is :empty and region.contents() == ""
      continue
    }

    owners = File.all.filter(
      file => parts.any(((owner, start, size)) => owner == file and start <= address < start + size)
    )
    expect region.inputs.join(",") == owners.map(file => file.name).join(",")
    expect (region.field is not none) == (field_at <= address < field_at + field_size)
  }
}
