// The map of used and empty addresses. It lists every address once.
import printf
import ./fields { Field }
import ./firmware { Firmware, Input }
import ./memory { Address, Image, address_count, address_text }

// Addresses that the same inputs fill, and that are all in one field or in none.
pub data Region { first: Address, last: Address, inputs: List<Text>, field: Field? }

pub fn Region.size(self) -> Int { @last - @first + 1 }

type Use = empty | used | field

fn Region.use(self) -> Use {
  if @field is not none { :field } else if @inputs.is_empty() { :empty } else { :used }
}

type Layer { name: Text, image: Image }

// The inputs have to be ones that `firmware.combine` accepts.
pub fn regions(inputs: [Input], declared: [Field]) -> List<Region> {
  layers = inputs.map(input => {
    image = memory.assemble(input.contents.blocks()) catch _ { panic("the inputs were combined") }
    Layer { name: input.name, image }
  })

  var edges: List<Int> = [0, address_count]
  for field in declared { edges.extend([field.start, field.end()]) }
  for layer in layers {
    for run in layer.image.runs { edges.extend([run.start, run.end()]) }
  }

  edges.sort()
  edges.dedup()
  List.filled_by(edges.size - 1, i => Region {
    first: edges[i],
    last: edges[i + 1] - 1,
    inputs: layers.filter_map(layer => if layer.image.is_used(edges[i]) {
      layer.name
    } else {
      none
    }),
    field: declared.first_where(field => field.covers(edges[i])),
  })
}

pub fn text(inputs: [Input], combined: Firmware, declared: [Field]) -> Text {
  var out = row("First", "Last", "Bytes", "Use", "Contents"), used = 0
  for region in regions(inputs, declared) {
    out += row(
      address_text(region.first),
      address_text(region.last),
      "{region.size()}",
      region.use().name,
      region.contents(),
    )
    if region.use() is not :empty { used += region.size() }
  }

  out += "\nBytes used: {used}\n"
  if combined.starts.first() is some(start) {
    out += "Start address: {address_text(start.address)}, from {printf.replace_control_chars(start.input)}\n"
  }

  out
}

fn Region.contents(self) -> Text {
  names = @inputs.join(", ")
  field = @field else return names
  place = if @inputs.is_empty() { "in a gap" } else { "over {names}" }
  "{field.name} ({field.type_name}), {place}"
}

fn row(first: Str, last: Str, size: Str, use: Str, contents: Str) -> Text {
  line =
    "{first.pad_end(10)}  {last.pad_end(10)}  {size.pad_start(10)}  {use.pad_end(5)}  {contents}"
  "{printf.replace_control_chars(line.trim_end())}\n"
}
