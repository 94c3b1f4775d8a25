// The map of used and empty addresses. It lists every address once.
import printf
import ./addresses { Range, address_count, address_text }
import ./fields { Field }
import ./firmware { Firmware, Input }
import ./layout { Layout }
import ./memory { Image, puts }
import ./omission { Omission }

// Addresses that the same inputs fill, and that are all in one field or in none.
pub data Region { range: Range, inputs: List<Text>, field: Field? }

type Use = empty | used | field

fn Region.use(self) -> Use {
  if @field is not none { :field } else if @inputs.is_empty() { :empty } else { :used }
}

spec fn fills(input: Input, address: Int) -> Bool {
  any piece in input.contents.pieces {
    piece.block.start <= address < piece.block.start + piece.block.bytes.size
  }
}

spec fn names_at(inputs: [Input], address: Int, omission: Omission) -> [Text] {
  inputs
    .filter(input => fills(input, address) and not omission.has(address))
    .map(input => input.name)
}

spec fn field_at(declared: [Field], address: Int, omission: Omission) -> Field? {
  if omission.has(address) { none } else { declared.first_where(field => field.covers(address)) }
}

// Whether the region names just the inputs and the field that are at this address. An omitted
// address has neither.
spec fn Region.describes(
  self,
  address: Int,
  inputs: [Input],
  declared: [Field],
  omission: Omission,
) -> Bool {
  @inputs == names_at(inputs, address, omission) and @field == field_at(declared, address, omission)
}

// An address is shown as empty just when it's omitted, or is in neither a field nor an input.
pub proof fn use_is_right(
  region: Region,
  address: Int,
  inputs: [Input],
  declared: [Field],
  omission: Omission,
) {
  require region.describes(address, inputs, declared, omission)
  claim (region.use() is :field)
    == (not omission.has(address) and any field in declared { field.covers(address) })
  claim if region.use() is not :field {
    (region.use() is :used)
      == (not omission.has(address) and any input in inputs { fills(input, address) })
  }
}

type Layer { name: Text, image: Image }

fn Layer.of(input: Input, omission: Omission) -> Layer {
  proved require firmware.agree([input])
  claim never panics
  claim result.name == input.name
  claim every address: Int {
    result.image.is_used(address) == (fills(input, address) and not omission.has(address))
  }

  var image = memory.assemble(input.contents.blocks()) catch _ { panic("the inputs were combined") }
  prove every run in image.runs {
    every address in run.start..run.end() {
      puts(image.runs, address, run.bytes[address - run.start])
    }
  }

  prove every piece in input.contents.pieces {
    every address in piece.block.start..piece.block.end() {
      input.contents.puts(address, piece.block.bytes[address - piece.block.start])
    }
  }

  omission.remove_from(edit image)
  Layer { name: input.name, image }
}

fn Layer.edges(self) -> List<Int> {
  claim every edge in result { 0 <= edge <= address_count }
  claim every run in @image.runs { result.has(run.start) and result.has(run.end()) }

  @image.runs.flat_map(run => [run.start, run.end()])
}

// Whether the map shows the field at this address.
spec fn shows(field: Field, address: Int, omission: Omission) -> Bool {
  field.start <= address < field.end() and not omission.has(address)
}

// Whether there's an edge between any address that shows the field and any that doesn't.
spec fn divide(edges: [Int], field: Field, omission: Omission) -> Bool {
  every low: Int {
    every high: Int {
      if low < high and shows(field, low, omission) != shows(field, high, omission) {
        any edge in edges { low < edge <= high }
      }
    }
  }
}

// Where the parts of a field that aren't omitted begin and end.
fn field_edges(field: Field, omission: Omission) -> List<Int> {
  claim every edge in result { 0 <= edge <= address_count }
  claim divide(result, field, omission)

  omission.kept_in(field.range()).flat_map(part => [part.first, part.last + 1])
}

proof fn layers_name_inputs(layers: [Layer], inputs: [Input], address: Int, omission: Omission) {
  require layers.size == inputs.size
  require every i, layer in layers {
    layer.name == inputs[i].name
      and layer.image.is_used(address) == (fills(inputs[i], address) and not omission.has(address))
  }

  claim layers.filter(layer => layer.image.is_used(address)).map(layer => layer.name)
    == names_at(inputs, address, omission)

  if layers.size > 0 {
    layers_name_inputs(layers[..layers.size - 1], inputs[..inputs.size - 1], address, omission)
  }
}

// The addresses at which a run or a part of a field begins or ends, in order, and the two ends of
// memory.
fn edges_of(layers: [Layer], declared: [Field], omission: Omission) -> List<Int> {
  claim result.size >= 2 and result[0] == 0 and result[result.size - 1] == address_count
  claim every j in 0..result.size {
    every i in 0..j { result[i] < result[j] }
  }

  claim every field in declared { divide(result, field, omission) }

  claim every layer in layers {
    every run in layer.image.runs { result.has(run.start) and result.has(run.end()) }
  }

  of_fields: List<Int> = declared.flat_map(field => field_edges(field, omission))
  of_runs: List<Int> = layers.flat_map(layer => layer.edges())
  var edges = of_fields + of_runs
  edges.extend([0, address_count])
  prove every edge in edges { 0 <= edge <= address_count }
  prove every field in declared { divide(edges, field, omission) }

  prove every layer in layers {
    every run in layer.image.runs { edges.has(run.start) and edges.has(run.end()) }
  }

  edges.sort()
  edges.dedup()
  prove edges.has(0) and edges.has(address_count)
  edges
}

// Describes the addresses in the range, by looking at the first of them.
fn region_of(range: Range, layers: [Layer], layout: Layout, omission: Omission) -> Region {
  proved require every field in layout.fields {
    every address in range.first..=range.last {
      shows(field, address, omission) == shows(field, range.first, omission)
    }
  }

  proved require every layer in layers {
    every run in layer.image.runs {
      not range.first < run.start <= range.last and not range.first < run.end() <= range.last
    }
  }

  claim result.range == range
  claim every address in range.first..=range.last {
    result.inputs == layers.filter(layer => layer.image.is_used(address)).map(layer => layer.name)
      and result.field == field_at(layout.fields, address, omission)
  }

  first = range.first
  Region {
    range,
    inputs: layers.filter_map(layer => if layer.image.is_used(first) { layer.name } else { none }),
    field: if omission.omits(first) { none } else { layout.field_at(first) },
  }
}

pub fn regions(inputs: [Input], layout: Layout, omission: Omission) -> List<Region> {
  proved require firmware.agree(inputs)
  claim never panics

  // The regions run from the first address to the last, each beginning where the one before ends.
  claim result.size > 0
    and result[0].range.first == 0
    and result[result.size - 1].range.last == 0xffff_ffff
  claim every i, region in result {
    region.range.first <= region.range.last
      and (i == 0 or region.range.first == result[i - 1].range.last + 1)
  }

  // What a region says is true of every address in it.
  claim every region in result {
    every address in region.range.first..=region.range.last {
      region.describes(address, inputs, layout.fields, omission)
    }
  }

  layers = inputs.map(input => Layer.of(input, omission))
  prove every address: Int {
    layers.filter(layer => layer.image.is_used(address)).map(layer => layer.name)
      == names_at(inputs, address, omission)
  } by {
    layers_name_inputs(layers, inputs, address, omission)
  }

  edges = edges_of(layers, layout.fields, omission)
  List.filled_by(edges.size - 1, i => {
    prove every edge in edges { not edges[i] < edge < edges[i + 1] }
    region = region_of(Range { first: edges[i], last: edges[i + 1] - 1 }, layers, layout, omission)
    prove every address in region.range.first..=region.range.last {
      region.describes(address, inputs, layout.fields, omission)
    }

    region
  })
}

pub fn text(inputs: [Input], combined: Firmware, layout: Layout, omission: Omission) -> Text {
  proved require firmware.agree(inputs)

  var out = row("First", "Last", "Bytes", "Use", "Contents"), used = 0
  for region in regions(inputs, layout, omission) {
    out += row(
      address_text(region.range.first),
      address_text(region.range.last),
      "{region.range.size()}",
      region.use().name,
      region.contents(),
    )
    if region.use() is not :empty { used += region.range.size() }
  }

  out += "\nBytes used: {used}\n"
  if combined.starts.first() is some(start) {
    out += "Start address: {address_text(start.address)}, from {printf.replace_control_chars(start.input)}\n"
  }

  out
}

fn Region.contents(self) -> Text {
  names = @inputs.join(", ")
  field = @field else return names
  place = if @inputs.is_empty() { "in a gap" } else { "over {names}" }
  "{field.name} ({field.type_name}), {place}"
}

fn row(first: Str, last: Str, size: Str, use: Str, contents: Str) -> Text {
  line =
    "{first.pad_end(10)}  {last.pad_end(10)}  {size.pad_start(10)}  {use.pad_end(5)}  {contents}"
  "{printf.replace_control_chars(line.trim_end())}\n"
}
