// Images, addresses and line ends for the tests of several modules.
import ./addresses { Address, Range }
import ./memory { Block, Image }

pub fn block(start: Address, bytes: [u8]) -> Block { Block { start, bytes } }

pub fn image_of(blocks: [Block]) -> Image {
  memory.assemble(blocks) catch _ { panic("a test's blocks agree") }
}

// The addresses at which a format needs a wider address or a new base, and the end of memory.
pub table Edge | address: Int {
  bottom       | 40
  bits_16      | 0x1_0000
  bits_20      | 0x10_0000
  bits_24      | 0x100_0000
  bits_31      | 0x8000_0000
  top          | 0x1_0000_0000 - 40
}

pub type Short = Int where 0 <= it <= 40

// Some addresses on either side of an edge.
pub data Stretch { edge: Edge, before: Short, after: Short }

// Each byte depends on its address, so stretches agree where they overlap, and a moved byte shows.
pub fn image_near_edges(stretches: [Stretch], salt: u8) -> Image {
  image_of(stretches.map(stretch => {
    start = stretch.edge.address - stretch.before
    size = stretch.before + stretch.after
    block(start, List.filled_by(size, i => u8((start + i) % 251) +% salt))
  }))
}

// With so few addresses, whatever is put at them often overlaps.
pub type Low = Int where 0 <= it < 24
pub type Few = Int where 1 <= it <= 6

// A few low addresses, so that spans often touch or overlap.
pub data Span { start: Low, size: Few }

pub fn Span.has(self, address: Int) -> Bool { @start <= address < @start + @size }

pub fn Span.range(self) -> Range { Range { first: @start, last: @start + @size - 1 } }

pub fn ranges_of(spans: [Span]) -> List<Range> { spans.map(span => span.range()) }

// The ways that editors and transfers end a line. Reading may refuse the unusual ones.
pub table LineEnd | written: Str | is_usual: Bool {
  lf              | "\n"         | true
  cr_lf           | "\r\n"       | true
  cr              | "\r"         | false
  cr_cr_lf        | "\r\r\n"     | false
  lf_cr           | "\n\r"       | false
}
