// A field: some addresses at which each unit gets a value of its own, or a checksum.
import ./addresses { Address, Range, address_count }
import ./encoding { Encoding }

// `name` is the column that the field's values come from, unless it's a checksum. `type_name` is
// its type and options as written.
pub data Field { name: Text, start: Address, encoding: Encoding, type_name: Text }
  where start + encoding.size() <= address_count

// The address after the field's last byte.
pub fn Field.end(self) -> Int { @start + @encoding.size() }

pub fn Field.range(self) -> Range { Range { first: @start, last: @end() - 1 } }

pub fn Field.is_checksum(self) -> Bool { @encoding is :checksum(_) }

pub fn Field.covers(self, address: Int) -> Bool {
  // The claims about stamping and the map rest on this, and would follow it into a mistake.
  claim result == (0 <= address - @start < @encoding.size())

  @start <= address < @end()
}

// Whether this is a checksum that's computed from any of the other field's bytes.
pub spec fn Field.reads(self, other: Field) -> Bool {
  @encoding is :checksum(checksum) and checksum.covers_any(other.start, other.end())
}

// Whether the fields are in the order of their addresses, and no address is in two of them.
pub spec fn are_in_order(fields: [Field]) -> Bool {
  every i in 0..fields.size {
    every j in 0..i { fields[j].end() <= fields[i].start }
  }
}

// How many fields lie wholly below this address.
pub fn count_before(fields: [Field], address: Int) -> Int {
  proved require are_in_order(fields)
  claim 0 <= result <= fields.size
  claim every i, field in fields { (i < result) == (field.end() <= address) }

  fields.partition_point(field => field.end() <= address)
}
