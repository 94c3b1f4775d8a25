// All of the fields that a unit has.
import ./checksum_order { computing_order, is_computing_order }
import ./fields { Field, are_in_order, count_before }

// `checksums` has those of the fields again, each after any others that it covers.
pub type Layout { pub readonly fields: List<Field>, pub readonly checksums: List<Field> }
  claim are_in_order(@fields)
  claim is_computing_order(@checksums, @fields)

pub fn Layout.new(take fields: List<Field>) -> Layout {
  proved require are_in_order(fields)

  checksums = computing_order(fields)
  Layout { fields, checksums }
}

pub fn Layout.empty() -> Layout { Layout { fields: [], checksums: [] } }

// The fields whose values come from the table of units.
pub fn Layout.value_fields(self) -> List<Field> {
  claim are_in_order(result)
  claim every field in result { @fields.has(field) and not field.is_checksum() }
  claim every field in @fields { field.is_checksum() or result.has(field) }

  @fields.filter(field => not field.is_checksum())
}

pub fn Layout.field_at(self, address: Int) -> Field? {
  claim result == @fields.first_where(field => field.covers(address))

  field = try @fields.get(count_before(@fields, address))
  if field.covers(address) { field } else { none }
}
