// What the name of merge's output says that the file should hold.
import ./firmware { Format }

// The name is that of a binary file, which a programmer would load as bytes even if it held hex.
pub data BinaryName { name: Text }

pub fn BinaryName.message(self) -> Text {
  "\"{@name}\" names a binary file, but only hex formats are written"
}

// Returns none if the name says nothing.
pub fn format_of(name: Str) -> Format? {
  extension = (try name.cut_last('.').1).lower_ascii()
  match extension {
    "hex" | "ihex" | "ihx" => :ihex
    "srec" | "s19" | "s28" | "s37" | "s1" | "s2" | "s3" | "sx" | "mot" => :srec
    "bin" | "elf" => fail BinaryName { name }
    else => none
  }
}
