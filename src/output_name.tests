test format_of {
  "a.hex"     => :ihex
  "a.ihex"    => :ihex
  "a.ihx"     => :ihex
  "a.srec"    => :srec
  "a.s19"     => :srec
  "a.s28"     => :srec
  "a.s37"     => :srec
  "a.s1"      => :srec
  "a.s2"      => :srec
  "a.s3"      => :srec
  "a.sx"      => :srec
  "a.mot"     => :srec
  "a.bin"     => fails BinaryName { name: "a.bin" }
  "a.elf"     => fails BinaryName { name: "a.elf" }
  "a.bin.HEX" => :ihex
  "a.txt"     => none
  "hex"       => none
}
