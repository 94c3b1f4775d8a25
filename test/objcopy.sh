#!/bin/sh
# Converts files that GNU objcopy wrote, and has it read them back. The largest is 16 MiB, which
# fills a large flash chip.
set -e

if ! command -v objcopy > /dev/null; then
  echo "objcopy isn't installed" > "$SKIP_FILE"
  exit 0
fi

# Writes what objcopy finds in a file: the lowest address, the start address, and all of the bytes.
normalize() {
  objcopy -I "$1" -O srec --srec-forceS3 "$2" records
  objcopy -I "$1" -O binary "$2" bytes
  { grep -m 1 ^S3 records | cut -c 5-12; tail -n 1 records; cat bytes; } > "$3"
}

check() {
  seq 9999999 | head -c "$2" > firmware.bin
  for from in ihex srec; do
    objcopy -I binary -O $from --change-addresses "$1" firmware.bin theirs
    to=$(if [ $from = ihex ]; then echo srec; else echo ihex; fi)
    "$PROGRAM" merge theirs --format $to -o ours
    normalize $from theirs expected
    normalize $to ours found
    cmp expected found
  done
}

# These cross 64 KiB, 1 MiB and 16 MiB, where objcopy changes to other types of record.
check 0 1000
check 0xFFF3 200000
check 0xFFFF1 70000
check 0xFFFFF9 1000
check 0x08000000 16777216
