#!/bin/sh
# Converts files that GNU objcopy wrote, and has it read them back. The largest is 16 MiB, which
# fills a large flash chip.
set -e

if ! command -v objcopy > /dev/null; then
  echo "objcopy isn't installed" > "$SKIP_FILE"
  exit 0
fi

# Writes what objcopy finds in a file: the lowest address, the start address, and all of the bytes.
normalize() {
  objcopy -I "$1" -O srec --srec-forceS3 "$2" records
  objcopy -I "$1" -O binary "$2" bytes
  { grep -m 1 ^S3 records | cut -c 5-12; tail -n 1 records; cat bytes; } > "$3"
}

check() {
  seq 9999999 | head -c "$2" > firmware.bin
  for from in ihex srec; do
    objcopy -I binary -O $from --change-addresses "$1" firmware.bin theirs
    to=$(if [ $from = ihex ]; then echo srec; else echo ihex; fi)
    "$PROGRAM" merge theirs --format $to -o ours
    normalize $from theirs expected
    normalize $to ours found
    cmp expected found
  done
}

# These cross 64 KiB, 1 MiB and 16 MiB, where objcopy changes to other types of record.
check 0 1000
check 0xFFF3 200000
check 0xFFFF1 70000
check 0xFFFFF9 1000
check 0x08000000 16777216

# After any three base records, data is either refused or goes where objcopy puts it.
bases=':020000020000FC :020000021000EC :020000040000FA :020000040800F2'
accepted=0
for first in $bases; do
  for second in $bases; do
    for third in $bases; do
      printf '%s\n' $first $second $third :01001000AA45 :00000001FF > theirs
      if "$PROGRAM" merge theirs --format srec -o ours 2> err; then
        normalize ihex theirs expected
        normalize srec ours found
        cmp expected found || { cat theirs; exit 1; }
        accepted=$((accepted + 1))
      else
        grep -q '^hexstamp: theirs:4: the other kind of base' err
      fi
    done
  done
done

# In 16 of the 64 there's only one kind, and in half of the rest the other kind ends at 0.
test $accepted -eq 40
