#!/bin/sh
# Tests the output and exit codes of the built program, $PROGRAM. It runs in an empty folder.
set -e

# Runs a command, saves what it prints in the files out and err, and checks its exit code.
expect_exit() {
  expected_code=$1
  shift
  code=0
  "$@" > out 2> err || code=$?
  if [ "$code" != "$expected_code" ]; then
    echo "$*: expected exit code $expected_code, but got $code: $(cat err)"
    exit 1
  fi
}

expect_text() {
  grep -qF -- "$2" "$1" || { echo "expected '$2' in $1, but got: $(cat "$1")"; exit 1; }
}

printf ':0400000001020304F2\n:00000001FF\n' > loader.hex
expect_exit 0 "$PROGRAM" merge loader.hex -o loader.s19
expect_text loader.s19 S107000001020304EE
expect_exit 0 "$PROGRAM" merge loader.s19 --format ihex
diff loader.hex out

# An input is recognized under another name.
ln -s loader.hex link.hex
expect_exit 2 "$PROGRAM" merge loader.hex -o link.hex
expect_text err 'is one of the inputs'

ln loader.hex same.hex
expect_exit 2 "$PROGRAM" merge loader.hex -o same.hex
expect_text err 'is one of the inputs'

# A batch may go in a folder that's already there, if it's empty.
echo 'serial 0x10 u8' > fields.txt
printf 'serial\n7\n' > units.csv
mkdir batch
expect_exit 0 "$PROGRAM" stamp loader.hex --fields fields.txt --units units.csv -o batch
expect_text batch/7.hex :0100100007E8

# A batch comes with its notes about omitted bytes, even if the line that follows can't be printed.
echo 'sum 0x20 crc32le range=0x0-0x3 fill=0xFF' >> fields.txt
to_full_device() { "$@" > /dev/full; }
expect_exit 3 to_full_device "$PROGRAM" stamp loader.hex --fields fields.txt --units units.csv \
  -o noted --omit 0x1-0x2
test -f noted/7.hex
expect_text err 'sum covers omitted bytes, from 0x00000001'

expect_exit 2 "$PROGRAM" merge missing
expect_text err 'no such file or folder'

expect_exit 0 "$PROGRAM" --help
expect_text out usage
