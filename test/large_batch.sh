#!/bin/sh
# Stamps a day's production in one run.
set -e

printf ':0400000001020304F2\n:00000001FF\n' > loader.hex
echo 'serial 0x100 u32be' > fields.txt
{ echo serial; seq 5000; } > units.csv
"$PROGRAM" stamp loader.hex --fields fields.txt --units units.csv -o batch
test "$(ls batch | wc -l)" -eq 5001
test "$(cat batch/*.hex | grep '^:04010000' | sort -u | wc -l)" -eq 5000
grep -qx ':040100000000138860' batch/5000.hex
