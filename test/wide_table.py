#!/usr/bin/env python3
"""Stamps one unit of a sensor of 640 by 480 pixels, whose table has a column for each pixel."""
import random
import shutil
import struct
from pathlib import Path

from hex_files import read
from program import succeed

PIXELS = range(640 * 480)
BASE = 0x0800_0000
MAX_SECONDS = 5


def value(pixel):
    return pixel % 65521 - 32768


def stamp(pixels, checksums=0):
    """Declares a field for each of these pixels, in this order, and checks the unit's bytes."""
    lines = [f"p{pixel} {BASE + 2 * pixel:#x} i16le\n" for pixel in pixels]
    lines += [f"c{i} {2 * i + 1:#x} ccitt16le range=0x0-0x0\n" for i in range(checksums)]
    Path("fields").write_text("serial 0x0 u8\n" + "".join(lines))
    succeed("stamp firmware --fields fields --units units -o batch", MAX_SECONDS)
    memory, _ = read(Path("batch/1.hex").read_text())
    shutil.rmtree("batch")
    for pixel in pixels:
        at = BASE + 2 * pixel
        assert bytes([memory[at], memory[at + 1]]) == struct.pack("<h", value(pixel)), pixel


Path("firmware").write_text(":00000001FF\n")
titles = ",".join(f"p{pixel}" for pixel in PIXELS)
values = ",".join(str(value(pixel)) for pixel in PIXELS)
Path("units").write_text(f"serial,{titles}\n1,{values}\n")

stamp(PIXELS)

# The order of the fields doesn't matter.
stamp(PIXELS[::-1])
stamp(random.Random(0).sample(PIXELS, len(PIXELS)))

# Nor do columns that have no field, or fields that have no column.
stamp(PIXELS[::2])
stamp([], checksums=len(PIXELS) // 4)
