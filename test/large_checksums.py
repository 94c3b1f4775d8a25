#!/usr/bin/env python3
"""Stamps and checks the largest checksum, a large batch, and a checksum for each page of a chip."""
import binascii
import random
import shutil
import zlib
from pathlib import Path

from hex_files import s3_file
from program import succeed

BASE = 0x0800_0000
MAX_SECONDS = 10
SERIAL = f"serial {BASE:#x} u32be\n"


def write_firmware(size):
    data = random.Random(size).randbytes(size)
    Path("firmware").write_text(s3_file((BASE + at, data[at : at + 128]) for at in range(0, size, 128)))
    return data


def stamp_and_check(checksums, units):
    """Returns the lines that check prints for the last unit."""
    Path("fields").write_text(SERIAL + "".join(f"{line}\n" for line in checksums))
    Path("units").write_text("serial\n" + "".join(f"{n}\n" for n in range(1, units + 1)))
    succeed("stamp firmware --fields fields --units units -o batch", MAX_SECONDS)
    lines = succeed(f"check batch/{units}.srec --fields fields", MAX_SECONDS).stdout.splitlines()
    shutil.rmtree("batch")
    assert len(lines) == len(checksums) and all(line.endswith(" ok") for line in lines)
    return lines


def span(start, size):
    return f"range={start:#x}-{start + size - 1:#x}"


# Most of this range is fill, which takes as long to compute, and keeps the batch small on disk.
write_firmware(32 << 10)
stamp_and_check([f"app 0x0 stm32le {span(BASE, 256 << 10)} fill=0xFF"], 1000)

size = 16 << 20
image = (1).to_bytes(4, "big") + write_firmware(size)[4:]
kinds = ["crc32", "ccitt16", "modbus16", "stm32"]
lines = stamp_and_check([f"{kind} {4 * i:#x} {kind}le {span(BASE, size)}" for i, kind in enumerate(kinds)], 1)
assert lines[0] == f"crc32 0x{zlib.crc32(image):08X} ok"
assert lines[1] == f"ccitt16 0x{binascii.crc_hqx(image, 0xFFFF):04X} ok"

# Each page's checksum also covers the next page's, so they make one long chain.
pages = [f"p{i} {4 * i:#x} crc32le {span(BASE + 512 * i, 512)}" for i in range(size // 512)]
stamp_and_check([f"{page},{4 * i + 4:#x}-{4 * i + 7:#x} fill=0xFF" for i, page in enumerate(pages)], 1)
