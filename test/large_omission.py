#!/usr/bin/env python3
"""Omits as many ranges as one argument can hold from a 16 MiB image, and from one of many runs."""
from pathlib import Path

from hex_files import s3_file
from omitting import ranges_text
from program import succeed

BASE = 0x0800_0000
SIZE = 16 << 20
MAX_SECONDS = 10

# An argument can have 128 KiB. Each range has one byte of each image, and they're out of order.
OMITTED = [range(start, start + 1) for start in reversed(range(BASE, BASE + SIZE, 2688))]

Path("fields").write_text("serial 0x0 u8\n")
Path("units").write_text("serial\n1\n")
for size, step in [(128, 128), (1, 64)]:
    blocks = [(start, bytes(size)) for start in range(BASE, BASE + SIZE, step)]
    Path("firmware").write_text(s3_file(blocks))
    left = len(blocks) * size - len(OMITTED)
    for command in ["merge -o merged", f"stamp --fields fields --units units -o batch{size}", "map"]:
        result = succeed(f"{command} firmware --omit {ranges_text(OMITTED)}", MAX_SECONDS)
        assert result.stderr == f"hexstamp: note: omitted {len(OMITTED)} bytes\n", result.stderr
    assert result.stdout == succeed("map merged", MAX_SECONDS).stdout.replace("merged", "firmware")
    assert result.stdout.endswith(f"Bytes used: {left}\n")
    assert succeed(f"map batch{size}/1.srec", MAX_SECONDS).stdout.endswith(f"Bytes used: {left + 1}\n")

# A checksum for each page of that last image, of which only some have lost a byte.
pages = range(BASE, BASE + SIZE, 256)
checksums = [f"p{i} {4 * i + 4:#x} crc32le range={at:#x}-{at + 255:#x} fill=0xFF\n" for i, at in enumerate(pages)]
Path("fields").write_text("serial 0x0 u8\n" + "".join(checksums))
result = succeed(f"stamp firmware --fields fields --units units -o pages --omit {ranges_text(OMITTED)}", MAX_SECONDS)
assert result.stderr.splitlines()[:-1] == [
    f"hexstamp: note: p{(at - BASE) // 256} covers omitted bytes, from 0x{at:08X}" for [at] in reversed(OMITTED)
]
