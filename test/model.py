#!/usr/bin/env python3
"""Compares stamped batches with a plain model, which keeps a dictionary from address to byte.

The readers and writers here share nothing with the program's.
"""
import os
import random
import struct
import subprocess
from fractions import Fraction
from pathlib import Path

EDGES = [0x100, 0x1_0000, 0x10_0000, 0x100_0000, 0x8000_0000, 0xFFFF_FF00]


def intel_line(kind, offset, data):
    frame = bytes([len(data), offset >> 8, offset & 255, kind]) + data
    return f":{frame.hex()}{-sum(frame) & 255:02x}\n"


def write_intel(blocks):
    lines = [
        intel_line(4, 0, (start >> 16).to_bytes(2, "big")) + intel_line(0, start & 0xFFFF, data)
        for start, data in blocks
    ]
    return "".join(lines) + intel_line(1, 0, b"")


def write_srec(blocks):
    frames = [bytes([len(data) + 5]) + start.to_bytes(4, "big") + data for start, data in blocks]
    return "".join(f"S3{frame.hex()}{~sum(frame) & 255:02x}\n" for frame in frames) + "S9030000FC\n"


def read(text):
    memory, base = {}, 0
    for line in text.splitlines():
        if line[0] == ":":
            frame = bytes.fromhex(line[1:])
            assert sum(frame) % 256 == 0 and len(frame) == frame[0] + 5, line
            if frame[3] == 4:
                base = int.from_bytes(frame[4:6], "big") << 16
            start = base + int.from_bytes(frame[1:3], "big")
            data = frame[4:-1] if frame[3] == 0 else b""
        else:
            frame = bytes.fromhex(line[2:])
            assert sum(frame) % 256 == 255 and len(frame) == frame[0] + 1, line
            if line[1] not in "123":
                continue
            data_at = int(line[1]) + 2
            start, data = int.from_bytes(frame[1:data_at], "big"), frame[data_at:-1]
        for address, byte in enumerate(data, start):
            assert address not in memory, line
            memory[address] = byte
    return memory


def whole(rng):
    number = rng.randrange(-(1 << 23), 1 << 23)
    return str(number), number.to_bytes(3, "little", signed=True)


def scaled(rng):
    cell = f"{rng.uniform(0, 1.99):.6f}"
    return cell, struct.pack(">H", int(Fraction(cell) * 32768 + Fraction(1, 2)))


def floating(rng):
    number = rng.gauss(0, 1) * 10.0 ** rng.randrange(-30, 30)
    return repr(number), struct.pack("<d", number)


def raw(rng):
    data = rng.randbytes(6)
    return data.hex(), data


COLUMNS = [("i24le", whole), ("u16be scale=32768", scaled), ("f64le", floating), ("hex:6", raw)]


def check_batch(seed):
    """Returns whether the inputs agreed."""
    rng = random.Random(seed)
    edges = EDGES[: rng.randint(1, len(EDGES))]
    firmware, agree = {}, True
    for name, write in [("a.hex", write_intel), ("b.s37", write_srec)]:
        blocks = []
        for _ in range(rng.randrange(12)):
            start, salt = rng.choice(edges) + rng.randrange(-100, 100), rng.random() < 0.1
            data = bytes((start + i) % 251 + salt for i in range(rng.randrange(100)))
            blocks.append((start, data))
            for address, byte in enumerate(data, start):
                agree &= firmware.setdefault(address, byte) == byte
        Path(name).write_text(write(blocks))

    names = ["serial"] + [f"c{i}" for i in range(len(COLUMNS))]
    types = ["text:8"] + [kind for kind, _ in COLUMNS]
    starts = [rng.choice(edges) + 8 * slot - 3 for slot in rng.sample(range(-8, 8), len(names))]
    Path("fields").write_text("".join(f"{n} {s:#x} {t}\n" for n, s, t in zip(names, starts, types)))

    rows, expected = [names], {}
    for serial in ["U1", "U2", "12345678"]:
        values = [(serial, serial.encode().ljust(8, b"\0"))] + [make(rng) for _, make in COLUMNS]
        rows.append([cell for cell, _ in values])
        expected[serial] = dict(firmware)
        for start, (_, data) in zip(starts, values):
            expected[serial].update(enumerate(data, start))
    Path("units").write_text("".join(",".join(row) + "\n" for row in rows))

    out = Path(f"batch{seed}")
    arguments = f"stamp a.hex b.s37 --fields fields --units units -o {out} --format".split()
    command = [os.environ["PROGRAM"], *arguments, rng.choice(["ihex", "srec"])]
    run = subprocess.run(command, capture_output=True, text=True)
    if not agree:
        assert run.returncode == 1 and "disagree" in run.stderr and not out.exists(), (seed, run)
        return False

    assert run.returncode == 0, (seed, run)
    found = {file.stem: read(file.read_text()) for file in out.iterdir() if file.name != "map.txt"}
    assert found == expected, seed
    listed = set()
    for row in map(str.split, (out / "map.txt").read_text().splitlines()):
        if row and row[0].startswith("0x") and row[3] != "empty":
            listed.update(range(int(row[0], 16), int(row[1], 16) + 1))
    assert listed == expected["U1"].keys(), seed
    return True


assert {check_batch(seed) for seed in range(200)} == {True, False}
