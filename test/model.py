#!/usr/bin/env python3
"""Compares stamp, merge and map with a plain model, which keeps a dictionary from address to byte."""
import random
import struct
from fractions import Fraction
from pathlib import Path

import program
from hex_files import line_with_two_bases, lines_of_other_widths, read, write_intel, write_srec
from omitting import omitted_notes, ranges_text, without

EDGES = [0x100, 0x1_0000, 0x10_0000, 0x100_0000, 0x8000_0000, 0xFFFF_FF00]


def expected_map(owners, fields):
    """Returns the use and the contents of every address that isn't empty."""
    uses = {address: f"used {', '.join(names)}" for address, names in owners.items()}
    for address, field in fields.items():
        place = f"over {', '.join(owners[address])}" if address in owners else "in a gap"
        uses[address] = f"field {field}, {place}"
    return uses


def read_map(table):
    """Returns the same from a map's rows, and checks that they list each address once."""
    uses, next_address = {}, 0
    for first, last, size, *words in map(str.split, table.splitlines()[1:]):
        addresses = range(int(first, 16), int(last, 16) + 1)
        assert addresses.start == next_address and len(addresses) == int(size) > 0, first
        next_address = addresses.stop
        if words != ["empty"]:
            uses.update(dict.fromkeys(addresses, " ".join(words)))
    assert next_address == 1 << 32
    return uses


def whole(rng):
    number = rng.randrange(-(1 << 23), 1 << 23)
    return str(number), number.to_bytes(3, "little", signed=True)


def scaled(rng):
    cell = f"{rng.uniform(0, 1.99):.6f}"
    return cell, struct.pack(">H", int(Fraction(cell) * 32768 + Fraction(1, 2)))


def floating(rng):
    number = rng.gauss(0, 1) * 10.0 ** rng.randrange(-30, 30)
    return repr(number), struct.pack("<d", number)


def raw(rng):
    data = rng.randbytes(6)
    return data.hex(), data


COLUMNS = [("i24le", whole), ("u16be scale=32768", scaled), ("f64le", floating), ("hex:6", raw)]


def draw_omitted(rng, edges):
    """Returns ranges near the edges, of which a few reach an end of memory."""
    ranges = []
    for _ in range(rng.randint(1, 4)):
        first = rng.choice(edges) + rng.randrange(-120, 200)
        end = first + rng.randint(1, rng.choice([2, 50]))
        ranges.append(range(0 if rng.random() < 0.1 else first, 1 << 32 if rng.random() < 0.1 else end))
    return ranges


def check_batch(seed, omits):
    """Returns how the run ended."""
    rng = random.Random(seed)
    edges = EDGES[: rng.randint(1, len(EDGES))]
    firmware, owners, entries, agree = {}, {}, [], True
    for name, write in [("a.hex", write_intel), ("b.s37", write_srec)]:
        blocks = []
        for _ in range(rng.randrange(12)):
            start, salt = rng.choice(edges) + rng.randrange(-100, 100), rng.random() < 0.1
            data = bytes((start + i) % 251 + salt for i in range(rng.randrange(100)))
            blocks.append((start, data))
            for address, byte in enumerate(data, start):
                agree &= firmware.setdefault(address, byte) == byte
        for address in {start + i for start, data in blocks for i in range(len(data))}:
            owners.setdefault(address, []).append(name)
        entry = rng.choice([None, rng.choice(EDGES) - rng.randrange(2)])
        if entry:
            entries.append((entry, name))
        Path(name).write_text(write(rng, blocks, entry))

    names = ["serial"] + [f"c{i}" for i in range(len(COLUMNS))]
    types = ["text:8"] + [kind for kind, _ in COLUMNS]
    starts = [rng.choice(edges) + 8 * slot - 3 for slot in rng.sample(range(-8, 8), len(names))]
    Path("fields").write_text("".join(f"{n} {s:#x} {t}\n" for n, s, t in zip(names, starts, types)))

    rows, expected, fields = [names], {}, {}
    for serial in ["U1", "U2", "12345678"]:
        values = [(serial, serial.encode().ljust(8, b"\0"))] + [make(rng) for _, make in COLUMNS]
        rows.append([cell for cell, _ in values])
        expected[serial] = dict(firmware)
        for name, kind, start, (_, data) in zip(names, types, starts, values):
            expected[serial].update(enumerate(data, start))
            fields.update(dict.fromkeys(range(start, start + len(data)), f"{name} ({kind})"))
    order = rng.sample(range(len(names)), len(names))
    Path("units").write_text("".join(",".join(row[i] for i in order) + "\n" for row in rows))

    out = Path(f"batch{seed}")
    arguments = f"stamp a.hex b.s37 --fields fields --units units -o {out} --format".split()
    arguments.append(rng.choice(["ihex", "srec"]))
    omitted = draw_omitted(rng, edges) if omits else []
    option = ["--omit", ranges_text(omitted)] if omits else []

    def run_with_option(arguments):
        return program.run(" ".join(arguments + option))

    run = run_with_option(arguments)
    if line := line_with_two_bases(Path("a.hex").read_text()):
        assert run.returncode == 1 and not out.exists(), (seed, run)
        assert f"a.hex:{line}: the other kind of base" in run.stderr, (seed, run)
        return "two bases"

    entry, entry_input = entries[0] if entries else (None, None)
    if agree:
        merged = run_with_option(["merge", "a.hex", "b.s37", *arguments[-2:]])
        assert read(merged.stdout) == (without(firmware, omitted), entry), seed
        mapped = run_with_option("map a.hex b.s37 --fields fields".split())
        table, summary = mapped.stdout.split("\n\n")
        assert read_map(table) == without(expected_map(owners, fields), omitted), seed
        entry_line = f"Start address: 0x{entry:08X}, from {entry_input}\n" if entry else ""
        assert summary == f"Bytes used: {len(without(expected['U1'], omitted))}\n{entry_line}", seed

    if lost := fields.keys() - without(fields, omitted).keys():
        assert run.returncode == 1 and not out.exists(), (seed, run)
        assert f"0x{min(lost):08X}, which --omit leaves out" in run.stderr, (seed, run)
        return "omitted field"

    if not agree:
        assert run.returncode == 1 and "disagree" in run.stderr and not out.exists(), (seed, run)
        return "disagreement"

    assert run.returncode == 0, (seed, run)
    noted = [line.split()[2] for line in run.stderr.splitlines() if "widths are mixed" in line]
    assert noted == [f"b.s37:{n}:" for n in lines_of_other_widths(Path("b.s37").read_text())[:1]], seed
    for each in [run, merged, mapped]:
        noted = [line for line in each.stderr.splitlines() if "omitted" in line]
        assert noted == omitted_notes(firmware, omitted), seed
    found = {file.stem: read(file.read_bytes().decode()) for file in out.iterdir() if file.name != "map.txt"}
    assert found == {serial: (without(memory, omitted), entry) for serial, memory in expected.items()}, seed
    assert (out / "map.txt").read_text() == mapped.stdout, seed
    return "stamped"


endings = {"stamped", "disagreement", "two bases"}
assert {check_batch(seed, omits=False) for seed in range(240)} == endings
assert {check_batch(seed, omits=True) for seed in range(240, 600)} == endings | {"omitted field"}
