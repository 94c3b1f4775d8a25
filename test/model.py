#!/usr/bin/env python3
"""Compares stamp, merge and map with a plain model, which keeps a dictionary from address to byte."""
import random
import struct
from collections import namedtuple
from fractions import Fraction
from pathlib import Path

from hex_files import line_with_two_bases, lines_of_other_widths, read, write_intel, write_srec
from omitting import omitted_notes, ranges_text, without
from program import run

EDGES = [0x100, 0x1_0000, 0x10_0000, 0x100_0000, 0x8000_0000, 0xFFFF_FF00]

# `memory` has the inputs' bytes, and `owners` the inputs at each address. `entry` is the start
# address, which comes from `entry_input`.
Inputs = namedtuple("Inputs", "memory owners agree entry entry_input")

# `fields` has the field at each address, and `units` has the bytes in them for each serial number.
Table = namedtuple("Table", "fields units")


def expected_map(owners, fields):
    """Returns the use and the contents of every address that isn't empty."""
    uses = {address: f"used {', '.join(names)}" for address, names in owners.items()}
    for address, field in fields.items():
        place = f"over {', '.join(owners[address])}" if address in owners else "in a gap"
        uses[address] = f"field {field}, {place}"
    return uses


def read_map(table):
    """Returns the same from a map's rows, and checks that they list each address once."""
    uses, next_address = {}, 0
    for first, last, size, *words in map(str.split, table.splitlines()[1:]):
        addresses = range(int(first, 16), int(last, 16) + 1)
        assert addresses.start == next_address and len(addresses) == int(size) > 0, first
        next_address = addresses.stop
        if words != ["empty"]:
            uses.update(dict.fromkeys(addresses, " ".join(words)))
    assert next_address == 1 << 32
    return uses


def whole(rng):
    number = rng.randrange(-(1 << 23), 1 << 23)
    return str(number), number.to_bytes(3, "little", signed=True)


def scaled(rng):
    cell = f"{rng.uniform(0, 1.99):.6f}"
    return cell, struct.pack(">H", int(Fraction(cell) * 32768 + Fraction(1, 2)))


def floating(rng):
    number = rng.gauss(0, 1) * 10.0 ** rng.randrange(-30, 30)
    return repr(number), struct.pack("<d", number)


def raw(rng):
    data = rng.randbytes(6)
    return data.hex(), data


COLUMNS = [("i24le", whole), ("u16be scale=32768", scaled), ("f64le", floating), ("hex:6", raw)]


def draw_omitted(rng, edges):
    """Returns ranges near the edges, of which a few reach an end of memory."""
    ranges = []
    for _ in range(rng.randint(1, 4)):
        first = rng.choice(edges) + rng.randrange(-120, 200)
        end = first + rng.randint(1, rng.choice([2, 50]))
        ranges.append(range(0 if rng.random() < 0.1 else first, 1 << 32 if rng.random() < 0.1 else end))
    return ranges


def draw_inputs(rng, edges):
    """Writes a.hex and b.s37, which now and then disagree."""
    memory, owners, entries, agree = {}, {}, [], True
    for name, write in [("a.hex", write_intel), ("b.s37", write_srec)]:
        blocks = []
        for _ in range(rng.randrange(12)):
            start, salt = rng.choice(edges) + rng.randrange(-100, 100), rng.random() < 0.1
            data = bytes((start + i) % 251 + salt for i in range(rng.randrange(100)))
            blocks.append((start, data))
            for address, byte in enumerate(data, start):
                agree &= memory.setdefault(address, byte) == byte
        for address in {start + i for start, data in blocks for i in range(len(data))}:
            owners.setdefault(address, []).append(name)
        entry = rng.choice([None, rng.choice(EDGES) - rng.randrange(2)])
        if entry:
            entries.append((entry, name))
        Path(name).write_text(write(rng, blocks, entry))
    entry, entry_input = entries[0] if entries else (None, None)
    return Inputs(memory, owners, agree, entry, entry_input)


def draw_table(rng, edges):
    """Writes the fields file and the table of units."""
    names = ["serial"] + [f"c{i}" for i in range(len(COLUMNS))]
    types = ["text:8"] + [kind for kind, _ in COLUMNS]
    starts = [rng.choice(edges) + 8 * slot - 3 for slot in rng.sample(range(-8, 8), len(names))]
    Path("fields").write_text("".join(f"{n} {s:#x} {t}\n" for n, s, t in zip(names, starts, types)))

    rows, units, fields = [names], {}, {}
    for serial in ["U1", "U2", "12345678"]:
        values = [(serial, serial.encode().ljust(8, b"\0"))] + [make(rng) for _, make in COLUMNS]
        rows.append([cell for cell, _ in values])
        units[serial] = {}
        for name, kind, start, (_, data) in zip(names, types, starts, values):
            units[serial].update(enumerate(data, start))
            fields.update(dict.fromkeys(range(start, start + len(data)), f"{name} ({kind})"))
    order = rng.sample(range(len(names)), len(names))
    Path("units").write_text("".join(",".join(row[i] for i in order) + "\n" for row in rows))
    return Table(fields, units)


def run_on_inputs(command, omitted):
    option = f"--omit {ranges_text(omitted)}" if omitted else ""
    return run(f"{command} a.hex b.s37 {option}")


def check_omitted_notes(result, inputs, omitted):
    noted = [line for line in result.stderr.splitlines() if "omitted" in line]
    assert noted == omitted_notes(inputs.memory, omitted), result


def check_merge(inputs, omitted, written):
    result = run_on_inputs(f"merge --format {written}", omitted)
    assert read(result.stdout) == (without(inputs.memory, omitted), inputs.entry), result
    check_omitted_notes(result, inputs, omitted)


def check_map(inputs, table, omitted):
    """Returns the map."""
    result = run_on_inputs("map --fields fields", omitted)
    rows, summary = result.stdout.split("\n\n")
    assert read_map(rows) == without(expected_map(inputs.owners, table.fields), omitted), result
    used = len(without(inputs.memory | table.fields, omitted))
    entry_line = f"Start address: 0x{inputs.entry:08X}, from {inputs.entry_input}\n" if inputs.entry else ""
    assert summary == f"Bytes used: {used}\n{entry_line}", result
    check_omitted_notes(result, inputs, omitted)
    return result.stdout


def expected_refusal(inputs, table, omitted):
    """Returns why stamp should refuse, and some words of its message, or None if it shouldn't."""
    if line := line_with_two_bases(Path("a.hex").read_text()):
        return "two bases", f"a.hex:{line}: the other kind of base"
    if lost := table.fields.keys() - without(table.fields, omitted).keys():
        return "omitted field", f"0x{min(lost):08X}, which --omit leaves out"
    return None if inputs.agree else ("disagreement", "disagree")


def check_stamp(inputs, table, omitted, written, out):
    """Returns how the run ended."""
    result = run_on_inputs(f"stamp --fields fields --units units -o {out} --format {written}", omitted)
    if refusal := expected_refusal(inputs, table, omitted):
        ending, words = refusal
        assert result.returncode == 1 and words in result.stderr and not out.exists(), (words, result)
        return ending

    assert result.returncode == 0, result
    noted = [line.split()[2] for line in result.stderr.splitlines() if "widths are mixed" in line]
    assert noted == [f"b.s37:{n}:" for n in lines_of_other_widths(Path("b.s37").read_text())[:1]], result
    check_omitted_notes(result, inputs, omitted)
    found = {file.stem: read(file.read_bytes().decode()) for file in out.iterdir() if file.name != "map.txt"}
    assert found == {
        serial: (without(inputs.memory | values, omitted), inputs.entry) for serial, values in table.units.items()
    }
    return "stamped"


def check_commands(seed, omits):
    """Returns how stamp ended."""
    print("seed", seed)
    rng = random.Random(seed)
    edges = EDGES[: rng.randint(1, len(EDGES))]
    inputs = draw_inputs(rng, edges)
    table = draw_table(rng, edges)
    written = rng.choice(["ihex", "srec"])
    omitted = draw_omitted(rng, edges) if omits else []

    out = Path(f"batch{seed}")
    ending = check_stamp(inputs, table, omitted, written, out)
    if inputs.agree and ending != "two bases":
        check_merge(inputs, omitted, written)
        printed_map = check_map(inputs, table, omitted)
        if ending == "stamped":
            assert (out / "map.txt").read_text() == printed_map
    return ending


endings = {"stamped", "disagreement", "two bases"}
assert {check_commands(seed, omits=False) for seed in range(240)} == endings
assert {check_commands(seed, omits=True) for seed in range(240, 600)} == endings | {"omitted field"}
