#!/usr/bin/env python3
"""Compares stamped batches with a plain model, which keeps a dictionary from address to byte.

The readers and writers here share nothing with the program's.
"""
import random
import struct
from fractions import Fraction
from pathlib import Path

import program

EDGES = [0x100, 0x1_0000, 0x10_0000, 0x100_0000, 0x8000_0000, 0xFFFF_FF00]


def intel_line(kind, offset, data):
    frame = bytes([len(data), offset >> 8, offset & 255, kind]) + data
    return f":{frame.hex()}{-sum(frame) & 255:02x}\n"


def write_intel(rng, blocks, entry):
    lines, bases = [], {2: 0, 4: 0}
    for start, data in blocks:
        if start < 0x10_0000 and rng.random() < 0.5:
            # Any segment will do, as long as the data doesn't wrap around in it.
            segment = max(0, start // 16 - rng.randrange(0xF00))
            kind, base, offset = 2, segment, start - segment * 16
        else:
            kind, base, offset = 4, start >> 16, start & 0xFFFF
        other = 6 - kind
        if bases[other] and rng.random() < 0.95:
            bases[other] = 0
            lines.append(intel_line(other, 0, bytes(2)))
        bases[kind] = base
        lines += [intel_line(kind, 0, base.to_bytes(2, "big")), intel_line(0, offset, data)]
    if entry:
        lines.append(intel_line(5, 0, entry.to_bytes(4, "big")))
    return "".join(lines) + intel_line(1, 0, b"")


def line_with_two_bases(text):
    """Returns the line of the first data record that adding both kinds of base would move."""
    bases, latest = {"02": 0, "04": 0}, 0
    for number, line in enumerate(text.splitlines(), 1):
        if line[7:9] in bases:
            bases[line[7:9]] = latest = int(line[9:13], 16)
        if line[7:9] == "00" and sum(bases.values()) != latest:
            return number
    return None


def address_size(address):
    return max(2, (address.bit_length() + 7) // 8)


def srec_line(kind, size, address, data):
    frame = bytes([size + len(data) + 1]) + address.to_bytes(size, "big") + data
    return f"S{kind}{frame.hex()}{~sum(frame) & 255:02x}\n"


def write_srec(rng, blocks, entry):
    lines = []
    for start, data in blocks:
        size = rng.randint(address_size(start + len(data)), 4)
        lines.append(srec_line(size - 1, size, start, data))
    size = address_size(entry or 0)
    return "".join(lines) + srec_line(11 - size, size, entry or 0, b"")


def lines_of_other_widths(text):
    """Returns the lines of the S-records whose data isn't of the same width as the first's."""
    data = [(number, line[1]) for number, line in enumerate(text.splitlines(), 1) if line[1] in "123"]
    return [number for number, digit in data if digit != data[0][1]]


def read(text):
    """Returns a file's bytes and its start address, and checks NOTES.md's rules for output."""
    assert text == text.upper() and "\r" not in text
    memory, base, entry, sizes = {}, 0, None, set()
    for line in text.splitlines():
        if line[0] == ":":
            frame = bytes.fromhex(line[1:])
            assert sum(frame) % 256 == 0 and len(frame) == frame[0] + 5, line
            if frame[3] == 4:
                base = int.from_bytes(frame[4:6], "big") << 16
            if frame[3] == 5:
                entry = int.from_bytes(frame[4:8], "big")
            start = base + int.from_bytes(frame[1:3], "big")
            data = frame[4:-1] if frame[3] == 0 else b""
        else:
            frame = bytes.fromhex(line[2:])
            assert sum(frame) % 256 == 255 and len(frame) == frame[0] + 1, line
            if line[1] in "789":
                entry = int.from_bytes(frame[1:-1], "big") or None
                sizes.add(11 - int(line[1]))
            if line[1] not in "123":
                continue
            data_at = int(line[1]) + 2
            sizes.add(data_at - 1)
            start, data = int.from_bytes(frame[1:data_at], "big"), frame[data_at:-1]
        assert len(data) <= 16 and start % 0x1_0000 + len(data) <= 0x1_0000, line
        for address, byte in enumerate(data, start):
            assert address not in memory, line
            memory[address] = byte
    assert text[0] == ":" or sizes == {address_size(max([*memory, entry or 0]))}
    return memory, entry


def expected_map(owners, fields):
    """Returns the use and the contents of every address that isn't empty."""
    uses = {address: f"used {', '.join(names)}" for address, names in owners.items()}
    for address, field in fields.items():
        place = f"over {', '.join(owners[address])}" if address in owners else "in a gap"
        uses[address] = f"field {field}, {place}"
    return uses


def read_map(table):
    """Returns the same from a map's rows, and checks that they list each address once."""
    uses, next_address = {}, 0
    for first, last, size, *words in map(str.split, table.splitlines()[1:]):
        addresses = range(int(first, 16), int(last, 16) + 1)
        assert addresses.start == next_address and len(addresses) == int(size) > 0, first
        next_address = addresses.stop
        if words != ["empty"]:
            uses.update(dict.fromkeys(addresses, " ".join(words)))
    assert next_address == 1 << 32
    return uses


def whole(rng):
    number = rng.randrange(-(1 << 23), 1 << 23)
    return str(number), number.to_bytes(3, "little", signed=True)


def scaled(rng):
    cell = f"{rng.uniform(0, 1.99):.6f}"
    return cell, struct.pack(">H", int(Fraction(cell) * 32768 + Fraction(1, 2)))


def floating(rng):
    number = rng.gauss(0, 1) * 10.0 ** rng.randrange(-30, 30)
    return repr(number), struct.pack("<d", number)


def raw(rng):
    data = rng.randbytes(6)
    return data.hex(), data


COLUMNS = [("i24le", whole), ("u16be scale=32768", scaled), ("f64le", floating), ("hex:6", raw)]


def draw_omitted(rng, edges):
    """Returns ranges near the edges, of which a few reach an end of memory."""
    ranges = []
    for _ in range(rng.randint(1, 4)):
        first = rng.choice(edges) + rng.randrange(-120, 200)
        end = first + rng.randint(1, rng.choice([2, 50]))
        ranges.append(range(0 if rng.random() < 0.1 else first, 1 << 32 if rng.random() < 0.1 else end))
    return ranges


def ranges_text(ranges):
    return ",".join(f"{span[0]:#x}-{span[-1]:#x}" for span in ranges)


def without(memory, omitted):
    return {address: it for address, it in memory.items() if not any(address in span for span in omitted)}


def omitted_notes(firmware, omitted):
    count = len(firmware) - len(without(firmware, omitted))
    return [f"hexstamp: note: omitted {count} byte{'s' * (count != 1)}"] if omitted else []


def check_batch(seed, omits):
    """Returns how the run ended."""
    rng = random.Random(seed)
    edges = EDGES[: rng.randint(1, len(EDGES))]
    firmware, owners, entries, agree = {}, {}, [], True
    for name, write in [("a.hex", write_intel), ("b.s37", write_srec)]:
        blocks = []
        for _ in range(rng.randrange(12)):
            start, salt = rng.choice(edges) + rng.randrange(-100, 100), rng.random() < 0.1
            data = bytes((start + i) % 251 + salt for i in range(rng.randrange(100)))
            blocks.append((start, data))
            for address, byte in enumerate(data, start):
                agree &= firmware.setdefault(address, byte) == byte
        for address in {start + i for start, data in blocks for i in range(len(data))}:
            owners.setdefault(address, []).append(name)
        entry = rng.choice([None, rng.choice(EDGES) - rng.randrange(2)])
        if entry:
            entries.append((entry, name))
        Path(name).write_text(write(rng, blocks, entry))

    names = ["serial"] + [f"c{i}" for i in range(len(COLUMNS))]
    types = ["text:8"] + [kind for kind, _ in COLUMNS]
    starts = [rng.choice(edges) + 8 * slot - 3 for slot in rng.sample(range(-8, 8), len(names))]
    Path("fields").write_text("".join(f"{n} {s:#x} {t}\n" for n, s, t in zip(names, starts, types)))

    rows, expected, fields = [names], {}, {}
    for serial in ["U1", "U2", "12345678"]:
        values = [(serial, serial.encode().ljust(8, b"\0"))] + [make(rng) for _, make in COLUMNS]
        rows.append([cell for cell, _ in values])
        expected[serial] = dict(firmware)
        for name, kind, start, (_, data) in zip(names, types, starts, values):
            expected[serial].update(enumerate(data, start))
            fields.update(dict.fromkeys(range(start, start + len(data)), f"{name} ({kind})"))
    order = rng.sample(range(len(names)), len(names))
    Path("units").write_text("".join(",".join(row[i] for i in order) + "\n" for row in rows))

    out = Path(f"batch{seed}")
    arguments = f"stamp a.hex b.s37 --fields fields --units units -o {out} --format".split()
    arguments.append(rng.choice(["ihex", "srec"]))
    omitted = draw_omitted(rng, edges) if omits else []
    option = ["--omit", ranges_text(omitted)] if omits else []

    def run_with_option(arguments):
        return program.run(" ".join(arguments + option))

    run = run_with_option(arguments)
    if line := line_with_two_bases(Path("a.hex").read_text()):
        assert run.returncode == 1 and not out.exists(), (seed, run)
        assert f"a.hex:{line}: the other kind of base" in run.stderr, (seed, run)
        return "two bases"

    entry, entry_input = entries[0] if entries else (None, None)
    if agree:
        merged = run_with_option(["merge", "a.hex", "b.s37", *arguments[-2:]])
        assert read(merged.stdout) == (without(firmware, omitted), entry), seed
        mapped = run_with_option("map a.hex b.s37 --fields fields".split())
        table, summary = mapped.stdout.split("\n\n")
        assert read_map(table) == without(expected_map(owners, fields), omitted), seed
        entry_line = f"Start address: 0x{entry:08X}, from {entry_input}\n" if entry else ""
        assert summary == f"Bytes used: {len(without(expected['U1'], omitted))}\n{entry_line}", seed

    if lost := fields.keys() - without(fields, omitted).keys():
        assert run.returncode == 1 and not out.exists(), (seed, run)
        assert f"0x{min(lost):08X}, which --omit leaves out" in run.stderr, (seed, run)
        return "omitted field"

    if not agree:
        assert run.returncode == 1 and "disagree" in run.stderr and not out.exists(), (seed, run)
        return "disagreement"

    assert run.returncode == 0, (seed, run)
    noted = [line.split()[2] for line in run.stderr.splitlines() if "widths are mixed" in line]
    assert noted == [f"b.s37:{n}:" for n in lines_of_other_widths(Path("b.s37").read_text())[:1]], seed
    for each in [run, merged, mapped]:
        noted = [line for line in each.stderr.splitlines() if "omitted" in line]
        assert noted == omitted_notes(firmware, omitted), seed
    found = {file.stem: read(file.read_bytes().decode()) for file in out.iterdir() if file.name != "map.txt"}
    assert found == {serial: (without(memory, omitted), entry) for serial, memory in expected.items()}, seed
    assert (out / "map.txt").read_text() == mapped.stdout, seed
    return "stamped"


if __name__ == "__main__":
    endings = {"stamped", "disagreement", "two bases"}
    assert {check_batch(seed, omits=False) for seed in range(240)} == endings
    assert {check_batch(seed, omits=True) for seed in range(240, 600)} == endings | {"omitted field"}
