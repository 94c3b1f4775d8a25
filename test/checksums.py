#!/usr/bin/env python3
"""Compares stamp and check with a plain model of checksums, which is written from README.md.

The model keeps a dictionary from address to byte, and computes each CRC a bit at a time.
"""
import random
from collections import namedtuple
from pathlib import Path

from hex_files import read, write_srec
from omitting import omitted_notes, ranges_text, without
from program import run

# bytes, polynomial, initial, reflected, final XOR
TYPES = {
    "crc32": (4, 0x04C11DB7, 0xFFFFFFFF, True, 0xFFFFFFFF),
    "stm32": (4, 0x04C11DB7, 0xFFFFFFFF, False, 0),
    "ccitt16": (2, 0x1021, 0xFFFF, False, 0),
    "modbus16": (2, 0x8005, 0xFFFF, True, 0),
}

Checksum = namedtuple("Checksum", "own name kind order ranges fill")


def crc(kind, message):
    size, polynomial, register, is_reflected, final_xor = TYPES[kind]
    if kind == "stm32":
        message = [message[i ^ 3] for i in range(len(message))]
    step = -1 if is_reflected else 1
    for bit in "".join(f"{byte:08b}"[::step] for byte in message):
        top, register = divmod(2 * register, 256**size)
        if top != int(bit):
            register ^= polynomial
    return int(f"{register:0{8 * size}b}"[::step], 2) ^ final_xor


assert [crc(kind, b"12345678") for kind in TYPES] == [0x9AE0DAAF, 0xFEFC54F9, 0xA12B, 0x37DD]


def addresses(checksum):
    return [address for span in checksum.ranges for address in span]


def computed(checksum, memory):
    return crc(checksum.kind, [memory.get(address, checksum.fill) for address in addresses(checksum)])


def first_gap(checksum, used):
    if checksum.fill is None:
        return next((address for address in addresses(checksum) if address not in used), None)
    return None


def has_ring(checksums):
    left = checksums
    for _ in checksums:
        own = {address for checksum in left for address in checksum.own}
        left = [checksum for checksum in left if own.intersection(addresses(checksum))]
    return bool(left)


def draw_checksum(rng, name, start, base):
    kind = rng.choice(list(TYPES))
    step = 4 if kind == "stm32" else 1
    places = range(base + rng.randrange(step), base + 129, step)
    own = range(start, start + TYPES[kind][0])
    while True:
        ends = sorted(rng.sample(places, 2 * rng.randint(1, 3)))
        ranges = [range(first, end) for first, end in zip(ends[::2], ends[1::2])]
        rng.shuffle(ranges)
        fill = rng.choice([None, 0, 0xFF, rng.randrange(256)])
        checksum = Checksum(own, name, kind, rng.choice(["little", "big"]), ranges, fill)
        if not has_ring([checksum]) or rng.random() < 0.02:
            return checksum


def declaration(checksum):
    ranges = ranges_text(checksum.ranges)
    fill = "" if checksum.fill is None else f" fill={checksum.fill:#x}"
    return f"{checksum.name} {checksum.own[0]:#x} {checksum.kind}{checksum.order[0]}e range={ranges}{fill}\n"


def write_memory(rng, name, memory):
    lines = write_srec(rng, [(address, bytes([byte])) for address, byte in memory.items()], None)
    Path(name).write_text(lines)


def expect_refusal(result, *words):
    assert result.returncode == 1 and not result.stdout, result
    assert all(word in result.stderr.splitlines()[-1] for word in words), (result, words)


def check_dump(file, memory, checksums):
    """Returns what check should make of this memory, having seen that it does."""
    result, lines = run(f"check {file} --fields fields"), ""
    for checksum in checksums:
        empty = next((a for a in checksum.own if a not in memory), first_gap(checksum, memory))
        if empty is not None:
            expect_refusal(result, checksum.name, f"0x{empty:08X}")
            return "incomplete"
        stored = int.from_bytes(bytes(memory[address] for address in checksum.own), checksum.order)
        right, digits = computed(checksum, memory), 2 * len(checksum.own)
        outcome = "ok" if stored == right else f"should be 0x{right:0{digits}X}"
        lines += f"{checksum.name} 0x{stored:0{digits}X} {outcome}\n"
    assert (result.returncode, result.stdout) == (int("should" in lines), lines), (result, lines)
    return "wrong" if result.returncode else "ok"


def covers_notes(checksums, lost):
    """Returns the notes for a run that omitted the inputs' bytes at these addresses."""
    return [
        f"hexstamp: note: {checksum.name} covers omitted bytes, from 0x{min(covered):08X}"
        for checksum in checksums
        if (covered := lost.intersection(addresses(checksum)))
    ]


def check_batch(seed, omits):
    """Returns the ways that the runs ended."""
    rng = random.Random(seed)
    base = rng.choice([0, 0xFFC0, 0x0800_0000, 0xFFFF_FF7F])
    density = rng.choice([0.5, 0.98, 1])
    firmware = {a: rng.randrange(256) for a in range(base, base + 128) if rng.random() < density}
    write_memory(rng, "firmware", firmware)

    serial_at, *starts = rng.sample(range(base, base + 128, 4), rng.randint(2, 5))
    checksums = [draw_checksum(rng, f"sum{i}", start, base) for i, start in enumerate(starts)]
    Path("fields").write_text(f"serial {serial_at:#x} u24be\n" + "".join(map(declaration, checksums)))
    checksums.sort(key=lambda checksum: checksum.own[0])
    serials = rng.sample(range(1 << 24), 2)
    Path("units").write_text("serial\n" + "".join(f"{serial}\n" for serial in serials))

    out, extension = Path(f"batch{seed}"), rng.choice(["hex", "srec"])
    written = "ihex" if extension == "hex" else "srec"
    omitted = [range(a, a + rng.randint(1, 2)) for a in rng.sample(range(base, base + 128), 2)] if omits else []
    option = f"--omit {ranges_text(omitted)}" if omits else ""
    result = run(f"stamp firmware --fields fields --units units -o {out} --format {written} {option}")
    assert out.exists() == (result.returncode == 0), result
    assert out.exists() or "covers omitted" not in result.stderr, result
    if has_ring(checksums):
        expect_refusal(result, "fields:", "covers its own bytes")
        return {"ring"}

    declared = {address: 0 for checksum in checksums for address in checksum.own}
    declared |= dict.fromkeys(range(serial_at, serial_at + 3), 0)
    if without(declared, omitted) != declared:
        expect_refusal(result, "--omit leaves out")
        return {"omitted field"}

    blank = without(firmware, omitted) | declared
    for checksum in checksums:
        if (gap := first_gap(checksum, blank)) is not None:
            expect_refusal(result, checksum.name, f"0x{gap:08X}")
            return {"gap"}

    covers = covers_notes(checksums, firmware.keys() - without(firmware, omitted).keys())
    notes = [line for line in result.stderr.splitlines() if "widths are mixed" not in line]
    assert notes == covers + omitted_notes(firmware, omitted), (notes, covers)

    endings = {"several notes"} if len(covers) > 1 else set()
    for serial in serials:
        memory = blank | dict(enumerate(serial.to_bytes(3, "big"), serial_at))

        # Each round makes at least one more of them right, so the model needs no order.
        for checksum in checksums * len(checksums):
            value = computed(checksum, memory).to_bytes(len(checksum.own), checksum.order)
            memory.update(zip(checksum.own, value))
        file = out / f"{serial}.{extension}"
        assert read(file.read_text()) == (memory, None)
        assert check_dump(file, memory, checksums) == "ok"

        damaged = rng.choice(list(memory))
        memory[damaged] ^= 1 << rng.randrange(8)
        if rng.random() < 0.5:
            del memory[damaged]
        write_memory(rng, "dump", memory)
        endings.add(check_dump("dump", memory, checksums))
    return endings


seen = set()
for seed in range(600):
    print("seed", seed)
    seen |= check_batch(seed, omits=seed >= 400)
assert seen == {"ring", "gap", "ok", "wrong", "incomplete", "omitted field", "several notes"}, seen
