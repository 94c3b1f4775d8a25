"""Writes and reads both formats, for the scripts in this folder. It shares nothing with the program.

A block is an address and its bytes, and a memory is a dictionary from address to byte.
"""


def intel_line(kind, offset, data):
    frame = bytes([len(data), offset >> 8, offset & 255, kind]) + data
    return f":{frame.hex()}{-sum(frame) & 255:02x}\n"


def write_intel(rng, blocks, entry):
    lines, bases = [], {2: 0, 4: 0}
    for start, data in blocks:
        if start < 0x10_0000 and rng.random() < 0.5:
            # Any segment will do, as long as the data doesn't wrap around in it.
            segment = max(0, start // 16 - rng.randrange(0xF00))
            kind, base, offset = 2, segment, start - segment * 16
        else:
            kind, base, offset = 4, start >> 16, start & 0xFFFF
        other = 6 - kind
        if bases[other] and rng.random() < 0.95:
            bases[other] = 0
            lines.append(intel_line(other, 0, bytes(2)))
        bases[kind] = base
        lines += [intel_line(kind, 0, base.to_bytes(2, "big")), intel_line(0, offset, data)]
    if entry:
        lines.append(intel_line(5, 0, entry.to_bytes(4, "big")))
    return "".join(lines) + intel_line(1, 0, b"")


def line_with_two_bases(text):
    """Returns the line of the first data record that adding both kinds of base would move."""
    bases, latest = {"02": 0, "04": 0}, 0
    for number, line in enumerate(text.splitlines(), 1):
        if line[7:9] in bases:
            bases[line[7:9]] = latest = int(line[9:13], 16)
        if line[7:9] == "00" and sum(bases.values()) != latest:
            return number
    return None


def address_size(address):
    return max(2, (address.bit_length() + 7) // 8)


def srec_line(kind, size, address, data):
    frame = bytes([size + len(data) + 1]) + address.to_bytes(size, "big") + data
    return f"S{kind}{frame.hex()}{~sum(frame) & 255:02x}\n"


def write_srec(rng, blocks, entry):
    lines = []
    for start, data in blocks:
        size = rng.randint(address_size(start + len(data)), 4)
        lines.append(srec_line(size - 1, size, start, data))
    size = address_size(entry or 0)
    return "".join(lines) + srec_line(11 - size, size, entry or 0, b"")


def s3_file(blocks):
    """Returns a file with an S3 record for each block, and no start address."""
    return "".join(srec_line(3, 4, start, data) for start, data in blocks) + srec_line(7, 4, 0, b"")


def lines_of_other_widths(text):
    """Returns the lines of the S-records whose data isn't of the same width as the first's."""
    data = [(number, line[1]) for number, line in enumerate(text.splitlines(), 1) if line[1] in "123"]
    return [number for number, digit in data if digit != data[0][1]]


def read(text):
    """Returns a file's bytes and its start address, and checks NOTES.md's rules for output."""
    assert text == text.upper() and "\r" not in text
    memory, base, entry, sizes = {}, 0, None, set()
    for line in text.splitlines():
        if line[0] == ":":
            frame = bytes.fromhex(line[1:])
            assert sum(frame) % 256 == 0 and len(frame) == frame[0] + 5, line
            if frame[3] == 4:
                base = int.from_bytes(frame[4:6], "big") << 16
            if frame[3] == 5:
                entry = int.from_bytes(frame[4:8], "big")
            start = base + int.from_bytes(frame[1:3], "big")
            data = frame[4:-1] if frame[3] == 0 else b""
        else:
            frame = bytes.fromhex(line[2:])
            assert sum(frame) % 256 == 255 and len(frame) == frame[0] + 1, line
            if line[1] in "789":
                entry = int.from_bytes(frame[1:-1], "big") or None
                sizes.add(11 - int(line[1]))
            if line[1] not in "123":
                continue
            data_at = int(line[1]) + 2
            sizes.add(data_at - 1)
            start, data = int.from_bytes(frame[1:data_at], "big"), frame[data_at:-1]
        assert len(data) <= 16 and start % 0x1_0000 + len(data) <= 0x1_0000, line
        for address, byte in enumerate(data, start):
            assert address not in memory, line
            memory[address] = byte
    assert text[0] == ":" or sizes == {address_size(max([*memory, entry or 0]))}
    return memory, entry
