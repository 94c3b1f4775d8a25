"""A plain model of --omit, for the scripts in this folder. Its ranges are Python's."""


def ranges_text(ranges):
    return ",".join(f"{span[0]:#x}-{span[-1]:#x}" for span in ranges)


def without(memory, omitted):
    return {address: it for address, it in memory.items() if not any(address in span for span in omitted)}


def omitted_notes(firmware, omitted):
    count = len(firmware) - len(without(firmware, omitted))
    return [f"hexstamp: note: omitted {count} byte{'s' * (count != 1)}"] if omitted else []
