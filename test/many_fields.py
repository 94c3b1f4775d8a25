#!/usr/bin/env python3
"""Checks that the time for many fields adds to the time for a large image, and doesn't multiply it.

A thermal sensor of 160 by 120 pixels may have a calibration value for each.
"""
import shutil
from pathlib import Path

from hex_files import s3_file
from program import succeed

PIXELS = 160 * 120
BASE = 0x0800_0000


def write_image(name, count, size, step):
    """Writes `count` records of `size` bytes, `step` addresses apart."""
    Path(name).write_text(s3_file((start, bytes(size)) for start in range(BASE, BASE + count * step, step)))


def write_fields(name, addresses):
    columns = ["serial"] + [f"p{i}" for i in range(1, len(addresses))]
    Path(name).write_text("".join(f"{c} {a:#x} u16le\n" for c, a in zip(columns, addresses)))
    Path(f"{name}.csv").write_text(",".join(columns) + "\n" + ",".join("1" for _ in columns) + "\n")


def seconds(image, fields):
    result = succeed(f"stamp {image} --fields {fields} --units {fields}.csv -o batch")
    shutil.rmtree("batch")
    return result.seconds


write_image("empty", 0, 1, 1)
write_image("full", 1 << 17, 128, 128)
write_image("sparse", 200_000, 16, 32)
write_fields("one", [0])
write_fields("before", range(0, 2 * PIXELS, 2))
write_fields("spread_over", range(BASE, BASE + 301 * PIXELS, 301))
write_fields("after_in_reverse", range(2 * BASE + 2 * PIXELS, 2 * BASE, -2))

for fields in ["before", "spread_over", "after_in_reverse"]:
    fields_alone = seconds("empty", fields)
    for image in ["full", "sparse"]:
        apart = seconds(image, "one") + fields_alone
        together = seconds(image, fields)
        assert together < 2 * apart + 0.5, (
            f"{image} and {fields} took {together:.1f} s together, but {apart:.1f} s apart"
        )
