#!/usr/bin/env python3
"""Checks that the time to load a file grows no faster than the file does, whatever its shape."""
import itertools
import os
import resource

from support.server import serving


def processor_time():
    usage = resource.getrusage(resource.RUSAGE_CHILDREN)
    return usage.ru_utime + usage.ru_stime


def time_per_byte(nutrients, heading_size, name_size, cells):
    headings = [f"{n:0{heading_size}} (g)" for n in range(nutrients)]
    ids = range(cells // nutrients)
    start = processor_time()
    with serving(headings, ([id, f"{id:0{name_size}}", "100 g", "", "", *["1.5"] * nutrients] for id in ids)):
        pass
    return (processor_time() - start) / os.path.getsize("facts.csv")


usual = time_per_byte(nutrients=50, heading_size=4, name_size=8, cells=100_000)
ratios = {
    shape: round(time_per_byte(*shape, cells=1_000_000) / usual, 1)
    for shape in itertools.product([10, 1000], [4, 255], [8, 255])
}
print("time for each byte, by nutrients, heading size and name size:", ratios)
assert max(ratios.values()) < 3
