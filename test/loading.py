#!/usr/bin/env python3
"""Checks that the time to load a file grows no faster than the file does."""
import os
import resource

from support.server import serving


def processor_time():
    usage = resource.getrusage(resource.RUSAGE_CHILDREN)
    return usage.ru_utime + usage.ru_stime


def time_per_byte(rows=2000, nutrients=50):
    headings = [f"{n:04} (g)" for n in range(nutrients)]
    start = processor_time()
    with serving(headings, ([id, "Flour", "100 g", "", "", *["1.5"] * nutrients] for id in range(rows))):
        pass
    return (processor_time() - start) / os.path.getsize("facts.csv")


ratio = time_per_byte(nutrients=1000) / time_per_byte()
print(f"1000 nutrients: {ratio:.1f} times as long for each byte")
assert ratio < 3
