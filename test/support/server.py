"""Starts the built server for a script."""
import contextlib
import csv
import os
import pathlib
import subprocess
import sys

sys.path.insert(0, str(pathlib.Path(__file__).resolve().parents[2] / "examples"))
import client

ADDRESS = ("127.0.0.1", int(os.environ["PORT"]))


@contextlib.contextmanager
def serving(headings, rows, before_start=None):
    with open("facts.csv", "w", newline="", encoding="utf-8") as file:
        writer = csv.writer(file)
        writer.writerow(["id", "name", "basis", "serving_g", "density_g_per_ml", *headings])
        writer.writerows(rows)
    command = [os.environ["PROGRAM"], "--listen", "%s:%d" % ADDRESS, "--facts", "facts.csv"]
    with subprocess.Popen(command, stdout=subprocess.PIPE, preexec_fn=before_start) as process:
        try:
            assert process.stdout.readline().startswith(b"listening")
            yield process
        finally:
            process.terminate()
    assert process.returncode == 0


def decimal(millionths):
    return "%d.%06d" % divmod(millionths, 10**6)
