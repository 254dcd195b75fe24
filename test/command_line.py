#!/usr/bin/env python3
"""Checks that the example client sends the recipe that it was given."""
import subprocess
import sys

from support.server import ADDRESS, client, serving


def total(*words):
    command = [sys.executable, client.__file__, "%s:%d" % ADDRESS, "total", *words]
    return subprocess.run(command, stdout=subprocess.PIPE, text=True, check=True).stdout


with serving(["fat (g)", "18:2 (g)"], [[id, "Oil", "100 g", "", "", "99", "9"] for id in (1, 18)]):
    printed = total("1:100:g", "fat:g", "18:2:g")
    assert printed == "fat: 99 g per recipe\n18:2: 9 g per recipe\n", printed
