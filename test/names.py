#!/usr/bin/env python3
"""Makes puzzles from every mix of a few values of each option, and checks that a name has one puzzle.

The name alone has to make that puzzle's pages again. This knows nothing of how a name is written.
The values are chosen to be easy to confuse.
"""
import itertools
import os
import re
import subprocess
from pathlib import Path

VALUES = {  # None leaves the option out.
    "--seed": [1, 14],
    "--taps": [None, 3, 4],
    "--shortest": [None, 4],
    "--longest": [None, 10, 14],
    "--blot": [None, 0, 4, 14],
    "--length": [None, 4, 14, 20],
    "--meet": [None, "yes", "no"],
    "--level": [None, "any", "medium"],
}


def make(*options):
    """Returns the sheet and the key."""
    subprocess.run([os.environ["PROGRAM"], *options, "-o", "sheet.svg", "-k", "key.svg"], check=True, timeout=60)
    return Path("sheet.svg").read_bytes(), Path("key.svg").read_bytes()


named = {}
for values in itertools.product(*VALUES.values()):
    options = [f"{option}={value}" for option, value in zip(VALUES, values) if value is not None]
    sheet, key = pages = make(*options)
    [name] = set(re.findall(rb"Puzzle ([^<]*)", sheet))
    assert set(re.findall(rb"Key to puzzle ([^<]*)", key)) == {name}, options
    first_options, first_pages = named.setdefault(name.decode(), (options, pages))
    assert pages == first_pages, f"{first_options} and {options} are both puzzle {name.decode()}"

for name, (options, pages) in named.items():
    assert make("--puzzle", name) == pages, f"{name} doesn't make the pages of {options} again"
