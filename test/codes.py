#!/usr/bin/env python3
"""Makes puzzles from every mix of a few values of each option, and checks that a code has one puzzle.

The code alone has to make that puzzle's pages again. This knows nothing of how a code is written.
The values are chosen to be easy to confuse.
"""
import itertools
import re

from helpers.program import make

VALUES = {  # None leaves the option out.
    "--seed": [1, 14],
    "--taps": [None, 3, 4],
    "--shortest": [None, 4],
    "--longest": [None, 10, 14],
    "--blot": [None, 0, 4, 14],
    "--length": [None, 4, 14, 20],
    "--meet": [None, "yes", "no"],
    "--level": [None, "any", "medium"],
}

by_code = {}
for values in itertools.product(*VALUES.values()):
    options = " ".join(f"{option}={value}" for option, value in zip(VALUES, values) if value is not None)
    sheet, key = pages = make(options)
    [code] = set(re.findall(rb"Puzzle ([^<]*)", sheet))
    assert set(re.findall(rb"Key to puzzle ([^<]*)", key)) == {code}, options
    first_options, first_pages = by_code.setdefault(code.decode(), (options, pages))
    assert pages == first_pages, f"{first_options} and {options} are both puzzle {code.decode()}"

for code, (options, pages) in by_code.items():
    assert make(f"--puzzle {code}") == pages, f"{code} doesn't make the pages of {options} again"
