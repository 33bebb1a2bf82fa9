"""Runs the built program, in the empty folder that each script starts in."""
import os
import subprocess
from pathlib import Path
from typing import NamedTuple

PROGRAM = os.environ["PROGRAM"]

# What the program says when both pages lead to one file or terminal.
KEY_REFUSAL = b"drips: --key is the same file as the sheet, so the key wasn't saved\n"


class Pages(NamedTuple):
    sheet: bytes
    key: bytes


def run(options):
    """Returns what the program prints. It has to succeed."""
    return subprocess.check_output([PROGRAM, *options.split()], timeout=60)


def make(options, sheet="sheet.svg", key="key.svg"):
    """Saves both pages, and returns them. If `sheet` is None, the program prints that one instead."""
    out = f"--out {sheet}" if sheet else ""
    printed = run(f"{options} {out} --key {key}")
    return Pages(Path(sheet).read_bytes() if sheet else printed, Path(key).read_bytes())


def steps_of(options):
    return run(f"{options} --steps").decode()
