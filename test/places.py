#!/usr/bin/env python3
"""Sends the sheet and the key to one file, or to two, in every pair of the ways to name a file.

With two files, each holds its own page and nothing else. With one, it holds the sheet and nothing
else, and the program says that the key wasn't saved.
"""
import itertools
import os
import subprocess
import tempfile
from pathlib import Path
from typing import NamedTuple

from helpers.program import KEY_REFUSAL, PROGRAM, make


class Way(NamedTuple):
    """How a shell sends a page to the file {0}."""

    name: str | None  # what the option says, or None to leave it out
    stdout: str = ""  # where standard output goes
    setup: str = ":"


STREAMS = ["> {0}", ">> {0}", "| cat > {0}"]
WAYS = [
    Way("{0}"),
    Way("folder/../{0}", setup="mkdir -p folder"),
    Way("link-{0}", setup="ln -sf {0} link-{0}"),
    *(Way(name, stdout) for name in ["/dev/stdout", "/dev/fd/1"] for stdout in STREAMS),
]
PRINTED = [Way(None, stdout) for stdout in STREAMS]


def run(sheet, sheet_file, key, key_file, exists):
    """Returns the shell's line, and its outcome: the exit code, the message and what each file holds."""
    out = f"--out {sheet.name.format(sheet_file)}" if sheet.name else ""
    stdout = sheet.stdout.format(sheet_file) or key.stdout.format(key_file)
    script = "; ".join([
        f"touch {sheet_file} {key_file}" if exists else ":",
        sheet.setup.format(sheet_file),
        key.setup.format(key_file),
        f'"$PROGRAM" --seed 7 {out} --key {key.name.format(key_file)} {stdout}',
    ])
    with tempfile.TemporaryDirectory(dir=".") as folder:
        done = subprocess.run(["bash", "-o", "pipefail", "-c", script], cwd=folder, capture_output=True, timeout=60)
        files = {file.name: file.read_bytes() for file in Path(folder).glob("?.svg")}
    return script, (done.returncode, done.stderr, files)


PAGES = dict(zip(["a.svg", "b.svg"], make("--seed 7")))
assert b"Puzzle 7" in PAGES["a.svg"] and b"Key to puzzle 7" in PAGES["b.svg"]
REFUSED = (2, KEY_REFUSAL, {"a.svg": PAGES["a.svg"]})

wrong = []
for sheet, key, key_file, exists in itertools.product(WAYS + PRINTED, WAYS, ["a.svg", "b.svg"], [False, True]):
    is_shared = key_file == "a.svg"
    if sheet.stdout and key.stdout:
        if not is_shared or sheet.stdout != key.stdout:
            continue  # There's only one standard output.
    elif is_shared and "|" in sheet.stdout + key.stdout:
        continue  # No program can see where the far end of a pipe saves.

    script, outcome = run(sheet, "a.svg", key, key_file, exists)
    if outcome != (REFUSED if is_shared else (0, b"", PAGES)):
        wrong.append(f"exit {outcome[0]}: {script}")
assert not wrong, "\n".join([*wrong, f"{len(wrong)} ways went wrong"])

# A key that's printed to a pipe that nobody reads is reported with the sheet's code, by any name.
reader, abandoned_pipe = os.pipe()
os.close(reader)
os.symlink("/dev/stdout", "link-to-stdout")
for name in ["/dev/stdout", "/dev/fd/1", "/dev/./stdout", "/dev//stdout", "/dev/fd/../fd/1", "link-to-stdout"]:
    command = [PROGRAM, "--seed", "7", "--out", "a.svg", "--key", name]
    done = subprocess.run(command, stdout=abandoned_pipe, stderr=subprocess.PIPE, text=True, timeout=60)
    ending = "it's closed; the sheet was made without its key, and --puzzle 7 makes both again\n"
    assert done.returncode == 3 and done.stderr.endswith(ending), done
    assert Path("a.svg").read_bytes() == PAGES["a.svg"]
