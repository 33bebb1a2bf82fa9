#!/usr/bin/env python3
"""Runs the program at a terminal, and checks that the key never follows the sheet onto one."""
import fcntl
import itertools
import os
import subprocess
import tempfile
import termios
import tty
from concurrent.futures import ThreadPoolExecutor
from contextlib import suppress
from pathlib import Path

from helpers.program import KEY_REFUSAL, make

SHEET, KEY = make("--seed 7", sheet=None)


def read_screen(screen):
    shown = b""
    with suppress(OSError):  # This is how Linux says that nobody has the terminal open any more.
        while chunk := os.read(screen, 65536):
            shown += chunk
    os.close(screen)
    return shown


def run(line):
    """Runs a shell's line at the terminal $MINE, with another one at $OTHER.

    Returns the exit code, and what each terminal and each .svg file got, if it got anything.
    """
    screens, (mine, other) = zip(os.openpty(), os.openpty())
    tty.setraw(mine)
    tty.setraw(other)
    with tempfile.TemporaryDirectory(dir=".") as folder, ThreadPoolExecutor() as pool:
        shell = subprocess.Popen(
            ["bash", "-o", "pipefail", "-c", line],
            cwd=folder,
            env={**os.environ, "MINE": os.ttyname(mine), "OTHER": os.ttyname(other)},
            stdin=mine, stdout=mine, stderr=mine,
            start_new_session=True,
            preexec_fn=lambda: fcntl.ioctl(0, termios.TIOCSCTTY, 0),
        )
        shown = pool.map(read_screen, screens)
        try:
            shell.wait(timeout=60)
        finally:
            shell.kill()
            os.close(mine)
            os.close(other)
        got = dict(zip(["mine", "other"], shown))
        got.update((file.name, file.read_bytes()) for file in Path(folder).glob("*.svg"))
    return shell.returncode, {place: contents for place, contents in got.items() if contents}


# A program that has left its terminal has no /dev/tty, so that key can't be written.
exit_code, got = run('setsid -w "$PROGRAM" --seed 7 --key /dev/tty 2> $OTHER')
assert exit_code == 3 and got["mine"] == SHEET and got["other"].endswith(b" --puzzle 7 makes both again\n")

# Each redirection of standard output, and each name for a page, with the place that it leads to.
STDOUTS = {"": "mine", "> /dev/tty": "mine", "> $OTHER": "other", "> a.svg": "a.svg", "| cat > a.svg": "a.svg"}
SETUP = "ln -s /dev/tty link; exec 3> /dev/tty 4> $OTHER"
NAMES = {
    **dict.fromkeys(["/dev/tty", "/dev/../dev/tty", "link", "$MINE", "/dev/stdin", "/dev/stderr", "/dev/fd/3"], "mine"),
    **dict.fromkeys(["$OTHER", "/dev/fd/4"], "other"),
    "b.svg": "b.svg",
}

# Two places each get their own page. One place gets only the sheet, and the key is refused.
wrong = []
for stdout, printed_to in STDOUTS.items():
    places = {**NAMES, "/dev/stdout": printed_to}
    outs = {"": printed_to, **{f"--out {name}": place for name, place in places.items()}}
    for (out, sheet_place), (key, key_place) in itertools.product(outs.items(), places.items()):
        if sheet_place == key_place:
            expected = 2, {"mine": SHEET + KEY_REFUSAL} if sheet_place == "mine" else {sheet_place: SHEET, "mine": KEY_REFUSAL}
        else:
            expected = 0, {sheet_place: SHEET, key_place: KEY}
        line = f'{SETUP}; "$PROGRAM" --seed 7 {out} --key {key} {stdout}'
        outcome = run(line)
        if outcome != expected:
            wrong.append(f"exit {outcome[0]}: {line}")
assert not wrong, "\n".join([*wrong, f"{len(wrong)} ways went wrong"])
