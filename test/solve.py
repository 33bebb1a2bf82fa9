#!/usr/bin/env python3
"""Solves the built program's sheets from what's drawn on them, and compares that with their keys.

It shares nothing with the program, and reads each mark's second from the number that's above it.
"""
import itertools
import math
import os
import re
import subprocess
import xml.etree.ElementTree as tree

SVG = "{http://www.w3.org/2000/svg}"


def read_page(path):
    """Returns the page's text, its strip's length, and each row as {second: kind of shape}."""
    root = tree.parse(path).getroot()
    rows, length, second_at = {}, 0, {}
    for group in root.iter(SVG + "g"):
        if group.get("class") == "seconds":
            second_at = {int(number.get("x")): int(number.text) for number in group}
            assert list(second_at.values()) == list(range(length + 1, length + 1 + len(group)))
            length += len(group)
        elif group.get("class") in ("bucket", "tap"):
            row = rows.setdefault(group[0].text, {})
            for shape in group.findall("*[@class]"):
                x = int(shape.get("cx") or re.match(r"M(\d+)", shape.get("d"))[1])
                row[second_at[min(middle for middle in second_at if middle >= x)]] = shape.get("class")
    return " ".join(text.text for text in root.iter(SVG + "text")), length, rows


def numbers(pattern, text):
    return [int(number) for number in re.search(pattern, text).groups()]


def drops(tap, length):
    interval, first = tap
    return set(range(first, length + 1, interval))


def all_drops(taps, length):
    return set().union(*(drops(tap, length) for tap in taps))


def solutions(count, shortest, longest, length, marks, blot):
    """Tries every choice of `count` taps. A tap may be repeated, which covers smaller sets too."""
    taps = [(interval, first) for interval in range(shortest, longest + 1) for first in range(1, interval + 1)]
    seen = {tap: drops(tap, length) - blot for tap in taps}
    possible = [tap for tap in taps if seen[tap] <= marks]
    choices = itertools.combinations_with_replacement(possible, count)
    return [choice for choice in choices if set().union(*(seen[tap] for tap in choice)) == marks]


def check(options, can_try_all=True):
    """Returns whether the taps meet, and whether the strip was lengthened."""
    command = [os.environ["PROGRAM"], *options.split(), "-o", "sheet.svg", "-k", "key.svg"]
    subprocess.run(command, check=True, timeout=60)
    sheet, length, sheet_rows = read_page("sheet.svg")
    key, key_length, key_rows = read_page("key.svg")
    bucket = sheet_rows.pop("Bucket")
    assert (key_length, key_rows.pop("Bucket")) == (length, bucket)
    assert not any(sheet_rows.values()), "the sheet shows a tap's drops"

    marks = {second for second, kind in bucket.items() if kind == "mark"}
    blot = set(bucket) - marks
    [count] = numbers(r"(\d+) taps are dripping", sheet)
    shortest, longest = numbers(r"seconds from (\d+) to (\d+)", sheet)
    taps = [tuple(numbers(rf"{name} drips every (\d+) seconds from second (\d+)", key)) for name in key_rows]
    assert len(taps) == len(sheet_rows) == count
    assert all(shortest <= interval <= longest and 1 <= first <= interval for interval, first in taps)
    assert all_drops(taps, length) - blot == marks
    if can_try_all:
        assert solutions(count, shortest, longest, length, marks, blot) == [tuple(sorted(taps))]

    for tap, (name, row) in zip(taps, key_rows.items()):
        others = all_drops([other for other in taps if other != tap], length)
        assert row == {s: "hidden" if s in blot else "shared" if s in others else "own" for s in drops(tap, length)}
        assert row[numbers(rf"{name} drips .*? the mark at (\d+)", key)[0]] == "own"

    assert ("blotted seconds" in sheet) == bool(blot)
    if blot:
        answer = re.search(r"Under the blot ([^.]*)", key)[1]
        assert {int(n) for n in re.findall(r"\d+", answer)} == all_drops(taps, length) & blot

    # Follow the slowest tap through one whole cycle after the strip.
    step, start = max(taps)
    cycle = math.lcm(*(interval for interval, _ in taps))
    later = (s for s in range(start, length + cycle + 1, step) if s > length)
    meeting = next((s for s in later if all((s - first) % interval == 0 for interval, first in taps)), None)
    assert ("next drip together?" in sheet) == (meeting is not None) == ("They never do" not in key)
    if meeting:
        assert numbers(r"next all drip together in second (?:[^=.]*= )?(\d+)\.", key) == [meeting]

    story = key.partition("Why the strip is this long")[2]
    if story:
        rival = [(int(interval), int(first)) for interval, first in re.findall(r"every (\d+) from (\d+)", story)]
        assert len(rival) <= count and all(shortest <= interval <= longest for interval, _ in rival)
        assert (all_drops(rival, length) - blot) ^ marks == {length}
        assert ("which is empty" in story) == (length not in marks)
    return meeting is not None, bool(story)


SETTINGS = [
    "",
    "--blot 5",
    "--length 1",
    "--length 1 --blot 30 --meet no",
    "--taps 2 --shortest 2 --longest 30 --length 1",
    "--taps 4 --shortest 2 --longest 12 --blot 8 --meet yes",
    "--taps 5 --shortest 2 --longest 11",
]
LARGEST = "--taps 6 --shortest 2 --longest 30 --blot 30"

outcomes = set()
for options in [f"--seed {seed} {setting}" for setting in SETTINGS for seed in range(20)]:
    print(options)
    outcomes.add(check(options))
assert len(outcomes) == 4, "some kind of puzzle was never made"

# These have too many choices of taps to try them all, so everything else is checked.
for extra in ["--length 1", "--length 120", "--meet yes", f"--meet no --seed {2**64 - 1}"]:
    print(LARGEST, extra)
    check(f"{LARGEST} {extra}" + ("" if "--seed" in extra else " --seed 1"), can_try_all=False)
