#!/usr/bin/env python3
"""Solves the built program's sheets from what's drawn on them, and compares that with their keys.

It shares nothing with the program. helpers/reading.py reads the pages, and helpers/model.py solves them.
"""
import math
import random
import re
from types import SimpleNamespace

from helpers.model import all_drops, drops, find_level, find_meeting, find_steps, solutions
from helpers.program import make, steps_of
from helpers.reading import read_page, read_paragraphs

NAMES = "ABCDEF"


def numbers(pattern, text):
    return [int(number) for number in re.search(pattern, text).groups()]


def read_options(options):
    """Returns what the command line asks for, with the defaults that README.md gives."""
    words = options.split()
    asked = {"taps": 3, "shortest": 3, "longest": 10, "blot": 0, "meet": "either", "level": "any"}
    asked |= {name[2:]: int(value) if value.isdigit() else value for name, value in zip(words[::2], words[1::2])}
    return SimpleNamespace(**{"length": 2 * asked["longest"] + asked["blot"], **asked})


def code_for(options):
    """Returns the puzzle's code, as README.md says to write it."""
    asked = read_options(options)
    parts = [
        (asked.taps != 3, f"T{asked.taps}"),
        (asked.shortest != 3, f"S{asked.shortest}"),
        (asked.longest != 10, f"L{asked.longest}"),
        (asked.blot != 0, f"B{asked.blot}"),
        ("--length" in options, f"N{asked.length}"),
        (asked.meet == "yes", "MY"),
        (asked.meet == "no", "MN"),
        (asked.level == "easy", "D1"),
        (asked.level == "medium", "D2"),
        (asked.level == "hard", "D3"),
    ]
    return "-".join([str(asked.seed), *(part for is_there, part in parts if is_there)])


def check_options(asked, taps, length, blot, meets, is_lengthened):
    intervals = [interval for interval, _ in taps]
    assert intervals == sorted(set(intervals))
    assert asked.meet in ("either", "yes" if meets else "no")

    assert len(blot) == asked.blot
    if blot:
        assert 1 < min(blot) and max(blot) == min(blot) + asked.blot - 1 < length

    least = max(asked.length, asked.blot + 2) if blot else asked.length
    assert least <= length <= 120 and is_lengthened == (length > least)


def sheet_words(code, asked, meets):
    """Returns all that a sheet may say. This isn't given the taps, so the sheet can't name them."""
    questions = [[
        "Find each tap's interval and first drop. Their order doesn't matter.",
        *(f"Tap {name} drips every ______ seconds, and its first drop is in second ______." for name in NAMES[:asked.taps]),
    ]]
    if asked.blot:
        questions.append(["In which of the blotted seconds, if any, did a drop fall?", "Seconds " + "_" * 40])
    if meets:
        questions.append(["After the strip ends, in which second do all the taps next drip together?", "Second " + "_" * 12])

    return [
        "Untangle the Dripping Taps",
        f"Puzzle {code}",
        "Name " + "_" * 40,
        f"{asked.taps} taps are dripping into one bucket, each at its own steady pace. The strip has a mark in every"
        " second when at least one drop fell. Drops that fall together leave just one mark, so the rhythms are"
        " tangled together.",
        *["Someone has spilled ink on the strip. The taps kept dripping under the blot."] * bool(asked.blot),
        # The answer is the only one just because of these limits, which are those that `solutions` keeps to.
        "The limits",
        f"• Each tap keeps to one interval, a whole number of seconds from {asked.shortest} to {asked.longest}.",
        "• Its first drop is within one interval.",
        f"For an interval of {asked.shortest}, that's from second 1 to {asked.shortest}.",
        f"• Only one set of {asked.taps} taps within these limits makes the marks that you can see.",
        "The strip, with a row to work out each tap",
        "Questions",
        *(line for n, (question, *blanks) in enumerate(questions, 1) for line in [f"{n}. {question}", *blanks]),
    ]


def check_working(key, taps, length, meeting):
    """Follows the key's working one tap at a time, and checks each number in it."""
    steps = re.findall(
        r"(A drips|A(?:, \w)* and \w meet) at ([\d, …]+) and so on\. The first of these that (\w) shares is (\d+)\."
        r" That happens again every (\d+) seconds, which is the lowest common multiple of (\d+) and (\d+)\.",
        key,
    )
    assert len(steps) == len(taps) - 1

    cycle, start = taps[0]
    for count, (who, listed, name, *said) in enumerate(steps, 1):
        assert "".join(re.findall("[A-F]", who)) == NAMES[:count] and name == NAMES[count]
        interval, first = taps[count]
        shared = next(s for s in range(start, cycle * interval + 1, cycle) if s % interval == first % interval)
        assert [int(number) for number in said] == [shared, math.lcm(cycle, interval), cycle, interval]

        seconds = [str(s) for s in range(start, max(shared, start + 2 * cycle) + 1, cycle)]
        assert listed.split(", ") == (seconds if len(seconds) <= 8 else [*seconds[:3], "…", seconds[-1]])
        cycle, start = math.lcm(cycle, interval), shared

    repeats = range(start, meeting + 1, cycle).index(meeting)
    answer = f"{start} + {repeats} × {cycle} = {meeting}" if repeats else meeting
    assert f"The strip ends at {length}, so they next all drip together in second {answer}." in key


def check_reason(key, taps):
    """Follows the key's reason that the taps never meet, and checks each thing that it says."""
    a, b, a_interval, b_interval, factor, a_left, b_left = re.search(
        r"They never do, because (\w) and (\w) never meet\. Their intervals, (\d+) and (\d+), are both multiples of"
        r" (\d+)\. Divide a drop's second by \5, and \1 always leaves a remainder of (\d+), while \2 always leaves (\d+)\.",
        key,
    ).groups()
    assert a_left != b_left
    for name, interval, left in [(a, a_interval, a_left), (b, b_interval, b_left)]:
        tap = taps[NAMES.index(name)]
        assert tap[0] == int(interval) and tap[0] % int(factor) == 0
        assert {second % int(factor) for second in drops(tap, 1000)} == {int(left)}


def check(options, can_try_all=True):
    """Returns whether the taps meet, whether the strip was lengthened, and the puzzle's level."""
    pages = make(options)
    asked, code = read_options(options), code_for(options)
    sheet, length, sheet_rows = read_page(pages.sheet)
    key, key_length, key_rows = read_page(pages.key)
    bucket = sheet_rows.pop("Bucket")
    assert (key_length, key_rows.pop("Bucket")) == (length, bucket)
    assert not any(sheet_rows.values()), "the sheet shows a tap's drops"

    marks = {second for second, kind in bucket.items() if kind == "mark"}
    blot = set(bucket) - marks
    [count] = numbers(r"(\d+) taps are dripping", sheet)
    shortest, longest = numbers(r"seconds from (\d+) to (\d+)", sheet)
    assert (count, shortest, longest) == (asked.taps, asked.shortest, asked.longest)
    assert re.findall(r"Puzzle (\S+)", sheet) == re.findall(r"Key to puzzle (\S+)", key) == [code]
    taps = [tuple(numbers(rf"{name} drips every (\d+) seconds from second (\d+)", key)) for name in key_rows]
    assert len(taps) == len(sheet_rows) == count
    assert all(shortest <= interval <= longest and 1 <= first <= interval for interval, first in taps)
    assert all_drops(taps, length) - blot == marks
    if can_try_all:
        assert solutions(count, shortest, longest, length, marks, blot) == [tuple(sorted(taps))]

    for tap, (name, row) in zip(taps, key_rows.items()):
        others = all_drops([other for other in taps if other != tap], length)
        assert row == {s: "hidden" if s in blot else "shared" if s in others else "own" for s in drops(tap, length)}
        assert row[numbers(rf"{name} drips .*? the mark at (\d+)", key)[0]] == "own"

    assert ("blotted seconds" in sheet) == bool(blot)
    if blot:
        answer = re.search(r"Under the blot ([^.]*)", key)[1]
        assert {int(n) for n in re.findall(r"\d+", answer)} == all_drops(taps, length) & blot

    meeting = find_meeting(taps, length)
    assert ("next drip together?" in sheet) == (meeting is not None) == ("They never do" not in key)
    if meeting:
        assert numbers(r"next all drip together in second (?:[^=.]*= )?(\d+)\.", key) == [meeting]
        check_working(key, taps, length, meeting)
    else:
        check_reason(key, taps)

    steps, kinds = find_steps(taps, shortest, longest, length, marks, blot)
    level = find_level(kinds, key_rows.values(), meeting)
    assert asked.level in ("any", level)
    assert steps_of(options) == "".join(f"{line}\n" for line in [f"Puzzle {code} is {level}.", *steps])

    story = key.partition("Why the strip is this long")[2]
    if story:
        rival = [(int(interval), int(first)) for interval, first in re.findall(r"every (\d+) from (\d+)", story)]
        assert len(rival) <= count and all(shortest <= interval <= longest for interval, _ in rival)
        assert (all_drops(rival, length) - blot) ^ marks == {length}
        assert ("which is empty" in story) == (length not in marks)
        assert all(1 <= first <= interval for interval, first in rival)
        assert ("with fewer taps" in story) == (len(rival) < count)
        assert ("no drops at all" in story) == (not rival)
        assert numbers(r"mark in second (\d+)", story) == [length]

    # The level and the steps come straight after the legend of the taps' rows.
    paragraphs = read_paragraphs(pages.key)
    start = paragraphs.index("How to find the taps")
    legend, _, said_level, terms, *rest = paragraphs[start - 1:]
    assert legend == ("hidden by the blot" if blot else "another tap drips too")
    assert said_level == f"This puzzle is {level}." and "A tap fits if" in terms and "one covers the rest if" in terms
    assert rest[:count] == steps

    # The key numbers its answers as the sheet does its questions.
    answers = ["The taps", *["Under the blot"] * bool(blot), *["When they all drip together"] * bool(meeting)]
    headings = [line for line in paragraphs[:start] + rest[count:] if re.match(r"\d\. ", line)]
    assert headings == [f"{n}. {answer}" for n, answer in enumerate(answers, 1)]

    assert read_options(key.partition("Made by: drips ")[2]) == asked
    assert key.endswith(f"--meet {asked.meet}" if asked.level == "any" else f"--level {level}")
    assert read_paragraphs(pages.sheet) == sheet_words(code, asked, meeting is not None)
    check_options(asked, taps, length, blot, meeting is not None, bool(story))
    return meeting is not None, bool(story), level


SETTINGS = [
    "",
    "--blot 5",
    "--length 1",
    "--length 1 --blot 30 --meet no",
    "--taps 2 --shortest 2 --longest 30 --length 1",
    "--taps 4 --shortest 2 --longest 12 --blot 8 --meet yes",
    "--taps 5 --shortest 2 --longest 11",
    "--taps 3 --shortest 8 --longest 30 --meet no",
    "--taps 3 --shortest 8 --longest 30 --meet yes",
    *(f"{others} --level {level}"
      for others in ["", "--blot 4 --length 1 --meet yes", "--taps 4 --longest 14 --blot 6 --meet no"]
      for level in ["easy", "medium", "hard"]),
]
LARGEST = "--taps 6 --shortest 2 --longest 30 --blot 30"

outcomes = set()
for options in [f"--seed {seed} {setting}" for setting in SETTINGS for seed in range(20)]:
    print(options)
    outcomes.add(check(options))
assert len({outcome[:2] for outcome in outcomes}) == 4, "some kind of puzzle was never made"
assert {level for _, _, level in outcomes} == {"easy", "medium", "hard"}

# --table gives the pages of some seed with the same options, which is its own seed if that has the interval.
kept = set()
for seed, setting in enumerate(SETTINGS * 8):
    asked = read_options(setting)
    interval = random.Random(seed).randint(asked.shortest, asked.longest)
    print("--seed", seed, setting, "--table", interval)
    options = f"--seed {seed} {setting} --table {interval}"
    pages, steps = make(options, sheet=None), steps_of(options)
    found = int(re.match(r"Puzzle (\d+)", steps)[1])
    tap = f"drips every {interval} seconds".encode()
    assert tap in pages.key
    assert (pages, steps) == (make(f"--seed {found} {setting}"), steps_of(f"--seed {found} {setting}"))
    check(f"--seed {found} {setting}")
    assert (found == seed) == (tap in make(f"--seed {seed} {setting}").key)
    kept.add(found == seed)

    # With the seed that its code begins with, asking for its level keeps its taps and strip.
    level = re.match(r"Puzzle \S+ is (\w+)", steps)[1]
    for table in ["", f"--table {interval}"]:
        again = f"--seed {found} {setting} --level {level} {table}"
        assert read_page(make(again).key)[1:] == read_page(pages.key)[1:]
        assert steps_of(again).splitlines()[1:] == steps.splitlines()[1:]
assert kept == {True, False}

# Every value of each option that sets a size.
SIZES = [
    *(f"--blot {blot}" for blot in range(31)),
    *(f"--blot {blot} --length {blot}" for blot in range(1, 31)),
    *(f"--length {length}" for length in range(1, 121)),
    *(f"--taps 2 --shortest 2 --longest {longest}" for longest in range(3, 31)),
    *(f"--taps 2 --shortest {shortest} --longest 30" for shortest in range(2, 30)),
]
for seed, setting in enumerate(SIZES):
    print("--seed", seed, setting)
    check(f"--seed {seed} {setting}")

# These have too many choices of taps to try them all, so everything else is checked.
for extra in ["--length 1", "--length 120", "--meet yes", f"--meet no --seed {2**64 - 1}"]:
    print(LARGEST, extra)
    check(f"{LARGEST} {extra}" + ("" if "--seed" in extra else " --seed 1"), can_try_all=False)
