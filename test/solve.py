#!/usr/bin/env python3
"""Solves the built program's sheets from what's drawn on them, and compares that with their keys.

It shares nothing with the program. helpers/reading.py reads the pages, and helpers/model.py solves them.
Start at the test_ functions at the end, and at `check`, which lists all that's checked of one puzzle.
"""
import math
import random
import re
from types import SimpleNamespace

from helpers.model import all_drops, drops, find_level, find_meeting, find_steps, solutions
from helpers.program import make, steps_of
from helpers.reading import read_page, read_paragraphs

NAMES = "ABCDEF"


def numbers(pattern, text):
    return [int(number) for number in re.search(pattern, text).groups()]


def read_options(options):
    """Returns what the command line asks for, with the defaults that README.md gives."""
    words = options.split()
    asked = {"taps": 3, "shortest": 3, "longest": 10, "blot": 0, "meet": "either", "level": "any"}
    asked |= {name[2:]: int(value) if value.isdigit() else value for name, value in zip(words[::2], words[1::2])}
    return SimpleNamespace(**{"length": 2 * asked["longest"] + asked["blot"], **asked})


def code_for(options):
    """Returns the puzzle's code, as README.md says to write it."""
    asked = read_options(options)
    parts = [
        (asked.taps != 3, f"T{asked.taps}"),
        (asked.shortest != 3, f"S{asked.shortest}"),
        (asked.longest != 10, f"L{asked.longest}"),
        (asked.blot != 0, f"B{asked.blot}"),
        ("--length" in options, f"N{asked.length}"),
        (asked.meet == "yes", "MY"),
        (asked.meet == "no", "MN"),
        (asked.level == "easy", "D1"),
        (asked.level == "medium", "D2"),
        (asked.level == "hard", "D3"),
    ]
    return "-".join([str(asked.seed), *(part for is_there, part in parts if is_there)])


def sheet_words(code, asked, meets):
    """Returns all that a sheet may say. This isn't given the taps, so the sheet can't name them."""
    questions = [[
        "Find each tap's interval and first drop. Their order doesn't matter.",
        *(f"Tap {name} drips every ______ seconds, and its first drop is in second ______." for name in NAMES[:asked.taps]),
    ]]
    if asked.blot:
        questions.append(["In which of the blotted seconds, if any, did a drop fall?", "Seconds " + "_" * 40])
    if meets:
        questions.append(["After the strip ends, in which second do all the taps next drip together?", "Second " + "_" * 12])

    return [
        "Untangle the Dripping Taps",
        f"Puzzle {code}",
        "Name " + "_" * 40,
        f"{asked.taps} taps are dripping into one bucket, each at its own steady pace. The strip has a mark in every"
        " second when at least one drop fell. Drops that fall together leave just one mark, so the rhythms are"
        " tangled together.",
        *["Someone has spilled ink on the strip. The taps kept dripping under the blot."] * bool(asked.blot),
        # The answer is the only one just because of these limits, which are those that `solutions` keeps to.
        "The limits",
        f"• Each tap keeps to one interval, a whole number of seconds from {asked.shortest} to {asked.longest}.",
        "• Its first drop is within one interval.",
        f"For an interval of {asked.shortest}, that's from second 1 to {asked.shortest}.",
        f"• Only one set of {asked.taps} taps within these limits makes the marks that you can see.",
        "The strip, with a row to work out each tap",
        "Questions",
        *(line for n, (question, *blanks) in enumerate(questions, 1) for line in [f"{n}. {question}", *blanks]),
    ]


def check_working(key, taps, length, meeting):
    """Follows the key's working one tap at a time, and checks each number in it."""
    steps = re.findall(
        r"(A drips|A(?:, \w)* and \w meet) at ([\d, …]+) and so on\. The first of these that (\w) shares is (\d+)\."
        r" That happens again every (\d+) seconds, which is the lowest common multiple of (\d+) and (\d+)\.",
        key,
    )
    assert len(steps) == len(taps) - 1

    cycle, start = taps[0]
    for count, (who, listed, name, *said) in enumerate(steps, 1):
        assert "".join(re.findall("[A-F]", who)) == NAMES[:count] and name == NAMES[count]
        interval, first = taps[count]
        shared = next(s for s in range(start, cycle * interval + 1, cycle) if s % interval == first % interval)
        assert [int(number) for number in said] == [shared, math.lcm(cycle, interval), cycle, interval]

        seconds = [str(s) for s in range(start, max(shared, start + 2 * cycle) + 1, cycle)]
        assert listed.split(", ") == (seconds if len(seconds) <= 8 else [*seconds[:3], "…", seconds[-1]])
        cycle, start = math.lcm(cycle, interval), shared

    repeats = range(start, meeting + 1, cycle).index(meeting)
    answer = f"{start} + {repeats} × {cycle} = {meeting}" if repeats else meeting
    assert f"The strip ends at {length}, so they next all drip together in second {answer}." in key


def check_reason(key, taps):
    """Follows the key's reason that the taps never meet, and checks each thing that it says."""
    a, b, a_interval, b_interval, factor, a_left, b_left = re.search(
        r"They never do, because (\w) and (\w) never meet\. Their intervals, (\d+) and (\d+), are both multiples of"
        r" (\d+)\. Divide a drop's second by \5, and \1 always leaves a remainder of (\d+), while \2 always leaves (\d+)\.",
        key,
    ).groups()
    assert a_left != b_left
    for name, interval, left in [(a, a_interval, a_left), (b, b_interval, b_left)]:
        tap = taps[NAMES.index(name)]
        assert tap[0] == int(interval) and tap[0] % int(factor) == 0
        assert {second % int(factor) for second in drops(tap, 1000)} == {int(left)}


def read_puzzle(pages):
    """Returns the puzzle that the pages show: the strip and the limits from the sheet, and the taps from the key."""
    sheet, length, sheet_rows = read_page(pages.sheet)
    key, key_length, key_rows = read_page(pages.key)
    bucket = sheet_rows.pop("Bucket")
    assert (key_length, key_rows.pop("Bucket")) == (length, bucket), "the key has another strip"

    marks = {second for second, kind in bucket.items() if kind == "mark"}
    [count] = numbers(r"(\d+) taps are dripping", sheet)
    shortest, longest = numbers(r"seconds from (\d+) to (\d+)", sheet)
    taps = [tuple(numbers(rf"{name} drips every (\d+) seconds from second (\d+)", key)) for name in key_rows]
    return SimpleNamespace(
        sheet=sheet, sheet_rows=sheet_rows, sheet_paragraphs=read_paragraphs(pages.sheet),
        key=key, key_rows=key_rows, key_paragraphs=read_paragraphs(pages.key),
        length=length, marks=marks, blot=set(bucket) - marks,
        count=count, shortest=shortest, longest=longest,
        taps=taps, meeting=find_meeting(taps, length),
        rival_story=key.partition("Why the strip is this long")[2],
    )


def is_allowed(puzzle, tap):
    interval, first = tap
    return puzzle.shortest <= interval <= puzzle.longest and 1 <= first <= interval


def check_options(puzzle, asked):
    assert (puzzle.count, puzzle.shortest, puzzle.longest) == (asked.taps, asked.shortest, asked.longest)
    intervals = [interval for interval, _ in puzzle.taps]
    assert intervals == sorted(set(intervals))
    assert asked.meet in ("either", "yes" if puzzle.meeting else "no")

    blot, length = puzzle.blot, puzzle.length
    assert len(blot) == asked.blot
    if blot:
        assert 1 < min(blot) and max(blot) == min(blot) + asked.blot - 1 < length

    least = max(asked.length, asked.blot + 2) if blot else asked.length
    assert least <= length <= 120 and bool(puzzle.rival_story) == (length > least)


def check_code_and_command(puzzle, asked, code):
    assert re.findall(r"Puzzle (\S+)", puzzle.sheet) == re.findall(r"Key to puzzle (\S+)", puzzle.key) == [code]
    assert read_options(puzzle.key.partition("Made by: drips ")[2]) == asked
    assert puzzle.key.endswith(f"--meet {asked.meet}" if asked.level == "any" else f"--level {asked.level}")


def check_sheet_gives_nothing_away(puzzle, asked, code):
    assert not any(puzzle.sheet_rows.values()), "the sheet shows a tap's drops"
    assert puzzle.sheet_paragraphs == sheet_words(code, asked, puzzle.meeting is not None)


def check_taps(puzzle):
    assert len(puzzle.taps) == len(puzzle.sheet_rows) == puzzle.count
    assert all(is_allowed(puzzle, tap) for tap in puzzle.taps)
    assert all_drops(puzzle.taps, puzzle.length) - puzzle.blot == puzzle.marks


def check_one_answer(puzzle):
    found = solutions(puzzle.count, puzzle.shortest, puzzle.longest, puzzle.length, puzzle.marks, puzzle.blot)
    assert found == [tuple(sorted(puzzle.taps))]


def check_rows(puzzle):
    for tap, (name, row) in zip(puzzle.taps, puzzle.key_rows.items()):
        others = all_drops([other for other in puzzle.taps if other != tap], puzzle.length)
        seconds = drops(tap, puzzle.length)
        assert row == {s: "hidden" if s in puzzle.blot else "shared" if s in others else "own" for s in seconds}
        assert row[numbers(rf"{name} drips .*? the mark at (\d+)", puzzle.key)[0]] == "own"


def check_blot(puzzle):
    assert ("blotted seconds" in puzzle.sheet) == bool(puzzle.blot)
    if puzzle.blot:
        answer = re.search(r"Under the blot ([^.]*)", puzzle.key)[1]
        assert {int(n) for n in re.findall(r"\d+", answer)} == all_drops(puzzle.taps, puzzle.length) & puzzle.blot


def check_meeting(puzzle):
    key, meeting = puzzle.key, puzzle.meeting
    assert ("next drip together?" in puzzle.sheet) == (meeting is not None) == ("They never do" not in key)
    if meeting:
        assert numbers(r"next all drip together in second (?:[^=.]*= )?(\d+)\.", key) == [meeting]
        check_working(key, puzzle.taps, puzzle.length, meeting)
    else:
        check_reason(key, puzzle.taps)


def check_last_rival(puzzle):
    story, length = puzzle.rival_story, puzzle.length
    if not story:
        return
    rival = [(int(interval), int(first)) for interval, first in re.findall(r"every (\d+) from (\d+)", story)]
    assert len(rival) <= puzzle.count and all(is_allowed(puzzle, tap) for tap in rival)
    assert (all_drops(rival, length) - puzzle.blot) ^ puzzle.marks == {length}
    assert ("which is empty" in story) == (length not in puzzle.marks)
    assert ("with fewer taps" in story) == (len(rival) < puzzle.count)
    assert ("no drops at all" in story) == (not rival)
    assert numbers(r"mark in second (\d+)", story) == [length]


def check_keys_steps(puzzle, level, steps):
    """The level and the steps come straight after the legend of the taps' rows."""
    start = puzzle.key_paragraphs.index("How to find the taps")
    legend, _, said_level, terms, *rest = puzzle.key_paragraphs[start - 1:]
    assert legend == ("hidden by the blot" if puzzle.blot else "another tap drips too")
    assert said_level == f"This puzzle is {level}." and "A tap fits if" in terms and "one covers the rest if" in terms
    assert rest[:puzzle.count] == steps


def check_keys_headings(puzzle, steps):
    """The key numbers its answers as the sheet does its questions, and numbers nothing else but its steps."""
    later = [*["Under the blot"] * bool(puzzle.blot), *["When they all drip together"] * bool(puzzle.meeting)]
    numbered = [line for line in puzzle.key_paragraphs if re.match(r"\d\. ", line)]
    assert numbered == ["1. The taps", *steps, *(f"{n}. {answer}" for n, answer in enumerate(later, 2))]


def check(options, can_try_all=True):
    """Makes a puzzle, and checks all of it. Returns whether the taps meet, whether it was lengthened, and its level."""
    print(options)
    asked, code = read_options(options), code_for(options)
    puzzle = read_puzzle(make(options))
    check_options(puzzle, asked)
    check_code_and_command(puzzle, asked, code)
    check_sheet_gives_nothing_away(puzzle, asked, code)
    check_taps(puzzle)
    if can_try_all:
        check_one_answer(puzzle)
    check_rows(puzzle)
    check_blot(puzzle)
    check_meeting(puzzle)
    check_last_rival(puzzle)

    steps, kinds = find_steps(puzzle.taps, puzzle.shortest, puzzle.longest, puzzle.length, puzzle.marks, puzzle.blot)
    level = find_level(kinds, puzzle.key_rows.values(), puzzle.meeting)
    assert asked.level in ("any", level)
    assert steps_of(options) == "".join(f"{line}\n" for line in [f"Puzzle {code} is {level}.", *steps])
    check_keys_steps(puzzle, level, steps)
    check_keys_headings(puzzle, steps)
    return puzzle.meeting is not None, bool(puzzle.rival_story), level


def check_table(seed, setting, interval):
    """--table gives the pages of some seed with the same options, which is its own seed if that has the interval.

    Returns the seed that it gave.
    """
    options = f"--seed {seed} {setting} --table {interval}"
    print(options)
    pages, steps = make(options, sheet=None), steps_of(options)
    tap = f"drips every {interval} seconds".encode()
    assert tap in pages.key

    found = int(re.match(r"Puzzle (\d+)", steps)[1])
    without_table = f"--seed {found} {setting}"
    assert pages == make(without_table) and steps == steps_of(without_table)
    check(without_table)
    assert (found == seed) == (tap in make(f"--seed {seed} {setting}").key)
    return found


def check_own_level_keeps_puzzle(options, interval):
    """Asking for a puzzle's level keeps its taps and strip, with or without --table for an interval that it has."""
    heading, *steps = steps_of(options).splitlines()
    level = re.match(r"Puzzle \S+ is (\w+)", heading)[1]
    chart = read_page(make(options).key)[1:]
    for table in ["", f"--table {interval}"]:
        again = f"{options} --level {level} {table}"
        assert read_page(make(again).key)[1:] == chart
        assert steps_of(again).splitlines()[1:] == steps


SETTINGS = [
    "",
    "--blot 5",
    "--length 1",
    "--length 1 --blot 30 --meet no",
    "--taps 2 --shortest 2 --longest 30 --length 1",
    "--taps 4 --shortest 2 --longest 12 --blot 8 --meet yes",
    "--taps 5 --shortest 2 --longest 11",
    "--taps 3 --shortest 8 --longest 30 --meet no",
    "--taps 3 --shortest 8 --longest 30 --meet yes",
    *(f"{others} --level {level}"
      for others in ["", "--blot 4 --length 1 --meet yes", "--taps 4 --longest 14 --blot 6 --meet no"]
      for level in ["easy", "medium", "hard"]),
]

# Every value of each option that sets a size.
SIZES = [
    *(f"--blot {blot}" for blot in range(31)),
    *(f"--blot {blot} --length {blot}" for blot in range(1, 31)),
    *(f"--length {length}" for length in range(1, 121)),
    *(f"--taps 2 --shortest 2 --longest {longest}" for longest in range(3, 31)),
    *(f"--taps 2 --shortest {shortest} --longest 30" for shortest in range(2, 30)),
]


def test_settings():
    outcomes = {check(f"--seed {seed} {setting}") for setting in SETTINGS for seed in range(20)}
    assert len({outcome[:2] for outcome in outcomes}) == 4, "some kind of puzzle was never made"
    assert {level for _, _, level in outcomes} == {"easy", "medium", "hard"}


def test_tables_and_levels():
    kept = set()
    for seed, setting in enumerate(SETTINGS * 8):
        asked = read_options(setting)
        interval = random.Random(seed).randint(asked.shortest, asked.longest)
        found = check_table(seed, setting, interval)
        check_own_level_keeps_puzzle(f"--seed {found} {setting}", interval)
        kept.add(found == seed)
    assert kept == {True, False}


def test_sizes():
    for seed, setting in enumerate(SIZES):
        check(f"--seed {seed} {setting}")


def test_largest():
    """These have too many choices of taps to try them all, so everything else is checked."""
    for extra in ["--seed 1 --length 1", "--seed 1 --length 120", "--seed 1 --meet yes", f"--seed {2**64 - 1} --meet no"]:
        check(f"--taps 6 --shortest 2 --longest 30 --blot 30 {extra}", can_try_all=False)


test_settings()
test_tables_and_levels()
test_sizes()
test_largest()
