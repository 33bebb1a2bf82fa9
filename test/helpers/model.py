"""A slow, plain solver, which must share nothing with the program. A tap is (interval, first drop)."""
import itertools
import math


def drops(tap, length):
    interval, first = tap
    return set(range(first, length + 1, interval))


def all_drops(taps, length):
    return set().union(*(drops(tap, length) for tap in taps))


def solutions(count, shortest, longest, length, marks, blot):
    """Tries every choice of `count` taps. A tap may be repeated, which covers smaller sets too."""
    taps = [(interval, first) for interval in range(shortest, longest + 1) for first in range(1, interval + 1)]
    seen = {tap: drops(tap, length) - blot for tap in taps}
    possible = [tap for tap in taps if seen[tap] <= marks]
    choices = itertools.combinations_with_replacement(possible, count)
    return [choice for choice in choices if set().union(*(seen[tap] for tap in choice)) == marks]


def find_steps(taps, shortest, longest, length, marks, blot):
    """Returns each step's line, and whether it's a trial or at a later mark. Only a trial looks at the taps."""
    allowed = [(interval, first) for interval in range(shortest, longest + 1) for first in range(1, interval + 1)]
    fitting = [tap for tap in allowed if drops(tap, length) <= marks | blot]
    lines, kinds, found = [], set(), []
    while open_marks := marks - all_drops(found, length):
        made = {tap: drops(tap, length) & open_marks for tap in fitting}
        there = {mark: [tap for tap in fitting if mark in made[tap]] for mark in open_marks}
        settled = [(mark, tap) for mark in there for tap in there[mark] if all(made[tap] >= made[other] for other in there[mark])]
        assert all(tap in taps for _, tap in settled), "a mark settles a tap that isn't the puzzle's"

        earliest = min(open_marks)
        mark, tap = min(settled) if settled else (earliest, min(tap for tap in taps if earliest in drops(tap, length)))
        *others, last = sorted(interval for interval, _ in there[mark])
        several = f"intervals {', '.join(map(str, others))} and {last} fit"
        if not settled:
            reason = f"{several}, so try each"
        else:
            reason = f"{several}, and {tap[0]} covers the rest" if others else f"only interval {last} fits"
        found.append(tap)
        lines.append(f"{len(found)}. Mark {mark}: {reason}. Take every {tap[0]} from {tap[1]}.")
        kinds.add("trial" if not settled else "earliest" if mark == earliest else "later")
    assert sorted(found) == sorted(taps)
    return lines, kinds


def find_meeting(taps, length):
    """Follows the slowest tap through one whole cycle after the strip. Returns None if the taps never meet."""
    step, start = max(taps)
    cycle = math.lcm(*(interval for interval, _ in taps))
    later = (s for s in range(start, length + cycle + 1, step) if s > length)
    return next((s for s in later if all((s - first) % interval == 0 for interval, first in taps)), None)


def find_level(kinds, rows, meeting):
    if "trial" in kinds:
        return "hard"
    has_two_each = all(list(row.values()).count("own") >= 2 for row in rows)
    return "easy" if kinds == {"earliest"} and has_two_each and (meeting is None or meeting <= 200) else "medium"
