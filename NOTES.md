# Notes

## Open questions about the spec
None.

## Rules that must always hold
1. My puzzle has one answer: no other set of taps within the printed limits makes the marks that I can see, whatever their order. That includes a set with fewer taps, and one in which two taps share an interval.
2. Every tap has a drop that I can see and that no other tap explains.
3. The strip tells the truth: outside the blot, a second has a mark exactly when some tap drips.
4. I'm asked when all the taps coincide only if they really will, and the key names the very next time after the strip ends.
5. The key answers my sheet, and my sheet doesn't give away the taps or what's under the blot.
6. I can make my puzzle again. The code on my sheet is all that I need for that sheet and its key, and no other puzzle has that code. In later versions too, that code, the key's command, or the same seed and options make the same taps, strip and answers.
7. Everything on a sheet or a key lies within one page, and no key is shrunk below 60% of its usual size.
8. A step that isn't a trial follows from the sheet and the earlier steps alone, and the steps find exactly the puzzle's taps, each once.
9. A puzzle has the level that I asked for, and an easy or medium one never needs a trial. Given the seed that a puzzle's code begins with, and its other options, asking for its own level keeps its taps and strip, with or without `--table`.
10. With `--table N`, my puzzle has a tap with the interval N, and obeys all my other options. If my seed and options already give such a tap, `--table` changes nothing.
11. If I get a sheet but its key can't be written, the message gives the code on that sheet.

## Other rules that a user would notice

### The pages
- There's no sound.
- The sheet has a line for the pupil's name. It prints the limit on first drops, with the shortest allowed interval as its example, and shows no step or level.
- The pupil isn't told that the taps have different intervals. The key lists the quickest tap first.
- The blot is one stretch with a visible second on each side, even if that takes more than `--length`. The sheet asks what's under it even if it hides no drop.
- If the strip was lengthened, the key names the rival explanation that its last second rules out.
- The key ends with the command that makes the puzzle again. That ends with `--level` and its word, unless that's `any`. It has the seed that `--table` moved to, and never `--table` itself.
- A page that's shrunk is centered from side to side, and its margins shrink with it.

### The search
- The puzzle is the seed's first try that will do. Taps that a strip of 120 seconds can't single out use up a try, and so do taps of another level than `--level`.
- `--table` moves to a seed below a million, and does so too if my seed gives no puzzle at all. It gets 2,000 tries of its own, each with a tap of its interval.
- Giving up names `--level` and `--table` if they were asked for, even if the other options allow no puzzle at all.

### Wrong options
- There must be at least as many allowed intervals as taps.
- A code whose options don't go together, such as `7-S12`, fails with the message and exit code that those options get.
- An option whose own value is wrong is reported before a clash with `--puzzle`, so `--puzzle 7 --taps 9` names only `--taps`.
- A `--table` that isn't from `--shortest` to `--longest` is reported before those two are found to be in the wrong order, or too close for the taps.

### Files
- Files are replaced without asking. If the sheet can't be saved, the key isn't either, and the message has no code.
- If the disk fails at the very end of a save, the page is reported as not written, though its file may already hold the whole new page.
- A `--key` that leads to the sheet's own place is a wrong option, so its message has no code.
