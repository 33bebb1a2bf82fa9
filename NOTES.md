# Notes

## Open questions about the spec
None.

## Rules that must always hold
1. My puzzle has one answer: no other set of taps within the printed limits makes the marks that I can see, whatever their order.
2. Every tap has a drop that I can see and that no other tap explains.
3. The strip tells the truth: outside the blot, a second has a mark exactly when some tap drips.
4. I'm asked when all the taps coincide only if they really will, and the key names the very next time.
5. The key answers my sheet, and my sheet doesn't give away the taps or what's under the blot.
6. The same seed and options, or the same code, make the same taps, strip and answers again, in later versions too.
7. Two different puzzles never have the same code, and the code on my sheet is all that I need to make that sheet and its key again.
8. Everything on a sheet or a key lies within one page, and no key is shrunk below 60% of its usual size.
9. A step that isn't a trial follows from the sheet and the earlier steps alone, and the steps find exactly the puzzle's taps, each once.
10. A puzzle has the level that I asked for, and an easy or medium one never needs a trial.
11. With `--table N`, my puzzle has a tap with the interval N, and obeys all my other options. If my seed and options already give such a tap, `--table` changes nothing.
12. If I get a sheet but its key can't be written, the message gives the code on that sheet.
13. Given the seed that a puzzle's code begins with, and its other options, asking for its own level keeps its taps and strip, with or without `--table`.

## Other rules that a user would notice
- Seconds are numbered from 1, and a first drop falls from second 1 to the tap's interval. The sheet prints this limit, with the shortest allowed interval as its example.
- The taps' "next" meeting is the first after the strip's last second, even if they also coincide on the strip.
- There's no sound.
- A set with fewer taps counts as a rival, and so does one in which two taps share an interval.
- A puzzle's own taps have different intervals, so there must be at least as many intervals as taps. The solver isn't told this, and doesn't need it. The key lists the quickest tap first.
- Taps that a strip of 120 seconds can't single out are replaced by others. After 2,000 tries the program gives up and saves nothing. Some limits allow no puzzle: with `--meet yes`, no interval can be a multiple of another.
- Taps of another level than `--level` are replaced too, within the same 2,000 tries, so the puzzle is the first of that level that the seed gives. Giving up takes under 10 seconds, and names `--level` even if the options allow no puzzle of any level.
- If the seed gives no tap of `--table`'s interval, or no puzzle at all, `--table` moves to another seed, below a million, that does. The code and the key's command have that seed, and never N, since a code with N in it would give a tap away (rule 5).
- `--table` gets 2,000 tries of its own, each of them with a tap of that interval. Giving up takes under 10 seconds, and names `--table`, and `--level` if one was asked for, even if the options allow no puzzle at all.
- A `--table` that isn't from `--shortest` to `--longest` is reported before those two are found to be in the wrong order, or too close for the taps.
- The blot is one stretch with a visible second on each side, even if that takes more than `--length`. It may hide no drop. The sheet then still asks what's under it.
- If the strip was lengthened, the key names the rival that its last second rules out.
- The key ends with the command that makes the puzzle again, in later versions too. It ends with `--level` and its word, unless that's `any`. The sheet has only its code, and shows no step or level.
- The sheet has a line for the pupil's name.
- A code whose options don't go together, such as `7-S12`, fails with the message and exit code that those options get.
- `--level` changes the code even when it keeps the puzzle, so `7` and `7-D1` have the same taps and strip.
- An option whose own value is wrong is reported before a clash with `--puzzle`, so `--puzzle 7 --taps 9` names only `--taps`.
- A page that's shrunk is centered from side to side, and its margins shrink with it.
- Only a key that would be shrunk below 60% is laid out wider. Its strip may then break into lines at other seconds than the sheet's.
- Files are replaced without asking. If the sheet can't be saved, the key isn't either, and the message has no code.
- If the disk fails at the very end of a save, the page is reported as not written, though its file may already hold the whole new page.
- If `--key` leads to the file, pipe or device that the sheet is saved or printed to, even by a link or by way of `/dev/tty`, only the sheet goes there, and the exit code is 2. That's a wrong option, so its message has no code. The program can't see past a pipe, so `drips --key a.svg | cat > a.svg` isn't caught. README.md has its limits at a terminal.
