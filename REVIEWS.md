# Reviews

## 2027-01-09, at a2981f4

### Bug: with `--table`, `--level` can replace a puzzle that already has that level
**Input:**

    drips --seed 15 --table 7 --steps
    drips --seed 15 --table 7 --level easy --steps

**The right answer:** the first puzzle is easy, so the second should have the same taps and strip. README.md says "If a seed and options already give the level, `--level` keeps those taps and that strip", as the ticket for levels did, and the ticket for `--table` says that it works along with all the other options.

**What it did:** it made two different puzzles, with exit code 0.
- The first is "Puzzle 679931 is easy", with taps every 5 from 4, every 7 from 2 and every 9 from 6.
- The second is "Puzzle 15-D1 is easy", with taps every 3 from 3, every 7 from 4 and every 9 from 2.

With `--table 7`, this happens for 79 of the seeds from 1 to 1,000, including 7 (medium) and 16 (easy). Both puzzles are sound, and each code makes its own pages again, so the harm is small.

Two other rules bear on it. `--seed 15 --level easy` has a 7 by itself, so `--table` has to leave the second answer as it is. And NOTES.md's rule 6 says that the same seed and options keep their puzzle in later versions, which covers the first.

### For the owner to decide
- **The answers can end up in the sheet's file.** NOTES.md names this gap. `drips --seed 7 --key a.svg | cat > a.svg` exited with 0 and left the key in a.svg, and no sheet, five times out of five. It takes naming one file twice, through a pipe.
- **Giving up doesn't mean that there's no such puzzle.** `--taps 4 --shortest 2 --longest 12 --meet yes --level easy --table 12` finds one for three of the seeds from 0 to 5, and exits with 1 for the other three. The message says to change the options, and doesn't mention that running it again, or with another seed, may do. That happened for 6 of the 684 classroom settings that I tried.

### What I tried, and found nothing wrong with
- About 42,000 random command lines over the whole range of every option, of which 35,000 gave a puzzle. A separate solver read each sheet back. It checked the one answer, each tap's own mark and row, the blot, the next meeting, `--table`, and that the code and "Made by" give both pages again. No key was below 60%, and no failure left a page.
- 600 more searches like the slowest known. None of these, or of the 42,000, took over 2 seconds.
- 1,500 command lines against the build from before `--table`. The exit codes, sheets and steps were the same.
- Malformed numbers and codes, clashing options, and the largest seed.
- Saving to a folder, a missing folder, a full or closed output, pipes, a hard link and a dangling link.
- Six pages in Chromium, by eye, including the tallest key and the longest code.
