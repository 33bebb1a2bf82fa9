# Reviews

## 2027-01-09, at a2981f4

### Bug: with `--table`, `--level` can replace a puzzle that already has that level
**Input:**

    drips --seed 15 --table 7 --steps
    drips --seed 15 --table 7 --level easy --steps

**The right answer:** the first puzzle is easy, so the second should have the same taps and strip. README.md says "If a seed and options already give the level, `--level` keeps those taps and that strip", as the ticket for levels did, and the ticket for `--table` says that it works along with all the other options.

**What it did:** it made two different puzzles, with exit code 0.
- The first is "Puzzle 679931 is easy", with taps every 5 from 4, every 7 from 2 and every 9 from 6.
- The second is "Puzzle 15-D1 is easy", with taps every 3 from 3, every 7 from 4 and every 9 from 2.

With `--table 7`, this happens for 79 of the seeds from 1 to 1,000, including 7 (medium) and 16 (easy). Both puzzles are sound, and each code makes its own pages again, so the harm is small.

Two other rules bear on it. `--seed 15 --level easy` has a 7 by itself, so `--table` has to leave the second answer as it is. And NOTES.md's rule 6 says that the same seed and options keep their puzzle in later versions, which covers the first.

### For the owner to decide
- **The answers can end up in the sheet's file.** NOTES.md names this gap. `drips --seed 7 --key a.svg | cat > a.svg` exited with 0 and left the key in a.svg, and no sheet, five times out of five. It takes naming one file twice, through a pipe.
- **Giving up doesn't mean that there's no such puzzle.** `--taps 4 --shortest 2 --longest 12 --meet yes --level easy --table 12` finds one for three of the seeds from 0 to 5, and exits with 1 for the other three. The message says to change the options, and doesn't mention that running it again, or with another seed, may do. That happened for 6 of the 684 classroom settings that I tried.

### What I tried, and found nothing wrong with
- About 42,000 random command lines over the whole range of every option, of which 35,000 gave a puzzle. A separate solver read each sheet back. It checked the one answer, each tap's own mark and row, the blot, the next meeting, `--table`, and that the code and "Made by" give both pages again. No key was below 60%, and no failure left a page.
- 600 more searches like the slowest known. None of these, or of the 42,000, took over 2 seconds.
- 1,500 command lines against the build from before `--table`. The exit codes, sheets and steps were the same.
- Malformed numbers and codes, clashing options, and the largest seed.
- Saving to a folder, a missing folder, a full or closed output, pipes, a hard link and a dangling link.
- Six pages in Chromium, by eye, including the tallest key and the longest code.

## 2027-01-09, a second look, at fc075af

The code is the same as in the review above, so its bug is still there. I looked where that review didn't.

### Bug, very small: `/dev/tty` gets the key onto the terminal that has the sheet
**Input,** at a terminal:

    drips --seed 7 --key /dev/tty
    drips --seed 7 --out /dev/tty --key /dev/stdout

**The right answer:** only the sheet, and exit code 2. NOTES.md says so for a `--key` that leads to the "file, pipe or device" that the sheet goes to, and that's what `--key $(tty)` and `--key /dev/stderr` get at the same terminal.

**What it did:** each printed the sheet and then the key, and exited with 0. Nothing is lost and no file is touched, so it may be enough to name the exception in NOTES.md.

### For the owner to decide
- **A new sheet can be left beside an old key.** NOTES.md says that the sheet stays if the key can't be saved. After `drips --seed 1 -o a.svg -k k.svg`, I ran the same with `--seed 2` under `ulimit -f 18`, which leaves room for only the sheet. It exited with 3 and named k.svg, and left puzzle 2 beside the key to puzzle 1. Forty runs at once to the same two files also left an odd pair, and all exited with 0. Each page was whole, and the codes on them show the mismatch.

### What I tried, and found nothing wrong with
- The key's words: its working, its reason that the taps never meet, its last rival, the steps and the level. I put 10,000 random command lines through test/solve.py's checks, without its search for a second answer. For each of the 9,469 that gave a puzzle, asking for its own level kept its steps.
- 3,000 command lines against the first finished version (ca2954a) and the one that added codes (d1a066b). The exit codes, taps, strips and answers were the same.
- What comes out of the printer. I read four of Chromium's PDFs, on A4 and US Letter, and nothing was cut off. On 792 pages in two fonts, no words overlapped other words or a shape.
- A class set: seeds 1 to 1,000 with each of nine settings, seven of them with `--table`. At least 27 of the first 30 seeds had different taps. 200 runs started together without `--seed` got 200 codes.
- About 14,000 searches with `--table`, 2,200 of them bred to be slow. None took over 2 seconds. The slowest that test/run.sh has took 3.4.
- A save that's cut short, which leaves the old file whole. A private key file, which stays private. Descriptors, `>(…)`, a loop of links, and very long or non-UTF-8 names.
- Repeated options, where the last one wins, and near misses such as `-key`, `-o -` and a code with a pasted hyphen or space, which are refused.
