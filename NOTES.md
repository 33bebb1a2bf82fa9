# Notes

## Open questions about the spec
- **Which starting points are allowed?** The spec doesn't say. Seconds are numbered from 1, and the taps were dripping before the strip began, so a first drop falls from second 1 to the tap's interval. The sheet prints this limit.
- **"Next" after when?** It's taken to mean the first second after the strip's last, even if the taps also coincide on the strip.
- **Is there sound?** The spec gives WAV as the format for sound, but describes only pictures. The program makes only SVG.

## Rules that must always hold
1. My puzzle has one answer: no other set of taps within the printed limits makes the marks that I can see, whatever their order.
2. Every tap has a drop that I can see and that no other tap explains.
3. The strip tells the truth: outside the blot, a second has a mark exactly when some tap drips.
4. I'm asked when all the taps coincide only if they really will, and the key names the very next time.
5. The key answers my sheet, and my sheet doesn't give away the taps or what's under the blot.
6. The same seed and options make the same puzzle again.
