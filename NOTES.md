# Notes

## Open questions about the spec
- Should a chunk that isn't compressed be damaged too if its line has over 1,000,000 bytes? For now
  it isn't, since it unpacks to nothing larger, and any picture that was drawn has to reopen.

## Rules that must always hold
1. Every pixel's escape count is the one that a plain loop gives, doing the same arithmetic.
2. Resuming a tile gives the same counts as starting it with the higher limit.
3. A zoom too deep to tell neighboring pixels apart is refused, however the settings arrive, and an
   ordinary zoom isn't.
4. The limit rises only where the picture needs it, and never past the highest that I allow.
5. Smoothing changes only the pixels on an edge.
6. The file holds exactly the picture that was drawn, and a failed run leaves my old file alone.
7. In either fractal, a point that the plain loop takes out of the circle within `--max-limit` is
   colored by that count.
8. `--min-limit` never changes a pixel.
9. Reopening a picture with nothing changed gives the same file, byte for byte, however deep its
   zoom. So does pasting its line.
10. `--at` and `--julia-at` give exactly the point that was iterated for that pixel's center.
    If a file gives no center and I type `--julia`, `--at` counts around 0,0, where that's drawn.
11. A file that I was sent never chooses what gets written.
12. With `--smooth 1`, a multiple of 90 degrees gives exactly the pixels of an unturned picture
    that's turned in an editor. For a quarter turn, that's one with the width and height swapped.
13. A small file that I was sent can't fill my memory by being unpacked.

## Other rules
- The arithmetic is 64-bit floats with fused multiply-adds, and the circle has a radius of 256.
- A pixel that hasn't escaped by `--max-limit` is black.
- A tile is settled when each orbit has escaped, has repeated itself exactly, or is known to be
  inside the set. Until then, its limit doubles, and only `--max-limit` leaves it unsettled. The
  same goes for the samples that smooth its edges.
- A Julia set's orbit is known to be inside once it has reached a trap that it can never leave.
- Pixels have to be at least 4.5e-16 apart, times the center's larger part if that's above 1. They
  can't be more than 1e30 apart. Both limits are the same at every angle.
- A refusal names the deepest zoom that the coordinates allow, if that zoom would be accepted.
- A pixel is on an edge if a channel differs by more than 8 from one of its eight neighbors'. Its
  samples settle under limits of their own, and are averaged as light.
- A summary goes to standard error. It counts tiles by their pixels' centers, and not their samples.
- `--min-limit` defaults to 256, or to `--max-limit` if that's lower.
- A file that exists already is replaced.
- A number in the settings line has an exponent only below 0.000001 or from 1e+21 up. A negative
  zero is written as `-0`, and `--shift` as it was given, even outside 0 to 1.
- An angle is written as it was given, so `--rotate 360` stays in the line. 0 and -0 are left out.
- `--show` writes no file even with `--out`, and prints no summary.
- A settings file is one line, quoted as in a shell, with any blank space around it. As on the
  command line, it may use short names such as `-z`, and the last of a repeated option counts.
- A `fractal` chunk is malformed if it's cut short, has a zero in its text, names an unknown kind of
  compression, or has bytes after its compressed text. A later chunk doesn't stand in for it. An
  `iTXt`'s language and translated keyword are ignored, and so is its method if it isn't compressed.
  Other chunks' checksums and the pixels aren't checked.
- A source's zoom may be too deep if I replace it or the size, but nothing can be picked from a
  source whose own pixels' coordinates can't be told apart.
- `--min-limit` is compared with the `--max-limit` that's in force, which may be the source's.
- A box's zoom is rounded like any float, so the box fits to within that rounding.
- Picks count a turned source's pixels as I see them. Each keeps the source's angle unless I type
  one, and that includes `--julia-at`.
- If neither a file nor I give a center, it's the default for the fractal that's drawn.
