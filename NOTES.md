# Notes

## Rules that must always hold
1. In either fractal, a point is colored by the escape count that a plain loop gives, doing the same
   arithmetic. It's black just when that loop hasn't escaped by `--max-limit`.
2. Resuming a tile gives the same counts as starting it with the higher limit, so `--min-limit`
   never changes a pixel.
3. A zoom too deep to tell neighboring pixels apart is refused, however the settings arrive, and an
   ordinary zoom isn't.
4. The limit rises only where the picture needs it, and never past `--max-limit`.
5. Smoothing changes only the pixels on an edge, which are those with a channel that differs by more
   than 8 from one of their eight neighbors'.
6. The file holds exactly the picture that was drawn, and a failed run leaves my old file alone.
7. Reopening a picture with nothing changed gives the same file, byte for byte, however deep its
   zoom. So does pasting its line.
8. `--at` and `--julia-at` give exactly the point that was iterated for that pixel's center. If a
   file gives no center and I type `--julia`, `--at` counts around 0,0, where that's drawn.
9. A file that I was sent never chooses what gets written, and a small one can't fill my memory by
   being unpacked.
10. With `--smooth 1`, a multiple of 90 degrees gives exactly the pixels of an unturned picture
    that's turned in an editor. For a quarter turn, that's one with the width and height swapped.

## Other rules
**Drawing**
- The arithmetic is 64-bit floats with fused multiply-adds, and the circle has a radius of 256.
- The samples that smooth a tile's edges settle as its pixels do, under limits of their own, and are
  averaged as light. The summary doesn't count them.
- `--min-limit` is compared with the `--max-limit` that's in force, which may be the source's.

**Zooms**
- At any angle, pixels have to be at least 4.5e-16 apart, times the center's larger part if that's
  above 1. They can't be more than 1e30 apart.
- A refusal names the deepest zoom that the coordinates allow, if that zoom would be accepted.
- A source's zoom may be too deep if I replace it or the size, but nothing can be picked from a
  source whose own pixels' coordinates can't be told apart.

**The line of settings**
- A number has an exponent only below 0.000001 or from 1e+21 up, and a negative zero is written as
  `-0`. `--shift` and `--rotate` are written as they were given, even as -3 or 360, except that an
  angle of 0 or -0 is left out.
- `--show` writes no file even with `--out`, and prints no summary.

**Reopening and picking**
- A settings file is one line, quoted as in a shell, with any blank space around it. As on the
  command line, it may use short names such as `-z`, and the last of a repeated option counts.
- A `fractal` chunk is malformed if it's cut short, has a zero in its text, names an unknown kind of
  compression, or has bytes after its compressed text. A later chunk doesn't stand in for it. An
  `iTXt`'s language and translated keyword are ignored, and so is its method if it isn't compressed.
  Other chunks' checksums and the pixels aren't checked.
- If neither a file nor I give a center, it's the default for the fractal that's drawn.
- Picks count a turned source's pixels as I see them. Each keeps the source's angle unless I type
  one, and that includes `--julia-at`.
- A box's zoom is rounded like any float, so the box fits to within that rounding.
