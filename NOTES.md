# Notes

## Open questions about the spec
- The spec doesn't say when a tile is "unsettled". No finite limit can show that every dark pixel
  stays dark, so any rule for stopping is a judgment. The one below can leave a pixel black that
  would have escaped before `--max-limit`. Setting `--min-limit` to the same number rules that out.
- The spec doesn't say how many pixels have to merge before a zoom is "too deep". Right beside 0, a
  Julia set's orbits merge well before the rest do. A picture is refused once that affects about
  1/64 of it, so just short of that, a spot some ten pixels wide can look wrong.

## Rules that must always hold
1. Every pixel's escape count is the one that a plain loop gives, doing the same arithmetic.
2. Resuming a tile gives the same counts as starting it with the higher limit.
3. A zoom too deep to tell neighboring pixels apart is refused, and an ordinary zoom isn't.
4. The limit rises only where the picture needs it, and never past the highest that I allow.
5. Smoothing changes only the pixels on an edge.
6. The file holds exactly the picture that was drawn, and a failed run leaves my old file alone.

## Other rules
- The arithmetic is 64-bit floats with fused multiply-adds, and the circle has a radius of 256.
- A pixel that hasn't escaped by its tile's last limit is black.
- A tile is settled when each orbit has escaped, has repeated itself exactly, or is known to be
  inside the set. Until then, its limit doubles.
- A Julia tile whose limit is at least 16,384, and 8 times its highest escape count, runs 32 of its
  orbits to `--max-limit`. If none escapes or repeats, the tile stops there, and counts as unsettled.
- Pixels have to be at least 4.5e-16 apart, times the center's larger part if that's above 1. They
  can't be more than 1e30 apart.
- A pixel is on an edge if a channel differs by more than 8 from one of its eight neighbors'. Its
  samples settle under limits of their own, and are averaged as light.
- A summary goes to standard error. It counts tiles by their pixels' centers, and not their samples.
- `--min-limit` defaults to 256, or to `--max-limit` if that's lower.
- A file that exists already is replaced.
