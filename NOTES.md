# Notes

## Open questions about the spec
None.

## Rules that must always hold
1. Every pixel's escape count is the one that a plain loop gives, doing the same arithmetic.
2. Resuming a tile gives the same counts as starting it with the higher limit.
3. A zoom too deep to tell neighboring pixels apart is refused, and an ordinary zoom isn't.
4. The limit rises only where the picture needs it, and never past the highest that I allow.
5. Smoothing changes only the pixels on an edge.
6. The file holds exactly the picture that was drawn, and a failed run leaves my old file alone.
7. In either fractal, a point that the plain loop takes out of the circle within `--max-limit` is
   colored by that count.
8. `--min-limit` never changes a pixel.

## Other rules
- The arithmetic is 64-bit floats with fused multiply-adds, and the circle has a radius of 256.
- A pixel that hasn't escaped by `--max-limit` is black.
- A tile is settled when each orbit has escaped, has repeated itself exactly, or is known to be
  inside the set. Until then, its limit doubles, and only `--max-limit` leaves it unsettled. The
  same goes for the samples that smooth its edges.
- A Julia set's orbit is known to be inside once it has reached a trap that it can never leave.
- Pixels have to be at least 4.5e-16 apart, times the center's larger part if that's above 1. They
  can't be more than 1e30 apart.
- A refusal names the deepest zoom that the coordinates allow, if that zoom would be accepted.
- A pixel is on an edge if a channel differs by more than 8 from one of its eight neighbors'. Its
  samples settle under limits of their own, and are averaged as light.
- A summary goes to standard error. It counts tiles by their pixels' centers, and not their samples.
- `--min-limit` defaults to 256, or to `--max-limit` if that's lower.
- A file that exists already is replaced.
