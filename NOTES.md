# Notes

## Open questions about the spec
- The spec doesn't say when a tile is "unsettled". No finite limit can show that every dark pixel
  stays dark, so any rule for stopping is a judgment.

## Rules that must always hold
1. Every pixel's escape count is the one that a plain loop gives, doing the same arithmetic.
2. Resuming a tile gives the same counts as starting it with the higher limit.
3. A zoom too deep to tell neighboring pixels apart is refused, and an ordinary zoom isn't.
4. The limit rises only where the picture needs it, and never past the highest that I allow.
5. Smoothing changes only the pixels on an edge.
6. The file holds exactly the picture that was drawn, and a failed run leaves my old file alone.
