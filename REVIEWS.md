# Reviews

## 2027-01-07, at a15d623
One bug, which costs time. I found no wrong escape, no panic and no lost file.

### Bug: a zoomed Julia view takes minutes when `--max-limit` is high, though no tile needs it
    tmp/main -j 0.25,0 -c 0.5,0 -z 3800 --max-limit 300000000 -o tmp/cusp.png

**Right answer:** the picture, in a second or so. Every tile settles by a limit of 1,048,576, and
SPEC.md raises the limit only where the picture needs it. README.md names 0.25 as a constant that
isn't slow. A user could well get here, since at the default limit this view's summary says "A
higher --max-limit may show more".

**What it did:** it took 3 min 40 s, on one core. The pixels are those that `--max-limit 2000000`
gives in 1.3 s. The time grows with `--max-limit`, but not at a slightly lower zoom:

| `--max-limit` | `-z 3700` | `-z 3800` |
|-|-|-|
| 1000000, the default | 0.06 s | 0.9 s |
| 10000000 | 0.05 s | 8 s |
| 100000000 | 0.05 s | 80 s |

`--show`, which draws nothing, is as slow. A 9000x6000 print of this place is slow at `-z 600`, and
not at `-z 400`. It happens with -0.75 too: `-j -0.75,0 -c 1.5,0 -z 3800 --max-limit 100000000 --show`
takes 10 s, where `-z 3700` is drawn in 0.6 s.

### Known gaps, for the owner to decide
1. **Should a Julia picture with a false black spot be drawn with no warning?** README.md admits to
   one of 16 pixels. In a print it's larger: `-j 0,1 -z 1e6 -s 9000x6000` has one 36 pixels wide, in
   the very middle of a set that has no inside. A very long picture also gets past the check:
   `-j 0,1 -z 1e7` is refused at 600x400 and 5600x400, but drawn at 6400x400, with blocks around 340
   black pixels. With 128-bit floats, all 340 escape within 76 steps.
2. **Should a pick from a text file with no center follow a typed `--julia`?** If style.txt holds
   `-p ink -s 600x400`, then `--from style.txt -j -0.8,0.156` is centered on 0,0. Add `--at 300,200`,
   that picture's middle, and the center jumps 160 pixels to -0.59625,-0.00375. Add
   `--box 0,0,600,400`, and the set is pushed to the right, as the last ticket complained. NOTES.md
   chooses this, but nothing tells the user.

### What I tried
- 5,440 random views of both fractals, near the rims of bulbs and tiny copies, at random angles and
  limits. Each was black just where a plain loop in C doesn't escape. A third were also smoothed,
  and gave the same file when reopened, and when run with `--min-limit` at the maximum.
- 3,300 deep Julia views of ordinary shapes, against a count of neighbors whose orbits become equal.
  None that was accepted had more than 0.6% of them.
- Every multiple of 90 degrees against an editor's turn, at odd sizes and zooms of up to 10¹³. Picks
  from turned sources, and at the largest size.
- Extreme numbers, odd palettes, and sizes from 1x1 to 1000000x1 and 1x1000000. I didn't draw the
  widest size that's allowed.
- Settings files with odd spacing, repeats, and options that don't belong. Pictures that were cut
  short or damaged at each of their first 220 bytes, or had another picture inside.
- Links, pipes, the program piped into itself, redrawing in place, a full disk and Ctrl-C. Ctrl-C
  keeps the old picture, and leaves a hidden, partly written file beside it.
