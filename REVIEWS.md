# Reviews

## 2027-01-07, at a15d623
One bug, which costs time. I found no wrong escape, no panic and no lost file.

### Bug: a zoomed Julia view takes minutes when `--max-limit` is high, though no tile needs it
    tmp/main -j 0.25,0 -c 0.5,0 -z 3800 --max-limit 300000000 -o tmp/cusp.png

**Right answer:** the picture, in a second or so. Every tile settles by a limit of 1,048,576, and
SPEC.md raises the limit only where the picture needs it. README.md names 0.25 as a constant that
isn't slow. A user could well get here, since at the default limit this view's summary says "A
higher --max-limit may show more".

**What it did:** it took 3 min 40 s, on one core. The pixels are those that `--max-limit 2000000`
gives in 1.3 s. The time grows with `--max-limit`, but not at a slightly lower zoom:

| `--max-limit` | `-z 3700` | `-z 3800` |
|-|-|-|
| 1000000, the default | 0.06 s | 0.9 s |
| 10000000 | 0.05 s | 8 s |
| 100000000 | 0.05 s | 80 s |

`--show`, which draws nothing, is as slow. A 9000x6000 print of this place is slow at `-z 600`, and
not at `-z 400`. It happens with -0.75 too: `-j -0.75,0 -c 1.5,0 -z 3800 --max-limit 100000000 --show`
takes 10 s, where `-z 3700` is drawn in 0.6 s.

### Known gaps, for the owner to decide
1. **Should a Julia picture with a false black spot be drawn with no warning?** README.md admits to
   one of 16 pixels. In a print it's larger: `-j 0,1 -z 1e6 -s 9000x6000` has one 36 pixels wide, in
   the very middle of a set that has no inside. A very long picture also gets past the check:
   `-j 0,1 -z 1e7` is refused at 600x400 and 5600x400, but drawn at 6400x400, with blocks around 340
   black pixels. With 128-bit floats, all 340 escape within 76 steps.
2. **Should a pick from a text file with no center follow a typed `--julia`?** If style.txt holds
   `-p ink -s 600x400`, then `--from style.txt -j -0.8,0.156` is centered on 0,0. Add `--at 300,200`,
   that picture's middle, and the center jumps 160 pixels to -0.59625,-0.00375. Add
   `--box 0,0,600,400`, and the set is pushed to the right, as the last ticket complained. NOTES.md
   chooses this, but nothing tells the user.

### What I tried
- 5,440 random views of both fractals, near the rims of bulbs and tiny copies, at random angles and
  limits. Each was black just where a plain loop in C doesn't escape. A third were also smoothed,
  and gave the same file when reopened, and when run with `--min-limit` at the maximum.
- 3,300 deep Julia views of ordinary shapes, against a count of neighbors whose orbits become equal.
  None that was accepted had more than 0.6% of them.
- Every multiple of 90 degrees against an editor's turn, at odd sizes and zooms of up to 10¹³. Picks
  from turned sources, and at the largest size.
- Extreme numbers, odd palettes, and sizes from 1x1 to 1000000x1 and 1x1000000. I didn't draw the
  widest size that's allowed.
- Settings files with odd spacing, repeats, and options that don't belong. Pictures that were cut
  short or damaged at each of their first 220 bytes, or had another picture inside.
- Links, pipes, the program piped into itself, redrawing in place, a full disk and Ctrl-C. Ctrl-C
  keeps the old picture, and leaves a hidden, partly written file beside it.

## 2027-01-07, a second look, at 985ada1
One more bug, which also costs time. I found no wrong pixel, no panic and no lost file. The code
hasn't changed since the review above, so its bug and its questions are still open.

### Bug: Mandelbrot views near a bulb's neck take minutes, mostly on plain black
    tmp/main -c -0.124038,0.6495239 -z 2e5 -s 3600x2400 -o tmp/valley.png

This is the valley under the large top bulb, with every limit at its default. Its upper half is
inside that bulb.

**Right answer:** the picture, with next to no time spent on that half. SPEC.md raises the limit only
where the picture needs it, and README.md says that only Julia pictures are slow. The matching place
in the seahorse valley, `-c -0.7500125,0.0025 -z 8e4`, takes 10 s at this size.

**What it did:** it took 2 min 11 s on four cores, and 16 s at 1200x800. Three quarters of that goes
to the black half: the top 376 rows of the preview, drawn by themselves, take 12 s.

Other necks are slow too. Each of these 1200x800 views is all black, and well inside the set:

| View | Where | Time | Highest limit | Unsettled tiles |
|-|-|-|-|-|
| `-c -0.75001,0 -z 1e6` | the largest bulb's neck | under 0.1 s | 256 | none |
| `-c -1.25001,0 -z 1e6` | the next bulb's | 25 s | 1,000,000 | all 247 |
| `-c -0.125,0.64953 -z 1e6` | the top bulb's | 25 s | 1,000,000 | all 247 |

The last two say "A higher --max-limit may show more", though there's nothing more to show. The
cusps of tiny copies behave in the same way.

### A known gap, for the owner to decide
**Should a picture still open if an editor has stored its settings as `zTXt` or `iTXt`?** NOTES.md
says that those chunks aren't read. With the same line in either, `--from` exits with 2 and says "it
holds no settings", so the user would think that they're lost. I made those files by hand, and didn't
try a real editor.

### What I tried
- Whether a parked point escapes late. 2,800 small views of both fractals, with points or constants
  as near as 1e-9 of a bulb's size to its rim, at `--max-limit 20000000`. Each gave the same file as
  a run that starts at that limit, and so parks nothing.
- The times of 16,500 views inside bulbs and tiny copies, and of their Julia sets. That found the bug.
- Smoothing, against a picture that's 2 to 16 times as large and averaged as light, in 60 views with
  mixed angles, palettes and limits. Each edge matched to within one level, and no other inner pixel
  changed.
- Julia zooms that are too shallow to be checked for merged orbits, with constants just outside a
  cusp or a neck, against arithmetic with twice the digits. In `-j -0.75,0.00001 -z 3700`, 8% of the
  sampled neighbors' orbits merge, but every count is right. In 28 such views, no more than about 2%
  of the sampled pixels had a count that was far enough off to show.
- Memory and time at 64x5000000, 5000000x64 (1.4 GB) and 20000000x1, with `--smooth 16` on a print,
  and with the highest `--max-limit`.
- Eight runs saving to one file at once, a private file's mode, and names that are 255 bytes long,
  aren't UTF-8 or are a folder's.
- Palettes in `rgb()`, `hsl()` and `oklch()`, which reopen as the same file. Settings files with
  comments, shell syntax, `--` and terminal escapes.
