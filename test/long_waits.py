#!/usr/bin/env python3
"""Checks that no time goes to following orbits whose fate is known."""
import cmath
import random
import re
import resource

from formulas import points_with
from pictures import draw, run, without_settings


def is_black(arguments):
    """Each row begins with its filter, and the rest of it would be zeros."""
    _, height, rows = draw(arguments)
    return rows.count(0) == len(rows) - height


# Two necks, and a small copy's cusp. No tile is resumed, so each takes a moment.
for view in ["-c -1.25001,0 -z 1e6", "-c -0.125,0.64953 -z 1e6", "-c -1.7500000001,0 -z 1e11"]:
    summary = run(view)[1]
    assert summary == "fractal: drew 247 tiles, and resumed 0. The highest limit was 256\n", summary
    assert is_black(view), view

# These are the top 256 rows of the valley under the top bulb.
summary = run("-c -0.124038,0.649529 -z 6.25e5 -s 1200x256")[1]
assert summary == "fractal: drew 76 tiles, and resumed 0. The highest limit was 256\n", summary


def timed(arguments):
    """Returns the processor's seconds, which a busy machine hardly changes, and the output."""
    before = resource.getrusage(resource.RUSAGE_CHILDREN).ru_utime
    output, summary = run(arguments)
    seconds = resource.getrusage(resource.RUSAGE_CHILDREN).ru_utime - before
    return seconds, output, summary


# From a zoom of 3750, a Julia view of this size is checked for merged orbits.
cusp = "-j 0.25,0 -c 0.5,0"
unchecked = timed(f"{cusp} -z 3700 --max-limit 100000000")[0]
seconds, file, summary = timed(f"{cusp} -z 3800 --max-limit 100000000")
assert seconds < 3 * unchecked, (seconds, unchecked)
assert summary.endswith("The highest limit was 1048576\n"), summary
assert without_settings(file) == without_settings(run(f"{cusp} -z 3800 --max-limit 2000000")[0])

seconds, line, _ = timed("-j -0.75,0 -c 1.5,0 -z 3800 --max-limit 300000000 --show")
assert seconds < 0.5, seconds
assert line == (b"--center 1.5,0 --zoom 3800 --julia -0.75,0 --size 1200x800 --palette ocean "
                b"--density 1 --shift 0 --smooth 3 --max-limit 300000000\n")


def slow_constants(rng):
    """Their Julia sets' orbits close in on a cycle slowly, and the last four's hardly at all."""
    for _ in range(12):
        multiplier = cmath.rect(1 - 10 ** rng.uniform(-4.3, -3), rng.uniform(0, cmath.tau))
        yield rng.choice(points_with(multiplier))
    yield from [-1.25002, -1.7500001, 0.25, -0.75, 0.25 - 1e-14, -0.75 + 1e-8]


# A limit that's above the one that a picture reports adds no time, at 0 or at either fixed point.
rng = random.Random(1)
for c in slow_constants(rng):
    root = cmath.sqrt(0.25 - c)
    for center in [0, 0.5 - root, 0.5 + root]:
        zoom = 10 ** rng.uniform(5.3, 9)
        view = f"-j {c.real},{c.imag} -c {center.real},{center.imag} -z {zoom} -s 16x16 --smooth 1"
        needed = re.search(r"limit was (\d+)", run(view)[1])[1]
        enough = timed(f"{view} --max-limit {needed} --show")[0]
        seconds = timed(f"{view} --max-limit {2 ** 56} --show")[0]
        assert seconds < 4 * enough + 0.5, (view, seconds, enough)
