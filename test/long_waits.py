#!/usr/bin/env python3
"""Checks that no time goes to following orbits whose fate is known."""
from pictures import draw, run


def is_black(arguments):
    """Each row begins with its filter, and the rest of it would be zeros."""
    _, height, rows = draw(arguments)
    return rows.count(0) == len(rows) - height


# Two necks, and a small copy's cusp. No tile is resumed, so each takes a moment.
for view in ["-c -1.25001,0 -z 1e6", "-c -0.125,0.64953 -z 1e6", "-c -1.7500000001,0 -z 1e11"]:
    summary = run(view)[1]
    assert summary == "fractal: drew 247 tiles, and resumed 0. The highest limit was 256\n", summary
    assert is_black(view), view

# These are the top 256 rows of the valley under the top bulb.
summary = run("-c -0.124038,0.649529 -z 6.25e5 -s 1200x256")[1]
assert summary == "fractal: drew 76 tiles, and resumed 0. The highest limit was 256\n", summary
