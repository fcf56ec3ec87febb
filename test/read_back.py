#!/usr/bin/env python3
"""Runs the built program, and checks its files with Python's zlib and Python's own arithmetic."""
from formulas import escapes
from pictures import draw, unfilter


def check_outline(arguments, center, start):
    width, height, rows = draw(f"-s 200x150 --smooth 1 --max-limit 40 {arguments}")
    for y, row in enumerate(unfilter(width, rows)):
        for x in range(width):
            point = center + complex(x + 0.5 - width / 2, height / 2 - y - 0.5) * 3 / height
            assert any(row[3 * x:3 * x + 3]) == escapes(*start(point), 40), (arguments, x, y)


check_outline("", -0.6, lambda point: (0, point))
check_outline("--julia -0.8,0.156", 0, lambda point: (point, -0.8 + 0.156j))

# A large print, a very wide strip and a very tall one.
assert draw("-s 9000x6000")[:2] == (9000, 6000)
assert draw("-s 1000000x2 -z 400000")[:2] == (1000000, 2)
assert draw("-s 2x1000000 -z 400000")[:2] == (2, 1000000)

# A few orbits merge here, but too few to refuse it.
assert draw("-j 0,1 -z 1e6")[:2] == (1200, 800)
