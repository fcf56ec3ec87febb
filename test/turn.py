#!/usr/bin/env python3
"""Checks turned pictures against unturned ones, and against Python's own arithmetic."""
import cmath
import math

from formulas import escapes
from pictures import draw, unfilter


def pixels(arguments):
    width, _, rows = draw(arguments)
    return [[bytes(row[i:i + 3]) for i in range(0, len(row), 3)] for row in unfilter(width, rows)]


def quarter_turned(rows):
    """Turns a picture counterclockwise, as an editor does."""
    return [list(column) for column in zip(*rows)][::-1]


# An odd side puts a line of pixels on an axis. The deep views are near the last zoom for this size.
for view in [
    "-c -0.6,0",
    "-c -1.401155,-0 -z 3000",
    "-c 0.25,0 -z 3000",
    "-c -0.743643887037151,0.13182590420533 -z 9e13",
    "-c 0,1 -z 9e13 --density 50",
    "-j -0.8,0.156 -c 0.1,0.2 -z 1.3",
    "-j -0.75,0 -c -0,-0",
    "-j 0,1 -c 0,1 -z 9e13 --density 50",
]:
    for width, height in [(131, 70), (66, 129)]:
        edited = pixels(f"{view} --smooth 1 -s {width}x{height}")
        for angle in [90, 180, 270, 360]:
            edited = quarter_turned(edited)
            for same in [angle, angle - 360] + [-360] * (angle == 360):
                turned = f"{view} --smooth 1 -s {len(edited[0])}x{len(edited)} --rotate {same}"
                assert pixels(turned) == edited, turned

for angle in [22.5, 45, -100.25, 200]:
    back = cmath.rect(3 / 90, -math.radians(angle))
    for view, start in [("", lambda p: (0, p)), ("-j -0.8,0.156", lambda p: (p, -0.8 + 0.156j))]:
        rows = pixels(f"{view} -c -0.4,0.3 -s 130x90 --smooth 1 --max-limit 20 --rotate {angle}")
        for y, row in enumerate(rows):
            for x, pixel in enumerate(row):
                point = -0.4 + 0.3j + complex(x + 0.5 - 65, 45 - y - 0.5) * back
                assert any(pixel) == escapes(*start(point), 20), (view, angle, x, y)

# A poster, and a very wide strip.
assert draw("-s 6000x9000 --rotate -90")[:2] == (6000, 9000)
assert draw("-s 1000000x2 -z 400000 --rotate 30")[:2] == (1000000, 2)
