#!/usr/bin/env python3
"""Reopens real files, pastes their lines into a real shell, and checks picks in Python."""
import cmath
import math
import os
import random
from pathlib import Path

from pictures import chunks_of, file_of, fractal, shown


def recorded_line(file):
    [text] = [data for name, data in chunks_of(file) if name == b"tEXt"]
    keyword, line = text.decode().split("\0")
    assert keyword == "fractal"
    return line


def round_trip(arguments):
    """Draws a.png, and returns its line. Reopening it or pasting the line has to redraw it."""
    fractal(f"-o a.png {arguments}")
    file = Path("a.png").read_bytes()
    line = recorded_line(file)
    assert shown("--from a.png") == line + "\n"

    fractal("--from a.png -o a.png")
    fractal(f"{line} -o b.png")
    assert Path("a.png").read_bytes() == Path("b.png").read_bytes() == file, line
    return line


def point_after(option, line):
    words = line.split()
    return tuple(map(float, words[words.index(option) + 1].split(",")))


rng = random.Random(1)
for _ in range(40):
    zoom, width, height = 10 ** rng.uniform(0, 13.5), rng.randint(1, 70), rng.randint(1, 70)
    re, im = rng.uniform(-1, 1) / zoom, 1 + rng.uniform(-1, 1) / zoom
    julia = rng.choice(["", "-j 0,1"])
    palette = rng.choice(["ink", "'Navy, #FC0, hsl(10 50% 50%)'"])
    line = round_trip(f"-c {re},{im} -z {zoom} {julia} -s {width}x{height} -p {palette} "
                      f"--density {rng.uniform(0.1, 9)} --shift {rng.uniform(-2, 2)} "
                      f"--min-limit {rng.randint(1, 2000)} --max-limit 2000")

    x, y, spacing = rng.randrange(width), rng.randrange(height), 3 / min(width, height) / zoom
    point = (re + (x + 0.5 - width / 2) * spacing, im - (y + 0.5 - height / 2) * spacing)
    assert point_after("--center", shown(f"--from a.png --at {x},{y}")) == point, line
    if not julia:
        assert point_after("--julia", shown(f"--from a.png --julia-at {x},{y}")) == point, line

# Turned pictures reopen too. Python's sines round differently, so its picks are only near.
for _ in range(20):
    zoom, angle = 10 ** rng.uniform(0, 13.5), rng.uniform(-360, 360)
    line = round_trip(f"-c 0,1 -z {zoom} --rotate {angle} {rng.choice(['', '-j 0,1'])} -s 70x30")
    assert point_after("--rotate", line) == (angle,)

    x, y = rng.randrange(70), rng.randrange(30)
    point = 1j + complex(x - 34.5, 14.5 - y) * cmath.rect(0.1 / zoom, -math.radians(angle))
    picked = complex(*point_after("--center", shown(f"--from a.png --at {x},{y}")))
    assert abs(picked - point) < 3e-16 + 1e-14 / zoom, line

# The settings come after 6 GB of the largest chunks there can be, which are holes in the file.
chunks = dict(chunks_of(Path("a.png").read_bytes()))
with open("huge.png", "wb") as huge:
    huge.write(file_of([(b"IHDR", chunks[b"IHDR"])]))
    for _ in range(3):
        huge.write(b"\x7f\xff\xff\xffIDAT")
        huge.seek(0x7fffffff + 4, os.SEEK_CUR)
    huge.write(file_of([(b"tEXt", chunks[b"tEXt"]), (b"IEND", b"")])[8:])
try:
    assert shown("--from huge.png") == line + "\n"
finally:
    os.remove("huge.png")
