#!/usr/bin/env python3
"""Runs the built program, and checks its files with Python's zlib and Python's own arithmetic."""
import os
import struct
import subprocess
import zlib


def draw(arguments):
    """Returns the width, the height and the filtered rows of the picture that's printed."""
    command = [os.environ["PROGRAM"], "-o", "-", *arguments.split()]
    file = subprocess.run(command, check=True, stdout=subprocess.PIPE).stdout
    assert file[:8] == b"\x89PNG\r\n\x1a\n" and file[-8:-4] == b"IEND"

    at, stream = 8, bytearray()
    while at < len(file):
        size, name = struct.unpack_from(">I4s", file, at)
        end = at + 8 + size
        assert struct.unpack_from(">I", file, end)[0] == zlib.crc32(file[at + 4:end])
        if name == b"IDAT":
            stream += file[at + 8:end]
        at = end + 4

    width, height = struct.unpack_from(">II", file, 16)
    rows = zlib.decompress(stream)
    assert len(rows) == height * (1 + 3 * width)
    return width, height, rows


def unfilter(width, rows):
    above = bytes(3 + 3 * width)
    for start in range(0, len(rows), 1 + 3 * width):
        row = bytearray(3)
        for i, byte in enumerate(rows[start + 1:start + 1 + 3 * width]):
            a, b, c = row[i], above[i + 3], above[i]
            paeth = min((a, b, c), key=lambda guess: abs(a + b - c - guess))
            row.append((byte + {1: a, 4: paeth}[rows[start]]) % 256)
        yield row[3:]
        above = row


def escapes(z, c, limit):
    for _ in range(limit):
        z = z * z + c
        if abs(z) > 256:
            return True
    return False


def check_outline(arguments, center, start):
    # Python rounds each step differently, so the limit is too low for that to add up.
    width, height, rows = draw(f"-s 200x150 --smooth 1 --max-limit 40 {arguments}")
    for y, row in enumerate(unfilter(width, rows)):
        for x in range(width):
            point = center + complex(x + 0.5 - width / 2, height / 2 - y - 0.5) * 3 / height
            assert any(row[3 * x:3 * x + 3]) == escapes(*start(point), 40), (arguments, x, y)


check_outline("", -0.6, lambda point: (0, point))
check_outline("--julia -0.8,0.156", 0, lambda point: (point, -0.8 + 0.156j))

# A large print, a very wide strip and a very tall one.
assert draw("-s 9000x6000")[:2] == (9000, 6000)
assert draw("-s 1000000x2 -z 400000")[:2] == (1000000, 2)
assert draw("-s 2x1000000 -z 400000")[:2] == (2, 1000000)
