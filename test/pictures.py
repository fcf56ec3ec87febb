"""Lets the scripts run the built program, and read its files with Python's zlib."""
import os
import struct
import subprocess
import zlib


def run(arguments):
    """Returns the file that's printed, and the summary."""
    command = [os.environ["PROGRAM"], "-o", "-", *arguments.split()]
    done = subprocess.run(command, capture_output=True)
    assert done.returncode == 0, (arguments, done.stderr)
    return done.stdout, done.stderr.decode()


def draw(arguments):
    """Returns the width, the height and the filtered rows of the picture that's printed."""
    file, _ = run(arguments)
    assert file[:8] == b"\x89PNG\r\n\x1a\n" and file[-8:-4] == b"IEND"

    at, stream = 8, bytearray()
    while at < len(file):
        size, name = struct.unpack_from(">I4s", file, at)
        end = at + 8 + size
        assert struct.unpack_from(">I", file, end)[0] == zlib.crc32(file[at + 4:end])
        if name == b"IDAT":
            stream += file[at + 8:end]
        at = end + 4

    width, height = struct.unpack_from(">II", file, 16)
    rows = zlib.decompress(stream)
    assert len(rows) == height * (1 + 3 * width)
    return width, height, rows


def unfilter(width, rows):
    above = bytes(3 + 3 * width)
    for start in range(0, len(rows), 1 + 3 * width):
        row = bytearray(3)
        for i, byte in enumerate(rows[start + 1:start + 1 + 3 * width]):
            a, b, c = row[i], above[i + 3], above[i]
            paeth = min((a, b, c), key=lambda guess: abs(a + b - c - guess))
            row.append((byte + {1: a, 4: paeth}[rows[start]]) % 256)
        yield row[3:]
        above = row
