#!/usr/bin/env python3
"""Times an artist's session of 40 previews and 4 prints, as in `slow/session.py tmp/fractal`.

Each digest is of the file that the program should write, without its settings, and of the summary.
"""
import os
import shlex
import sys
import tempfile
import time

sys.path.insert(0, os.path.join(os.path.dirname(__file__), "..", "test"))
from pictures import digest_of, fractal

os.environ["PROGRAM"] = sys.argv[1]

# A view's digests with --smooth 1 and with the default smoothing.
PREVIEWS = [
    ("534c4c24d369", "216aa103b455", "-z 1"),
    ("b52b1593b137", "4b97eae26afa", "-c -0.75,0.1 -z 10"),
    ("ad727b887012", "f910b962f365", "-c -0.16,1.0405 -z 60"),
    ("193970ecd3af", "9512b85630ee", "-c -0.7453,0.1127 -z 400"),
    ("f11e705092d7", "be881c301957", "-c -1.7685,0.001 -z 60"),
    ("5980c099dc1a", "79a54bcee8e7", "-c 0.2925,0.0149 -z 300"),
    ("2997629a4aac", "d68f998795f0", "-c -1.25066,0.02012 -z 5000"),
    ("d2ccba0becea", "fbcfcc727c71", "-c -0.77568377,0.13646737 -z 1e5"),
    ("11487cca078d", "7b590b3af724", "-c -0.10109636384562,0.95628651080914 -z 1e6"),
    ("0267f56eedf5", "7c0f60d72b23", "-c -0.743643887037151,0.13182590420533 -z 1e7"),
    ("6bf9ac6c0213", "e8cbe67331c1", "-c -1.9963761377111938,0 -z 3e5"),
    ("5c61ab681f09", "ce6956b285ce", "-c 0.001643721971153,-0.822467633298876 -z 1e9"),
    ("ea6ec0a999c0", "b2222a8b4866", "-c -0.743643887037151,0.13182590420533 -z 1e11"),
    ("3b70f0313182", "e08330e222de", "-c -0.7436447860,0.1318252536 -z 4e5"),
    ("740d61e7b5d9", "372170a8bc8c", "-j -0.123,0.745"),
    ("eb935ac94111", "cd6c146c8f2f", "-j -1,0"),
    ("5e6ae1edc368", "101e104afa44", "-j -0.8,0.156 -z 1.3"),
    ("ed28c424b70c", "e0a98924251c", "-j 0.285,0.01"),
    ("0510f8848750", "1a4e8c6a79c5", "-j -0.4,0.6"),
    ("05ab7d702286", "e55ed8ebdf39", "-j -0.391,-0.587"),
]

PRINTS = [
    ("fe10b6efa95b", "-s 9000x6000"),
    ("7803af814bfc", "-c -0.7453,0.1127 -z 400 -s 5400x3600"),
    ("b9cca7f373d0", "-c -0.743643887037151,0.13182590420533 -z 1e10 -s 3840x2160"),
    ("0c67cb45617c", "-j -0.8,0.156 -z 1.3 -s 7200x4800 --smooth 4"),
]


def seconds_for(digest, arguments):
    with tempfile.TemporaryDirectory() as folder:
        path = os.path.join(folder, "picture.png")
        start = time.monotonic()
        _, summary = fractal(f"-o {shlex.quote(path)} {arguments}")
        seconds = time.monotonic() - start
        with open(path, "rb") as file:
            assert digest_of(file.read(), summary) == digest, arguments
    return seconds


times = [sum(
    seconds_for(rough, f"{view} --smooth 1") + seconds_for(smooth, view)
    for rough, smooth, view in PREVIEWS
)]
times += [seconds_for(digest, arguments) for digest, arguments in PRINTS]
prints = ", ".join(f"{seconds:.2f}" for seconds in times[1:])
print(f"Session {sum(times):.2f} s: previews {times[0]:.2f}, prints {prints}.")
