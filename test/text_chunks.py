#!/usr/bin/env python3
"""Reopens a real picture whose settings Python has stored in the other kinds of text chunk."""
import resource
import zlib
from pathlib import Path

from pictures import chunks_of, file_of, fractal, run, shown

original, _ = run("-c -0.75,0.1 -z 10 -s 600x400")
text = dict(chunks_of(original))[b"tEXt"]
line = text.split(b"\0")[1]


def edit(*replacements):
    """Writes edited.png, with these chunks in place of the tEXt."""
    Path("edited.png").write_bytes(file_of(
        new for old in chunks_of(original) for new in (replacements if old[0] == b"tEXt" else [old])
    ))


def refusal():
    return fractal("--from edited.png --show", exit_code=2)[1]


def peak_megabytes():
    """This is for any run so far, and may include what Python itself had at the fork."""
    return resource.getrusage(resource.RUSAGE_CHILDREN).ru_maxrss // 1024


def packed(contents):
    return b"zTXt", b"fractal\0\0" + zlib.compress(contents)


edit(packed(b"--zoom 2"), (b"tEXt", text))
assert " --zoom 2 " in shown("--from edited.png")

edit(packed(b"--out x.png"))
assert "it holds --out" in refusal(), refusal()

for chunk in [
    packed(line),
    (b"iTXt", b"fractal\0\0\0\0\0" + line),
    (b"iTXt", b"fractal\0\1\0en\0\0" + zlib.compress(line)),
]:
    edit(chunk)
    assert run("--from edited.png")[0] == original, chunk

# Half a megabyte that would unpack to 500.
packer = zlib.compressobj()
pieces = [packer.compress(piece) for piece in [line] + [b" " * 1_000_000] * 500]
edit((b"zTXt", b"fractal\0\0" + b"".join(pieces) + packer.flush()))
assert "damaged" in refusal(), refusal()
assert peak_megabytes() < 100

# Nor does a line that's within the limit fill memory, whichever part of it is long.
for start, repeated, end, exit_code in [
    ("-p ", "red,", "blue", 0), ("-p ", "#000,#fff,", "#00f", 0), ("-p ", ",", "", 2),
    ("", "-z 1 ", "", 0), ("", "-p red,blue ", "", 0), ("", "a ", "", 2), ("", "'' ", "", 2),
    ("-z 1.", "0", "", 0), ("-c 0,0.", "1", "", 0), ("-s ", "9", "x9", 2), ("--", "z", "", 2),
]:
    long_line = f"-s 60x40 {start}{repeated * (999_900 // len(repeated))}{end}"
    edit(packed(long_line.encode()))
    print(long_line[:40])  # This names the line if its exit code is wrong.
    run("--from edited.png", exit_code)
    assert peak_megabytes() < 200, (long_line[:40], peak_megabytes())
