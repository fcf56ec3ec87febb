"""Lets the scripts run the built program, and read its files with Python's zlib."""
import hashlib
import struct
import subprocess
import zlib

SIGNATURE = b"\x89PNG\r\n\x1a\n"


def fractal(arguments, exit_code=0):
    """Runs $PROGRAM through a real shell, and returns its output's bytes and its messages' text."""
    command = f'exec "$PROGRAM" {arguments}'
    done = subprocess.run(command, shell=True, capture_output=True, timeout=300)
    assert done.returncode == exit_code, (arguments, done.returncode, done.stderr[:500])
    return done.stdout, done.stderr.decode()


def run(arguments, exit_code=0):
    """Returns the file that's printed, and the summary."""
    return fractal(f"-o - {arguments}", exit_code)


def shown(arguments):
    """Returns what --show prints."""
    return fractal(f"{arguments} --show")[0].decode()


def chunks_of(file):
    """Yields each chunk's name and contents."""
    assert file[:8] == SIGNATURE and file[-8:-4] == b"IEND"
    at = 8
    while at < len(file):
        size, name = struct.unpack_from(">I4s", file, at)
        end = at + 8 + size
        assert struct.unpack_from(">I", file, end)[0] == zlib.crc32(file[at + 4:end])
        yield name, file[at + 8:end]
        at = end + 4


def file_of(chunks):
    return SIGNATURE + b"".join(
        struct.pack(">I4s", len(data), name) + data + struct.pack(">I", zlib.crc32(name + data))
        for name, data in chunks
    )


def without_settings(file):
    return file_of((name, data) for name, data in chunks_of(file) if name != b"tEXt")


def digest_of(file, summary):
    return hashlib.sha256(without_settings(file) + summary.encode()).hexdigest()[:12]


def draw(arguments):
    """Returns the width, the height and the filtered rows of the picture that's printed."""
    file, _ = run(arguments)
    stream = b"".join(data for name, data in chunks_of(file) if name == b"IDAT")
    width, height = struct.unpack_from(">II", file, 16)
    rows = zlib.decompress(stream)
    assert len(rows) == height * (1 + 3 * width)
    return width, height, rows


def unfilter(width, rows):
    above = bytes(3 + 3 * width)
    for start in range(0, len(rows), 1 + 3 * width):
        row = bytearray(3)
        for i, byte in enumerate(rows[start + 1:start + 1 + 3 * width]):
            a, b, c = row[i], above[i + 3], above[i]
            paeth = min((a, b, c), key=lambda guess: abs(a + b - c - guess))
            row.append((byte + {1: a, 4: paeth}[rows[start]]) % 256)
        yield row[3:]
        above = row
