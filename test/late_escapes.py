#!/usr/bin/env python3
"""Checks that points which escape long after their neighbors are still colored."""
import cmath
import random

from formulas import points_with
from pictures import draw, run, unfilter


def color_at(x, y, arguments):
    width, _, rows = draw(arguments)
    return list(unfilter(width, rows))[y][3 * x:3 * x + 3]


def check_counts(view, max_limit, counts):
    """Each pixel has to get its color just when the limit reaches the plain loop's count."""
    up_to = f"{view} --smooth 1 --max-limit"
    for (x, y), count in counts.items():
        color = color_at(x, y, f"{up_to} {max_limit}")
        assert any(color), f"{x},{y} is black in {view}"
        assert color_at(x, y, f"{up_to} {count}") == color, (view, x, y)
        assert not any(color_at(x, y, f"{up_to} {count - 1}")), (view, x, y)
    assert f"The highest limit was {max_limit}" in run(f"{up_to} {max_limit}")[1], view


check_counts("-j -0.2986,0.62331 -c -0.330346,0.375332 -z 100 -s 16x16", 1_000_000,
             {(14, 6): 771_098, (4, 8): 923_033})
check_counts("-j 0.20312,-0.54113 -c -0.043156,-0.498135 -z 5 -s 16x16", 100_000,
             {(15, 5): 26_100, (14, 7): 97_357})
check_counts("-j 0.20312,-0.54113 -s 24x24", 40_000, {(16, 8): 37_729, (7, 15): 37_729})
check_counts("-j 0.258162831968,0.001506214525 -z 200 -s 16x16", 22_560,
             {(1, 6): 22_560, (14, 9): 22_560})

# Where nothing is late, the limit stays low.
assert run("-j -0.8,0.156 -s 300x200 --smooth 1")[1].endswith("The highest limit was 2048\n")

# These would run to any limit, if their orbits weren't caught in traps.
for constant, limit in [
    ("0.25,0", 1024), ("-0.75,0", 65_536), ("0.3202,0.047", 32_768), ("-1.2501,0", 4096),
]:
    assert run(f"-j {constant} -s 300x200")[1].endswith(f"limit was {limit}\n"), constant


def check_limits(view, min_limit, max_limit):
    """A tile that starts at the highest limit has no chance to stop early, or to park a point."""
    arguments = f"{view} --max-limit {max_limit} --min-limit"
    file, summary = run(f"{arguments} {min_limit}")
    assert file == run(f"{arguments} {max_limit}")[0], f"{arguments} {min_limit} changes a pixel"
    assert "unsettled" not in summary or f"was {max_limit}," in summary, (arguments, min_limit)


def near_a_rim(rng):
    """Orbits are slowest where a cycle's multiplier is near the unit circle, on either side."""
    length = 1 + rng.choice([-1, 1]) * 10 ** rng.uniform(-6, -3)
    multiplier = cmath.rect(length, rng.uniform(0, cmath.tau))
    c = rng.choice(points_with(multiplier))
    return f"{c.real:.9f},{c.imag:.9f}"


# A trap changes no pixel, even where orbits are slowest to reach it, or the constant is a hair off.
for c, pinch in [("0.25,0", "0.5,0"), ("0.25000001,0", "0.5,0"), ("0.25,1e-5", "0.5,0"),
                 ("-0.75,0", "-0.5,0"), ("-0.75,1e-4", "-0.5,0"), ("0.3202,0.047", "0.4,0.3")]:
    for zoom in [1, 20, 400]:
        check_limits(f"-j {c} -c {pinch} -z {zoom} -s 31x31", 256, 100_000)

rng = random.Random(1)
for _ in range(200):
    c = near_a_rim(rng)
    place = rng.choice([f"-j {c}", f"-j {c} -z {rng.randint(2, 200)}", f"-c {c} -z 1000"])
    shape = f"-s {rng.randint(1, 80)}x{rng.randint(1, 80)} --smooth {rng.randint(1, 4)}"
    check_limits(f"{place} {shape}", round(10 ** rng.uniform(0, 4)), rng.randint(20_000, 100_000))
