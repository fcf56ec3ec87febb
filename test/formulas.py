"""The fractals in Python's own arithmetic, which shares nothing with the program."""


def escapes(z, c, limit):
    """Python rounds each step differently, so the limit has to be too low for that to add up."""
    for _ in range(limit):
        z = z * z + c
        if abs(z) > 256:
            return True
    return False


def points_with(multiplier):
    """Returns the cardioid's point whose cycle has this multiplier, and the largest bulb's."""
    return [multiplier / 2 - multiplier ** 2 / 4, multiplier / 4 - 1]
