"""Prints a scarf's picture, for timing: python3 scarf.py ROWS [SEED] [one|both]

Motifs are separated by plain ground, bands and speckled borders. About one stitch in a hundred is
locked, so that a chart can keep the locks with either yarn first, or with `one`, with dark first.
"""
import math
import random
import sys

WIDTH = 16
LETTERS = """
    0e11111f111111 1e11111e11111e 0e11101010110e 1e11111111111e 1f10101e10101f 1f10101e101010
    0e11101711110f 1111111f111111 0e04040404040e 0702020202120c 11121418141211 1010101010101f
    111b1515111111 11191513111111 0e11111111110e 1e11111e101010 0e11111115120d 1e11111e141211
    0f10100e01011e 1f040404040404 1111111111110e 11111111110a04 11111115151b11 11110a040a1111
    11110a04040404 1f01020408101f
""".split()


def shape(rng):
    """Returns a test of whether a point of the square from -1 to 1 is inside a new shape."""
    power, arm = rng.uniform(0.7, 4), rng.uniform(0.2, 0.5)
    points, turn = rng.randint(3, 6), rng.uniform(0, 6.3)
    return rng.choice([
        lambda x, y: abs(x) ** power + abs(y) ** power <= 1,
        lambda x, y: abs(x) + abs(y) <= 1,
        lambda x, y: True,
        lambda x, y: abs(x) <= (y + 1) / 2,
        lambda x, y: min(abs(x), abs(y)) <= arm,
        lambda x, y: (1.3 * x * x + (0.15 - 1.2 * y) ** 2 - 1) ** 3 <= 1.3 * x * x * (0.15 - 1.2 * y) ** 3,
        lambda x, y: math.hypot(x, y) <= 0.75 + 0.25 * math.cos(points * math.atan2(y, x) + turn),
    ])


def motif(rng):
    height, width = rng.randint(8, 20), rng.randint(7, WIDTH)
    left, kind = rng.randint(0, WIDTH - width), rng.choice(["solid", "outline", "letter"])
    cells = [(x, y) for x in range(width) for y in range(height)]
    if kind == "letter":
        glyph = bytes.fromhex(rng.choice(LETTERS))
        ink = {(x, y) for x, y in cells if glyph[7 * y // height] >> (4 - 5 * x // width) & 1}
    else:
        inside = shape(rng)
        ink = {(x, y) for x, y in cells if inside((2 * x + 1) / width - 1, (2 * y + 1) / height - 1)}
    if kind == "outline":
        ink = {(x, y) for x, y in ink if not {(x - 1, y), (x + 1, y), (x, y - 1), (x, y + 1)} <= ink}
    return [[(x - left, y) in ink for x in range(WIDTH)] for y in range(height)]


def between(rng):
    kind, depth = rng.choice(["ground", "band", "speckles"]), rng.randint(1, 4)
    density = {"ground": 0, "band": 1, "speckles": rng.uniform(0.15, 0.5)}[kind]
    return [[rng.random() < density for _ in range(WIDTH)] for _ in range(depth)]


def scarf(rng, height):
    rows = []
    while len(rows) < height:
        is_dark_ground = rng.random() < 0.5
        panel = motif(rng)
        for _ in range(rng.randint(1, 4)):
            panel += between(rng)
        rows += [[is_ink != is_dark_ground for is_ink in row] for row in panel]
    return rows[:height]


def main(height, seed="1", yarns="both"):
    rng, above = random.Random(int(seed)), "." * WIDTH
    for number, row in enumerate(scarf(rng, int(height))):
        line = ["#" if is_dark else "." for is_dark in row]
        is_dark_yarn = (int(height) - number) % 2 == 1
        for x, is_dark in enumerate(row):
            if rng.random() >= 0.01:
                continue
            is_alone = not {line[x - 1], line[(x + 1) % WIDTH], above[x]} & {"X", "O"}
            if is_alone or (yarns == "one" and is_dark == is_dark_yarn):
                line[x] = "X" if is_dark else "O"
        above = "".join(line)
        print(above)


main(*sys.argv[1:])
