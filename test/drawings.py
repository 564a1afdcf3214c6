#!/usr/bin/env python3
"""Compares import with a slow model that follows the rules with exact fractions, and times it."""
import math
import os
import random
import subprocess
from fractions import Fraction

PROGRAM = os.environ["PROGRAM"]
PIECES, SECONDS = 50_000, 30
FINEST = Fraction(1, 10**15)


def run(*arguments, text=""):
    return subprocess.run([PROGRAM, *arguments], input=text, capture_output=True, text=True, timeout=SECONDS)


def output(*arguments, text=""):
    done = run(*arguments, text=text)
    assert done.returncode == 0, done.stderr
    return done.stdout


def printed(creases):
    return "".join(f"{letter} {p[0]} {p[1]} {q[0]} {q[1]}\n" for p, q, letter in sorted(creases))


# The model


class Refused(Exception):
    """Holds what the message has to contain."""


def simplest(low, high):
    if math.ceil(low) <= high:
        return Fraction(math.ceil(low))
    whole = math.floor(low)
    return whole + 1 / simplest(1 / (high - whole), 1 / (low - whole))


def can_join(one, other):
    p, q, letter = one
    in_line = all((q[0] - p[0]) * (y - p[1]) == (q[1] - p[1]) * (x - p[0]) for x, y in other[:2])
    return letter == other[2] and in_line and p <= other[1] and other[0] <= q


def model(text, tolerance, keep_pieces):
    rows = [(int(kind), *map(Fraction, rest)) for kind, *rest in map(str.split, text.splitlines())]
    borders = [row for row in rows if row[0] == 1]
    xs = [x for row in borders for x in row[1::2]] or [-200, 200]
    ys = [y for row in borders for y in row[2::2]] or [-200, 200]
    width, height = max(xs) - min(xs), max(ys) - min(ys)
    if width == 0 or abs(height - width) > tolerance * width:
        raise Refused("square")

    def ends(row, line=None):
        snapped = []
        for x, y in (row[1:3], row[3:5]):
            for exact in ((x - min(xs)) / width, (max(ys) - y) / height):
                low, high = max(exact - tolerance, 0), min(exact + tolerance, 1)
                if low > high:
                    raise Refused(f"-:{line}:")
                snapped.append(simplest(low, high))
        return sorted([tuple(snapped[:2]), tuple(snapped[2:])])

    if not all(any(a == b and a in (0, 1) for a, b in zip(*ends(row))) for row in borders):
        raise Refused("square")

    creases = []
    for line, row in enumerate(rows, 1):
        if row[0] not in (2, 3):
            continue
        piece = (*ends(row, line), "MV"[row[0] - 2])
        if piece[0] == piece[1]:
            continue
        while not keep_pieces and (other := next((c for c in creases if can_join(piece, c)), None)):
            creases.remove(other)
            piece = (min(piece[0], other[0]), max(piece[1], other[1]), piece[2])
        creases.append(piece)
    return printed(creases)


def rough_drawing(rng, tolerance):
    """A design on a small grid, at any scale. Some points are off by just the tolerance, or more."""
    exponent, cells = rng.choice([-400, -20, -18, 0, 400]), rng.randint(1, 6)
    side, corner = rng.randint(1, 999) * 10**17, [rng.randint(-(10**20), 10**20) for _ in "xy"]
    reach = int(side * tolerance)

    def row(kind, cell_numbers):
        def error():
            if rng.random() < 0.01:
                return rng.choice([-reach - 1, -reach, reach, reach + 1, 3 * reach])
            return rng.choice([0, rng.randint(-reach // 3, reach // 3)]) if kind != 1 else 0

        numbers = (corner[i % 2] + side * n // cells + error() for i, n in enumerate(cell_numbers))
        return f"{kind} " + " ".join(f"{number}e{exponent}" for number in numbers) + "\n"

    edges = [(0, 0, cells, 0), (cells, 0, cells, cells), (cells, cells, 0, cells), (0, cells, 0, 0)]
    rows = [row(1, edge) for edge in edges if rng.random() < 0.9]
    rows += [row(rng.choice([0, 2, 2, 3, 3]), [rng.randint(0, cells) for _ in range(4)]) for _ in range(30)]
    rng.shuffle(rows)
    return "".join(rows)


def check_against_model(rng):
    tolerance = rng.choice([FINEST, Fraction(1, 10**9), Fraction(3, 1000), Fraction(1, 100)])
    text, keep_pieces = rough_drawing(rng, tolerance), rng.random() < 0.3
    done = run("import", "-", "--tolerance", str(tolerance), *["--keep-pieces"] * keep_pieces, text=text)
    try:
        expected, message = (0, model(text, tolerance, keep_pieces)), ""
    except Refused as refusal:
        expected, message = (1, ""), str(refusal)
    assert (done.returncode, done.stdout) == expected and message in done.stderr, (text, tolerance, done)


def check_every_denominator(rng):
    """A fraction of the form 1/n is as close to a simpler one as any can be."""
    creases = []
    for n in range(1, 30_001):
        ends = (Fraction(1, n), Fraction(n - 1, n)), (Fraction(rng.randint(0, n), n), Fraction(1))
        if ends[0] != ends[1]:
            creases.append((*sorted(ends), rng.choice("MV")))
    output("pack", "-", "-o", "all.cf", "--helpers", "0", text=printed(creases))
    assert output("import", "-", "--keep-pieces", text=output("export", "all.cf")) == printed(creases)


def check_speed(rng):
    # A grid that's cut at every crossing comes back as whole creases.
    cells = math.isqrt(PIECES // 2) + 1
    at = [400 * i / cells - 200 for i in range(cells + 1)]
    cuts = [(at[i], at[j], at[j + 1]) for i in range(1, cells) for j in range(cells)]
    rows = [f"2 {a} {b} {a} {c}\n3 {b} {a} {c} {a}\n" for a, b, c in rng.sample(cuts, len(cuts))]
    places = [Fraction(i, cells) for i in range(1, cells)]
    whole = [((a, 0), (a, 1), "M") for a in places] + [((0, a), (1, a), "V") for a in places]
    assert output("import", "-", text="".join(rows)) == printed(whole)

    # The slowest: the longest numbers, and points that take the most steps to snap, by being near
    # the golden ratio. Few of these pieces can join.
    def golden():
        return f".6180339887{rng.randrange(10**30):030}e400"

    rows = ["1 1e-400 1e-400 1e400 1e-400\n1 1e-400 1e400 1e400 1e400\n"]
    rows += [f"2 {golden()} {golden()} {golden()} {golden()}\n" for _ in range(PIECES)]
    assert output("import", "-", "--tolerance", str(FINEST), text="".join(rows)).count("\n") > 0.99 * PIECES


rng = random.Random(1)
for _ in range(500):
    check_against_model(rng)
check_every_denominator(rng)
check_speed(rng)
