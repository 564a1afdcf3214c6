#!/usr/bin/env python3
"""Compares import with a slow model that follows the rules with exact fractions, and times it."""
import math
import os
import random
import re
import subprocess
from decimal import Decimal
from fractions import Fraction

PROGRAM = os.environ["PROGRAM"]
PIECES, SECONDS = 50_000, 30
FINEST = Fraction(1, 10**15)


def run(*arguments, text=""):
    return subprocess.run([PROGRAM, *arguments], input=text, capture_output=True, text=True, timeout=SECONDS)


def output(*arguments, text=""):
    done = run(*arguments, text=text)
    assert done.returncode == 0, done.stderr
    return done.stdout


def printed(creases):
    return "".join(f"{letter} {p[0]} {p[1]} {q[0]} {q[1]}\n" for p, q, letter in sorted(creases))


# The model


class Refused(Exception):
    """Holds what the message has to contain."""


def simplest(low, high):
    if math.ceil(low) <= high:
        return Fraction(math.ceil(low))
    whole = math.floor(low)
    return whole + 1 / simplest(1 / (high - whole), 1 / (low - whole))


def can_join(one, other):
    p, q, letter = one
    in_line = all((q[0] - p[0]) * (y - p[1]) == (q[1] - p[1]) * (x - p[0]) for x, y in other[:2])
    return letter == other[2] and in_line and p <= other[1] and other[0] <= q


def model(text, tolerance, keep_pieces):
    """Returns the printed creases, and a regular expression for each warning."""
    rows = [(int(kind), *map(Fraction, rest)) for kind, *rest in map(str.split, text.splitlines())]
    borders = [row for row in rows if row[0] == 1]
    xs = [x for row in borders for x in row[1::2]] or [-200, 200]
    ys = [y for row in borders for y in row[2::2]] or [-200, 200]
    width, height = max(xs) - min(xs), max(ys) - min(ys)
    if width == 0 or abs(height - width) > tolerance * width:
        raise Refused("square")

    words = [word for kind, *rest in map(str.split, text.splitlines()) if int(kind) in (2, 3) for word in rest]
    last_place = Fraction(10) ** min((Decimal(word).as_tuple().exponent for word in words), default=0)
    bent_lines = []

    def ends(row, line=None):
        snapped = []
        for x, y in (row[1:3], row[3:5]):
            for exact, side in ((x - min(xs)) / width, width), ((max(ys) - y) / height, height):
                low, high = max(exact - tolerance, 0), min(exact + tolerance, 1)
                if low > high:
                    raise Refused(f"-:{line}:")
                snapped.append(simplest(low, high))
                if line and abs(snapped[-1] - exact) > max(Fraction(1, 10**9), last_place / side):
                    bent_lines.append(line)
        return sorted([tuple(snapped[:2]), tuple(snapped[2:])])

    if not all(any(a == b and a in (0, 1) for a, b in zip(*ends(row))) for row in borders):
        raise Refused("square")

    creases = []
    for line, row in enumerate(rows, 1):
        if row[0] not in (2, 3):
            continue
        piece = (*ends(row, line), "MV"[row[0] - 2])
        if piece[0] == piece[1]:
            continue
        while not keep_pieces and (other := next((c for c in creases if can_join(piece, c)), None)):
            creases.remove(other)
            piece = (min(piece[0], other[0]), max(piece[1], other[1]), piece[2])
        creases.append(piece)

    warnings = [f"creases: -:{line}: warning: .*narrower --tolerance" for line in bent_lines[:1]]
    if count := sum(any(at.denominator > 30_000 for at in (*p, *q)) for p, q, _ in creases):
        warnings.append(f"creases: -: warning: {count} creases? .*wider --tolerance")
    return printed(creases), warnings


def rough_drawing(rng, tolerance):
    """A design on a small grid, at any scale. Some points are off by just the tolerance, or more."""
    exponent, cells = rng.choice([-400, -20, -18, 0, 400]), rng.randint(1, 6)
    side, corner = rng.randint(1, 999) * 10**17, [rng.randint(-(10**20), 10**20) for _ in "xy"]
    reach = int(side * tolerance)

    def row(kind, cell_numbers):
        def error():
            if rng.random() < 0.01:
                return rng.choice([-reach - 1, -reach, reach, reach + 1, 3 * reach])
            return rng.choice([0, rng.randint(-reach // 3, reach // 3)]) if kind != 1 else 0

        numbers = (corner[i % 2] + side * n // cells + error() for i, n in enumerate(cell_numbers))
        return f"{kind} " + " ".join(f"{number}e{exponent}" for number in numbers) + "\n"

    edges = [(0, 0, cells, 0), (cells, 0, cells, cells), (cells, cells, 0, cells), (0, cells, 0, 0)]
    rows = [row(1, edge) for edge in edges if rng.random() < 0.9]
    rows += [row(rng.choice([0, 2, 2, 3, 3]), [rng.randint(0, cells) for _ in range(4)]) for _ in range(30)]
    rng.shuffle(rows)
    return "".join(rows)


def rounded_drawing(rng, _tolerance):
    """A few lines on any grid, saved to some decimal places, and spelled in several ways."""
    cells, places, side = rng.randint(2, 200), rng.choice([-1, 0, 1, 2, 2, 3, 6, 12]), rng.choice([10, 400, 5000])

    def word(tick):
        number = Decimal(round(Fraction(side * tick, cells) * Fraction(10) ** places)).scaleb(-places)
        return rng.choice([f"{number:f}", f"{number:E}", f"{number.normalize():f}", f"{number.normalize():e}"])

    rows = [f"1 0 0 {side}.0000000 0\n1 0 {side} {side} {side}\n", "4 0.0000001 0 1e-20 1\n"]
    for _ in range(rng.randint(1, 4)):
        start = [rng.randint(0, cells) for _ in "xy"]
        end = start if rng.random() < 0.2 else [rng.choice([0, cells, rng.randint(0, cells)]) for _ in "xy"]
        rows.append(f"{rng.choice('23')} {' '.join(map(word, start + end))}\n")
    rng.shuffle(rows)
    return "".join(rows)


def check_against_model(rng, drawing):
    tolerance = rng.choice([FINEST, Fraction(1, 10**9), Fraction(1, 10**5), Fraction(3, 1000), Fraction(1, 100)])
    text, keep_pieces = drawing(rng, tolerance), rng.random() < 0.3
    done = run("import", "-", "--tolerance", str(tolerance), *["--keep-pieces"] * keep_pieces, text=text)
    try:
        creases, warnings = model(text, tolerance, keep_pieces)
        expected, messages = (0, creases), [".* specks?", *warnings]
    except Refused as refusal:
        expected, messages = (1, ""), [f".*{refusal}.*"]
    assert (done.returncode, done.stdout) == expected, (text, tolerance, done)
    assert re.fullmatch("".join(f"{message}\n" for message in messages), done.stderr), (messages, text, tolerance, done)


def import_grid(cells, places, tolerance):
    """Returns whether a rounded grid came back as it was meant, and the warnings."""
    ticks = [Fraction(i, cells) for i in range(1, cells)]
    text = "".join("2 {0:.{1}f} -200 {0:.{1}f} 200\n".format(float(400 * at - 200), places) for at in ticks)
    done = run("import", "-", "--tolerance", str(tolerance), text=text)
    return done.stdout == printed(((at, 0), (at, 1), "M") for at in ticks), done.stderr.splitlines()[1:]


def check_grids(cells):
    """A grid isn't bent without a warning, and the tolerance that README.md advises gets it right."""
    for places, tolerance in (2, Fraction(1, 1000)), (6, Fraction(1, 100)), (6, Fraction(1, 10**9)):
        is_right, warnings = import_grid(cells, places, tolerance)
        assert is_right != bool(warnings), (cells, places, tolerance, warnings)
        assert import_grid(cells, places, Fraction(1, 400 * 10**places)) == (True, []), (cells, places)


def check_every_denominator(rng):
    """A fraction of the form 1/n is as close to a simpler one as any can be."""
    creases = []
    for n in range(1, 30_001):
        ends = (Fraction(1, n), Fraction(n - 1, n)), (Fraction(rng.randint(0, n), n), Fraction(1))
        if ends[0] != ends[1]:
            creases.append((*sorted(ends), rng.choice("MV")))
    output("pack", "-", "-o", "all.cf", "--helpers", "0", text=printed(creases))
    assert output("import", "-", "--keep-pieces", text=output("export", "all.cf")) == printed(creases)


def check_speed(rng):
    # A grid that's cut at every crossing comes back as whole creases.
    cells = math.isqrt(PIECES // 2) + 1
    at = [400 * i / cells - 200 for i in range(cells + 1)]
    cuts = [(at[i], at[j], at[j + 1]) for i in range(1, cells) for j in range(cells)]
    rows = [f"2 {a} {b} {a} {c}\n3 {b} {a} {c} {a}\n" for a, b, c in rng.sample(cuts, len(cuts))]
    places = [Fraction(i, cells) for i in range(1, cells)]
    whole = [((a, 0), (a, 1), "M") for a in places] + [((0, a), (1, a), "V") for a in places]
    assert output("import", "-", text="".join(rows)) == printed(whole)

    # The slowest: the longest numbers, and points that take the most steps to snap, by being near
    # the golden ratio. Few of these pieces can join.
    def golden():
        return f".6180339887{rng.randrange(10**30):030}e400"

    rows = ["1 1e-400 1e-400 1e400 1e-400\n1 1e-400 1e400 1e400 1e400\n"]
    rows += [f"2 {golden()} {golden()} {golden()} {golden()}\n" for _ in range(PIECES)]
    assert output("import", "-", "--tolerance", str(FINEST), text="".join(rows)).count("\n") > 0.99 * PIECES


rng = random.Random(1)
for _ in range(500):
    check_against_model(rng, rough_drawing)
    check_against_model(rng, rounded_drawing)
for cells in range(2, 97):
    check_grids(cells)
check_every_denominator(rng)
check_speed(rng)
