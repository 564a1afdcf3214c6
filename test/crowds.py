#!/usr/bin/env python3
"""Checks that 500 creases pack in seconds, however close together their lines are.

A crowd's lines are a large multiple of one line's terms, plus small amounts. So they nearly
coincide, and may be parallel, fan out from a point or all cross each other.
"""
import os
import random
import subprocess
import sys
from fractions import Fraction
from itertools import product

PROGRAM = os.environ["PROGRAM"]
COUNT, SECONDS = 500, 10

# The a, b and c of ax + by + c = 0, for a corner, an edge, a diagonal and a line across the middle.
PLACES = [(1, 1, 0), (1, 0, 0), (1, -1, 0), (2, 0, -1)]
SCALES = [10**4, 10**6, 10**7, 1 << 28]
SPREADS = [(COUNT, 0, 0), (COUNT, 1, 1), (COUNT, COUNT, 0)]


def run(*arguments, **options):
    return subprocess.run([PROGRAM, *arguments], check=True, stdout=subprocess.PIPE, text=True, **options).stdout


def ends(a, b, c):
    points = {(Fraction(x), Fraction(-a * x - c, b)) for x in (0, 1) if b}
    points |= {(Fraction(-b * y - c, a), Fraction(y)) for y in (0, 1) if a}
    return tuple(sorted(point for point in points if 0 <= min(point) and max(point) <= 1))


def crowd(rng, place, scale, spreads):
    """Each term is within its spread of that of a line beside the place."""
    middle = [scale * place[0], scale * place[1], scale * place[2] - 1]
    creases = set()
    while len(creases) < COUNT:
        both = ends(*(term + rng.randint(-spread, spread) for term, spread in zip(middle, spreads)))
        if len(both) == 2:
            creases.add(both)
    return "".join(f"M {p[0]} {p[1]} {q[0]} {q[1]}\n" for p, q in sorted(creases))


rng, too_slow = random.Random(1), []
for kind in product(PLACES, SCALES, SPREADS):
    text = crowd(rng, *kind)
    try:
        run("pack", "-", "-o", "packed.cf", input=text, timeout=SECONDS)
    except subprocess.TimeoutExpired:
        too_slow.append(kind)
        continue
    assert run("unpack", "packed.cf") == text

if too_slow:
    sys.exit(f"{len(too_slow)} crowds took over {SECONDS} s: {too_slow}")
