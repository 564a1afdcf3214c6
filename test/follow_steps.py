#!/usr/bin/env python3
"""Follows the printed instructions as a folder would, and checks that they give the pattern.

This shares nothing with the program. It works from the words alone, with Python's fractions, which
never overflow. A line is a pair of points, and using one before it's made is a KeyError.

Each direction's list is followed too, and compared with the full list as it's cut down by hand.
"""
import os
import random
import re
import subprocess
from collections import Counter
from fractions import Fraction

PROGRAM = os.environ["PROGRAM"]
ZERO, ONE = Fraction(0), Fraction(1)
EDGES = {
    "the left edge": ((ZERO, ZERO), (ZERO, ONE)),
    "the right edge": ((ONE, ZERO), (ONE, ONE)),
    "the bottom edge": ((ZERO, ZERO), (ONE, ZERO)),
    "the top edge": ((ZERO, ONE), (ONE, ONE)),
}
LINE = r"(the \w+ edge|line \d+)"
SPOT = r"(the \w+ \w+ corner|the end of line \d+ at the \w+ edge|the crossing of lines \d+ and \d+)"
POINT = r"\(([\d/]+, [\d/]+)\)"
kinds_seen = set()


def run(*arguments):
    return subprocess.run([PROGRAM, *arguments], check=True, stdout=subprocess.PIPE, text=True).stdout


def side(line, p):
    (x1, y1), (x2, y2) = line
    return (x2 - x1) * (p[1] - y1) - (y2 - y1) * (p[0] - x1)


def cross(line, other):
    p, q = other
    t = side(line, p) / (side(line, p) - side(line, q))
    x, y = p[0] + t * (q[0] - p[0]), p[1] + t * (q[1] - p[1])
    assert 0 <= x <= 1 and 0 <= y <= 1
    return x, y


def mirror(line, p):
    dx, dy = line[1][0] - line[0][0], line[1][1] - line[0][1]
    shift = 2 * side(line, p) / (dx * dx + dy * dy)
    return p[0] + shift * dy, p[1] - shift * dx


def lands_on(fold, moved, target):
    return all(side(target, mirror(fold, p)) == 0 for p in moved)


def point(text):
    return tuple(map(Fraction, text.split(", ")))


def crease(direction, p, q):
    return (direction[0].upper(), *sorted([p, q]))


def follow(instructions):
    lines, creases = dict(EDGES), Counter()

    def spot(name):
        if m := re.fullmatch(r"the (\w+) (\w+) corner", name):
            names = [f"the {word} edge" for word in m.groups()]
        elif m := re.fullmatch(r"the crossing of lines (\d+) and (\d+)", name):
            names = [f"line {number}" for number in m.groups()]
        else:
            names = re.findall(LINE, name)
        return cross(lines[names[0]], lines[names[1]])

    def makes(action, new):
        if m := re.fullmatch(f"Fold {LINE} onto {LINE}", action):
            return "line onto line", m[1] != m[2] and lands_on(new, lines[m[1]], lines[m[2]])
        if m := re.fullmatch(f"Fold along {LINE}, and trace where {LINE} lands", action):
            return "trace", lands_on(lines[m[1]], lines[m[2]], new)
        if m := re.fullmatch(f"Fold {LINE} onto itself, through {SPOT}", action):
            base = lines[m[1]]
            crosses = side(new, base[0]) * side(new, base[1]) < 0
            return "square", crosses and lands_on(new, base, base) and side(new, spot(m[2])) == 0
        if m := re.fullmatch(f"Fold through {SPOT} and {SPOT}", action):
            p, q = spot(m[1]), spot(m[2])
            return "through", p != q and side(new, p) == side(new, q) == 0
        if m := re.fullmatch(f"Fold {SPOT} onto {SPOT}", action):
            p, q = spot(m[1]), spot(m[2])
            return "point onto point", p != q and mirror(new, p) == q
        if m := re.fullmatch(f"Measure a line from {POINT} to {POINT}, and extend it lightly", action):
            p, q = point(m[1]), point(m[2])
            return "measure unmarked", p != q and side(new, p) == side(new, q) == 0
        m = re.fullmatch(rf"Measure and mark a (\w+) from {POINT} to {POINT}, and extend it lightly", action)
        p, q = point(m[2]), point(m[3])
        creases[crease(m[1], p, q)] += 1
        return "measure", side(new, p) == side(new, q) == 0

    helpers = set()
    for expected, (number, step) in enumerate(re.findall(r"^(\d+)\. (.*)\.$", instructions, re.M), 1):
        assert int(number) == expected
        if m := re.fullmatch(rf"(.*)\. Line {number}(, a helper,)? runs from {POINT} to {POINT}", step):
            new = (point(m[3]), point(m[4]))
            kind, is_right = makes(m[1], new)
            assert is_right, step
            kinds_seen.add(kind)
            lines[f"line {number}"] = new
            if m[2]:
                kinds_seen.add("helper")
                helpers.add(f"line {number}")
        elif m := re.fullmatch(rf"Mark a (\w+) on {LINE}, from {LINE} to {LINE}", step):
            assert m[2] not in helpers, step
            on = lines[m[2]]
            creases[crease(m[1], cross(on, lines[m[3]]), cross(on, lines[m[4]]))] += 1
        else:
            m = re.fullmatch(rf"Measure and mark a (\w+) from {POINT} to {POINT}", step)
            kinds_seen.add("outright")
            creases[crease(m[1], point(m[2]), point(m[3]))] += 1
    return creases


def cut_down(instructions, direction):
    """Crosses out each step that neither marks this direction nor is named by one that remains."""
    steps = dict(re.findall(r"^(\d+)\. (.*)$", instructions, re.M))
    line_number = r"(?:(?<=[Ll]ine )|(?<=lines )|(?<=and ))\d+"
    own = {number for number, step in steps.items() if direction in step}
    kept, named = set(), own
    while named:
        kept |= named
        named = {line for number in named for line in re.findall(line_number, steps[number])} - kept
    marked = own | set(re.findall(rf"Mark a {direction} on line (\d+)", instructions))
    renumbered = {number: str(new) for new, number in enumerate(sorted(kept, key=int), 1)}

    making, marking = "", ""
    for number, new in renumbered.items():
        step = f"{new}. {re.sub(line_number, lambda m: renumbered[m[0]], steps[number])}\n"
        if number not in own:
            step = re.sub(r"Measure and mark a \w+", "Measure a line", step)
        if number not in marked:
            step = step.replace(f"Line {new} runs", f"Line {new}, a helper, runs")
        if " runs from " in step:
            making += step
        else:
            marking += step

    sections = [("Make the lines. Fold lightly, and unfold each time.", making), ("Mark the creases.", marking)]
    return instructions.splitlines(True)[0] + "".join(f"\n{heading}\n{body}" for heading, body in sections if body)


def scatter(rng):
    """Short creases on a grid, which often share a line, overlap, repeat or lie on an edge."""
    cells, rows = rng.choice([2, 4, 7, 12, 24]), []
    for _ in range(rng.choice([1, 3, 10, 40, 250])):
        x, y, length = rng.randint(0, cells), rng.randint(0, cells), rng.randint(1, 3)
        dx, dy = rng.choice([(1, 0), (0, 1), (1, 1), (1, -1), (2, 1)])
        ticks = x, y, x + dx * length, y + dy * length
        if all(0 <= tick <= cells for tick in ticks):
            rows.append(" ".join([rng.choice("MV"), *(str(Fraction(tick, cells)) for tick in ticks)]) + "\n")
    return "".join(rows)


def parse(text):
    rows = [row.split() for row in text.splitlines()]
    return Counter(crease(d, point(f"{x1}, {y1}"), point(f"{x2}, {y2}")) for d, x1, y1, x2, y2 in rows)


patterns = [run("sample", design, "--size", size) for design in ("miura", "waterbomb") for size in ("5", "16")]
patterns += [run("sample", "tangle", "--size", str(size), "--seed", str(size)) for size in (3, 6, 9, 18)]

# With some creases left out, the rest need helpers or have loose ends.
patterns += ["".join(text.splitlines(True)[::3]) for text in patterns]
patterns.append("V 0 1/8 1 5/8\nV 1 5/8 0 1/8\nM 0 0 1 0.414213562373095049\nM 1 0 0 0\n")

# Pleats that end on a level rail, on two upright ones and on a sloping one.
for row in "M {0}/32 0 {0}/32 1/4\n", "V 1/4 {0}/32 3/4 {0}/32\n", "M {0}/32 0 {0}/32 {1}/128\nV {0}/32 {1}/128 {0}/32 1\n":
    patterns.append("".join(row.format(i, 32 + i) for i in range(1, 32)))

patterns += [scatter(random.Random(seed)) for seed in range(100)]

for text in filter(None, patterns):  # A scatter may have no creases, which pack refuses.
    with open("pattern.txt", "w") as file:
        file.write(text)
    run("pack", "pattern.txt", "-o", "packed.cf")
    assert parse(run("unpack", "packed.cf")) == parse(text)
    everything = run("steps", "packed.cf")
    assert follow(everything) == parse(text)
    for direction in ("mountain", "valley"):
        listed = run("steps", "packed.cf", "--only", direction)
        rows = [row for row in text.splitlines(True) if row[0] == direction[0].upper()]
        assert follow(listed) == parse("".join(rows)), text
        assert listed == cut_down(everything, direction), text

assert len(kinds_seen) == 9, kinds_seen
