"""Times builds of the program on a collection of large patterns, and checks that they agree.

    python3 bench/load.py FOLDER PROGRAM [OTHER_PROGRAM ...]

The patterns are generated in FOLDER if it doesn't exist. Each is packed, unpacked and printed as
steps by each program. Times are the best of up to five runs, in milliseconds.
"""
import random
import subprocess
import sys
import time
from fractions import Fraction
from math import gcd
from pathlib import Path


def lowest(a, b, c):
    common = gcd(a, b, c) * (1 if (a, b) > (0, 0) else -1)
    return a // common, b // common, c // common


def cross(u, v):
    return u[1] * v[2] - u[2] * v[1], u[2] * v[0] - u[0] * v[2], u[0] * v[1] - u[1] * v[0]


def crossing(l, m):
    x, y, w = cross(l, m)
    if w and 0 <= x / w <= 1 and 0 <= y / w <= 1:
        return Fraction(x, w), Fraction(y, w)


def line(a, b, point):
    """The line through a point whose normal is (a, b)."""
    c = -a * point[0] - b * point[1]
    scale = a.denominator * b.denominator * c.denominator
    return lowest(int(a * scale), int(b * scale), int(c * scale))


def through(p, q):
    return line(p[1] - q[1], q[0] - p[0], p)


def row(rng, p, q):
    return f"{rng.choice('MV')} {p[0]} {p[1]} {q[0]} {q[1]}\n"


def box_pleated(count, grid):
    rng, rows = random.Random(count), {}
    while len(rows) < count:
        x, y, length = rng.randint(0, grid), rng.randint(0, grid), rng.randint(1, 4)
        dx, dy = rng.choice([(1, 0), (0, 1), (1, 1), (1, -1)])
        ends = (x, y), (x + dx * length, y + dy * length)
        if all(0 <= n <= grid for n in ends[1]):
            rows[ends] = row(rng, *[(Fraction(x, grid), Fraction(y, grid)) for x, y in ends])
    return "".join(rows.values())


def thinned(tangle):
    """Leaves out a seventh of a tangle's lines, so that many creases end where nothing crosses."""
    rng, is_kept, rows = random.Random(1), {}, []
    for text in tangle.splitlines(True):
        x1, y1, x2, y2 = map(Fraction, text.split()[1:])
        if is_kept.setdefault(through((x1, y1), (x2, y2)), rng.randrange(7) > 0):
            rows.append(text)
    return "".join(rows)


def freely_folded(count, per_line, max_term):
    """Random folds with a seventh left out, and creases that end on the lines that are kept."""
    rng = random.Random(count)
    lines = [(1, 0, 0), (1, 0, -1), (0, 1, 0), (0, 1, -1)]
    kept = lines[:]
    while (len(kept) - 4) * per_line < count:
        p, q = (crossing(*rng.sample(lines, 2)) for _ in range(2))
        if not p or not q or p == q:
            continue
        l, m = rng.sample(lines, 2)
        square, dot = m[0] ** 2 + m[1] ** 2, l[0] * m[0] + l[1] * m[1]
        new = rng.choice([
            through(p, q),
            line(p[0] - q[0], p[1] - q[1], ((p[0] + q[0]) / 2, (p[1] + q[1]) / 2)),
            line(l[1], -l[0], p),
            lowest(*(square * s - 2 * dot * t for s, t in zip(l, m))),
        ])
        ends = {crossing(new, edge) for edge in lines[:4]} - {None}
        if new not in lines and len(ends) == 2 and max(map(abs, new)) <= max_term:
            lines.append(new)
            if rng.randrange(7) > 0:
                kept.append(new)
    rows = []
    for l in kept[4:]:
        stops = sorted({crossing(l, m) for m in kept} - {None})
        stops = sorted(rng.sample(stops, min(per_line + 1, len(stops))))
        rows += [row(rng, p, q) for p, q in zip(stops, stops[1:])]
    return "".join(rows)


def rounded(text):
    rows = [[d] + [f"{float(Fraction(n)):.6f}" for n in ends] for d, *ends in map(str.split, text.splitlines())]
    return "".join(" ".join(words) + "\n" for words in rows if words[1:3] != words[3:])


def patterns(program):
    def sample(design, size, seed=1):
        return subprocess.check_output([program, "sample", design, f"--size={size}", f"--seed={seed}"], text=True)

    for size in 16, 32, 45:
        for seed in 1, 2, 3:
            yield f"tangle-{size}-{seed}", sample("tangle", size, seed)
    for design in "miura", "waterbomb":
        yield design, sample(design, 45)
    for count, grid in (5000, 96), (10000, 96), (10000, 128), (20000, 128):
        yield f"box-{count}-{grid}", box_pleated(count, grid)
    for size in 19, 24, 29:
        yield f"thinned-{size}", thinned(sample("tangle", size, size))
    for count, per_line, max_term in (600, 2, 10**6), (1000, 2, 10**4), (1500, 3, 10**3):
        yield f"free-{count}", freely_folded(count, per_line, max_term)
    yield "rounded", rounded(freely_folded(1000, 2, 10**4))


def timed(*command):
    times = []
    while len(times) < 5 and sum(times) < 1000:
        start = time.perf_counter()
        done = subprocess.run(command, check=True, capture_output=True)
        times.append(1000 * (time.perf_counter() - start))
    return min(times), done.stdout + done.stderr


def main(folder, programs):
    if not folder.exists():
        folder.mkdir()
        for name, text in patterns(programs[0]):
            (folder / f"{name}.txt").write_text(text)

    print(f"{'':16}" + f" |{'pack':>9}{'unpack':>9}{'steps':>9}" * len(programs))
    totals = [0] * len(programs)
    for pattern in sorted(folder.glob("*.txt")):
        packed, answers = pattern.with_suffix(".cf"), set()
        print(f"{pattern.stem:16}", end="")
        for index, program in enumerate(programs):
            commands = ["pack", pattern, "-o", packed], ["unpack", packed], ["steps", packed]
            times, outputs = zip(*(timed(program, *command) for command in commands))
            answers.add((packed.read_bytes(), outputs))
            totals[index] += sum(times)
            print(" |" + "".join(f"{ms:9.1f}" for ms in times), end="")
        print(" |", outputs[0].decode().strip(), flush=True)
        assert len(answers) == 1, "the programs disagree"
    print(f"{'all':16}" + "".join(f" |{total:27.1f}" for total in totals))


if __name__ == "__main__":
    main(Path(sys.argv[1]), sys.argv[2:])
