# creases
`creases` is a command that stores an origami crease pattern as the folds that make it. Most creases in a design follow from earlier ones, as when a corner is folded onto a crossing, and it takes far less room to record that than to record coordinates. The packed file gives back exactly your creases, and can also be printed as folding instructions.

Those instructions first make lines right across the paper, and then *mark* each crease: they say which stretch of a line, between two crossings, is a mountain or a valley. A *helper* is a line that has no crease on it, and is folded only so that later steps can refer to it. If no folds give a crease more cheaply, it's *stored outright*, as its coordinates, and the instructions tell you to measure it.

## Packing a pattern
In the project's top folder, run `stet build`, which builds the program as tmp/main. Then these commands pack a single valley, print its steps and unpack it.

    $ echo 'V 0 1/8 1 5/8' | tmp/main pack - -o tmp/haga.cf
    1 crease in 12 bytes: 2 folds (1 helper), 0 stored outright
    $ tmp/main steps tmp/haga.cf
    The paper runs from (0, 0) at the bottom left to (1, 1) at the top right.

    Make the lines. Fold lightly, and unfold each time.
    1. Fold the left edge onto the right edge. Line 1, a helper, runs from (1/2, 0) to (1/2, 1).
    2. Fold the bottom right corner onto the end of line 1 at the top edge. Line 2 runs from (0, 1/8) to (1, 5/8).

    Mark the creases.
    3. Mark a valley on line 2, from the left edge to the right edge.
    $ tmp/main unpack tmp/haga.cf
    V 0 1/8 1 5/8

| Command | What it does |
|-|-|
| `pack PATTERN -o FILE` | Compresses a pattern. |
| `unpack FILE` | Prints a packed file's creases, sorted and in lowest terms. |
| `steps FILE` | Prints a packed file as folding instructions. |
| `import DRAWING` | Prints an editor's .cp drawing as a pattern. |
| `export FILE` | Prints a packed file as a .cp drawing. |
| `sample NAME` | Prints a generated pattern to try. |

Any input can be `-` for standard input, and `--help` after a command lists its options.

A pattern is text with one crease on each line: `M` for a mountain or `V` for a valley, and then `x1 y1 x2 y2`. Coordinates run from 0 to 1, and are fractions such as `1/3` or decimals such as `0.25`. `#` begins a comment.

## What you can rely on
The program is written in Stet, whose compiler proves claims about code for every input. These are proved:

- **You get your creases back.** Whenever packing finishes, its file unpacks to exactly the pattern's creases, with their ends and directions, and with no helpers among them.
- **The steps can be followed.** Each refers only to lines that are already made, and gives exactly the line or the crease that it says. Putting the steps into words is only tested.
- **A damaged file is safe to open.** No file can make unpacking crash or run forever, and a good file with one byte changed is always refused. Other damage is caught by a checksum, and that's only tested.
- **Your text isn't overwritten.** `pack` only replaces a file that it has just seen to be empty or to begin as a packed file does, and it never saves an empty pattern.
- **Import stays close to your drawing.** Snapping to fractions moves no coordinate further than the tolerance, and joining pieces neither adds nor loses any stretch of crease. Reading the drawing's numbers, and putting those stages together, are only tested.

Only tests show that files are small, and that packing always finishes, and quickly. The command line, its messages and import's warnings are only tested too. [The last section](#the-proofs-and-tests-in-detail) says just where each proof stops.

## What's refused
A fraction's terms have to fit in 63 bits, and a decimal may have up to 18 places. Lines end with LF or CR LF, and a comment that runs on past any other kind of line break is refused, since it could hide creases.

`pack` refuses a pattern with no creases, which is what a failed command leaves in a pipe. Empty patterns that were packed earlier still open.

`pack` replaces a file only if that's empty or begins with `CF1`, as a packed file does even if the rest is damaged. No pattern or drawing can begin that way. Devices and pipes aren't checked, but `/dev/stdout` counts as a file if it's redirected to one. So it's refused if it leads to a file of text, even by `>>`.

The exit code is 1 for a mistake in a pattern or a drawing, or a damaged file, and 2 for a wrong command line, an output that isn't a packed file, or a file that can't be read or written.

## Mountains or valleys alone
`steps --only mountain` and `steps --only valley` cut the list down to one direction, and renumber it from 1.

    $ printf 'V 0 0 1 1\nV 1/2 0 1/2 1\nM 1/4 0 1/4 1\n' | tmp/main pack - -o tmp/three.cf
    3 creases in 14 bytes: 3 folds (0 helpers), 0 stored outright
    $ tmp/main steps tmp/three.cf --only mountain
    The paper runs from (0, 0) at the bottom left to (1, 1) at the top right.

    Make the lines. Fold lightly, and unfold each time.
    1. Fold the left edge onto the right edge. Line 1, a helper, runs from (1/2, 0) to (1/2, 1).
    2. Fold the left edge onto line 1. Line 2 runs from (1/4, 0) to (1/4, 1).

    Mark the creases.
    3. Mark a mountain on line 2, from the bottom edge to the top edge.

Each list can be followed on a blank sheet. So a line of the other direction stays, as a helper, if a remaining step names it. Above, the diagonal valley's line is gone, but the upright one's is needed to fold the mountain's. If a line that stays was made by measuring a crease of the other direction, its step reads "Measure a line from … to …", and marks nothing.

## Drawings
Crease pattern editors save .cp files, in which the numbers are rounded and each crease is cut into pieces at its crossings. `import` snaps those numbers to fractions and joins the pieces. `pack` does neither, and keeps a rounded decimal exactly as it's given, so import a drawing first.

    $ tmp/main import samples/haga.cp > tmp/haga.txt
    4 creases from 6 pieces, leaving out 1 guide and 0 specks
    $ cat tmp/haga.txt
    V 0 1/8 1 5/8
    M 0 1/3 1/2 1
    V 0 1/3 1 1/3
    M 1/2 1 1 5/8
    $ tmp/main pack tmp/haga.txt -o tmp/haga.cf
    4 creases in 17 bytes: 3 folds (0 helpers), 1 stored outright
    $ tmp/main export tmp/haga.cf > tmp/haga.cp

Each line of a drawing is `kind x1 y1 x2 y2`, with y running downward. Kind 1 is the border, 2 a piece of a mountain and 3 a piece of a valley. Any other is a guide, which is left out. A number is a decimal of up to 40 digits, with an optional sign and an optional exponent from -400 to 400. Blank lines, comments and line endings are as in a pattern.

- The paper is the smallest upright box around the border, or -200 to 200 both ways if there's no border. It has to be square to within the tolerance, with each border line along an edge.
- Each coordinate becomes the fraction from 0 to 1 with the smallest denominator that's within the tolerance. If there's none, the piece is off the paper and the drawing is refused. A piece whose ends become one point is a speck, and is left out.
- `--tolerance` is a part of the paper's side, written like a pattern's coordinate, from 10⁻¹⁵ to 1/100. The default is 10⁻⁹, so a drawing that's rounded more coarsely needs a wider one. Use one unit in the drawing's last place, divided by the paper's side. On paper from -200 to 200, that's `--tolerance 1/40000` for two decimal places, and `--tolerance 1/400000000` for six.
- Pieces of the same direction are joined if they're on exactly one line, and touch or overlap. `--keep-pieces` joins nothing, and keeps repeats.

Import warns if the tolerance looks wrong. Each warning is one line on standard error, after the counts, and changes neither the creases nor the exit code.

- It suggests a narrower tolerance if a coordinate of a mountain or valley, even a speck, moved further than both 10⁻⁹ of the paper's side and one unit in the drawing's last place. That's the finest decimal place written in any mountain or valley, allowing for exponents. The warning names the first such line.
- It then suggests a wider one if any printed coordinate has a denominator above 30,000, and counts those creases.

The warnings can miss, or be needless. At the default tolerance, a third that's rounded to -66.7 comes back as 1333/4000, with no warning. And a rough sketch that snaps just where you meant it to may get the first, as a 22.5° design may get the second.

Fractions can't hold the points of a 22.5° design, such as the bird base. Those points only get nearby fractions, so their pieces may not join or fold, and are then stored outright.

`export` prints a packed file's creases on paper from -200 to 200, rounded to 12 places. If no denominator is above 30,000, importing that with `--keep-pieces` gives back exactly the same creases.

On 4 cores, 50,000 pieces take about 0.4 s and 35 MB to import, or 1.3 s with the longest numbers and the finest tolerance. A million take 8 s and 580 MB.

## Samples
The folder samples/ has two small designs, one of them also as a drawing, and `sample NAME` generates larger ones, with `--size` and `--seed` to vary them. A tangle is made of random folds.

    tmp/main pack samples/windmill.txt -o tmp/windmill.cf
    tmp/main sample miura | tmp/main pack - -o tmp/miura.cf

| Sample | Creases | Bytes as text | With `xz -9e` | Packed | Time to pack, on 4 cores |
|-|-:|-:|-:|-:|-:|
| miura | 480 | 10,938 | 1,356 | 382 | 4 ms |
| waterbomb | 608 | 12,268 | 1,588 | 503 | 4 ms |
| tangle | 512 | 28,163 | 10,088 | 1,518 | 14 ms |

The largest tangle, of 4,050 creases, takes 0.14 s and 18 MB to pack, and 13 ms to unpack. 500 unrelated creases take 0.1 s. Hard patterns with about 2,000 different lines take seconds: the 2,039 creases `M 0 i/2040 (2040-i)/2040 0` take 5 to 7 s and about 129 MB. The slowest ones tried have all their lines within a hair of each other: 500 of those take under a second, and 2,000 take up to 20 s.

`python3 bench/load.py tmp/load tmp/main` times a collection of 22 large patterns, which takes under 2 s to pack, unpack and print. Given several builds, it also checks that they agree.

## How it searches
There are five folds: through two points, a point onto a point, a line onto a line, a line onto itself through a point, and tracing a line across a fold. A point is where two lines cross. One line is only folded or traced onto another if the two then overlap on the paper.

The search is greedy. It makes whichever line is cheapest to fold next, by the fold that takes the fewest bits. When no fold beats storing coordinates, it tries up to two helper folds (`--helpers 0` to `2`), and failing that it stores a crease outright, which also makes that crease's line. Helpers are drawn from folds among the edges and the newest lines, with a bounded effort. So a file is small, but may not be the smallest possible.

A crease with a loose end, where no line crosses it, has to be measured unless a helper is folded through that end. So once all the lines are made, the search looks for rails: lines that aren't creases, but that many loose ends lie on. It folds them as helpers, and keeps the result only if the file is then smaller. The 31 creases `M i/32 0 i/32 1/4` take 79 bytes that way, with two helpers. These are the limits:

- A rail needs at least 4 loose ends that aren't on a busier one, and at least a thousandth of all the loose ends.
- Level and upright rails are looked for among all the ends. Those of any other slope are looked for among a sample of 1,024 ends, and may be missed where an end needs a term above 2²⁶. Only the busiest line from each of those ends is considered.
- Only creases with every loose end on a rail count toward what it saves. Nor does a crease count if its line has to be measured from it anyway.
- A rail can't be measured, so it has to be within reach of one fold after `--helpers` more helpers, which are looked for with a bounded effort. On a 32-grid, y = 1/3 and y = 10/37 are found, and y = 1000/1237 isn't. `--helpers 0` folds no rails.
- The rails that promise most are tried first. The search stops when it has missed 4 more than it has folded, or the file has no room for two more lines.

A construction is skipped if its points or lines would need a term above 2³⁰. A file has room for 2,044 lines, counting any edge that has a crease along it, and creases on any others are stored outright.

## A map of src/
Start at main.stet, which is the command line and does all the reading and writing. Each file opens with a comment on its job, and x.tests has the tests for x.stet.

| Job | Files |
|-|-|
| Patterns and exact geometry | pattern, fraction, geometry, samples |
| A recipe of folds and marks, and its words | sheet, plan, instructions, and passes for `--only` |
| The packed file | format, whose first comment describes it, with marks, spans and codes |
| Where lines cross, which marks depend on | crossings with its folder, and lattice |
| Packing from end to end, and choosing the winning file | compress, draft |
| Making the lines | search, targets, prospects, clues, landmarks, prices, board |
| Finding helpers | helpers, pool, net |
| Marking the creases, and dealing with loose ends | finishing, marking, rails, collinear |
| Quick lookups for the search | atlas, prints, digests, columns |
| Drawings | importing, drawing, number, paper, snapping, joining, warnings, exporting |
| Lemmas, which only proofs use | proofs/, counting, divisors |

The search uses floats to find candidates quickly, but confirms each with exact numbers, so what a file means never depends on floats. src/plain has the same search without the quick lookups or rails, for the tests to compare it with. src/saved has a file from an earlier release, which must never be packed again.

`stet prove --thorough` proves the claims, and `stet test --thorough --scripts` runs the tests, including the scripts in test/. NOTES.md lists the rules that must always hold.

## The proofs and tests in detail
All the proofs suppose that memory doesn't run out.

**Packing.** A file is proved to be no larger than the one that `--helpers 0` gives, or than storing every crease outright, though a single helper in it may cost more than it saves. The search's own work is checked on every call: it stops with a panic, and nothing is saved, if it proposes an impossible step or mark, finds its tables out of step, or overflows in its own arithmetic. That it never has to is only tested. So is all of its skill, since a search that found no folds would keep every proof, and the error bounds of its floats are only argued in comments. Without rails it has to give the plain search's files, byte for byte, and on small sheets each fold has to be the cheapest single one. Tests also show that rails are found, and that they only change a file if they make it smaller.

**Packed files.** No file can make printing its creases or steps panic. A file places a mark by counting the crossings along its line, and it's proved that they're counted in order, and that none is missed unless it needs a term above 2³⁰. That a file which is cut short or extended is refused is only tested. Damage to several bytes is only as sure to be noticed as a CRC-32 makes it, and a file that's forged with a good checksum may be read as another pattern. Writing and reading could change together and keep their proofs, so a test unpacks the file in src/saved.

**Saving.** Another program could still change the output between the moment that `pack` checks it and the moment that it's replaced. That `pack` does save a file that it may, and that each command hands its input and output to the proved code, are only tested.

**Steps.** The proofs cover steps as the program holds them, whether the search found them or they were read from a file. Each step's line is new and has two ends on the paper, and in the full list a line is called a helper just if it's folded and has no marks. A list that's cut down by `--only` is proved to be as sound, and to have each crease of its direction just as many times as the full list does. A crease of the other direction can remain in it only as the measurement that makes a line. It's only tested that such a step is printed without its mark, and that the list keeps its order, leaves out every line that it can and calls the right ones helpers. A separate program follows the printed words with exact fractions, and has to arrive at the pattern.

**Geometry.** Working out a crossing, any of the five folds, a reflection or a line's ends is proved to be exact, and never to overflow. Given the lines or points to use, their crossing or fold is always worked out if it exists and can be written with whole terms up to 2³⁰. For a point onto a point, that limit also applies to their middle and the line between them, and a reflection's terms have to be within 2⁶² before they're reduced. It's also proved that a line is only folded or traced onto one that it then overlaps, and only folded onto itself between its ends. That the Miura, waterbomb and windmill samples fold flat at each vertex is only tested.

**A pattern's text.** An accepted pattern is proved to have one crease for each line that isn't blank or a comment, with that line's direction and exact numbers, and a printed pattern reads back the same. UTF-8 text is always accepted if each such line is a crease within the limits above, and no comment runs on past a stray line break. Finding those breaks is only tested.

**Drawings.** No text can make reading a drawing, joining its pieces or working out its warnings panic or run forever, and no pattern can make exporting panic. If there's a border, the paper is proved to be the smallest upright box around it. A coordinate snaps to the fraction with the smallest denominator that's within the tolerance, which may not be the one you meant, and is off the paper only if there's none. No piece is made up or changes direction, and none is lost unless one point is within the tolerance of both its ends. A coordinate whose denominator is at most 30,000 snaps back to itself from its exported number, at the default tolerance.

The rest of import is only tested, mostly against a slow model with exact fractions. That covers picking out the border, which drawings are refused, the paper of one with no border, the counts, the warnings, that every two pieces which can be joined are, and that `--keep-pieces` keeps repeats. An export's text is only tested too, by a trip through `export` and `import` with every denominator up to 30,000.
