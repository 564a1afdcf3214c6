# creases
Compresses an origami crease pattern by recording how each line is folded from earlier ones. The packed file also reads as folding instructions.

Build it with `stet build`, which writes tmp/main. Below, that's called `creases`.

    $ echo 'V 0 1/8 1 5/8' | creases pack - -o haga.cf
    1 crease in 12 bytes: 2 folds (1 helper), 0 stored outright
    $ creases steps haga.cf
    The paper runs from (0, 0) at the bottom left to (1, 1) at the top right.

    Make the lines. Fold lightly, and unfold each time.
    1. Fold the left edge onto the right edge. Line 1, a helper, runs from (1/2, 0) to (1/2, 1).
    2. Fold the bottom right corner onto the end of line 1 at the top edge. Line 2 runs from (0, 1/8) to (1, 5/8).

    Mark the creases.
    3. Mark a valley on line 2, from the left edge to the right edge.
    $ creases unpack haga.cf
    V 0 1/8 1 5/8

A pattern has one crease on each line: `M` for a mountain or `V` for a valley, and then `x1 y1 x2 y2`. Coordinates run from 0 to 1, as fractions whose terms fit in 63 bits or as decimals of up to 18 places. `#` begins a comment. Lines end with LF or CR LF, and a comment that runs on past any other kind of line break is refused, since it could hide creases. Unpacking lists the creases sorted, in lowest terms.

`pack` refuses a pattern with no creases, which is what a failed command leaves in a pipe. Empty patterns that were packed earlier still open.

It replaces a file only if that's empty or begins with `CF1`, as a packed file does even if the rest is damaged. No pattern or drawing can begin that way. Devices and pipes aren't checked, but `/dev/stdout` counts as a file if it's redirected to one.

The exit code is 1 for a mistake in a pattern or a drawing, or a damaged file, and 2 for a wrong command line, an output that isn't a packed file, or a file that can't be read or written.

## Mountains or valleys alone
`steps --only mountain` and `steps --only valley` cut the list down to one direction, and renumber it from 1.

    $ printf 'V 0 0 1 1\nV 1/2 0 1/2 1\nM 1/4 0 1/4 1\n' | creases pack - -o three.cf
    3 creases in 14 bytes: 3 folds (0 helpers), 0 stored outright
    $ creases steps three.cf --only mountain
    The paper runs from (0, 0) at the bottom left to (1, 1) at the top right.

    Make the lines. Fold lightly, and unfold each time.
    1. Fold the left edge onto the right edge. Line 1, a helper, runs from (1/2, 0) to (1/2, 1).
    2. Fold the left edge onto line 1. Line 2 runs from (1/4, 0) to (1/4, 1).

    Mark the creases.
    3. Mark a mountain on line 2, from the bottom edge to the top edge.

Each list can be followed on a blank sheet. So a line of the other direction stays, as a helper, if a remaining step names it. Above, the diagonal valley's line is gone, but the upright one's is needed to fold the mountain's. If a line that stays was made by measuring a crease of the other direction, its step reads "Measure a line from … to …", and marks nothing.

## Drawings
Editors save .cp files with rounded numbers, and with creases cut at every crossing. `pack` never snaps or joins, so import a drawing first.

    $ creases import samples/haga.cp > haga.txt
    4 creases from 6 pieces, leaving out 1 guide and 0 specks
    $ cat haga.txt
    V 0 1/8 1 5/8
    M 0 1/3 1/2 1
    V 0 1/3 1 1/3
    M 1/2 1 1 5/8
    $ creases pack haga.txt -o haga.cf
    4 creases in 17 bytes: 3 folds (0 helpers), 1 stored outright
    $ creases export haga.cf > haga.cp

Each line of a drawing is `kind x1 y1 x2 y2`, with y running downward. Kind 1 is the border, 2 a mountain and 3 a valley. Any other is a guide, which is left out. A number is a decimal of up to 40 digits, with an optional sign and an optional exponent from -400 to 400. Blank lines, comments and line endings are as in a pattern.

- The paper is the smallest upright box around the border, or -200 to 200 both ways if there's no border. It has to be square to within the tolerance, with each border line along an edge.
- Each coordinate becomes the fraction from 0 to 1 with the smallest denominator that's within the tolerance. If there's none, the piece is off the paper and the drawing is refused. A piece whose ends become one point is a speck, and is left out.
- `--tolerance` is a part of the paper's side, written like a pattern's coordinate, from 10⁻¹⁵ to 1/100. The default is 10⁻⁹, so a drawing that's rounded more coarsely needs a wider one. Use one unit in the drawing's last place, divided by the paper's side. On paper from -200 to 200, that's `--tolerance 1/40000` for two decimal places, and `--tolerance 1/400000000` for six.
- Pieces of the same direction are joined if they're on exactly one line, and touch or overlap. `--keep-pieces` joins nothing, and keeps repeats.

Import warns if the tolerance looks wrong. Each warning is one line on standard error, after the counts, and changes neither the creases nor the exit code.

- It suggests a narrower tolerance if a coordinate of a mountain or valley, even a speck, moved further than both 10⁻⁹ of the paper's side and one unit in the drawing's last place. That's the finest decimal place written in any mountain or valley, allowing for exponents. The warning names the first such line.
- It then suggests a wider one if any printed coordinate has a denominator above 30,000, and counts those creases.

The warnings can miss, or be needless. At the default tolerance, a third that's rounded to -66.7 comes back as 1333/4000, with no warning. And a rough sketch that snaps just where you meant it to may get the first, as a 22.5° design may get the second.

Fractions can't hold the points of a 22.5° design, such as the bird base. Those points only get nearby fractions, so their pieces may not join or fold, and are then stored outright.

`export` prints a packed file's creases on paper from -200 to 200, rounded to 12 places. If no denominator is above 30,000, importing that with `--keep-pieces` gives back exactly the same creases.

On 4 cores, 50,000 pieces take about 0.4 s and 35 MB to import, or 1.3 s with the longest numbers and the finest tolerance. A million take 8 s and 580 MB.

## Samples
samples/ has two small designs, one of them also as a drawing, and `creases sample NAME` generates larger ones, with `--size` and `--seed` to vary them. A tangle is made of random folds.

    creases pack samples/windmill.txt -o windmill.cf
    creases sample miura | creases pack - -o miura.cf

| Sample | Creases | Bytes as text | With `xz -9e` | Packed | Time to pack, on 4 cores |
|-|-:|-:|-:|-:|-:|
| miura | 480 | 10,938 | 1,356 | 382 | 4 ms |
| waterbomb | 608 | 12,268 | 1,588 | 503 | 4 ms |
| tangle | 512 | 28,163 | 10,088 | 1,518 | 14 ms |

The largest tangle, of 4,050 creases, takes 0.14 s and 18 MB to pack, and 13 ms to unpack. 500 unrelated creases take 0.1 s. Hard patterns with about 2,000 different lines take up to 2 s and 90 MB. The slowest ones tried have all their lines within a hair of each other: 500 of those take under a second, and 2,000 take up to 20 s.

`python3 bench/load.py tmp/load tmp/main` times a collection of 22 large patterns, which takes 1.3 s to pack, unpack and print. Given several builds, it also checks that they agree.

## How it searches
There are five folds: through two points, a point onto a point, a line onto a line, a line onto itself through a point, and tracing a line across a fold. A point is where two lines cross. A crease is then marked on its line, between two crossings.

The search is greedy. It makes whichever line is cheapest to fold next, by the fold that takes the fewest bits. When no fold beats storing coordinates, it tries up to two helper folds (`--helpers 0` to `2`), and failing that it measures a crease. Helpers are drawn from folds among the edges and the newest lines, with a bounded effort. So a file is small, but may not be the smallest possible.

A crease with a loose end, where no line crosses it, has to be measured unless a helper is folded through that end. So once all the lines are made, the search looks for rails: lines that aren't creases, but that many loose ends lie on. It folds them as helpers, and keeps the result only if the file is then smaller. The 31 creases `M i/32 0 i/32 1/4` take 79 bytes that way, with two helpers. These are the limits:

- A rail needs at least 4 loose ends that aren't on a busier one, and at least a thousandth of all the loose ends.
- Level and upright rails are looked for among all the ends. Those of any other slope are looked for among a sample of 1,024 ends, and may be missed where an end needs a term above 2²⁶. Only the busiest line from each of those ends is considered.
- Only creases with every loose end on a rail count toward what it saves. Nor does a crease count if its line has to be measured from it anyway.
- A rail can't be measured, so it has to be within reach of one fold after `--helpers` more helpers, which are looked for with a bounded effort. On a 32-grid, y = 1/3 and y = 10/37 are found, and y = 1000/1237 isn't. `--helpers 0` folds no rails.
- The rails that promise most are tried first. The search stops when it has missed 4 more than it has folded, or the file has no room for two more lines.

For speed, the search works out once how the pattern's lines cross and mirror each other (src/atlas.stet), and looks for folds with floats (src/prints.stet). Whatever it finds that way is looked up by an exact hash (src/digests.stet), and then confirmed with exact numbers. src/plain has the same search without any of that, and without rails, for the tests to compare it with.

What a file means never depends on floats. In finding a line's crossings (src/crossings.stet, src/lattice.stet) they only make guesses, which whole numbers then decide.

A construction is skipped if its points or lines would need a term above 2³⁰. A file has room for 2,044 lines, counting any edge that has a crease along it, and creases on any others are stored outright. The format is described at the top of src/format.stet.

## What's proved, checked and tested
All the proofs suppose that memory doesn't run out. Those about steps and marks cover them as the program holds them. Putting them into numbered sentences is only tested.

Proved, of packing and unpacking:
- Whenever packing finishes, its file unpacks to exactly the pattern's creases, and no helper folds.
- That file is never larger than the one that `--helpers 0` gives, or than storing every crease outright. A single helper in it may still cost more than it saves.
- A file is only saved if it unpacks to at least one crease.
- A file is only written over if it was just seen to be empty or to begin with `CF1`. Another program could still change it in the moment before it's replaced.
- No file, however it was made, can make unpacking panic or run forever, or make printing its creases or steps panic.
- If one byte of a good file is changed, it's never accepted.

Proved, of the steps, whether the search found them or they were read from a file:
- Each step and mark refers only to lines that are already made.
- Each step gives exactly the line that it says, which is new and has two ends on the paper. Each mark gives the crease between the two crossings that it names.
- A file places a mark by counting the crossings along its line. They're counted in order, and none is missed unless it needs a term above 2³⁰.
- In the full list, a line is called a helper just if it's folded and has no marks.

Proved, of a list that's cut down by `--only`:
- Its renumbered steps still refer only to lines that are already made, and give exactly the lines that they say.
- It has each crease of that direction just as many times as the full list does.
- A crease of the other direction can remain only as the measurement that makes a line. That such a step is printed without its mark is only tested.

Proved, of the geometry:
- Working out a crossing, any of the five folds, a point's reflection or a line's ends is exact, and never overflows.
- Given the lines or points to use, their crossing or fold is always worked out if it exists and can be written with whole terms up to 2³⁰. For a point onto a point, that limit also applies to their middle and the line between them. A reflection's terms also have to be within 2⁶² before they're reduced. This doesn't say that the search will find the fold.
- One line can be folded or traced onto another only if the two then overlap on the paper. A line can be folded onto itself only if the fold crosses it between its ends.

Proved, of a pattern's text:
- If it's accepted, the pattern has one crease for each line that isn't blank or a comment, with that line's direction and exact numbers.
- It's accepted if each such line is a crease whose numbers have terms of up to 63 bits, or up to 18 places, and no comment runs on past a stray line break. Finding those breaks is only tested. A file that isn't UTF-8 is refused, even if the fault is in a comment.
- A printed pattern reads back as the same pattern.

Proved, of drawings:
- No text can make reading a drawing or joining its pieces panic or run forever, and no pattern can make exporting panic.
- If there's a border, the paper is the smallest upright box around it.
- A coordinate snaps to the fraction with the smallest denominator that's within the tolerance, and is off the paper only if there's none. That may not be the fraction you meant.
- Each imported piece comes from a mountain or valley that was drawn, with the same direction, and no coordinate moved further than the tolerance. None is left out, unless it's so short that one point is within the tolerance of both its ends.
- Every point that's on a mountain before joining is on one afterward, and no other is. The same goes for valleys.
- A coordinate whose denominator is at most 30,000 snaps back to itself from its exported number, at the default tolerance.

Checked on every call:
- The search stops with a panic, and nothing is saved, if it proposes a step or a mark that's impossible, finds its own tables out of step, or overflows in its own arithmetic, which the geometry's proofs don't cover. That it never has to, and that it always ends, is only tested.
- `pack` unpacks its own file before saving it. That check is proved never to fail.

Only tested:
- The command line: that each command hands its input and output to the proved code, its messages and exit codes, and that it does save a file that it may.
- Reading a drawing's kinds and numbers, which drawings are refused, the paper of one with no border, and the counts. The proofs above start from the numbers as they were read.
- That import's stages are put together rightly. Finding the paper, snapping and joining are each proved alone. Picking out the border lines, and handing that paper and your tolerance to the snapping, are not.
- That every two pieces which can be joined are, and that `--keep-pieces` keeps repeats. A slow model with exact fractions has to give the same creases as `import`.
- Import's warnings, which that model has to give too.
- An export's text, and so the whole trip through `export` and `import`. A test makes that trip with every denominator up to 30,000.
- The words of the printed steps. A separate program follows them with exact fractions, and has to arrive at the pattern, or with `--only` at just its mountains or its valleys.
- That `--only` keeps the steps in order, leaves out every line that it can, and calls the right ones helpers. That program cuts down the full list's text, and has to get the same words.
- That the format stays the same. Writing and reading could change together and keep their proofs, so a test unpacks a file that an earlier release saved.
- That packed files which are cut short or extended are refused. Damage to several bytes is only as sure to be noticed as a CRC-32 makes it, and a file that's forged with a good checksum may be read as another pattern.
- That rails are found, and that they only change a file if they make it smaller.
- That without rails the search gives the plain one's files, byte for byte. Its lookups use floats, whose error bounds are only argued in comments, but a miss there can't change a crease.
- That a line's fold is the cheapest single one, against trying every fold on small sheets.
- That the Miura, waterbomb and windmill samples fold flat at each vertex.
- Sizes and speed. A search that found no folds at all would keep every proof.
