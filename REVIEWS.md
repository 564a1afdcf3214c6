# Reviews

## 2027-01-06, at a9392a3
No bug was found.

### What was tried
- About 14,700 generated patterns: random folds, grids, symmetric designs, loose ends, repeats, creases on edges, and terms around 2³⁰. Each unpacked exactly. Its full list and both `--only` lists gave the right creases when test/follow_steps.py's folder followed them, and no helper went unused.
- About 1,450 large patterns: either side of the 2,044-line limit, dense grids, stars, string art, imported 22.5° and 30° drawings, and up to 300,000 creases. All came back exactly, and none took over 7 s to pack.
- 400 patterns, shuffled and packed on one core, gave the same bytes. Allowing more helpers never gave a larger file.
- 1,500 drawings of cut and rounded pieces, at five tolerances, matched a separate model with exact fractions, joined or not. Oddly written numbers were read or refused as README.md says. 50,000 pieces with the longest numbers took under 1 s.
- A packed file that was cut at each length, extended or doubled was refused by `unpack`, `steps --only` and `export`.
- Links, named pipes, a full disk, a closed input, the wrong kind of file, wrong options, and piping the program into itself.

### For the owner to decide
Each of these follows a ticket, or lies in a gap that README.md or NOTES.md leaves. The likeliest to hurt come first.

1. **A failed import, piped into `pack`, wipes the old packed file.** With a good design.cf, run `echo '2 0 0 900 0' | creases import - | creases pack - -o design.cf`. Import reports its error. Then `pack` says "0 creases in 8 bytes", replaces design.cf and exits with 0. Should an empty pattern be allowed to replace a file?
2. **`--tolerance 0.001`, which README.md suggests, bends fine grids without warning.** `echo '2 -193.75 -200 -193.75 200' | creases import - --tolerance 0.001` puts the crease at 1/61, though it's drawn at exactly 1/64. Drawn to two places, 12 of a 40-grid's 39 upright lines leave the grid, 16 of a 48-grid's, and 32 of a 64-grid's. That's the rule of the smallest denominator, and 0.00002 gets them all right. Should import say how far it moved a coordinate?
3. **A pattern that's filtered on its way to `pack` can be overwritten.** `sort design.txt | creases pack - -o design.txt` replaces an unsorted design.txt with the packed file. The creases survive, but any comments don't. Should `pack` refuse to replace anything but a packed file?
4. **`export` doesn't warn of a denominator above 30,000.** `M 1/32768 0 1/32768 1`, packed, exported and imported, comes back at 1/32767. A decimal such as 0.123457 comes back as 7231/58571. Should it warn?
5. **One helper can make a file larger, though rule 5 in NOTES.md says it never does.** The four creases `V 2/3 1/3 2/3 1`, `M 2/3 2/3 2/3 0`, `M 1/3 1/3 1/3 1` and `M 1/3 2/3 1/3 0` pack in 17 bytes, with both diagonals as helpers. Dropping the second diagonal and measuring the valley takes 16 (in hex, 43463127a92be5cb613ea566194e60a8), and unpacks the same. Of 2,346 small patterns with helpers, 49 lost a byte or two to one of them. README.md only promises a file that's no larger than with `--helpers 0`, which holds. Should rule 5 say just that?

Also noticed: the 2,039 creases `M 0 i/2040 (2040-i)/2040 0` take 6 s and 128 MB to pack on 4 cores, where README.md gives 2 s and 90 MB for hard patterns of that size.

## 2027-01-06, at c84d502
No bug was found. This review looked where the one above didn't, and that one's five questions are still open.

### What was tried
- About 6,200 nested, spiraling and shrinking designs, with 0 to 2 helpers, packed by this build and by one from before the tuning (17a8533). The two gave the same bytes. Each file unpacked exactly, and its full list and both `--only` lists were right.
- About 108,000 files with flipped bits and a mended checksum, to get steps that the search wouldn't choose. None caused a panic. The 15,500 that were accepted had steps that gave their creases, had the right `--only` lists, and survived being packed again.
- All 300 lines that one to three folds can make, each as a single crease, against a separate search of every fold with its own writer. `pack`'s file was never larger, and the one tie went to the fold.
- 26 kinds of design at about 500 and 2,000 lines: uneven, offset, rounded, tilted and triangular grids, pleats, concentric squares and a circle's tangents. All came back exactly. The slowest packs took 0.2 s and 4.5 s.
- The Miura and waterbomb samples at every size fold flat at each vertex and come back exactly. 600 tangles of every size, with seeds from the whole range, came back exactly too.
- `export`'s text for 20,000 creases, with exact halves in the last place, numbers next to 0 and 63-bit terms, matched a separate model.
- Four packs to one file at once, with a reader or killed partway, always left a whole file, though a kill can leave a hidden `.saving~` file beside it. A save that hit a limit on file size kept the old file.
- Odd file names, /dev/stdout, a dangling link, UTF-16, decimal commas, the same drawing twice, and one border inside or beside another.

### For the owner to decide
Each of these follows a ticket, or lies in a gap that README.md leaves. The likeliest to hurt come first.

1. **Helpers that many creases would share are missed, so a plain pleat packs to nearly twice the size, or more.** `for i in $(seq 31); do echo "M $i/32 0 $i/32 1/4"; done | creases pack - -o pleat.cf` gives 139 bytes, with 28 helpers to fold and 3 creases to measure. Two helpers would do, at y = 1/2 and y = 1/4. A file made that way by hand takes 81 bytes, measures nothing and unpacks the same. Even adding the crease `M 0 1/4 1 1/4` brings `pack`'s own file down to 79. On a 256-grid, 255 creases from y = 1/3 to y = 2/3 get no folds at all and take 1,732 bytes, against 619 with creases added along those two lines. SPEC.md asks for helpers "where they pay", but leaves the search's limits to the builder, and README.md says that it's greedy. Is this good enough?
2. **The default tolerance is just too narrow for a drawing with six decimal places.** `echo '2 -28.571429 -200 -28.571429 200' | creases import -` gives 29556653/68965524 for 3/7, with no warning. A 28-grid with diagonals, cut at its crossings and saved to six places, imports as 417 creases in place of 81, and packs to 2,772 bytes in place of 180. A 24-grid happens to work. README.md warns of "only a few decimal places", which a user may not take to mean six. `--tolerance 0.00000001` gets that grid right. Should import warn when the numbers are rounded more coarsely than the tolerance?
3. **A drawing or a pattern that's cut short can give a crease that was never drawn.** `head -c -16 samples/haga.cp | creases import -` bends the level valley into `V 5/12 1/3 1 67/200`. `M 0 1/16 1 1/16`, less its last digit, packs as `M 0 1/16 1 1`. Both exit with 0. Only packed files are promised to be refused when they're cut short. Should a last line with no line ending get a warning?
