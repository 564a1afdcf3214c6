# Reviews

## 2027-01-06, at a9392a3
No bug was found.

### What was tried
- About 14,700 generated patterns: random folds, grids, symmetric designs, loose ends, repeats, creases on edges, and terms around 2³⁰. Each unpacked exactly. Its full list and both `--only` lists gave the right creases when test/follow_steps.py's folder followed them, and no helper went unused.
- About 1,450 large patterns: either side of the 2,044-line limit, dense grids, stars, string art, imported 22.5° and 30° drawings, and up to 300,000 creases. All came back exactly, and none took over 7 s to pack.
- 400 patterns, shuffled and packed on one core, gave the same bytes. Allowing more helpers never gave a larger file.
- 1,500 drawings of cut and rounded pieces, at five tolerances, matched a separate model with exact fractions, joined or not. Oddly written numbers were read or refused as README.md says. 50,000 pieces with the longest numbers took under 1 s.
- A packed file that was cut at each length, extended or doubled was refused by `unpack`, `steps --only` and `export`.
- Links, named pipes, a full disk, a closed input, the wrong kind of file, wrong options, and piping the program into itself.

### For the owner to decide
Each of these follows a ticket, or lies in a gap that README.md or NOTES.md leaves. The likeliest to hurt come first.

1. **A failed import, piped into `pack`, wipes the old packed file.** With a good design.cf, run `echo '2 0 0 900 0' | creases import - | creases pack - -o design.cf`. Import reports its error. Then `pack` says "0 creases in 8 bytes", replaces design.cf and exits with 0. Should an empty pattern be allowed to replace a file?
2. **`--tolerance 0.001`, which README.md suggests, bends fine grids without warning.** `echo '2 -193.75 -200 -193.75 200' | creases import - --tolerance 0.001` puts the crease at 1/61, though it's drawn at exactly 1/64. Drawn to two places, 12 of a 40-grid's 39 upright lines leave the grid, 16 of a 48-grid's, and 32 of a 64-grid's. That's the rule of the smallest denominator, and 0.00002 gets them all right. Should import say how far it moved a coordinate?
3. **A pattern that's filtered on its way to `pack` can be overwritten.** `sort design.txt | creases pack - -o design.txt` replaces an unsorted design.txt with the packed file. The creases survive, but any comments don't. Should `pack` refuse to replace anything but a packed file?
4. **`export` doesn't warn of a denominator above 30,000.** `M 1/32768 0 1/32768 1`, packed, exported and imported, comes back at 1/32767. A decimal such as 0.123457 comes back as 7231/58571. Should it warn?
5. **One helper can make a file larger, though rule 5 in NOTES.md says it never does.** The four creases `V 2/3 1/3 2/3 1`, `M 2/3 2/3 2/3 0`, `M 1/3 1/3 1/3 1` and `M 1/3 2/3 1/3 0` pack in 17 bytes, with both diagonals as helpers. Dropping the second diagonal and measuring the valley takes 16 (in hex, 43463127a92be5cb613ea566194e60a8), and unpacks the same. Of 2,346 small patterns with helpers, 49 lost a byte or two to one of them. README.md only promises a file that's no larger than with `--helpers 0`, which holds. Should rule 5 say just that?

Also noticed: the 2,039 creases `M 0 i/2040 (2040-i)/2040 0` take 6 s and 128 MB to pack on 4 cores, where README.md gives 2 s and 90 MB for hard patterns of that size.
