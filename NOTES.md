# Notes

## Open questions
- **Is the order of the creases part of a pattern?** I took it not to be, since keeping it would cost more bits than most creases do. Unpacking lists the creases sorted, each from its left (or else lower) end, with fractions in lowest terms and without comments. A crease that was listed twice comes back twice.
- **What about designs with irrational points,** such as the 22.5° creases of the bird base? Fractions can't hold them. Their rounded decimals are kept exactly as given, but nothing constructs them, so they're stored outright.

## Rules that must always hold
1. I get back exactly the creases that I packed, with the same ends and directions, and no helper folds.
2. A step never mentions a line or a crossing that I haven't made yet.
3. A step that I follow gives exactly the line that it says. Numbers that are too large never bend a fold or crash the program: that construction is skipped.
4. A damaged file is refused. It never crashes the program or passes for another pattern.
5. A helper fold never makes my file larger.
6. A pattern of several hundred creases packs in seconds.

## Other rules
- Creases may overlap, cross, repeat or lie along an edge. Whether the pattern folds flat isn't checked.
- A crease whose two ends are the same point is refused.
- When a fold and a measurement take the same bits, the fold is used.
- A fold of a line onto a line, or a tracing, is only used if the two overlap on the paper when it's folded.
- The same pattern and options always give the same file.
- `pack` won't overwrite its own input, and leaves an existing output alone if it fails. If the pattern comes by standard input or a pipe, an output that holds the very same text is taken to be the input.
