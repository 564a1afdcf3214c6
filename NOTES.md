# Notes

## Open questions
- "Devices and pipes are written as today", but `-o /dev/stdout` may lead to a file. If that holds text, as with `>> notes.txt` or `1<> notes.txt`, `pack` refuses, since it can't tell adding to the text from overwriting it. Is that what you want?

## Rules that must always hold
1. I get back exactly the creases that I packed, with the same ends and directions, and no helper folds.
2. A step never mentions a line or a crossing that I haven't made yet.
3. A step that I follow gives exactly the line that it says. Numbers that are too large never bend a fold or crash the program: that construction is skipped.
4. A damaged file is refused. It never crashes the program or passes for another pattern.
5. My file is never larger than with `--helpers 0`.
6. A pattern of several hundred creases packs in seconds.
7. Import moves no coordinate further than the tolerance, and joining neither adds nor loses any stretch of mountain or valley.
8. If no denominator is above 30,000, exporting and then importing with `--keep-pieces` gives back exactly my creases.
9. No .cp file crashes import, and 50,000 pieces import in seconds.
10. Following the mountain list marks exactly my mountains, and following the valley list marks exactly my valleys.
11. `pack` never overwrites my text or drawing, and never saves an empty pattern.
12. A warning never changes my creases.
13. No pattern packs larger than it did before there were rails, and its file only differs from that one if it's smaller.

## Other rules
- The creases' order isn't part of a pattern. Unpacking lists each from its left (or else lower) end, and a crease that was listed twice comes back twice.
- `pack` never snaps or joins. A rounded decimal is kept exactly as given.
- Creases may overlap, cross, repeat or lie along an edge. Whether the pattern folds flat isn't checked.
- A crease whose two ends are the same point is refused.
- When a fold and a measurement take the same bits, the fold is used.
- A fold of a line onto a line, or a tracing, is only used if the two overlap on the paper when it's folded.
- The same pattern and options always give the same file.
- `pack` leaves an existing output alone if it fails, or can't read how that file begins. It won't write to a pipe or a device that's also named as its pattern.
- In a .cp file, a piece is a mountain or a valley line. The count of pieces read includes the specks, and not the border or the guides.
- A kind is read as a number, so `02` is a mountain. A guide may lie anywhere, but it has to be well formed.
- A number's 40 digits are all those written before its exponent, zeros included. `5.` is a number.
- A drawing's last place counts zeros that are written, so it's 0.01 for `200.00`, and 100 for `2e2`.
- A border line whose ends become one point is along an edge if that point is on one.
- Import reports the first malformed line, or else paper that isn't square, or else the first piece off the paper, even if that would be a speck.
- Neither `export` nor a missing last line ending gives a warning.
- With `--only`, a line is called a helper if that list marks no crease on it, even if the other list does.
- With `--only`, a line that stays and was made by measuring a crease of the other direction is measured between the same two points, and that crease isn't marked.
- With `--only`, a step names the same lines as in the full list, even if another line that stays crosses at the same point. A helper that no remaining step names is left out.
