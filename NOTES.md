# Notes

## Rules that must always hold
1. I get back exactly the creases that I packed, with the same ends and directions, and no helper folds.
2. Each step mentions only lines and crossings that I've already made, and gives exactly the line that it says.
3. Following the mountain list marks exactly my mountains, and following the valley list marks exactly my valleys.
4. A damaged file is refused, and never passes for another pattern.
5. No packed file, drawing or large number crashes the program. A construction whose numbers are too large is skipped.
6. `pack` never overwrites my text or drawing, and never saves an empty pattern.
7. My file is never larger than with `--helpers 0`.
8. Rails only change a file if they make it smaller.
9. Import moves no coordinate further than the tolerance. Joining neither adds nor loses any stretch of mountain or valley, and a warning never changes my creases.
10. If no denominator is above 30,000, exporting and then importing with `--keep-pieces` gives back exactly my creases.
11. A pattern of several hundred creases packs in seconds, and 50,000 pieces import in seconds.

## Other rules
Packing:
- Unpacking lists each crease from its left (or else lower) end, and a crease that was listed twice comes back twice.
- Creases may overlap, cross, repeat or lie along an edge. Whether the pattern folds flat isn't checked.
- A crease whose two ends are the same point is refused.
- When a fold and a measurement take the same bits, the fold is used.
- The same creases, in any order, always give the same file with the same options.
- `pack` leaves an existing output alone if it fails, or can't read how that file begins. It won't write to a pipe or a device that's also named as its pattern.

Importing:
- The count of pieces read includes the specks, and not the border or the guides.
- A kind is read as a number, so `02` is a mountain. A guide may lie anywhere, but it has to be well formed.
- A number's 40 digits are all those written before its exponent, zeros included. `5.` is a number.
- A drawing's last place counts zeros that are written, so it's 0.01 for `200.00`, and 100 for `2e2`.
- A border line whose ends become one point is along an edge if that point is on one.
- Import reports the first malformed line, or else paper that isn't square, or else the first piece off the paper, even if that would be a speck.

With `--only`:
- A line is called a helper if that list marks no crease on it, even if the other list does. A helper that no remaining step names is left out.
- A step names the same lines as in the full list, even if another line that stays crosses at the same point. One that measures a line uses the same two points.
