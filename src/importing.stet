// Puts import's stages together: reading a drawing, snapping, joining and warning.
must not panic

import ./drawing
import ./joining
import ./pattern { Crease, Pattern }
import ./snapping { Tolerance }
import ./warnings { Warning }

// How many lines of each sort a drawing has. The pieces include the specks.
pub data Counts { pieces: Int, guides: Int, specks: Int }

pub data Imported { pattern: Pattern, counts: Counts, warnings: List<Warning> }

pub fn run(text: Str, tolerance: Tolerance, keep_pieces: Bool) -> Imported {
  claim terminates

  (pieces, counts, too_wide) = read_pieces(text, tolerance)
  creases = Pattern(if keep_pieces { pieces } else { joining.join(pieces) })
  too_narrow = warnings.too_narrow(creases)
  Imported { pattern: creases, counts, warnings: [too_wide, too_narrow].filter_map(each => each) }
}

// This does all that needs the drawing's own numbers, so that their memory is free before joining.
fn read_pieces(text: Str, tolerance: Tolerance) -> (List<Crease>, Counts, Warning?) {
  drawn = drawing.read(text, tolerance)
  pieces = drawn.pieces(tolerance)
  all = drawn.strokes.count(stroke => stroke.kind is :piece(_))
  guides = drawn.strokes.count(stroke => stroke.kind is :guide)
  counts = Counts { pieces: all, guides, specks: all - pieces.size }
  (pieces, counts, warnings.too_wide(drawn, tolerance))
}
