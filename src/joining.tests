import random
import ./fraction { Fraction }
import ./pattern { Direction, Pattern }

fn joined(text: Str) -> Text { Pattern(join(pattern.parse(text).creases.reversed())).text() }

test "pieces that touch, overlap, repeat or hold each other are joined" {
  expect joined(
    each(
      "M 0 0 1/3 1/3\nM 1/3 1/3 1 1",
      "M 0 0 2/3 2/3\nM 1/3 1/3 1 1",
      "M 0 0 1 1\nM 1 1 0 0",
      "M 0 0 3/4 3/4\nM 1/5 1/5 1/4 1/4\nM 1/2 1/2 1 1",
    )
  ) == "M 0 0 1 1\n"
}

test "a gap, a bend or a change of direction keeps pieces apart" {
  text = each(
    "",
    "V 1/2 0 1/2 1/3\nV 1/2 1/2 1/2 1\n",
    "V 0 0 1/2 1/2\nV 1/2 1/2 1 0\n",
    "M 0 0 1 1\nV 0 0 1 1\n",
    "M 0 0 1/3 0\nV 1/3 0 2/3 0\nM 2/3 0 1 0\n",
  )

  expect joined(text) == text
}

test "pieces are joined across a crease of the other direction that lies over them" {
  expect joined("M 0 0 1/2 0\nV 1/4 0 1 0\nM 1/2 0 1 0") == "M 0 0 1 0\nV 1/4 0 1 0\n"
}

test "lines are compared exactly, however large their terms are" {
  (a, b, c) =
    ("1/499999999999999", "166666666666666/499999999999997", "499999999999992/499999999999993")
  expect joined("M {a} {a} {b} {b}\nM {b} {b} {c} {c}") == "M {a} {a} {c} {c}\n"

  bent = "M {a} {a} {b} {b}\nM {b} {b} {c} 499999999999993/499999999999994\n"
  expect joined(bent) == bent
}

// A point on a grid that's small enough for pieces to meet often.
type Mark = Int where 0 <= it <= 3
type Cell = (Mark, Mark)
data Piece { direction: Direction, from: Cell, to: Cell }

fn crease_of(piece: Piece) -> Crease? {
  [from, to] = [piece.from, piece.to].map(((x, y)) => Position {
    x: Fraction(x, 3),
    y: Fraction(y, 3),
  }) else never

  Crease.between(piece.direction, from, to)
}

fn is_in_line(piece: Piece, point: Cell) -> Bool {
  (piece.to.0 - piece.from.0) * (point.1 - piece.from.1)
    == (piece.to.1 - piece.from.1) * (point.0 - piece.from.0)
}

fn can_join(one: Piece, other: Piece) -> Bool {
  one.direction == other.direction
    and is_in_line(one, other.from)
    and is_in_line(one, other.to)
    and one.from <= other.to
    and other.from <= one.to
}

test "joining agrees with joining any two pieces until no more can be" (seed: Int) {
  var rng = random.new(seed), model = List<Piece>(), given = List<Crease>()
  for _ in 0..rng.below(60) {
    ends: List<Cell> = List.filled_by(2, _ => (Mark(rng.below(4)), Mark(rng.below(4)))).sorted()
    var piece = Piece { direction: Direction.all[rng.below(2)], from: ends[0], to: ends[1] }
    given.push(crease_of(piece) else continue)
    while model.find_where(other => can_join(piece, other)) is some(index) {
      other = model.remove(index)
      if other.from < piece.from { piece.from = other.from }
      if other.to > piece.to { piece.to = other.to }
    }

    model.push(piece)
  }

  expect Pattern(join(given)) == Pattern(model.filter_map(crease_of))
}
