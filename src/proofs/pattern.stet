// Why a printed pattern reads back.
part of pattern

spec fn Crease.words(self) -> List<List<u8>> {
  letter: u8 = if @direction == :mountain { 'M' } else { 'V' }
  [[letter], @from.x.spelling(), @from.y.spelling(), @to.x.spelling(), @to.y.spelling()]
}

// A crease's line of text, without its ending.
spec fn Crease.row(self) -> [u8] {
  words = @words()
  words[0] + [' '] + (words[1] + [' '] + (words[2] + [' '] + (words[3] + [' '] + words[4])))
}

spec fn is_word(word: [u8]) -> Bool {
  word.size > 0 and every byte in word { '/' <= byte <= 'Z' }
}

proof fn first_word(word: [u8], rest: [u8]) {
  require is_word(word)
  claim word.word_list() == [word]
    and (word + [' '] + rest).word_list() == [word] + rest.word_list()
}

proof fn row_has_words(crease: Crease) {
  claim crease.row().word_list() == crease.words()
  claim crease.row().size > 0 and 'A' <= crease.row()[0]
  claim every byte in crease.row() { byte == ' ' or '/' <= byte <= 'Z' }

  spec words = crease.words()
  are_exact(crease)
  first_word(words[4], [])
  first_word(words[3], words[4])
  first_word(words[2], words[3] + [' '] + words[4])
  first_word(words[1], words[2] + [' '] + (words[3] + [' '] + words[4]))
  first_word(words[0], words[1] + [' '] + (words[2] + [' '] + (words[3] + [' '] + words[4])))
}

proof fn are_exact(crease: Crease) {
  spec words = crease.words()
  claim every i in 0..5 { is_word(words[i]) }
  claim every i in 1..5 { fraction.is_coordinate(words[i]) }
  claim names(words[1], words[2], crease.from) and names(words[3], words[4], crease.to)

  fraction.spelling_is_exact(crease.from.x)
  fraction.spelling_is_exact(crease.from.y)
  fraction.spelling_is_exact(crease.to.x)
  fraction.spelling_is_exact(crease.to.y)
}

proof fn names_one(x: [u8], y: [u8], p: Position, q: Position) {
  require names(x, y, p)
  claim names(x, y, q) == (p == q)

  if names(x, y, q) {
    fraction.has_one_meaning(x, p.x, q.x)
    fraction.has_one_meaning(y, p.y, q.y)
  }
}

proof fn row_describes(crease: Crease, other: Crease) {
  claim describes(crease.row(), other) == (crease == other) and is_good_row(crease.row())

  spec words = crease.words()
  row_has_words(crease)
  are_exact(crease)
  names_one(words[1], words[2], crease.from, other.from)
  names_one(words[1], words[2], crease.from, other.to)
  names_one(words[3], words[4], crease.to, other.from)
  names_one(words[3], words[4], crease.to, other.to)
}

proof fn lines_are_rows(creases: [Crease]) {
  decreases creases.size

  spec text = creases.flat_map(crease => crease.row() + ['\n'])
  claim text.line_list() == creases.map(crease => crease.row())
  claim text.size == 0 or text[0] <= 'Z'

  if creases.size > 0 {
    spec rest = creases[1..].flat_map(crease => crease.row() + ['\n'])
    lines_are_rows(creases[1..])
    prove creases == [creases[0]] + creases[1..]
    prove text == creases[0].row() + ['\n'] + rest
    first_line(creases[0].row(), rest)
  }
}

proof fn first_line(row: [u8], rest: [u8]) {
  require every byte in row { byte >= ' ' }
  claim (row + ['\n'] + rest).line_list() == [row] + rest.line_list()
}

proof fn rows_are_printed(text: Str, creases: [Crease]) {
  require text == creases.flat_map(crease => crease.row() + ['\n'])
  claim rows_of(text) == creases.map(crease => crease.row())
  claim not has_hidden_line(text)

  lines_are_rows(creases)
  prove every crease in creases {
    crease.row().cut('#').0 == crease.row()
      and not is_blank(crease.row())
      and crease.row()[0] <= 'Z'
  } by {
    row_has_words(crease)
    prove utf8_chars(crease.row())[0] == crease.row()[0]
  }

  prove text.trim_prefix("\u{feff}") == text
  prove text.lines() == text.bytes.line_list()
  prove text.lines().map(line => line.bytes.cut('#').0) == creases.map(crease => crease.row())
}
