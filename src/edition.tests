expect Edition.parse("One.\n\u{c}Two.\n\u{c}").page_count() == 2
expect Edition.parse("\u{feff}One.\r\nTwo.").text == "One.\nTwo."
expect Edition.parse(" \n\u{c}") fails :no_words
expect Edition.parse("\u{200b}\n\u{c}\u{feff}") fails :no_words
expect Edition.parse([0xff, 'a']) fails :not_text

test "control characters are refused" {
  control = each("\r", "\u{0}", "\u{1b}", "\u{9b}", "\u{2028}")
  expect Edition.parse("One{control}two") fails :not_text
}

test "an edition has at most 10,000 sentences" {
  expect Edition.parse("Go! ".repeat(10_000)).sentences.size == 10_000
  expect Edition.parse("Go! ".repeat(10_001)) fails :too_many_sentences
}

table Piece | text: Str {
  word      | "ab"
  name      | "É"
  stop      | "."
  hyphen    | "-"
  space     | " "
  newline   | "\n"
  page      | "\u{c}"
}

// Unicode's space separators, after the plain one.
const spaces = "\u{a0}\u{1680}\u{2000}\u{2001}\u{2002}\u{2003}\u{2004}\u{2005}\u{2006}\u{2007}\u{2008}\u{2009}\u{200a}\u{202f}\u{205f}\u{3000}"

fn places_of_sentences(text: Str) -> List<(Position, Position)> {
  Edition.parse(text).sentences.map(sentence => (sentence.from, sentence.to))
}

test "a reader sees the same sentences, whichever kind of space is used" (pieces: List<Piece>) {
  plain = "One. {pieces.map(piece => piece.text).join("")}"
  for space in spaces.chars {
    expect places_of_sentences(plain.replace(" ", "{space}")) == places_of_sentences(plain)
  }
}

fn sentence_at(page: Int, line: Int, column: Int) -> Size? {
  Edition.parse("One. Two\nmore.\n\nThree.\n\u{c}\u{c}Four.\n\n")
    .sentence_at(Position { page, line, column })
}

test "a position is in a sentence, or just before one" {
  expect sentence_at(1, 1, 4) == 0
  expect sentence_at(1, 1, 5) == 1
  expect sentence_at(1, 2, 1) == 1
  expect sentence_at(1, 3, 1) == 2
  expect sentence_at(3, 1, 5) == 3
}

test "a position off the page, or after the story, has no sentence" {
  (page, line, column) = each(
    (0, 1, 1),
    (1, 0, 1),
    (1, 1, 0),
    (1, 1, 10),
    (1, 5, 1),
    (2, 1, 1),
    (3, 2, 1),
    (4, 1, 1),
    (Int.max_value(), 1, 1),
    (1, Int.max_value(), 1),
    (1, 1, Int.max_value()),
  )
  expect sentence_at(page, line, column) is none
}

fn selected(from: (Int, Int, Int), to: SelectionEnd) -> Text? {
  edition = Edition.parse("Un café, a light-\n\u{c}  house.\n\nEnd.\n\u{c}\n")
  start = Position { page: from.0, line: from.1, column: from.2 }
  edition.highlight_of(Selection { from: start, to }).map(span => edition.words_of(span))
}

fn before(page: Int, line: Int, column: Int) -> SelectionEnd {
  :before(Position { page, line, column })
}

test "a selection grows to whole words, and leaves out the spaces at its ends" {
  expect selected((1, 1, 2), before(1, 1, 5)) == "Un café,"
  expect selected((1, 1, 3), before(1, 1, 10)) == "café,"
  expect selected((1, 1, 10), :line_end(1, 1)) == "a light- house."
  expect selected((1, 1, 18), before(2, 1, 4)) == "light- house."
  expect selected((2, 2, 1), before(2, 3, 5)) == "End."
}

test "a selection with no character of a word has no highlight" {
  expect selected((1, 1, 3), before(1, 1, 4)) is none
  expect selected((1, 1, 5), before(1, 1, 5)) is none
  expect selected((1, 1, 6), before(1, 1, 5)) is none
  expect selected((1, 1, 18), before(2, 1, 3)) is none
  expect selected((2, 2, 1), :line_end(2, 2)) is none
}

test "a selection of just a lone character that prints nothing has no highlight" {
  edition = Edition.parse("One \u{200b} two.")
  from = Position { page: 1, line: 1, column: 5 }
  expect edition.highlight_of(Selection { from, to: before(1, 1, 6) }) is none
  expect edition.highlight_of(Selection { from, to: :line_end(1, 1) })?.from.column == 7
}

test "a selection with either end off the page has no highlight" {
  most = Int.max_value()
  (page, line) = each((0, 1), (1, 0), (1, 2), (2, 4), (3, 1), (most, 1), (1, most))
  expect selected((page, line, 1), :line_end(2, 3)) is none
  expect selected((1, 1, 1), :line_end(page, line)) is none
  expect selected((1, 1, 1), before(page, line, 1)) is none
  for column in [0, 19, most] {
    expect selected((1, 1, column), :line_end(2, 3)) is none
    expect selected((1, 1, 1), before(1, 1, column)) is none
  }
}

// Every position in a text, with the character there. The end of a line counts as a space.
fn characters_of(text: Str) -> List<(Position, Char)> {
  var found = List<(Position, Char)>()
  for i, page in text.split('\u{c}').list() {
    for j, line in page.lines() {
      for k, c in "{line} ".char_list() {
        found.push((Position { page: i + 1, line: j + 1, column: k + 1 }, c))
      }
    }
  }

  found
}

type Pieces = List<Piece> where it.size <= 12

test "a highlight has just the words that have a selected character" (pieces: Pieces) {
  edition = Edition.parse("{pieces.map(piece => piece.text).join("")}end")
  words = spans.words_in(edition.text)
  characters = characters_of(edition.text)
  for (from, _) in characters {
    for (to, _) in characters {
      chosen = characters.filter(((at, c)) => from <= at < to and c != ' ')
      touched = words.filter(word => chosen.any(((at, _)) => word.from <= at < word.to))
      expect edition.highlight_of(Selection { from, to: :before(to) })
        == touched.last()
          .map(last => Span { ..last, start: touched[0].start, from: touched[0].from })
    }
  }
}
