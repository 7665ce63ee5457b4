expect Edition.parse("One.\n\u{c}Two.\n\u{c}").page_count() == 2
expect Edition.parse("\u{feff}One.\r\nTwo.").text == "One.\nTwo."
expect Edition.parse(" \n\u{c}") fails :no_words
expect Edition.parse([0xff, 'a']) fails :not_text

test "control characters are refused" {
  control = each("\r", "\u{0}", "\u{1b}", "\u{9b}", "\u{2028}")
  expect Edition.parse("One{control}two") fails :not_text
}

test "an edition has at most 10,000 sentences" {
  expect Edition.parse("Go! ".repeat(10_000)).sentences.size == 10_000
  expect Edition.parse("Go! ".repeat(10_001)) fails :too_many_sentences
}

table Piece | text: Str {
  word      | "ab"
  name      | "É"
  stop      | "."
  hyphen    | "-"
  space     | " "
  newline   | "\n"
  page      | "\u{c}"
}

// Unicode's space separators, after the plain one.
const spaces = "\u{a0}\u{1680}\u{2000}\u{2001}\u{2002}\u{2003}\u{2004}\u{2005}\u{2006}\u{2007}\u{2008}\u{2009}\u{200a}\u{202f}\u{205f}\u{3000}"

fn places_of_sentences(text: Str) -> List<(Position, Position)> {
  Edition.parse(text).sentences.map(sentence => (sentence.from, sentence.to))
}

test "a reader sees the same sentences, whichever kind of space is used" (pieces: List<Piece>) {
  plain = "One. {pieces.map(piece => piece.text).join("")}"
  for space in spaces.chars {
    expect places_of_sentences(plain.replace(" ", "{space}")) == places_of_sentences(plain)
  }
}

fn sentence_at(page: Int, line: Int, column: Int) -> Size? {
  Edition.parse("One. Two\nmore.\n\nThree.\n\u{c}\u{c}Four.\n\n")
    .sentence_at(Position { page, line, column })
}

test "a position is in a sentence, or just before one" {
  expect sentence_at(1, 1, 4) == 0
  expect sentence_at(1, 1, 5) == 1
  expect sentence_at(1, 2, 1) == 1
  expect sentence_at(1, 3, 1) == 2
  expect sentence_at(3, 1, 5) == 3
}

test "a position off the page, or after the story, has no sentence" {
  (page, line, column) = each(
    (0, 1, 1),
    (1, 0, 1),
    (1, 1, 0),
    (1, 1, 10),
    (1, 5, 1),
    (2, 1, 1),
    (3, 2, 1),
    (4, 1, 1),
    (Int.max_value(), 1, 1),
    (1, Int.max_value(), 1),
    (1, 1, Int.max_value()),
  )
  expect sentence_at(page, line, column) is none
}
