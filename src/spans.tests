fn listed(text: Str) -> List<Text> {
  words_in(text).map(word => "{word.from} {word.to} {text[word.start..word.end]}")
}

expect listed(" \n").is_empty()

expect listed("Café, noir\n\n  été\n\u{c}fin")
  == ["1:1:1 1:1:6 Café,", "1:1:7 1:1:11 noir", "1:3:3 1:3:6 été", "2:1:1 2:1:4 fin"]

test "a word that breaks off at a hyphen carries on, but one that ends in a dash doesn't" {
  expect listed("a light-\n\n\u{c} house") == ["1:1:1 1:1:2 a", "1:1:3 2:1:7 light-\n\n\u{c} house"]
  expect listed("I--\nI—\nI-\n") == ["1:1:1 1:1:4 I--", "1:2:1 1:2:3 I—", "1:3:1 1:3:3 I-"]
}

test "a character that prints nothing goes with the word that it touches, and hides no hyphen" {
  expect listed("\u{200b} \u{200e}a\u{200b} \u{200b}") == ["1:1:3 1:1:6 \u{200e}a\u{200b}"]
  expect listed("a-\u{200b}\n\u{feff}\nb") == ["1:1:1 1:3:2 a-\u{200b}\n\u{feff}\nb"]
  expect listed("a-\u{2060}-\nb") == ["1:1:1 1:1:5 a-\u{2060}-", "1:2:1 1:2:2 b"]
}

table Piece | text: Str {
  letter    | "a"
  accent    | "é"
  emoji     | "🙂"
  space     | " "
  tab       | "\t"
  newline   | "\n"
  page      | "\u{c}"
}

test "every word is found where a reader would look for it" (pieces: List<Piece>) {
  text = pieces.map(piece => piece.text).join("")
  var found = List<Text>()
  for word in words_in(text) {
    page = text.split('\u{c}').list()[word.from.page - 1]
    line = page.split('\n').list()[word.from.line - 1].char_list()
    expect (word.to.page, word.to.line) == (word.from.page, word.from.line)
    found.push(line[word.from.column - 1..word.to.column - 1].map(c => "{c}").join(""))
  }

  expect found == text.words().map(word => "{word}")
}
