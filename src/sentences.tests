fn marked(text: Str) -> Text {
  split(text).map(span => text[span.start..span.end]).join("|")
}

expect split(" \n").is_empty()
expect marked(" One. Two!  Three? Four… Five ") == "One.|Two!|Three?|Four…|Five"
expect marked("no capitals. none at all.") == "no capitals.|none at all."

test "a sentence keeps its quotation marks and its speaker" {
  expect marked(`"Stop!" she said. "Why?" He ran.`) == `"Stop!" she said.|"Why?"|He ran.`
  expect marked("« Oui ! » Elle partit.") == "« Oui ! »|Elle partit."
}

test "not every dot is a full stop" {
  expect marked("Mr. J. Bell paid 3.50 at 5 p.m. today. So did I. Then we left.")
    == "Mr. J. Bell paid 3.50 at 5 p.m. today.|So did I.|Then we left."
  expect marked("Well... maybe. Or . . . maybe not.") == "Well... maybe.|Or . . . maybe not."
}

test "a heading is a sentence of its own" {
  expect marked("The Lamp\n\nMara woke.") == "The Lamp|Mara woke."
  expect marked("The Lamp\n\n\nWe\n\nmet\n\nMara.") == "The Lamp|We\n\nmet\n\nMara."
}

test "a sentence carries on over a line, double spacing or a page" {
  text = each("We met\nMara.", "We met\n\nher.", "We met\n\n\u{c}\nMara.", "A light-\n\u{c}house.")
  expect marked(text) == text
}

test "a sentence in capitals carries on over double spacing, and past an abbreviation" {
  expect marked("THE LAMP\n\n\nWE MET\n\nMR. BELL\n\nAT SEA.\n\nHE WAVED.")
    == "THE LAMP|WE MET\n\nMR. BELL\n\nAT SEA.|HE WAVED."
  expect marked("THE LAMP\n\nWE MET\nAT SEA.\n\nHE WAVED.\n\nI RAN.")
    == "THE LAMP|WE MET\nAT SEA.|HE WAVED.|I RAN."
}

test "a single-spaced note doesn't hide an edition's double spacing" {
  expect marked("Set in\nlarge type.\n\nWe\n\nmet\n\nour\n\nMara.")
    == "Set in\nlarge type.|We\n\nmet\n\nour\n\nMara."
}

test "a sentence doesn't end in the middle of a hyphenated word" {
  hyphen = each("-", "\u{ad}", "\u{2010}", "\u{2011}", "\u{fe63}", "\u{ff0d}")
  text = "An Anglo{hyphen}\n\nSaxon king rode by."
  expect marked(text) == text
  expect marked("But I--\n\nShe left.") == "But I--|She left."
}

table Piece | text: Str {
  word      | "ab"
  name      | "É"
  stop      | "."
  quote     | "”"
  space     | " "
  newline   | "\n"
  page      | "\u{c}"
}

test "every word is in exactly one sentence" (pieces: List<Piece>) {
  text = pieces.map(piece => piece.text).join("")
  expect split(text).flat_map(span => text[span.start..span.end].words().list())
    == text.words().list()
}
