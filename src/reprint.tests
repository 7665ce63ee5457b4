import ./alignment { align, highlighted, numbers_in, wrapped }
import ./samples

test "a reprint in capitals has exactly the tutor's sentences, and the other way round" {
  capitals =
    wrapped(samples.large_print.utf8_lossy().upper_ascii(), each(1, 16), each("\n", "\n\n"))
  expect highlighted(samples.ordinary, capitals)
    == highlighted(samples.large_print, samples.large_print).map(words => words.upper_ascii())
  expect highlighted(capitals, samples.large_print).map(words => words.upper_ascii())
    == highlighted(capitals, capitals)
}

test "a reprint that breaks a line at a dash still has every sentence, whole" {
  told = "Wind—cold wind—blew.\n\nAnd Then\n\nMara woke. \"Why?\" she asked."
  expect highlighted(
    told,
    "WIND—\nCOLD WIND—BLEW.\n\u{c}AND THEN\n\u{c}MARA WOKE. \"WHY?\" SHE ASKED.",
  ) == ["WIND— COLD WIND—BLEW.", "AND THEN", "MARA WOKE.", `"WHY?" SHE ASKED.`]
}

test "a row of stars is missing only from a reprint that leaves it out" {
  told = "Wind—rain.\n\n* * *\n\nMara woke."
  expect highlighted(told, "Wind—\nrain. * * * Mara woke.")
    == ["Wind— rain.", "* * *", "Mara woke."]
  expect highlighted(told, "Wind—\nrain. Mara woke.") == ["Wind— rain.", "missing", "Mara woke."]
}

test "an edition with as many words, but other ones, isn't a reprint" {
  expect highlighted("Mara woke. Gulls cried.", "Mara woke. Bread rose.")
    == ["Mara woke.", "missing"]
}

table Piece | text: Str {
  word      | "ab"
  name      | "É"
  common    | "It"
  stop      | "."
  quote     | "”"
  dash      | "—"
  hyphens   | "--"
  ellipsis  | "…"
  slash     | "/"
  star      | "*"
}

table Gap   | text: Str {
  tight     | ""
  space     | " "
  line      | "\n"
  paragraph | "\n\n"
  page      | "\u{c}"
}

// A piece of a story, with what follows it in the tutor's edition and in the learner's.
data Laid { piece: Piece, ours: Gap, theirs: Gap }

test "a reprint has all of each sentence, wherever either edition has gaps" (story: List<Laid>) {
  (ours, aligned) = align(
    "{story.map(laid => laid.piece.text + laid.ours.text).join("")}end",
    "{story.map(laid => laid.piece.text + laid.theirs.text).join("")}END",
  )
  theirs = aligned.edition.value
  for i, sentence in ours.sentences {
    wanted = numbers_in(sentence, ours.text)
    if wanted.is_empty() { continue }
    span = aligned.highlights[i] else panic("sentence {i} is missing")
    expect wanted.all(number => numbers_in(span, theirs.text).has(number))

    // It has no word that's wholly another sentence's.
    for word in words_in(theirs.text) {
      letters = numbers_in(word, theirs.text)
      if span.start <= word.start < span.end {
        expect letters.is_empty() or letters.any(number => wanted.has(number))
      }
    }
  }
}
