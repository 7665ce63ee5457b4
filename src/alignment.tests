// Helpers for every test that aligns two editions, and tests of layouts that hold whether or not an
// edition is a reprint.
import unicode
import ./samples

// Returns the tutor's edition, and the other one aligned with it.
pub fn align(told: [u8], retold: [u8]) -> (Edition, Alignment) {
  original = Edition.parse(told)
  (original, Alignment(original, Frozen.of(Edition.parse(retold))))
}

// Returns the words of each highlight.
pub fn highlighted(told: [u8], retold: [u8]) -> List<Text> {
  (_, alignment) = align(told, retold)
  alignment.highlights.map(highlight => if highlight is some(span) {
    alignment.edition.words_of(span)
  } else {
    "missing"
  })
}

// Fills lines of at most this many columns.
pub fn wrapped(text: Str, columns: Int, line_end: Str) -> Text {
  var lines = List<Text>()
  for word in text.words() {
    if lines.last() is some(line) and line.size + 1 + word.size <= columns {
      lines[lines.size - 1].add(" {word}")
    } else {
      lines.push(word)
    }
  }

  lines.join(line_end)
}

// A letter's number stands for it, so that a highlight can't pass by having other words like it.
pub fn numbers_in(span: Span, text: Str) -> List<Int> {
  letters_before = text[..span.start].char_list().count(unicode.is_letter)
  List.filled_by(
    text[span.start..span.end].char_list().count(unicode.is_letter),
    i => letters_before + i,
  )
}

// With a notice at its end, an edition is no longer a reprint, and its sentences have to be paired.
const endings: List<Text> = ["", "\n\nPrinted in Leeds."]

test "large print has every sentence, wherever its lines and pages break" {
  found = highlighted(samples.ordinary, concat([samples.large_print, each(endings)]))
    .map(words => words.replace("light- ", "light"))
  expect found == highlighted(samples.ordinary, samples.ordinary)
  expect found.size == 17 and not found.has("missing")
}

test "no sentence goes missing at any line length, even with double spacing" {
  words_per_line = each(1..=12)
  line_end = each("\n", "\n\n", "\n\u{c}")
  lines =
    samples.ordinary.utf8_lossy().words().list().chunks(words_per_line).map(line => line.join(" "))
  sentences = highlighted(samples.ordinary, samples.ordinary)
  ending = each(endings)

  // A page of just "The" or "The Keeper's" is a title, so only a reprint has the heading whole.
  is_heading_cut = words_per_line <= 2 and line_end == "\n\u{c}" and not ending.is_empty()
  for i, words in highlighted(samples.ordinary, lines.join(line_end) + ending) {
    if i == 0 and is_heading_cut {
      expect words == if words_per_line == 1 { "Keeper's Daughter" } else { "missing" }
    } else {
      expect words.contains(sentences[i])
    }
  }
}

test "a long sentence is found whole in double-spaced capitals, with a notice before the story" {
  sentence = highlighted(samples.ordinary, samples.ordinary)[1]
  capitals = wrapped("Large print. {sentence}".upper_ascii(), each(1, 16, 40), "\n\n")
  expect highlighted(sentence, capitals) == [sentence.upper_ascii()]
}

test "no-break spaces between an edition's sentences don't make them one" {
  sentences = [
    "Mara woke.", "Gulls cried.", "Bread rose.", "Shops shut.", "Rain fell.", "Dogs ran.",
  ]
  typed = sentences.join("\u{a0} ") + each(endings)
  expect highlighted(sentences.join(" "), typed) == sentences.map(sentence => "{sentence}")
  expect highlighted(typed, "Mara woke. Dogs ran.")[1] == "missing"
}

test "a no-break space after a hyphen doesn't cut the word" {
  typed = "An Anglo-\u{a0}\n\nSaxon king rode by."
  expect highlighted(typed, typed) == ["An Anglo- Saxon king rode by."]
}
