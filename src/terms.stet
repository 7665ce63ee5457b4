// Reduces a sentence to its terms, which are the words that it's compared by. Capitals,
// punctuation, word endings and layout make no difference to them.
import unicode

// Almost any two English sentences share one of these, so they say nothing about a match. The last
// row is what's left of contractions, which are split at the apostrophe.
const common_words: Set<Text> = Set.of(
  """
    a about after again all also am an and any are as at be because been before being but by can
    could did do does down for from had has have he her here hers herself him himself his how i if
    in into is it its itself just may me might more most much must my no nor not now of off on once
    only onto or our out over said says shall she should so some such than that the their them then
    there these they this those to too until up upon us very was we were what when where which
    while who whom whose why will with would you your
    aren couldn d didn doesn don hadn hasn isn ll m re s shouldn t ve wasn weren wouldn
    """.words()
    .map(word => "{word}")
)

// Returns each term once. A sentence that has only common words, or only punctuation, is compared
// by those, so that it can still be found in another edition.
pub fn terms_of(sentence: Str) -> List<Text> {
  folded = join_hyphenated(fold(sentence))
  words = unicode.split_where(folded, c => not is_word_char(c)).filter(word => not word.is_empty())
  telling = words.filter(word => not common_words.has(word))
  terms = if not telling.is_empty() {
    telling.map(stem)
  } else if not words.is_empty() {
    words.map(word => "{word}")
  } else {
    sentence.words().map(word => "{word}")
  }

  Set.of(terms).keys()
}

// Whether two words differ only in their capitals, their punctuation or where they're broken.
pub fn is_same_word(word: Str, other: Str) -> Bool {
  claim if word == other { result }

  word == other or letters_of(word) == letters_of(other)
}

fn letters_of(word: Str) -> List<Char> {
  fold(word).chars.filter(c => is_word_char(c) and c != '\u{ad}')
}

fn fold(text: Str) -> Text { unicode.fold_full(unicode.nfkc(text)) }

fn is_word_char(c: Char) -> Bool { not c.is_space() and not unicode.is_punctuation_or_symbol(c) }

// Nothing shows whether the hyphen at the end of a line belongs to the word, so all are dropped.
fn join_hyphenated(text: Str) -> Text {
  var joined = "", previous = ' ', is_after_hyphen = false
  for c in text.chars {
    if is_after_hyphen and c.is_space() { continue }
    is_after_hyphen = c is '-' | '\u{ad}' | '\u{2010}' and is_word_char(previous)
    if not is_after_hyphen { joined.push_char(c) }
    previous = c
  }

  joined
}

// Strips the usual English endings. The result needn't be a word, so long as a word's forms agree.
fn stem(word: Str) -> Text {
  var root = if word.ends_with("ss") { word } else { without_ending(word, "s") }
  for ending in ["ly", "ing", "ed", "e"] { root = without_ending(root, ending) }

  // As in "trimmed" and "carried".
  last = root.last_bytes(1)
  if root.ends_with("{last}{last}") and root.bytes.all(b => b.is_letter()) {
    root = without_ending(root, last)
  }

  if root.strip_suffix("i") is some(rest) { "{rest}y" } else { root }
}

// Leaves at least three bytes, so that "bed" and "ring" stay as they are.
fn without_ending(word: Str, ending: Str) -> Str {
  if word.strip_suffix(ending) is some(rest) and rest.size >= 3 { rest } else { word }
}
