// What a word is made of, apart from its capitals and punctuation.
import unicode
import ./hyphens
import ./unseen { as_read }

// Returns a word's letters and digits, without regard to capitals, punctuation or where it's
// broken.
pub fn letters_of(word: Str) -> Text {
  Text.from_chars(fold(word).chars.filter(c => is_word_char(c) and c != hyphens.soft))
}

// Returns a text in lower case, with each character in its plainest form.
pub fn fold(text: Str) -> Text { unicode.fold_full(unicode.nfkc(as_read(text))) }

pub fn split_words(text: Str) -> List<Str> {
  unicode.split_where(text, c => not is_word_char(c)).filter(word => not word.is_empty())
}

pub fn is_word_char(c: Char) -> Bool {
  not c.is_space() and not unicode.is_punctuation_or_symbol(c)
}
