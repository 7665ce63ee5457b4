// Groups a text's words into sentences. Where a sentence ends is a guess, but it's always between
// two words, and a line or a page that ends in mid-sentence doesn't end it, unless it looks like a
// title. headings.stet says what else titles are for.
import unicode
import ./spans { Span, are_in_order, is_highlight_in }
import ./unseen

const abbreviations: List<Text> = [
  "Capt", "Dr", "Jr", "Mr", "Mrs", "Ms", "Mt", "Prof", "Rev", "Sr", "St", "etc", "vs",
]

const max_title_words = 20

// `is_title` has an item for each of the spans.
pub data Sentences { spans: List<Span>, is_title: List<Bool> }

// What a word is the last of.
type Ending = nothing | sentence | title

pub fn split(text: Str) -> Sentences {
  claim every sentence in result.spans { is_highlight_in(sentence, text.bytes) }
  claim are_in_order(result.spans) and result.is_title.size == result.spans.size

  // Taking out what prints nothing leaves the same words, though at other offsets.
  endings = endings_in(unseen.as_read(text))
  words = spans.words_in(text)
  var sentences = List<Span>(), is_title = List<Bool>(), first: Size = 0
  for at, word in words {
    invariant if first < words.size {
      every sentence in sentences { sentence.end < words[first].start }
    }

    if endings[at] is :nothing { continue }

    // The proof takes several times as long without this step.
    prove every earlier in sentences { earlier.end < word.end }
    sentences.push(words[first].through(word))
    is_title.push(endings[at] is :title)
    first = at + 1
  }

  Sentences { spans: sentences, is_title }
}

// Returns an item for each word.
fn endings_in(text: Str) -> List<Ending> {
  words = spans.words_in(text)
  spacing = line_spacing(text, words)
  var endings = List<Ending>(), first: Size = 0
  for at, word in words {
    next = words.get(at + 1) else return endings + [:sentence]
    (so_far, gap) = (text[words[first].start..word.end], text[word.end..next.start])
    ending: Ending = if ends_title(text, words, at) {
      :title
    } else if is_break(so_far, gap, text[next.start..next.end], spacing) {
      :sentence
    } else {
      :nothing
    }

    endings.push(ending)
    if ending is not :nothing { first = at + 1 }
  }

  endings
}

// Whether the word at `at`, which isn't the text's last, ends a page that's taken for a title.
fn ends_title(text: Str, words: [Span], at: Size) -> Bool {
  (last, next) = (words[at], words[at + 1])
  page = last.to.page
  next.from.page > page
    and (at < max_title_words or words[at - max_title_words].to.page < page)
    and may_end_title(text[last.start..last.end])
    and not is_lower_case(text[next.start..next.end])
}

fn may_end_title(word: Str) -> Bool {
  // A hyphen that stands for a dash, as in "Part 1 - Storm", is joined to the word after it.
  unjoined = word.words().first_where(part => part != "-") else return false
  unjoined.chars.first() is some(first)
    and (unicode.is_upper(first) or unicode.is_digit(first))
    and not ends_in_punctuation(word)
}

fn ends_in_punctuation(word: Str) -> Bool {
  word.chars.last() is some(last) and unicode.category(last).label.starts_with("P")
}

// Returns how many line feeds end an ordinary line, going by those that break a sentence. Large
// print is often double spaced, and then a blank line doesn't end a paragraph.
fn line_spacing(text: Str, words: [Span]) -> Int {
  is_in_capitals = 10 * words.count(word => is_lower_case(text[word.start..word.end])) < words.size
  var line_ends = List<Int>(), mid_sentence = List<Int>()
  for at in 1..words.size {
    (last, next) = (words[at - 1], words[at])
    line_feeds = line_feeds_in(text[last.end..next.start])
    if line_feeds == 0 { continue }

    line_ends.push(line_feeds)
    if not has_stop(text[last.start..last.end])
        and (is_in_capitals or is_lower_case(text[next.start..next.end])) {
      mid_sentence.push(line_feeds)
    }
  }

  if mid_sentence.is_empty() { return 1 }

  // The median, since a heading or a publisher's note may be spaced differently.
  spacing = mid_sentence.sorted()[(mid_sentence.size - 1) / 2]

  // A byline looks like the rest of a sentence too, so a few such lines aren't enough.
  spaced = mid_sentence.count(line_feeds => line_feeds >= spacing)
  closer = line_ends.count(line_feeds => line_feeds < spacing)
  if spaced > closer and 10 * spaced >= line_ends.size { spacing } else { 1 }
}

// Blank lines around a page break are only margins.
fn line_feeds_in(gap: Str) -> Int {
  if gap.has('\u{c}') { 0 } else { gap.count("\n") }
}

// Whether the sentence so far is complete, given the spaces and the word that follow it.
fn is_break(sentence: Str, gap: Str, next_word: Str, spacing: Int) -> Bool {
  // As in « Oui ! » and in . . .
  if next_word.chars.all(c => is_closer(c) or c == '.') { return false }

  (unclosed, closers) = unicode.split_suffix_where(sentence, c => is_closer(c) or c == ' ')
  is_paragraph_end = line_feeds_in(gap) > spacing
  is_continued = is_lower_case(next_word)
  if unclosed.strip_suffix(".") is some(before_stop) {
    (before, word) = unicode.split_suffix_where(before_stop, c => unicode.is_letter(c) or c == '.')
    if is_abbreviation(word) and not ends_in_mid_word(before) {
      return is_paragraph_end and not is_continued
    }

    // A plain full stop ends a sentence even in a text that has no capitals.
    is_plain_stop = closers.is_empty() and not word.has('.') and not before_stop.ends_with(". ")
    return is_plain_stop or not is_continued
  }

  (has_stop(unclosed) or is_paragraph_end) and not is_continued
}

pub fn has_stop(words: Str) -> Bool {
  (unclosed, _) = unicode.split_suffix_where(words, is_closer)
  [".", "!", "?", "…"].any(stop => unclosed.ends_with(stop))
}

pub fn is_lower_case(word: Str) -> Bool {
  word.chars.first_where(unicode.is_letter) is some(first) and unicode.is_lower(first)
}

fn is_closer(c: Char) -> Bool { c is '"' | '\'' | '”' | '’' | '»' | ')' | ']' | '_' }

// Letters after this would be the end of a longer word, as in "4B" and "DON'T".
fn ends_in_mid_word(text: Str) -> Bool {
  stem = text.strip_suffix("'") else text.strip_suffix("’") else text.strip_suffix("‘") else text
  stem.chars.last() is some(last)
    and not last.is_space()
    and not unicode.is_punctuation_or_symbol(last)
}

fn is_abbreviation(word: Str) -> Bool {
  is_initial = word.char_count() == 1 and word != "I" and word.chars.all(unicode.is_upper)
  is_initial or abbreviations.any(known => word == known or word == known.upper_ascii())
}
