// One edition of a story. A form feed separates its pages, and a line feed its lines.
import ./refusal { Refusal }
import ./sentences
import ./spans { Position, Span, are_in_order, is_highlight_in }

pub const max_bytes = 1 << 20
pub const max_sentences = 10_000

pub type Edition {
  pub readonly text: Text,
  pub readonly sentences: List<Span>,
  pub readonly is_title: List<Bool>,  // for each sentence
}
  claim 1 <= @sentences.size <= max_sentences and @is_title.size == @sentences.size
  claim every sentence in @sentences { is_highlight_in(sentence, @text.bytes) }
  claim are_in_order(@sentences)

  // Words are told apart by ASCII spaces, so a reader mustn't see a gap where there's none of
  // those.
  claim every c in @text.char_list() { not c.is_space() or Int(c) < 128 }

// A stretch of an edition as a tutor gives it, which may begin or end anywhere in a word.
pub data Selection { from: Position, to: SelectionEnd }
pub type SelectionEnd = before(Position) | line_end(page: Int, line: Int)

pub fn Edition.parse(bytes: [u8]) -> Edition {
  claim if succeeds and not bytes.has('\r') and not bytes.starts_with("\u{feff}") {
    bytes.utf8() is some(loaded)
      and is_same_but_for_spaces(result.text.char_list(), loaded.char_list())
  }

  raw = bytes.utf8() else fail Refusal.not_text
  printed = raw.trim_prefix("\u{feff}").replace("\r\n", "\n")
  if printed.chars.any(is_control) { fail Refusal.not_text }

  text = with_plain_spaces(printed)
  found = sentences.split(text)
  if found.spans.is_empty() { fail Refusal.no_words }
  if found.spans.size > max_sentences { fail Refusal.too_many_sentences }
  Edition { text, sentences: found.spans, is_title: found.is_title }
}

spec fn is_same_but_for_spaces(kept: [Char], loaded: [Char]) -> Bool {
  kept.size == loaded.size and every i, c in loaded {
    kept[i] == c or kept[i] == ' ' and c.is_space() and Int(c) >= 128
  }
}

// A no-break space, or any other outside ASCII, becomes a plain one in the same column.
fn with_plain_spaces(text: Str) -> Text {
  Text.from_chars(text.char_list().map(c => if c.is_space() and Int(c) >= 128 { ' ' } else { c }))
}

// The text is sent on to learners, so it mustn't be able to end a reply or drive a terminal.
fn is_control(c: Char) -> Bool {
  c is not '\t' | '\n' | '\u{c}' and Int(c) is 0..=0x1f | 0x7f..=0x9f | 0x2028 | 0x2029
}

// Blank pages at the end don't count.
pub fn Edition.page_count(self) -> Int { @sentences[@sentences.size - 1].to.page }

// Returns a page's text, or none if there's no such page. Pages count from 1.
pub fn Edition.page(self, number: Int) -> Str? {
  claim (result is not none) == (1 <= number <= @page_count())
  claim if result is some(page) { page.bytes == @text.bytes.parts(spans.form_feed)[number - 1] }

  if not 1 <= number <= @page_count() { return none }
  @text.split('\u{c}').get(number - 1) else panic("the last sentence is on a page of the text")
}

// Returns the indexes of the sentences that begin on a page, or none if there's no such page.
pub fn Edition.sentences_on(self, page: Int) -> List<Size>? {
  claim (result is not none) == (1 <= page <= @page_count())
  claim if result is some(found) {
    every i, sentence in @sentences { found.has(i) == (sentence.from.page == page) }
  }

  if not 1 <= page <= @page_count() { return none }
  var found = List<Size>()
  for i, sentence in @sentences {
    if sentence.from.page == page { found.push(i) }
  }

  found
}

// Returns the index of the sentence at a position, or of the next one if it's between sentences.
// Returns none if the position is off the page, or past the last sentence.
pub fn Edition.sentence_at(self, position: Position) -> Size? {
  claim if result is some(index) {
    index < @sentences.size
      and position < @sentences[index].to
      and every earlier in 0..index { @sentences[earlier].to <= position }
  }

  if not @has(position) { return none }
  @sentences.find_where(sentence => position < sentence.to)
}

// Returns the whole words that a selection touches, or none if it touches none or is off the page.
pub fn Edition.highlight_of(self, selection: Selection) -> Span? {
  claim if result is some(span) { is_highlight_in(span, @text.bytes) }

  to = match selection.to {
    :before(position) => position
    :line_end(page, line) => try @end_of_line(page, line)
  }

  from = selection.from
  if not @has(from) or not @has(to) { return none }

  // Every word is in a sentence, so only these have to be read.
  first = try @sentences.find_where(sentence => from < sentence.to)
  last = try @sentences.find_last_where(sentence => sentence.from < to)
  if last < first { return none }
  spans.whole_words_between(@text.bytes, @sentences[first].through(@sentences[last]), from, to)
}

// The column just past a line's end is in the edition too.
fn Edition.has(self, position: Position) -> Bool {
  @end_of_line(position.page, position.line) is some(end) and 1 <= position.column <= end.column
}

fn Edition.end_of_line(self, page: Int, line: Int) -> Position? {
  if line < 1 { return none }

  // `lines()` would drop a byte order mark, which takes up a column.
  printed = try (try @page(page)).split_inclusive('\n').get(line - 1)
  Position { page, line, column: printed.trim_suffix("\n").char_count() + 1 }
}

pub fn Edition.text_of(self, span: Span) -> Str { @text[span.start..span.end] }

// Returns a span's words on one line.
pub fn Edition.words_of(self, span: Span) -> Text {
  claim result.bytes == @text.bytes[span.start..span.end].word_list().join(" ")
  claim not result.bytes.has('\n')

  @text_of(span).words().list().join(" ")
}
