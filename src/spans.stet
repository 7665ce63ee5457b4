// Where words are in a text. A word is whatever stands between spaces, with its punctuation. One
// that breaks off at a hyphen carries on after the spaces, however many lines or pages they cross.
// Characters that print nothing are part of the word that they touch, and alone they're no word.
import ./hyphens
import ./unseen

pub const form_feed: u8 = 12

// All three count from 1. A column counts characters, and not bytes.
pub data Position { page: Int, line: Int, column: Int }
pub Position is Ordered

pub Position is Shown {
  fn text(self) -> Text { "{@page}:{@line}:{@column}" }
}

// A stretch of text, both as byte offsets and as a reader would find it. `end` and `to` are just
// past its last character.
pub data Span { start: Size, end: Size, from: Position, to: Position }

// The page, line and column that a reader has reached after these bytes.
pub spec fn reached(passed: [u8]) -> (Int, Int, Int) {
  last = passed.last() else return (1, 1, 1)
  (page, line, column) = reached(passed[..passed.size - 1])
  match last {
    12 => (page + 1, 1, 1)
    '\n' => (page, line + 1, 1)
    0x80..=0xbf => (page, line, column)
    else => (page, line, column + 1)
  }
}

pub proof fn reading_goes_forward(text: [u8], earlier: Int, later: Int) {
  require 0 <= earlier <= later <= text.size
  claim reached(text[..earlier]) <= reached(text[..later])

  if earlier < later { reading_goes_forward(text, earlier, later - 1) }
}

// A position counts the same pages and lines that splitting the text at their ends gives.
pub proof fn reached_counts_parts(passed: [u8]) {
  spec pages = passed.parts(form_feed)
  spec lines = pages[pages.size - 1].parts('\n')
  claim reached(passed).0 == pages.size and reached(passed).1 == lines.size
  claim reached(passed).2 == 1 + lines[lines.size - 1].count(byte => byte is not 0x80..=0xbf)

  if passed.last() is some(last) {
    before = passed[..passed.size - 1]
    reached_counts_parts(before)
    parts_with(before, last, form_feed)
    parts_with(before.parts(form_feed)[before.parts(form_feed).size - 1], last, '\n')
  }
}

proof fn parts_with(before: [u8], last: u8, separator: u8) {
  spec parts = before.parts(separator)
  claim parts.size >= 1
  claim (before + [last]).parts(separator)
    == if last == separator {
      parts + [[]]
    } else {
      parts[..parts.size - 1] + [parts[parts.size - 1] + [last]]
    }
}

pub spec fn is_position_of(position: Position, text: [u8], offset: Int) -> Bool {
  0 <= offset <= text.size
    and reached(text[..offset]) == (position.page, position.line, position.column)
}

spec fn is_unseen(text: [u8], at: Int) -> Bool {
  opaque
  0 <= at < text.size and unseen.is_at(text, at)
}

spec fn is_printed(text: [u8], at: Int) -> Bool {
  0 <= at < text.size and not text[at].is_space() and not is_unseen(text, at)
}

// Something is printed between here and the next space.
spec fn has_print_after(text: [u8], at: Int) -> Bool {
  0 <= at < text.size
    and not text[at].is_space()
    and (is_printed(text, at) or has_print_after(text, at + 1))
}

// Something is printed between the last space and here.
spec fn has_print_before(text: [u8], at: Int) -> Bool {
  0 < at <= text.size
    and not text[at - 1].is_space()
    and (is_printed(text, at - 1) or has_print_before(text, at - 1))
}

// The last thing that's printed between the last space and here is a plain hyphen.
spec fn follows_plain_hyphen(text: [u8], at: Int) -> Bool {
  0 < at <= text.size
    and not text[at - 1].is_space()
    and if is_printed(text, at - 1) {
      text[at - 1] == '-'
    } else {
      follows_plain_hyphen(text, at - 1)
    }
}

// A hyphen may be plain, soft, typographic, non-breaking, small or full-width.
spec fn ends_in_hyphen(passed: [u8]) -> Bool {
  passed.ends_with("-")
    or passed.ends_with("\u{ad}")
    or passed.ends_with("\u{2010}")
    or passed.ends_with("\u{2011}")
    or passed.ends_with("\u{fe63}")
    or passed.ends_with("\u{ff0d}")
}

// The last thing that a reader saw before here was a hyphen. Two plain ones are a dash.
spec fn breaks_off(text: [u8], at: Int) -> Bool {
  0 < at <= text.size
    and if is_printed(text, at - 1) {
      ends_in_hyphen(text[..at])
        and not (text[at - 1] == '-' and follows_plain_hyphen(text, at - 1))
    } else {
      breaks_off(text, at - 1)
    }
}

pub spec fn is_word_start(text: [u8], at: Int) -> Bool {
  0 <= at < text.size
    and has_print_after(text, at)
    and (at == 0 or text[at - 1].is_space())
    and not breaks_off(text, at)
}

pub spec fn is_word_end(text: [u8], at: Int) -> Bool {
  0 < at <= text.size
    and has_print_before(text, at)
    and (at == text.size or text[at].is_space())
    and (not breaks_off(text, at) or every later in at..text.size { not is_printed(text, later) })
}

// The span lies within the text, begins where a word begins, and ends where a word ends.
pub spec fn covers_whole_words(span: Span, text: [u8]) -> Bool {
  span.start < span.end and is_word_start(text, span.start) and is_word_end(text, span.end)
}

// The span may be shown to a reader of this text.
pub spec fn is_highlight_in(span: Span, text: [u8]) -> Bool {
  covers_whole_words(span, text)
    and is_position_of(span.from, text, span.start)
    and is_position_of(span.to, text, span.end)
}

pub spec fn are_in_order(spans: [Span]) -> Bool {
  every j in 0..spans.size {
    every i in 0..j { spans[i].end < spans[j].start }
  }
}

// Neither end of a highlight is before that of an earlier one.
pub spec fn never_goes_back(highlights: [Span?]) -> Bool {
  every j in 0..highlights.size {
    every i in 0..j {
      if highlights[i] is some(earlier) and highlights[j] is some(later) {
        earlier.start <= later.start and earlier.end <= later.end
      }
    }
  }
}

pub fn Span.through(self, last: Span) -> Span { Span { ..self, end: last.end, to: last.to } }

// Whether going from `other` to this span would move either end back.
pub fn Span.is_behind(self, other: Span) -> Bool { @start < other.start or @end < other.end }

fn Position.after(self, byte: u8) -> Position {
  if byte == form_feed { return Position { page: @page + 1, line: 1, column: 1 } }
  if byte == '\n' { return Position { page: @page, line: @line + 1, column: 1 } }
  continues_character = (byte & 0xc0) == 0x80
  if continues_character { self } else { Position { ..self, column: @column + 1 } }
}

fn has_final_hyphen(passed: [u8]) -> Bool {
  claim result == ends_in_hyphen(passed)

  hyphens.all.any(hyphen => passed.ends_with(hyphen))
}

pub fn words_in(text: [u8]) -> List<Span> {
  claim every word in result { is_highlight_in(word, text) }
  claim are_in_order(result)

  // No word is left out, and no two are taken for one.
  claim every at in 0..=text.size {
    (if is_word_start(text, at) {
      any word in result { word.start == at }
    })
      and if is_word_end(text, at) {
        any word in result { word.end == at }
      }
  }

  words_within(text, 0, text.size, Position { page: 1, line: 1, column: 1 })
}

// Returns the words between two offsets, given the position of the first.
fn words_within(text: [u8], start: Size, end: Size, opening: Position) -> List<Span> {
  proved require start <= end <= text.size and is_position_of(opening, text, start)
  proved require start == 0 or is_word_start(text, start)
  proved require end == text.size or is_word_end(text, end)
  claim every word in result { is_highlight_in(word, text) }
  claim are_in_order(result)
  claim every at in start..end {
    if is_word_start(text, at) {
      any word in result { word.start == at }
    }
  }

  claim every at in start + 1..=end {
    if is_word_end(text, at) {
      any word in result { word.end == at }
    }
  }

  var words = List<Span>(), position = opening
  var unfinished: Span? = none
  var is_broken_off = false  // whether it carries on after any spaces, having ended in a hyphen

  // A chunk is what has been read since the last space, so a word that's broken off has several.
  var chunk_start = start, chunk_from = opening, has_print = false
  var is_after_plain_hyphen = false  // in which case another makes a dash
  for at in start..end {
    invariant is_position_of(position, text, at)
    invariant is_broken_off == breaks_off(text, at) and has_print == has_print_before(text, at)
    invariant is_after_plain_hyphen == follows_plain_hyphen(text, at)
    invariant every word in words { is_highlight_in(word, text) and word.end <= at }
    invariant (unfinished is not none)
      == (is_broken_off or has_print and at < text.size and not text[at].is_space())
    invariant if at == 0 or text[at - 1].is_space() { chunk_start == at }
    invariant if not has_print {
      chunk_start <= at
        and is_position_of(chunk_from, text, chunk_start)
        and (chunk_start == 0 or text[chunk_start - 1].is_space())
        and has_print_after(text, chunk_start) == has_print_after(text, at)
        and breaks_off(text, chunk_start) == is_broken_off
        and every earlier in words { earlier.end < chunk_start }
    }

    invariant if unfinished is some(word) {
      is_word_start(text, word.start)
        and is_position_of(word.from, text, word.start)
        and is_position_of(word.to, text, word.end)
        and word.start < word.end <= at
        and has_print_before(text, word.end)
        and breaks_off(text, word.end) == is_broken_off
        and (if has_print { word.end == at } else { word.end < at and text[word.end].is_space() })
        and (every later in word.end..at { not is_printed(text, later) })
        and every earlier in words { earlier.end < word.start }
    }

    invariant every i in start..at {
      if is_word_start(text, i) {
        (any word in words { word.start == i })
          or (unfinished is some(word) and word.start == i)
          or not has_print and chunk_start == i
      }
    }

    invariant every i in start + 1..=at {
      if is_word_end(text, i) {
        (any word in words { word.end == i }) or unfinished is some(word) and word.end == i
      }
    }

    byte = text[at]
    position = position.after(byte)
    if byte.is_space() {
      chunk_start = at + 1
      chunk_from = position
      has_print = false
      is_after_plain_hyphen = false
      continue
    }

    if not unseen.is_at(text, at) {
      has_print = true
      is_dash = byte == '-' and is_after_plain_hyphen
      is_broken_off = has_final_hyphen(text[..at + 1]) and not is_dash
      is_after_plain_hyphen = byte == '-'
    }

    if not has_print { continue }

    chunk = Span { start: chunk_start, end: at + 1, from: chunk_from, to: position }
    word = (unfinished else chunk).through(chunk)
    if (at + 1 == text.size or text[at + 1].is_space()) and not is_broken_off {
      words.push(word)
      unfinished = none
    } else {
      unfinished = word
    }
  }

  // The text may end with a hyphen.
  if unfinished is some(word) { words.push(word) }
  words
}

// Returns the span from the first to the last of a passage's words that has a character at or after
// `from` and before `to`, or none if no word has.
pub fn whole_words_between(text: [u8], passage: Span, from: Position, to: Position) -> Span? {
  proved require is_highlight_in(passage, text)
  claim if result is some(span) { is_highlight_in(span, text) }

  words = words_within(text, passage.start, passage.end, passage.from)
  first = try words.first_where(word => has_character_between(word, text, from, to))
  last = try words.last_where(word => has_character_between(word, text, from, to))
  first.through(last)
}

// The spaces inside a word that breaks off at a hyphen aren't characters of it.
fn has_character_between(word: Span, text: [u8], from: Position, to: Position) -> Bool {
  var position = word.from
  for at in word.start..word.end {
    byte = text[at]
    if from <= position < to and not byte.is_space() and byte is not 0x80..=0xbf { return true }
    position = position.after(byte)
  }

  false
}
