// Where words are in a text. A word is whatever stands between spaces, with its punctuation.
pub const form_feed: u8 = 12

// All three count from 1. A column counts characters, and not bytes.
pub data Position { page: Int, line: Int, column: Int }
pub Position is Ordered

pub Position is Shown {
  fn text(self) -> Text { "{@page}:{@line}:{@column}" }
}

// A stretch of text, both as byte offsets and as a reader would find it. `end` and `to` are just
// past its last character.
pub data Span { start: Size, end: Size, from: Position, to: Position }

// The page, line and column that a reader has reached after these bytes.
pub spec fn reached(passed: [u8]) -> (Int, Int, Int) {
  last = passed.last() else return (1, 1, 1)
  (page, line, column) = reached(passed[..passed.size - 1])
  match last {
    12 => (page + 1, 1, 1)
    '\n' => (page, line + 1, 1)
    0x80..=0xbf => (page, line, column)
    else => (page, line, column + 1)
  }
}

pub proof fn reading_goes_forward(text: [u8], earlier: Int, later: Int) {
  require 0 <= earlier <= later <= text.size
  claim reached(text[..earlier]) <= reached(text[..later])

  if earlier < later { reading_goes_forward(text, earlier, later - 1) }
}

pub spec fn is_position_of(position: Position, text: [u8], offset: Int) -> Bool {
  0 <= offset <= text.size
    and reached(text[..offset]) == (position.page, position.line, position.column)
}

// The span lies within the text, begins where a word begins, and ends where a word ends.
pub spec fn covers_whole_words(span: Span, text: [u8]) -> Bool {
  span.start < span.end <= text.size
    and not text[span.start].is_space()
    and not text[span.end - 1].is_space()
    and (span.start == 0 or text[span.start - 1].is_space())
    and (span.end == text.size or text[span.end].is_space())
}

// The span may be shown to a reader of this text.
pub spec fn is_highlight_in(span: Span, text: [u8]) -> Bool {
  covers_whole_words(span, text)
    and is_position_of(span.from, text, span.start)
    and is_position_of(span.to, text, span.end)
}

pub spec fn are_in_order(spans: [Span]) -> Bool {
  every j in 0..spans.size {
    every i in 0..j { spans[i].end < spans[j].start }
  }
}

pub fn Span.through(self, last: Span) -> Span { Span { ..self, end: last.end, to: last.to } }

fn Position.after(self, byte: u8) -> Position {
  if byte == form_feed { return Position { page: @page + 1, line: 1, column: 1 } }
  if byte == '\n' { return Position { page: @page, line: @line + 1, column: 1 } }
  continues_character = (byte & 0xc0) == 0x80
  if continues_character { self } else { Position { ..self, column: @column + 1 } }
}

pub fn words_in(text: [u8]) -> List<Span> {
  claim every word in result { is_highlight_in(word, text) }
  claim are_in_order(result)

  var words = List<Span>(), position = Position { page: 1, line: 1, column: 1 }
  var start: Size = 0, from = position
  for at, byte in text {
    invariant start <= at
      and is_position_of(position, text, at)
      and is_position_of(from, text, start)
    invariant start == 0 or text[start - 1].is_space()
    invariant start == at or not text[start].is_space()
    invariant every word in words {
      word.end < start or word.end == at and (at == text.size or text[at].is_space())
    }

    position = position.after(byte)
    if byte.is_space() {
      start = at + 1
      from = position
    } else if at + 1 == text.size or text[at + 1].is_space() {
      words.push(Span { start, end: at + 1, from, to: position })
    }
  }

  words
}
