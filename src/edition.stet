// One edition of a story. A form feed separates its pages, and a line feed its lines.
import ./refusal { Refusal }

pub const max_bytes = 1 << 20

pub type Edition { pub readonly text: Text }

pub fn Edition.parse(bytes: [u8]) -> Edition {
  raw = bytes.utf8() else fail Refusal.not_text
  text = raw.trim_prefix("\u{feff}").replace("\r\n", "\n")
  if text.chars.any(is_control) { fail Refusal.not_text }
  if text.is_blank() { fail Refusal.no_words }
  Edition { text }
}

// The text is sent on to learners, so it mustn't be able to end a reply or drive a terminal.
fn is_control(c: Char) -> Bool {
  c is not '\t' | '\n' | '\u{c}' and Int(c) is 0..=0x1f | 0x7f..=0x9f | 0x2028 | 0x2029
}

// A form feed at the very end closes the last page, and doesn't begin another.
pub fn Edition.page_count(self) -> Size { @text.trim_end().split('\u{c}').count() }
