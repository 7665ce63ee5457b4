// Characters that print nothing, such as byte order marks, zero-width spaces and direction marks.
// They stay in an edition's text and take up columns, but nothing is decided by them.
import unicode
import ./hyphens

// Returns a text as a reader takes it: without those, and with an apostrophe for an accent that's
// typed as one.
pub fn as_read(text: Str) -> Text {
  if text.is_ascii() { return text }
  Text.from_chars(text.chars.filter(c => not prints_nothing(c))).replace("´", "'")
}

// Whether the byte at this offset is part of such a character.
pub fn is_at(text: [u8], at: Size) -> Bool {
  require at < text.size

  if text[at] < 0x80 { return false }
  text[..at + 1].find_last_where(byte => byte is not 0x80..=0xbf) is some(start)
    and text.decode_char(start) is some((c, _))
    and prints_nothing(c)
}

// A soft hyphen is a format character too, but it's read as a hyphen.
fn prints_nothing(c: Char) -> Bool {
  c != hyphens.soft and (unicode.category(c) is :format or unicode.is_default_ignorable(c))
}
