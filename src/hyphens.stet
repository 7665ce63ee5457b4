// The characters that count as hyphens.

// Unicode calls this a format character and not punctuation, so it's part of the word that it's in.
pub const soft = '\u{ad}'

// The plain, soft and typographic hyphens, which `letters.fold` leaves as they are.
pub const basic: [Char] = ['-', soft, '\u{2010}']

// The non-breaking, small and full-width ones, each of which it turns into a basic one.
pub const variants: [Char] = ['\u{2011}', '\u{fe63}', '\u{ff0d}']

pub const all: List<Text> = (basic + variants).map(hyphen => "{hyphen}")
