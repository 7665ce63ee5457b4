// Decides which hyphens divide words. Nothing in one edition shows that: "ice-cream" may be two
// words, but "to-day" and a word that's broken over a line are one. So a hyphen is dropped, unless
// either edition has a space between the same two words.
import unicode
import ./hyphens
import ./letters { fold, is_word_char, split_words }
import ./stems { term_of }

// In a marked text every hyphen inside a word is a soft one, since `split_words` doesn't split
// there.
const joint = "{hyphens.soft}"

// The word on either side of a hyphen may itself be broken, into at most this many pieces.
const max_pieces = 4

// The word before a space or a hyphen counts in any of its forms, except for "be". Lines often
// break after the prefix of "became", and "was coming" mustn't divide that.
type LeftWord = exactly_be | any_form(term: Text)

pub type Compounds {
  // Each word that has a space after it somewhere, with the term of the word that follows.
  spaced: Set<(LeftWord, Text)> = Set(),

  // The distinct words that each compound is divided into, by the term of its closed form.
  divided: Map<Text, List<Text>> = Map(),
}

pub fn Compounds.new(sentences: [Str]) -> Compounds {
  marked = sentences.map(sentence => mark_hyphens(fold(sentence)))
  var hyphenated = Set<Str>(), compounds = Compounds {}
  for sentence in marked {
    if sentence.contains(joint) {
      hyphenated.extend(split_words(sentence).filter(word => word.contains(joint)))
    }
  }

  if hyphenated.is_empty() { return compounds }
  for sentence in marked {
    for phrase in unicode.split_where(sentence, unicode.is_punctuation_or_symbol) {
      var before = List<LeftWord>()
      for word in phrase.words() {
        pieces = pieces_of(word)
        for right in first_terms(pieces) {
          for left in before { compounds.spaced.add((left, right)) }
        }

        before = last_words(pieces)
      }
    }
  }

  for word in hyphenated {
    words = compounds.divide(word)
    if words.size > 1 {
      compounds.divided[term_of(words.join(""))] = Set.of(words).keys()
    }
  }

  compounds
}

// Returns the words that a word of a marked text is divided into, without their hyphens.
pub fn Compounds.divide(self, word: Str) -> List<Text> {
  if not word.contains(joint) { return [word] }

  pieces = pieces_of(word)
  folded = pieces.map(piece => fold(piece))
  var words = List<Text>(), first: Size = 0
  for end in 1..=pieces.size {
    if end == pieces.size or @is_spaced(folded[..end], folded[end..]) {
      words.push(pieces[first..end].join(""))
      first = end
    }
  }

  words
}

// Once "to-day" is divided, "today" has to be too, or they'd no longer match. The word has to be
// folded.
pub fn Compounds.divide_closed(self, word: Text) -> List<Text> {
  if @divided.is_empty() { [word] } else { @divided.get(term_of(word)) else [word] }
}

fn Compounds.is_spaced(self, before: [Text], after: [Text]) -> Bool {
  rights = first_terms(after)
  last_words(before).any(left => rights.any(right => @spaced.has((left, right))))
}

// Returns the terms of the words that these pieces could begin with.
fn first_terms(pieces: [Text]) -> List<Text> {
  List.filled_by(min(pieces.size, max_pieces), i => term_of(pieces.first_items(i + 1).join("")))
}

// Returns the words that these pieces could end with.
fn last_words(pieces: [Text]) -> List<LeftWord> {
  List.filled_by(min(pieces.size, max_pieces), i => {
    word = pieces.last_items(i + 1).join("")
    if word == "be" { :exactly_be } else { :any_form(term_of(word)) }
  })
}

// A piece is what stands between a word's joints.
fn pieces_of(word: Str) -> List<Text> {
  word.split_text(joint).filter(piece => not piece.is_empty()).map(piece => "{piece}")
}

// Puts a joint for each basic hyphen after a letter, and for any spaces that follow it. To mark the
// variants too, fold the text first.
pub fn mark_hyphens(text: Str) -> Text {
  var marked = "", previous = ' ', is_after_hyphen = false
  for c in text.chars {
    if is_after_hyphen and c.is_space() { continue }
    is_after_hyphen = hyphens.basic.has(c) and is_word_char(previous)
    if is_after_hyphen { marked.add(joint) } else { marked.push_char(c) }
    previous = c
  }

  marked
}
