// Headings that both editions have, which a pairing keeps apart from the story. A heading may be
// several sentences in a row, since editions break a title page's lines differently.
import ./pairing { longest_run }
import ./sentences
import ./spans { Span }
import ./terms { letters_of }

// The indexes of each edition's sentences that are such headings.
pub data Headings { original: Set<Int> = Set(), other: Set<Int> = Set() }

// Returns the headings that have the same letters as one anywhere in the other edition. Each
// edition's are given as `by_letters` lists them.
pub fn in_both(original: Map<Text, List<Int>>, other: Map<Text, List<Int>>) -> Headings {
  var both = Headings {}
  for letters, ours in original {
    both.other.extend(other.get(letters) else continue)
    both.original.extend(ours)
  }

  both
}

// Returns the letters of each run of headings, with the sentences of the runs that have those. A
// heading is also listed without its byline.
pub fn by_letters(all: [Span], text: Str) -> Map<Text, List<Int>> {
  var headings = Map<Int, Text>(), found = Map<Text, List<Int>>()
  for at in sentences.headings_among(all, text) {
    heading = text[all[at].start..all[at].end]
    headings[at] = letters_of(heading)
    found.get_or_insert(letters_of(sentences.without_byline(heading)), []).push(at)
  }

  for first, _ in headings {
    var letters = "", run = List<Int>()
    for at in first..first + longest_run {
      letters.add(headings.get(at) else break)
      run.push(at)
      found.get_or_insert(letters, []).extend(run)
    }
  }

  found
}
