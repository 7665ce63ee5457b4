// What an alignment leaves unmatched, on either side.
import ./alignment { Alignment }

// Each holds the index of a sentence.
pub type Gap =
  | missing(Size)  // The edition lacks this sentence of the tutor's.
  | spare(Size)    // No highlight touches this sentence of the edition's.

// The gaps are in reading order. Between the same two highlights, the missing sentences come first.
pub fn gaps_in(aligned: Alignment) -> List<Gap> {
  own = aligned.edition.sentences
  var gaps = List<Gap>(), passed: Size = 0
  for sentence, highlight in aligned.highlights {
    if highlight is some(span) {
      while passed < own.size and own[passed].start < span.end {
        if own[passed].end <= span.start { gaps.push(:spare(passed)) }
        passed += 1
      }
    } else {
      gaps.push(:missing(sentence))
    }
  }

  for sentence in passed..own.size { gaps.push(:spare(sentence)) }
  gaps
}
