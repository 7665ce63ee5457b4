// What an alignment leaves unmatched, on either side.
import ./alignment { Alignment }
import ./spans { Span }

// Each holds the index of a sentence.
pub type Gap =
  | missing(Size)  // The edition lacks this sentence of the tutor's.
  | spare(Size)    // No highlight touches this sentence of the edition's.

spec fn is_untouched(sentence: Span, highlights: [Span?]) -> Bool {
  every highlight in highlights {
    if highlight is some(span) { span.end <= sentence.start or sentence.end <= span.start }
  }
}

// The gaps are in reading order. Between the same two highlights, the missing sentences come first.
pub fn gaps_in(aligned: Alignment) -> List<Gap> {
  claim every i, highlight in aligned.highlights { result.has(:missing(i)) == (highlight is none) }
  claim every i, sentence in aligned.edition.sentences {
    result.has(:spare(i)) == is_untouched(sentence, aligned.highlights)
  }

  theirs = aligned.edition.sentences
  var gaps = List<Gap>(), passed: Size = 0
  for sentence, highlight in aligned.highlights {
    invariant passed <= theirs.size
    invariant every i, earlier in aligned.highlights {
      gaps.has(:missing(i)) == (i < sentence and earlier is none)
    }

    invariant every i, each in theirs {
      gaps.has(:spare(i)) == (i < passed and is_untouched(each, aligned.highlights))
    }

    invariant every i in passed..theirs.size {
      is_untouched(theirs[i], aligned.highlights[..sentence])
    }

    if highlight is some(span) {
      while passed < theirs.size and theirs[passed].start < span.end {
        if theirs[passed].end <= span.start { gaps.push(:spare(passed)) }
        passed += 1
      }
    } else {
      gaps.push(:missing(sentence))
    }
  }

  for sentence in passed..theirs.size { gaps.push(:spare(sentence)) }
  gaps
}
