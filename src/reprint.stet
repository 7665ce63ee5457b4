// A reprint is an edition that has the same words as another, in any layout. It's matched word for
// word, so nothing depends on guessing where its sentences end.
import ./edition { Edition }
import ./spans { Span, are_in_order, is_highlight_in, words_in }
import ./terms

pub fn is_reprint(original: Edition, other: Edition) -> Bool {
  spec our_words = words_in(original.text)
  spec their_words = words_in(other.text)
  claim result
    == (our_words.size == their_words.size and every k, word in our_words {
      terms.is_same_word(original.text_of(word), other.text_of(their_words[k]))
    })

  (ours, theirs) = (words_in(original.text), words_in(other.text))
  if ours.size != theirs.size { return false }
  for k, word in ours {
    if not terms.is_same_word(original.text_of(word), other.text_of(theirs[k])) { return false }
  }

  true
}

// The highlight runs from the sentence's first word to its last, counting words in each edition.
pub spec fn is_word_for_word(
  sentence: Span,
  ours: [Span],
  highlight: Span,
  theirs: [Span],
) -> Bool {
  ours.size == theirs.size and every k in 0..ours.size {
    (ours[k].start == sentence.start) == (theirs[k].start == highlight.start)
      and (ours[k].end == sentence.end) == (theirs[k].end == highlight.end)
  }
}

// Returns where each of the original's sentences is in a reprint of it.
pub fn sentences_in(reprint: Edition, original: Edition) -> List<Span> {
  proved require words_in(original.text).size == words_in(reprint.text).size
  claim result.size == original.sentences.size
  claim every span in result { is_highlight_in(span, reprint.text.bytes) }
  claim are_in_order(result)
  claim every i, sentence in original.sentences {
    is_word_for_word(sentence, words_in(original.text), result[i], words_in(reprint.text))
  }

  (ours, theirs) = (words_in(original.text), words_in(reprint.text))
  runs = original.sentences.map(sentence => first_and_last_words(sentence, ours))
  runs.map(((first, last)) => theirs[first].through(theirs[last]))
}

// Returns the indexes of a sentence's first and last words.
fn first_and_last_words(sentence: Span, words: [Span]) -> (Size, Size) {
  proved require are_in_order(words) and every word in words { word.start < word.end }
  proved require any word in words { word.start == sentence.start }
  proved require any word in words { word.end == sentence.end }
  claim result.0 < words.size and words[result.0].start == sentence.start
  claim result.1 < words.size and words[result.1].end == sentence.end

  (
    words.partition_point(word => word.start < sentence.start),
    words.partition_point(word => word.end < sentence.end),
  )
}
