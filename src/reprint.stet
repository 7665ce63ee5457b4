// A reprint is an edition that has the same letters as another, in any layout. It's matched by
// counting them, so nothing depends on where its sentences seem to end, or on whether a dash has a
// line break after it.
import ./edition { Edition }
import ./extents { Extent, are_rising, extents_of, is_extent_of, letters_before }
import ./letters { letters_of }
import ./spans { Span, are_in_order, is_highlight_in, never_goes_back, words_in }

pub fn is_reprint(original: Edition, other: Edition) -> Bool {
  letters_by_word(original).join("") == letters_by_word(other).join("")
}

pub fn letters_by_word(edition: Edition) -> List<Text> {
  claim result.size == words_in(edition.text).size
  claim every k, word in words_in(edition.text) { result[k] == letters_of(edition.text_of(word)) }

  words_in(edition.text).map(word => letters_of(edition.text_of(word)))
}

// An edition's words, with where each one is on the page and in the story.
type Words { spans: List<Span>, letters: List<Text>, extents: List<Extent> }
  claim @spans.size == @letters.size == @extents.size
  claim are_in_order(@spans) and every span in @spans { span.start < span.end }
  claim are_rising(@extents)
  claim every k, extent in @extents { is_extent_of(extent, @letters, k) }

fn Words.new(edition: Edition) -> Words {
  claim result.spans == words_in(edition.text) and result.letters == letters_by_word(edition)
  claim result.extents == extents_of(letters_by_word(edition))

  letters = letters_by_word(edition)
  extents = extents_of(letters)
  Words { spans: words_in(edition.text), letters, extents }
}

// Of their words that have letters, the highlight has just those that hold any of the sentence's.
spec fn holds_letters_of(sentence: Span, ours: Words, highlight: Span?, theirs: Words) -> Bool {
  every first, opening in ours.spans {
    every last, closing in ours.spans {
      every k, word in theirs.spans {
        if opening.start == sentence.start
            and closing.end == sentence.end
            and theirs.letters[k].size > 0 {
          (highlight is some(span) and span.start <= word.start and word.end <= span.end)
            == (letters_before(ours.letters, first) < letters_before(theirs.letters, k + 1)
              and letters_before(theirs.letters, k) < letters_before(ours.letters, last + 1))
        }
      }
    }
  }
}

// The highlight runs from the sentence's first word to its last, counting words in each edition.
spec fn is_word_for_word(sentence: Span, ours: [Span], highlight: Span, theirs: [Span]) -> Bool {
  ours.size == theirs.size and every k in 0..ours.size {
    (ours[k].start == sentence.start) == (theirs[k].start == highlight.start)
      and (ours[k].end == sentence.end) == (theirs[k].end == highlight.end)
  }
}

// Returns where each of the original's sentences is in a reprint of it. One that has no letters,
// such as a row of stars, may not be there.
pub fn sentences_in(reprint: Edition, original: Edition) -> List<Span?> {
  claim result.size == original.sentences.size
  claim every found in result {
    if found is some(span) { is_highlight_in(span, reprint.text.bytes) }
  }

  claim never_goes_back(result)

  // **Reprints.** It has every sentence, whole, whatever its layout.
  claim every i, sentence in original.sentences {
    holds_letters_of(sentence, Words(original), result[i], Words(reprint))
  }

  // If its words are also divided as the tutor's are, that goes for words of punctuation too.
  claim if letters_by_word(original) == letters_by_word(reprint) {
    every i, sentence in original.sentences {
      result[i] is some(span)
        and is_word_for_word(sentence, words_in(original.text), span, words_in(reprint.text))
    }
  }

  find_all(original.sentences, Words(original), Words(reprint))
}

spec fn Words.has_ends_of(self, span: Span) -> Bool {
  span.start < span.end
    and (any word in @spans { word.start == span.start })
    and any word in @spans { word.end == span.end }
}

fn find_all(sentences: [Span], ours: Words, theirs: Words) -> List<Span?> {
  proved require are_in_order(sentences)
    and every sentence in sentences { ours.has_ends_of(sentence) }
  claim result.size == sentences.size
  claim every found in result {
    if found is some(span) { theirs.has_run(span) }
  }

  claim never_goes_back(result)
  claim every i, sentence in sentences { holds_letters_of(sentence, ours, result[i], theirs) }
  claim if ours.extents == theirs.extents {
    every i, sentence in sentences {
      result[i] is some(span) and is_word_for_word(sentence, ours.spans, span, theirs.spans)
    }
  }

  runs = sentences.map(sentence => first_and_last_words(sentence, ours.spans))
  passages = runs.map(((first, last)) => Extent {
    first: ours.extents[first].first,
    last: ours.extents[last].last,
  })

  prove every j in 0..runs.size {
    every i in 0..j { runs[i].0 <= runs[j].0 and runs[i].1 <= runs[j].1 }
  }

  prove every j in 0..runs.size {
    every i in 0..j {
      passages[i].first <= passages[j].first and passages[i].last <= passages[j].last
    }
  }

  passages.map(passage => theirs.span_of(passage))
}

spec fn Words.has_run(self, span: Span) -> Bool {
  any last in 0..@spans.size {
    any first in 0..=last { span == @spans[first].through(@spans[last]) }
  }
}

fn Words.span_of(self, passage: Extent) -> Span? {
  (start, end) = extents.overlapping(@extents, passage)
  if start < end { @spans[start].through(@spans[end - 1]) } else { none }
}

// Returns the indexes of a sentence's first and last words.
fn first_and_last_words(sentence: Span, words: [Span]) -> (Size, Size) {
  proved require are_in_order(words) and every word in words { word.start < word.end }
  proved require any word in words { word.start == sentence.start }
  proved require any word in words { word.end == sentence.end }
  claim result.0 < words.size and words[result.0].start == sentence.start
  claim result.1 < words.size and words[result.1].end == sentence.end

  (
    words.partition_point(word => word.start < sentence.start),
    words.partition_point(word => word.end < sentence.end),
  )
}
