// An edition, with what to highlight in it for each sentence of the tutor's.
import ./edition { Edition }
import ./reprint { is_reprint, letters_by_word }
import ./retelling
import ./spans { Span, is_highlight_in, never_goes_back }

pub type Alignment {
  pub readonly edition: Frozen<Edition>,
  pub readonly highlights: List<Span?>,  // none where this edition lacks the tutor's sentence
  pub readonly automatic: Frozen<List<Span?>>,  // the highlights before any correction
  pub readonly has_same_words: Bool,  // whether it's the tutor's own edition, or a reprint of that
}
  claim every highlight in @highlights {
    if highlight is some(span) { is_highlight_in(span, @edition.text.bytes) }
  }
  claim never_goes_back(@highlights)

  // The same goes for the automatic ones, so a reset can bring them back.
  claim @automatic.size == @highlights.size
  claim every highlight in @automatic.value {
    if highlight is some(span) { is_highlight_in(span, @edition.text.bytes) }
  }
  claim never_goes_back(@automatic.value)

// For learners who have the same edition as the tutor.
pub fn Alignment.with_itself(edition: Frozen<Edition>) -> Alignment {
  claim result.highlights.size == edition.sentences.size
  claim every i, sentence in edition.sentences { result.highlights[i] == sentence }
  claim result.has_same_words and result.automatic.value == result.highlights

  highlights = edition.sentences.map(sentence => some(sentence))
  Alignment { edition, highlights, automatic: Frozen.of(highlights), has_same_words: true }
}

pub fn Alignment.new(original: Edition, edition: Frozen<Edition>) -> Alignment {
  claim result.highlights.size == original.sentences.size
  claim identical(result.edition, edition)
  claim result.automatic.value == result.highlights

  // An edition with the same letters is a reprint. Each `sentences_in` claims what it finds.
  claim result.has_same_words
    == (letters_by_word(original).join("") == letters_by_word(edition.value).join(""))
  claim if result.has_same_words {
    result.highlights == reprint.sentences_in(edition.value, original)
  } else {
    result.highlights == retelling.sentences_in(edition.value, original)
  }

  has_same_words = is_reprint(original, edition.value)
  highlights = if has_same_words {
    reprint.sentences_in(edition.value, original)
  } else {
    retelling.sentences_in(edition.value, original)
  }

  Alignment { edition, highlights, automatic: Frozen.of(highlights), has_same_words }
}

// With `span` as this sentence's highlight, a learner would go backward between it and the other.
pub spec fn Alignment.crosses(self, sentence: Int, span: Span, other: Int) -> Bool {
  0 <= other < @highlights.size
    and @highlights[other] is some(theirs)
    and (other < sentence and (span.start < theirs.start or span.end < theirs.end)
      or other > sentence and (span.start > theirs.start or span.end > theirs.end))
}

// Returns the nearest sentence whose highlight would be out of order with this one, looking among
// the earlier sentences first.
pub fn Alignment.clash_with(self, sentence: Size, span: Span) -> Size? {
  require sentence < @highlights.size
  claim (result is none)
    == every other in 0..@highlights.size { not @crosses(sentence, span, other) }

  for earlier in reverse 0..sentence {
    if @highlights[earlier] is some(other) and span.is_behind(other) { return earlier }
  }

  for later in sentence + 1..@highlights.size {
    if @highlights[later] is some(other) and other.is_behind(span) { return later }
  }

  none
}

// Returns this alignment with one sentence's highlight replaced.
pub fn Alignment.corrected(self, sentence: Size, highlight: Span?) -> Alignment {
  proved require sentence < @highlights.size
  proved require if highlight is some(span) {
    is_highlight_in(span, @edition.text.bytes)
      and every other in 0..@highlights.size { not @crosses(sentence, span, other) }
  }

  var highlights = @highlights
  highlights[sentence] = highlight
  Alignment { ..self, highlights }
}

pub fn Alignment.without_corrections(self) -> Alignment {
  Alignment { ..self, highlights: @automatic.value }
}

pub fn Alignment.missing_count(self) -> Size { @highlights.count(highlight => highlight is none) }
