// An edition, with what to highlight in it for each sentence of the tutor's.
import ./compounds { Compounds }
import ./edition { Edition }
import ./headings
import ./pairing { Run }
import ./reprint { Words, holds_letters_of, is_reprint, is_word_for_word, letters_by_word }
import ./spans { Span, is_highlight_in, never_goes_back, words_in }
import ./terms
import ./title_page { TitlePage }

pub type Alignment {
  pub readonly edition: Frozen<Edition>,
  pub readonly highlights: List<Span?>,  // none where this edition lacks the tutor's sentence
  pub readonly automatic: Frozen<List<Span?>>,  // the highlights before any correction
  pub readonly has_same_words: Bool,  // whether it's the tutor's own edition, or a reprint of that
}
  claim every highlight in @highlights {
    if highlight is some(span) { is_highlight_in(span, @edition.text.bytes) }
  }
  claim never_goes_back(@highlights)

  // The same goes for the automatic ones, so a reset can bring them back.
  claim @automatic.size == @highlights.size
  claim every highlight in @automatic.value {
    if highlight is some(span) { is_highlight_in(span, @edition.text.bytes) }
  }
  claim never_goes_back(@automatic.value)

// For learners who have the same edition as the tutor.
pub fn Alignment.with_itself(edition: Frozen<Edition>) -> Alignment {
  claim result.highlights.size == edition.sentences.size
  claim every i, sentence in edition.sentences { result.highlights[i] == sentence }
  claim result.has_same_words and result.automatic.value == result.highlights

  highlights = edition.sentences.map(sentence => some(sentence))
  Alignment { edition, highlights, automatic: Frozen.of(highlights), has_same_words: true }
}

pub fn Alignment.new(original: Edition, edition: Frozen<Edition>) -> Alignment {
  claim result.highlights.size == original.sentences.size
  claim identical(result.edition, edition)
  claim result.automatic.value == result.highlights

  // **Reprints.** An edition with the same letters has every sentence, whole, whatever its layout.
  spec has_same_letters =
    letters_by_word(original).join("") == letters_by_word(edition.value).join("")
  claim result.has_same_words == has_same_letters
  claim if has_same_letters {
    every i, sentence in original.sentences {
      holds_letters_of(sentence, Words(original), result.highlights[i], Words(edition.value))
    }
  }

  // If its words are also divided as the tutor's are, that goes for words of punctuation too.
  claim if letters_by_word(original) == letters_by_word(edition.value) {
    every i, sentence in original.sentences {
      result.highlights[i] is some(span)
        and is_word_for_word(sentence, words_in(original.text), span, words_in(edition.text))
    }
  }

  // **Title pages.** One that both editions begin with is highlighted for just its own sentences.
  spec opening = TitlePage(original, edition.value)
  claim if not has_same_letters {
    every i, highlight in result.highlights {
      if highlight is some(span) {
        if i < opening.runs.size {
          opening.other_size > 0 and span.end <= edition.sentences[opening.other_size - 1].end
        } else {
          opening.other_size < edition.sentences.size
            and edition.sentences[opening.other_size].start <= span.start
        }
      }
    }
  }

  // **Missing passages.** After that, a highlight is just the sentences that were paired with the
  // tutor's, and it shares enough terms with that.
  spec all_compounds = compounds_in(original, edition.value)
  spec ours = terms_by_sentence(original, all_compounds)[opening.runs.size..]
  spec theirs = terms_by_sentence(edition.value, all_compounds)[opening.other_size..]
  spec all_names = names_in(original, edition.value, all_compounds)
  spec all_roles = roles_in(original, edition.value, opening)
  claim if not has_same_letters {
    every i, paired in pairing.pair(ours, theirs, all_names, all_roles) {
      if paired is some(run) {
        result.highlights[opening.runs.size + i] is some(span)
          and span.start == edition.sentences[opening.other_size + run.first].start
          and span.end == edition.sentences[opening.other_size + run.last].end
          and pairing.shares_enough(ours[i], theirs[run.first..run.last + 1], all_names)
      } else {
        result.highlights[opening.runs.size + i] is none
      }
    }
  }

  if is_reprint(original, edition.value) {
    found = reprint.sentences_in(edition.value, original)
    return Alignment {
      edition,
      highlights: found,
      automatic: Frozen.of(found),
      has_same_words: true,
    }
  }

  page = TitlePage(original, edition.value)
  compounds = compounds_in(original, edition.value)
  runs = pairing.pair(
    terms_by_sentence(original, compounds)[page.runs.size..],
    terms_by_sentence(edition.value, compounds)[page.other_size..],
    names_in(original, edition.value, compounds),
    roles_in(original, edition.value, page),
  )
  highlights =
    spans_of(page.runs, edition.sentences, 0) + spans_of(runs, edition.sentences, page.other_size)
  Alignment { edition, highlights, automatic: Frozen.of(highlights), has_same_words: false }
}

// With `span` as this sentence's highlight, a learner would go backward between it and the other.
pub spec fn Alignment.crosses(self, sentence: Int, span: Span, other: Int) -> Bool {
  0 <= other < @highlights.size
    and @highlights[other] is some(theirs)
    and (other < sentence and (span.start < theirs.start or span.end < theirs.end)
      or other > sentence and (span.start > theirs.start or span.end > theirs.end))
}

// Returns the nearest sentence whose highlight would be out of order with this one, looking among
// the earlier sentences first.
pub fn Alignment.clash_with(self, sentence: Size, span: Span) -> Size? {
  require sentence < @highlights.size
  claim (result is none)
    == every other in 0..@highlights.size { not @crosses(sentence, span, other) }

  for earlier in reverse 0..sentence {
    if @highlights[earlier] is some(other) and span.is_behind(other) { return earlier }
  }

  for later in sentence + 1..@highlights.size {
    if @highlights[later] is some(other) and other.is_behind(span) { return later }
  }

  none
}

// Returns this alignment with one sentence's highlight replaced.
pub fn Alignment.corrected(self, sentence: Size, highlight: Span?) -> Alignment {
  proved require sentence < @highlights.size
  proved require if highlight is some(span) {
    is_highlight_in(span, @edition.text.bytes)
      and every other in 0..@highlights.size { not @crosses(sentence, span, other) }
  }

  var highlights = @highlights
  highlights[sentence] = highlight
  Alignment { ..self, highlights }
}

pub fn Alignment.without_corrections(self) -> Alignment {
  Alignment { ..self, highlights: @automatic.value }
}

pub fn Alignment.missing_count(self) -> Size { @highlights.count(highlight => highlight is none) }

fn terms_by_sentence(edition: Edition, compounds: Compounds) -> List<List<Text>> {
  claim result.size == edition.sentences.size
  claim every i, sentence in edition.sentences {
    result[i] == terms.terms_of(edition.text_of(sentence), compounds)
  }

  edition.sentences.map(span => terms.terms_of(edition.text_of(span), compounds))
}

// The runs count from the sentence at `start`.
fn spans_of(runs: [Run?], all: [Span], start: Size) -> List<Span?> {
  runs.map(paired => paired.map(run => all[start + run.first].through(all[start + run.last])))
}

// These count from the first sentence after the title page.
fn roles_in(original: Edition, other: Edition, page: TitlePage) -> headings.Roles {
  ours = headings.by_letters(original.sentences[page.runs.size..], original.text)
  theirs = headings.by_letters(other.sentences[page.other_size..], other.text)
  headings.Roles {
    original: headings.roles_of(original.is_title[page.runs.size..], ours, theirs),
    other: headings.roles_of(other.is_title[page.other_size..], theirs, ours),
  }
}

fn compounds_in(original: Edition, other: Edition) -> Compounds {
  Compounds(texts_of(original) + texts_of(other))
}

fn names_in(original: Edition, other: Edition, compounds: Compounds) -> Set<Text> {
  terms.names_in(texts_of(original) + texts_of(other), compounds)
}

fn texts_of(edition: Edition) -> List<Str> { edition.sentences.map(span => edition.text_of(span)) }
