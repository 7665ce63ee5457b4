// A retelling is any edition that isn't a reprint. A title page that both editions have is matched
// by its letters, and then the bodies are paired by their terms.
import ./body { Body }
import ./compounds { Compounds }
import ./edition { Edition }
import ./headings
import ./pairing { Run, pair, shares_enough }
import ./spans { Span, is_highlight_in, never_goes_back }
import ./terms
import ./title_page { TitlePage }

// Returns where each of the original's sentences is in a retelling of it, if it's there.
pub fn sentences_in(retelling: Edition, original: Edition) -> List<Span?> {
  claim result.size == original.sentences.size and never_goes_back(result)
  claim every found in result {
    if found is some(span) { is_highlight_in(span, retelling.text.bytes) }
  }

  claim keeps_apart(TitlePage(original, retelling), result, retelling.sentences)

  // After the title page, the highlights are just those that the bodies get.
  claim {
    (page, compounds) = (TitlePage(original, retelling), compounds_in(original, retelling))
    result[page.runs.size..] == match_bodies(
      Body(original, page.runs.size, compounds),
      Body(retelling, page.other_size, compounds),
      names_in(original, retelling, compounds),
    )
  }

  (page, compounds) = (TitlePage(original, retelling), compounds_in(original, retelling))
  names = names_in(original, retelling, compounds)
  ours = Body(original, page.runs.size, compounds)
  theirs = Body(retelling, page.other_size, compounds)
  spans_of(page.runs, retelling.sentences) + match_bodies(ours, theirs, names)
}

// **Title pages.** One that both editions begin with is highlighted for just its own sentences.
spec fn keeps_apart(page: TitlePage, highlights: [Span?], theirs: [Span]) -> Bool {
  page.other_size <= theirs.size and every i, highlight in highlights {
    if highlight is some(span) {
      if i < page.runs.size {
        page.other_size > 0 and span.end <= theirs[page.other_size - 1].end
      } else {
        page.other_size < theirs.size and theirs[page.other_size].start <= span.start
      }
    }
  }
}

// **Missing passages.** A highlight is just the sentences that were paired with the tutor's, and it
// shares enough terms with that.
fn match_bodies(ours: Body, theirs: Body, names: Set<Text>) -> List<Span?> {
  claim result.size == ours.sentences.size
  claim every found in result {
    if found is some(span) { is_highlight_in(span, theirs.text.bytes) }
  }

  claim every i, paired in pair(ours.terms, theirs.terms, names, headings.roles_in(ours, theirs)) {
    if paired is some(run) {
      result[i] is some(span)
        and span.start == theirs.sentences[run.first].start
        and span.end == theirs.sentences[run.last].end
        and shares_enough(ours.terms[i], theirs.terms[run.first..run.last + 1], names)
    } else {
      result[i] is none
    }
  }

  spans_of(pair(ours.terms, theirs.terms, names, headings.roles_in(ours, theirs)), theirs.sentences)
}

fn spans_of(runs: [Run?], sentences: [Span]) -> List<Span?> {
  runs.map(paired => paired.map(run => sentences[run.first].through(sentences[run.last])))
}

fn compounds_in(original: Edition, other: Edition) -> Compounds {
  Compounds(texts_of(original) + texts_of(other))
}

fn names_in(original: Edition, other: Edition, compounds: Compounds) -> Set<Text> {
  terms.names_in(texts_of(original) + texts_of(other), compounds)
}

fn texts_of(edition: Edition) -> List<Str> { edition.sentences.map(span => edition.text_of(span)) }
