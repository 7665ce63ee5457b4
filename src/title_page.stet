// A title page that both editions begin with. It's matched by counting its letters, as a reprint
// is, so nothing depends on its terms or on how each edition divides it into sentences.
// headings.stet sets it beside titles and headings.
import ./edition { Edition }
import ./extents { Extent, are_rising, extents_of, overlapping }
import ./letters { letters_of }
import ./pairing { Run, never_goes_back }

// `runs` has an item for each of the tutor's sentences on the page, and `other_size` counts the
// other edition's. There are none if the editions begin differently.
pub type TitlePage { pub readonly runs: List<Run?>, pub readonly other_size: Size }
  claim never_goes_back(@runs)
  claim every paired in @runs {
    if paired is some(run) { run.first <= run.last < @other_size }
  }

pub fn TitlePage.new(original: Edition, other: Edition) -> TitlePage {
  claim result.runs.size <= original.sentences.size and result.other_size <= other.sentences.size

  (ours, theirs) = (letters_by_sentence(original), letters_by_sentence(other))
  if ours.join("") != theirs.join("") { return TitlePage { runs: [], other_size: 0 } }

  TitlePage { runs: runs_over(extents_of(ours), extents_of(theirs)), other_size: theirs.size }
}

// Returns, for each of our sentences, the run of theirs that has any part of it.
fn runs_over(ours: [Extent], theirs: [Extent]) -> List<Run?> {
  proved require are_rising(ours) and are_rising(theirs)
  claim result.size == ours.size and never_goes_back(result)
  claim every paired in result {
    if paired is some(run) { run.first <= run.last < theirs.size }
  }

  ranges = ours.map(extent => overlapping(theirs, extent))
  ranges.map(((start, end)) => if start < end {
    some(Run { first: start, last: end - 1 })
  } else {
    none
  })
}

// Returns the letters of each sentence on the first page that has any, if that ends in a title.
fn letters_by_sentence(edition: Edition) -> List<Text> {
  claim result.size <= edition.sentences.size

  page = edition.sentences[0].from.page
  last = edition.sentences.find_last_where(sentence => sentence.to.page == page) else return []
  if not edition.is_title[last] { return [] }
  edition.sentences[..last + 1].map(sentence => letters_of(edition.text_of(sentence)))
}
