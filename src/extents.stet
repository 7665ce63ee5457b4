// Places a text's words in its story, in a way that doesn't depend on its layout. Here a word is
// just its letters, so one of only punctuation is empty.

// The place of a letter, or of a word of only punctuation, which `marks` counts from the last
// letter.
pub data Progress { letters: Int, marks: Int }
pub Progress is Ordered

// Where a word begins and ends.
pub data Extent { first: Progress, last: Progress }

pub spec fn letters_before(words: [Text], at: Int) -> Int {
  if 0 < at <= words.size { letters_before(words, at - 1) + words[at - 1].size } else { 0 }
}

pub spec fn is_extent_of(extent: Extent, words: [Text], at: Int) -> Bool {
  0 <= at < words.size
    and extent.last.letters == letters_before(words, at + 1)
    and if words[at].size == 0 {
      extent.first == extent.last
        and extent.first.letters == letters_before(words, at)
        and extent.last.marks > 0
    } else {
      extent.first.letters == letters_before(words, at) + 1
        and extent.first.marks == 0
        and extent.last.marks == 0
    }
}

pub spec fn are_rising(extents: [Extent]) -> Bool {
  every j in 0..extents.size {
    extents[j].first <= extents[j].last and every i in 0..j { extents[i].last < extents[j].first }
  }
}

pub fn extents_of(words: [Text]) -> List<Extent> {
  claim result.size == words.size and are_rising(result)
  claim every k, extent in result { is_extent_of(extent, words, k) }

  var extents = List<Extent>(), last = Progress { letters: 0, marks: 0 }
  for at, word in words {
    invariant extents.size == at and are_rising(extents)
    invariant last.letters == letters_before(words, at) and last.marks >= 0
    invariant every k, extent in extents { is_extent_of(extent, words, k) and extent.last <= last }

    if word.is_empty() {
      last.marks += 1
      extents.push(Extent { first: last, last })
    } else {
      first = Progress { letters: last.letters + 1, marks: 0 }
      last = Progress { letters: last.letters + word.size, marks: 0 }
      extents.push(Extent { first, last })
    }
  }

  extents
}

// Returns the start and end of the range of words that have any part of `passage`.
pub fn overlapping(words: [Extent], passage: Extent) -> (Size, Size) {
  proved require are_rising(words)
  claim result.0 <= words.size and result.1 <= words.size
  claim every k, word in words {
    (k < result.0) == (word.last < passage.first) and (k < result.1) == (word.first <= passage.last)
  }

  (
    words.partition_point(word => word.last < passage.first),
    words.partition_point(word => word.first <= passage.last),
  )
}
