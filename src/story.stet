// What one group is reading, and where its tutor is.
import ./alignment { Alignment }
import ./edition { Edition, Selection }
import ./refusal { Refusal }
import ./spans { Position, Span }

const max_editions = 16

pub type Story {
  pub readonly number: Int,  // tells it from the group's earlier stories
  pub readonly original: Frozen<Edition>,  // the tutor's own edition
  pub readonly editions: Map<Text, Frozen<Alignment>>,  // by name, including the tutor's
  pub readonly place: Size? = none,  // the index of the tutor's sentence, or none at the start
  pub readonly moves: Int = 0,  // how many places they've published
}
  claim if @place is some(place) { place < @original.sentences.size }
  claim every _, aligned in @editions { aligned.highlights.size == @original.sentences.size }

  // An edition is never replaced, since a new alignment could move its readers backward. Only its
  // highlights can be corrected, and not even those if it has the tutor's words. The automatic
  // ones stay as they were when it was loaded.
  claim every method {
    @number == old @number
      and identical(@original, old @original)
      and every name, before in old @editions {
        @editions.get(name) is some(aligned)
          and identical(aligned.edition, before.edition)
          and identical(aligned.automatic, before.automatic)
          and if before.has_same_words { identical(aligned, before) }
      }
  }

pub fn Story.new(number: Int, name: Str, original: Frozen<Edition>) -> Story {
  var editions = Map<Text, Frozen<Alignment>>()
  editions[name] = Frozen.of(Alignment.with_itself(original))
  Story { number, original, editions }
}

pub fn Story.aligned(self, name: Str) -> Frozen<Alignment> {
  @editions.get(name) else fail Refusal.no_edition
}

pub fn Story.check_can_add(self, name: Str) {
  if @editions.has(name) { fail Refusal.name_taken }
  if @editions.size >= max_editions { fail Refusal.too_many_editions }
}

// `story_number` is of the story that the edition was aligned with, which may since have ended.
pub fn Story.add(edit self, story_number: Int, name: Str, aligned: Frozen<Alignment>) {
  require story_number != @number or aligned.highlights.size == @original.sentences.size
  claim @place == old @place
  claim if succeeds { identical(@editions.get(name), some(aligned)) }
  claim every other, before in old @editions { identical(@editions.get(other), some(before)) }

  if story_number != @number { fail Refusal.story_changed }
  @check_can_add(name)
  @editions[name] = aligned
}

// Returns the names of the editions that lack a sentence of the tutor's.
pub fn Story.editions_missing(self, sentence: Size) -> List<Text> {
  @editions.filter_map((name, aligned) => if aligned.highlights[sentence] is none {
    name
  } else {
    none
  })
}

pub fn Story.go_to(edit self, position: Position) {
  claim succeeds == (@original.sentence_at(position) is not none)
  claim if succeeds { @place == @original.sentence_at(position) }
  claim if succeeds { @moves == old @moves + 1 }
  claim if fails { identical(self, old self) }

  @place = @original.sentence_at(position) else fail Refusal.no_place
  @moves += 1
}

// Goes back before the first sentence. That's published like any place, even if it's no change.
pub fn Story.go_to_start(edit self) {
  claim identical(self, Story { ..old self, place: none, moves: old @moves + 1 })

  @place = none
  @moves += 1
}

pub fn Story.go_to_next(edit self) {
  claim if succeeds {
    @place == if old @place is some(place) { place + 1 } else { 0 }
  }

  claim if succeeds { @moves == old @moves + 1 }
  claim if fails { identical(self, old self) }

  next = if @place is some(place) { place + 1 } else { 0 }
  if next == @original.sentences.size { fail Refusal.no_place }
  @place = next
  @moves += 1
}

// Sets an edition's highlight for the tutor's sentence at `position`, and returns it. With no
// selection, the sentence becomes missing.
pub fn Story.correct(edit self, name: Str, position: Position, selection: Selection?) -> Span? {
  // **One highlight.** Nothing else changes, and a refused correction changes nothing.
  claim if fails { identical(self, old self) }
  claim @place == old @place and @moves == old @moves
  claim every other: Text {
    other == name or identical(@editions.get(other), (old @editions).get(other))
  }

  claim if succeeds {
    (old @editions).get(name) is some(before)
      and @editions.get(name) is some(after)
      and @original.sentence_at(position) is some(sentence)
      and after.highlights[sentence] == result
      and result
        == (if selection is some(selected) { before.edition.highlight_of(selected) } else { none })
      and every other in 0..@original.sentences.size {
        other == sentence or after.highlights[other] == before.highlights[other]
      }
  }

  // **Already read.** A highlight that learners may have seen stays, and neither end moves back.
  claim if @place is some(place) and (old @editions).get(name) is some(before) {
    every read in 0..=place {
      if before.highlights[read] is some(shown) {
        @editions[name].highlights[read] is some(now)
          and shown.start <= now.start
          and shown.end <= now.end
      }
    }
  }

  // It's refused only for the reasons that README.md gives.
  claim succeeds == (old self).allows(name, position, selection)

  aligned = @aligned(name)
  if aligned.has_same_words { fail Refusal.same_words }
  sentence = @original.sentence_at(position) else fail Refusal.no_place
  highlight: Span? = if selection is some(selected) {
    some(aligned.edition.highlight_of(selected) else fail Refusal.no_place)
  } else {
    none
  }

  if @has_reached(sentence) and takes_back(aligned.highlights[sentence], highlight) {
    fail Refusal.already_read
  }

  if highlight is some(span) and aligned.clash_with(sentence, span) is some(other) {
    fail Refusal.out_of_order(@original.sentences[other].from)
  }

  @editions[name] = Frozen.of(aligned.corrected(sentence, highlight))
  highlight
}

spec fn Story.allows(self, name: Str, position: Position, selection: Selection?) -> Bool {
  aligned = @editions.get(name) else return false
  sentence = @original.sentence_at(position) else return false
  if aligned.has_same_words { return false }

  read = if @place is some(place) and sentence <= place {
    aligned.highlights[sentence]
  } else {
    none
  }

  selected = selection else return read is none
  span = aligned.edition.highlight_of(selected) else return false
  (if read is some(shown) { shown.start <= span.start and shown.end <= span.end })
    and every other in 0..aligned.highlights.size { not aligned.crosses(sentence, span, other) }
}

// Drops an edition's corrections, and returns how many sentences' highlights that changes. Like a
// correction, it can't take back what has been read, which could move a learner backward.
pub fn Story.reset(edit self, name: Str) -> Size {
  // **As loaded.** The highlights are the automatic ones again, and the count is of those that
  // differ.
  claim if succeeds {
    (old @editions).get(name) is some(before)
      and @editions.get(name) is some(after)
      and after.highlights == before.automatic.value
      and result == range_list(0, @original.sentences.size)
        .count(i => after.highlights[i] != before.highlights[i])
  }

  // **One edition.** Nothing else changes, and a refused reset changes nothing.
  claim if fails { identical(self, old self) }
  claim @place == old @place and @moves == old @moves
  claim every other: Text {
    other == name or identical(@editions.get(other), (old @editions).get(other))
  }

  // **Already read.** It's accepted just when the edition has other words, and every highlight that
  // learners may have seen stays, with neither end moved back.
  claim succeeds
    == ((old @editions).get(name) is some(before)
      and not before.has_same_words
      and if @place is some(place) {
        every read in 0..=place {
          if before.highlights[read] is some(shown) {
            before.automatic[read] is some(now)
              and shown.start <= now.start
              and shown.end <= now.end
          }
        }
      })

  aligned = @aligned(name)
  if aligned.has_same_words { fail Refusal.same_words }

  var changed: Size = 0
  for sentence, highlight in aligned.highlights {
    automatic = aligned.automatic[sentence]
    if @has_reached(sentence) and takes_back(highlight, automatic) { fail Refusal.already_read }
    if highlight != automatic { changed += 1 }
  }

  @editions[name] = Frozen.of(aligned.without_corrections())
  changed
}

fn Story.has_reached(self, sentence: Size) -> Bool { @place is some(place) and sentence <= place }

// Whether a change takes a highlight away, or moves either end of it back.
fn takes_back(before: Span?, after: Span?) -> Bool {
  shown = before else return false
  if after is some(span) { span.is_behind(shown) } else { true }
}
