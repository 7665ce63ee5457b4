// One learner in a story, and what they have to be told next.
part lesson

import ./alignment { Alignment }
import ./edition { Edition, Selection }
import ./replies
import ./spans { Position, Span, is_highlight_in }
import ./story { Story }

pub type Notice =
  | waiting   // The tutor hasn't published a place yet, or has gone back to the start.
  | at(Span)  // The tutor's sentence is here in the learner's edition.
  | missing   // The learner's edition doesn't have it.
  | ended     // The tutor has begun another story.

pub type Learner {
  pub readonly aligned: Frozen<Alignment>,  // as it was at the last notice
  pub readonly is_away: Bool = false,
  story_number: Int,
  edition_name: Text,
  moves_seen: Int? = none,  // the story's moves at the last notice, or none if one is due
}
  claim every method {
    @edition_name == old @edition_name and @story_number == old @story_number
  }

pub fn Learner.join(story: Story, edition: Str) -> Learner {
  claim succeeds == story.editions.has(edition)
  claim if succeeds {
    identical(story.editions.get(edition), some(result.aligned)) and result.has_news(story)
  }

  Learner { aligned: story.aligned(edition), story_number: story.number, edition_name: edition }
}

pub fn Learner.step_away(edit self) {
  claim @is_away

  @is_away = true
}

// The next notice gives the tutor's current place, even if that's where the learner left them.
pub fn Learner.rejoin(edit self) {
  claim not @is_away and every story: Story { @has_news(story) }

  @is_away = false
  @moves_seen = none
}

pub fn Learner.has_news(self, story: Story) -> Bool {
  story.number != @story_number
    or (not @is_away and (@moves_seen != story.moves or @has_stale_highlight(story)))
}

// Whether a correction or a reset has changed the highlight of the tutor's current sentence since
// the last notice.
fn Learner.has_stale_highlight(self, story: Story) -> Bool {
  story.place is some(place) and @aligned_in(story).highlights[place] != @aligned.highlights[place]
}

// Returns what the learner hasn't been told yet. One who has fallen behind gets just the latest.
pub fn Learner.catch_up(edit self, story: Story) -> Notice? {
  claim (result is not none) == (old self).has_news(story)
  claim if result is some(notice) {
    notice
      == if story.number == @story_number { notice_of(story.place, @aligned.value) } else { :ended }
  }

  claim if result is some(notice) and notice is not :ended {
    identical(story.editions.get(@edition_name), some(@aligned))
  } else {
    identical(@aligned, old @aligned)
  }

  // **Rereading.** Nothing moves a learner who is away.
  claim @is_away == old @is_away
  claim if @is_away { result is none or result is some(:ended) }

  // **Highlights.** Each is whole words of the learner's own text, at the position that it gives.
  claim if result is some(:at(span)) { is_highlight_in(span, @aligned.edition.text.bytes) }

  if not @has_news(story) { return none }
  if story.number != @story_number { return :ended }
  @moves_seen = story.moves
  @aligned = @aligned_in(story)
  notice_of(story.place, @aligned.value)
}

// The learner's edition, with the tutor's latest corrections.
fn Learner.aligned_in(self, story: Story) -> Frozen<Alignment> {
  story.editions.get(@edition_name) else panic("a story never loses an edition")
}

pub fn notice_of(place: Size?, aligned: Alignment) -> Notice {
  claim (result is :missing) == (place is some(sentence) and aligned.highlights[sentence] is none)
  claim if result is :at(span) {
    place is some(sentence) and aligned.highlights[sentence] == span
  }

  claim (result is :waiting) == (place is none) and result is not :ended

  sentence = place else return :waiting
  if aligned.highlights[sentence] is some(span) { :at(span) } else { :missing }
}
