// The rules that a learner relies on over a whole lesson. Nothing calls this code. It's here for
// its claims, which hold for every list of events.
part of learner

pub type Event =
  | place(Position)
  | next
  | edition(story_number: Int, name: Text, aligned: Frozen<Alignment>)
  | correct(name: Text, place: Position, selection: Selection?)
  | away
  | rejoin
  | catch_up  // The learner's connection gets its turn, which may be after any number of places.

// **Never backward.** Neither end of a highlight is before that of the learner's last one, unless
// the tutor has published an earlier position since. `NEXT` publishes the start of its sentence.
// The learner may join at any point in a story.
pub fn never_moves_backward(take story: Story, edition: Str, events: [Event]) -> Bool {
  claim if succeeds { result }
  claim succeeds == (old story).editions.has(edition)

  var reader = Learner.join(story, edition)
  var published: Position? = if story.place is some(place) {
    story.original.sentences[place].from
  } else {
    none
  }

  var last: Span? = none
  spec var last_place = 0
  spec sentences = story.original.sentences
  spec highlights = reader.aligned.highlights
  proof sentences_go_forward(story.original.value)
  proof highlights_go_forward(reader.aligned.value)
  for event in events {
    invariant story.original.sentences == sentences and reader.aligned.highlights == highlights
    invariant (published is none) == (story.place is none)
    invariant if story.place is some(place) and published is some(position) {
      every earlier in 0..place { sentences[earlier].to <= position }
    }

    invariant if last is some(span) {
      story.place is some(place) and 0 <= last_place <= place and highlights[last_place] == span
    }

    match event {
      :place(position) => {
        story.go_to(position) catch _ { continue }
        if published is some(before) and position < before { last = none }
        published = position
      }
      :next => {
        story.go_to_next() catch _ { continue }
        published = story.original.sentences[story.place else return false].from
      }
      :edition(story_number, name, aligned) => story.add(story_number, name, aligned) catch _ {}
      :correct(name, place, selection) => story.correct(name, place, selection) catch _ {}
      :away => reader.step_away()
      :rejoin => reader.rejoin()
      :catch_up => if reader.catch_up(story) is some(:at(span)) {
        if last is some(before) and (span.from < before.from or span.to < before.to) {
          return false
        }

        last = span
        spec last_place = story.place else 0
      }
    }
  }

  true
}

// **Rereading and rejoining.** A learner is sent a notice just when they're following, and have
// joined or rejoined or the tutor has published a place since their last one. The notice is for
// the tutor's current place.
pub fn is_told_when_due(take story: Story, edition: Str, events: [Event]) -> Bool {
  claim if succeeds { result }
  claim succeeds == (old story).editions.has(edition)

  var reader = Learner.join(story, edition), is_following = true, is_due = true
  for event in events {
    invariant reader.story_number == story.number and reader.is_away == not is_following
    invariant identical(story.editions.get(edition), some(reader.aligned))
    invariant is_due == (reader.moves_seen != story.moves)
    invariant if reader.moves_seen is some(seen) { seen <= story.moves }

    match event {
      :place(position) => {
        story.go_to(position) catch _ { continue }
        is_due = true
      }
      :next => {
        story.go_to_next() catch _ { continue }
        is_due = true
      }
      :edition(story_number, name, aligned) => story.add(story_number, name, aligned) catch _ {}
      :correct(name, place, selection) => story.correct(name, place, selection) catch _ {}
      :away => {
        reader.step_away()
        is_following = false
      }
      :rejoin => {
        reader.rejoin()
        is_following = true
        is_due = true
      }
      :catch_up => {
        own = story.editions.get(edition) else return false
        expected = if is_following and is_due {
          some(notice_of(story.place, own.value))
        } else {
          none
        }

        if reader.catch_up(story) != expected { return false }
        if is_following { is_due = false }
      }
    }
  }

  true
}

proof fn sentences_go_forward(own: Edition) {
  claim every j in 0..own.sentences.size {
    every i in 0..j { own.sentences[i].to <= own.sentences[j].from }
  } by {
    spans.reading_goes_forward(own.text.bytes, own.sentences[i].end, own.sentences[j].start)
  }
}

proof fn highlights_go_forward(aligned: Alignment) {
  claim every j in 0..aligned.highlights.size {
    every i in 0..j {
      if aligned.highlights[i] is some(earlier) and aligned.highlights[j] is some(later) {
        earlier.from <= later.from and earlier.to <= later.to
      }
    }
  } by {
    if aligned.highlights[i] is some(earlier) and aligned.highlights[j] is some(later) {
      spans.reading_goes_forward(aligned.edition.text.bytes, earlier.start, later.start)
      spans.reading_goes_forward(aligned.edition.text.bytes, earlier.end, later.end)
    }
  }
}
