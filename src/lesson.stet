// The rules that a learner relies on over a whole lesson. Nothing calls this code. It's here for
// its claims, which hold for every list of events.
part of learner

pub type Event =
  | place(Position)
  | start
  | next
  | edition(story_number: Int, name: Text, aligned: Frozen<Alignment>)
  | correct(name: Text, place: Position, selection: Selection?)
  | reset(name: Text)
  | away
  | rejoin
  | catch_up  // The learner's connection gets its turn, which may be after any number of places.

// **Never backward.** Neither end of a highlight is before that of the learner's last one, unless
// the tutor has published an earlier position since, or gone back to the start. `NEXT` publishes
// the position where its sentence begins. The learner may join at any point in a story.
pub fn never_moves_backward(take story: Story, edition: Str, events: [Event]) -> Bool {
  claim if succeeds { result }
  claim succeeds == (old story).editions.has(edition)

  var reader = Learner.join(story, edition)
  var published: Position? = if story.place is some(place) {
    story.original.sentences[place].from
  } else {
    none
  }

  var last: Span? = none
  spec var last_place = 0
  spec sentences = story.original.sentences
  spec joined_edition = reader.aligned.edition
  proof sentences_go_forward(story.original.value)
  for event in events {
    invariant story.original.sentences == sentences
    invariant reader.story_number == story.number and reader.edition_name == edition
    invariant story.editions.get(edition) is some(aligned)
      and identical(aligned.edition, joined_edition)
    invariant (published is none) == (story.place is none)
    invariant if story.place is some(place) and published is some(position) {
      every earlier in 0..place { sentences[earlier].to <= position }
    }

    invariant if last is some(span) {
      is_highlight_in(span, joined_edition.text.bytes)
        and story.place is some(place)
        and 0 <= last_place <= place
        and story.editions[edition].highlights[last_place] is some(now)
        and not now.is_behind(span)
    }

    match event {
      :place(position) => {
        story.go_to(position) catch _ { continue }
        if published is some(before) and position < before { last = none }
        published = position
      }
      :start => {
        story.go_to_start()
        last = none
        published = none
      }
      :next => {
        story.go_to_next() catch _ { continue }
        published = story.original.sentences[story.place else return false].from
      }
      :edition(story_number, name, aligned) => story.add(story_number, name, aligned) catch _ {}
      :correct(name, place, selection) => _ = story.correct(name, place, selection) catch _ {
        continue
      }
      :reset(name) => _ = story.reset(name) catch _ { continue }
      :away => reader.step_away()
      :rejoin => reader.rejoin()
      :catch_up => if reader.catch_up(story) is some(:at(span)) {
        proof if last is some(before) {
          highlight_goes_forward(joined_edition.text.bytes, before, span)
        }

        if last is some(before) and (span.from < before.from or span.to < before.to) {
          return false
        }

        last = span
        spec last_place = story.place else 0
      }
    }
  }

  true
}

// **Rereading and rejoining.** A learner is sent a notice just when they're following, and have
// joined or rejoined since their last one, or the tutor has published a place or changed its
// highlight in their edition. The notice is for the tutor's current place, as last corrected.
pub fn is_told_when_due(take story: Story, edition: Str, events: [Event]) -> Bool {
  claim if succeeds { result }
  claim succeeds == (old story).editions.has(edition)

  var reader = Learner.join(story, edition), is_following = true, is_due = true
  for event in events {
    invariant reader.story_number == story.number and reader.is_away == not is_following
    invariant reader.edition_name == edition
    invariant story.editions.get(edition) is some(aligned)
      and identical(aligned.edition, reader.aligned.edition)
      and aligned.highlights.size == reader.aligned.highlights.size
    invariant is_due
      == (reader.moves_seen != story.moves
        or story.place is some(place)
          and story.editions[edition].highlights[place] != reader.aligned.highlights[place])

    // The current highlight only moves forward, so no correction or reset can undo a change to it.
    invariant if reader.moves_seen == story.moves
        and story.place is some(place)
        and reader.aligned.highlights[place] is some(told) {
      story.editions[edition].highlights[place] is some(now) and not now.is_behind(told)
    }

    invariant if reader.moves_seen is some(seen) { seen <= story.moves }

    match event {
      :place(position) => {
        story.go_to(position) catch _ { continue }
        is_due = true
      }
      :start => {
        story.go_to_start()
        is_due = true
      }
      :next => {
        story.go_to_next() catch _ { continue }
        is_due = true
      }
      :edition(story_number, name, aligned) => story.add(story_number, name, aligned) catch _ {}
      :correct(name, place, selection) => {
        before = current_highlight(story, edition)
        _ = story.correct(name, place, selection) catch _ { continue }
        if current_highlight(story, edition) != before { is_due = true }
      }
      :reset(name) => {
        before = current_highlight(story, edition)
        _ = story.reset(name) catch _ { continue }
        if current_highlight(story, edition) != before { is_due = true }
      }
      :away => {
        reader.step_away()
        is_following = false
      }
      :rejoin => {
        reader.rejoin()
        is_following = true
        is_due = true
      }
      :catch_up => {
        aligned = story.editions.get(edition) else return false
        expected = if is_following and is_due {
          some(notice_of(story.place, aligned.value))
        } else {
          none
        }

        if reader.catch_up(story) != expected { return false }
        if is_following { is_due = false }
      }
    }
  }

  true
}

// **Checking.** A notice of a place is, byte for byte, what `CHECK` shows after that sentence.
pub fn is_sent_as_checked(take reader: Learner, story: Story) -> Bool {
  claim result

  name = copy reader.edition_name
  notice = reader.catch_up(story) else return true
  if notice is :waiting | :ended { return true }

  place = story.place else return false
  aligned = story.editions.get(name) else return false
  sentence = story.original.sentences[place]
  replies.check_lines(story.original.value, aligned.value, place)
    == "SENTENCE {sentence.from} {sentence.to} {story.original.words_of(sentence)}\n"
      + replies.notice_line(notice, reader.aligned.edition.value)
}

fn current_highlight(story: Story, edition: Str) -> Span? {
  story.editions[edition].highlights[try story.place]
}

proof fn sentences_go_forward(original: Edition) {
  claim every j in 0..original.sentences.size {
    every i in 0..j { original.sentences[i].to <= original.sentences[j].from }
  } by {
    spans.reading_goes_forward(
      original.text.bytes,
      original.sentences[i].end,
      original.sentences[j].start,
    )
  }
}

proof fn highlight_goes_forward(text: [u8], earlier: Span, later: Span) {
  require is_highlight_in(earlier, text) and is_highlight_in(later, text)
  require earlier.start <= later.start and earlier.end <= later.end
  claim earlier.from <= later.from and earlier.to <= later.to

  spans.reading_goes_forward(text, earlier.start, later.start)
  spans.reading_goes_forward(text, earlier.end, later.end)
}
