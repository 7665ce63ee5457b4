// What one group is reading, and where its tutor is.
import ./edition { Edition }
import ./refusal { Refusal }
import ./spans { Position }

pub type Story {
  pub readonly original: Frozen<Edition>,  // the tutor's own edition
  pub readonly place: Size? = none,        // the index of a sentence in it, once the tutor begins
}
  claim if @place is some(place) { place < @original.sentences.size }

pub fn Story.new(original: Frozen<Edition>) -> Story { Story { original } }

pub fn Story.go_to(edit self, position: Position) {
  claim if succeeds { @place == @original.sentence_at(position) }
  claim if fails { identical(self, old self) }

  @place = @original.sentence_at(position) else fail Refusal.no_place
}

pub fn Story.go_to_next(edit self) {
  claim if succeeds {
    @place == if old @place is some(place) { place + 1 } else { 0 }
  }

  claim if fails { identical(self, old self) }

  next = if @place is some(place) { place + 1 } else { 0 }
  if next == @original.sentences.size { fail Refusal.no_place }
  @place = next
}
