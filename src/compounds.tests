import ./alignment { align, highlighted }

// Each of these may be between the parts of a compound.
table Joint    | text: Str {
  space        | " "
  line_end     | "\n"
  hyphen       | "-"
  soft         | "\u{ad}"
  typographic  | "\u{2010}"
  non_breaking | "\u{2011}"
  broken       | "-\n"
}

// The tutor's part, the learner's, and the learner's when their line is too short for it.
table Part | ours: Str | theirs: Str | broken: Str {
  ice      | "ice"     | "ice"       | "ice"
  cream    | "cream"   | "creams"    | "cre-\nams"
  common   | "in"      | "in"        | "in"
  verb     | "woke"    | "wakes"     | "wakes"
  number   | "seventy" | "seventy"   | "sev\u{ad}en\u{ad}ty"
  name     | "Mara"    | "Mara"      | "Ma-\nra"
}

// One edition has a space before the part, and the other has the joint.
data Joined { part: Part, joint: Joint, is_ours: Bool, is_broken: Bool }
data Phrase { first: Part, rest: List<Joined>, has_more: Bool }
type Phrases = List<Phrase> where it.size <= 4 and it.all(phrase => phrase.rest.size <= 4)

// Returns the index of each highlight's first and last sentences.
fn paired_sentences(told: Str, retold: Str) -> List<(Size?, Size?)?> {
  (_, aligned) = align(told, retold)
  all = aligned.edition.sentences
  aligned.highlights.map(highlight => highlight.map(span => {
    (all.find_where(each => each.start == span.start), all.find_where(each => each.end == span.end))
  }))
}

test "hyphens where the other edition has spaces change no match" (phrases: Phrases) {
  var told = "Rain fell.", retold = "Rain falls.", spaced = (copy told, copy retold)
  for phrase in phrases {
    // With these words, it takes two terms to find the sentence.
    opening = if phrase.has_more { " Hungry gulls stole" } else { " It was" }
    told.add("{opening} {phrase.first.ours}")
    retold.add(" It is {phrase.first.theirs}")
    spaced.0.add("{opening} {phrase.first.ours}")
    spaced.1.add(" It is {phrase.first.theirs}")
    for next in phrase.rest {
      (ours, theirs) = if next.is_ours { (next.joint.text, " ") } else { (" ", next.joint.text) }
      told.add(ours + next.part.ours)
      retold.add(theirs + if next.is_broken { next.part.broken } else { next.part.theirs })
      spaced.0.add(" {next.part.ours}")
      spaced.1.add(" {next.part.theirs}")
    }

    told.add(".")
    retold.add(".")
    spaced.0.add(".")
    spaced.1.add(".")
  }

  expect paired_sentences(told, retold) == paired_sentences(spaced.0, spaced.1)
}

test "a compound finds its closed form, even in a story that also has it with a space" {
  (ours, theirs) =
    each(("to-day", "today"), ("today", "to-day"), ("to-day", "to day"), ("to-\nday", "tod-\nay"))
  (our_other, their_other) = (each("day to day", "day-to-day"), each("day to day", "day-to-day"))
  expect highlighted(
    "It was {ours}. We lived {our_other}.",
    "It is {theirs}. We live {their_other}.",
  ) == ["It is {theirs}.".replace("\n", " "), "We live {their_other}."]
}

test "the parts of a broken word don't find other words" {
  expect highlighted("It was a car-\npet. Pets ran.", "It is a car. Pets run.")
    == ["missing", "Pets run."]
  expect highlighted("So it be-\ncame. Rain was coming.", "So it came. Rain is coming.")
    == ["missing", "Rain is coming."]
}

test "a name isn't enough for having a hyphen in one edition" {
  (ours, theirs) = each(("Mary-Jane", "MARY JANE"), ("MARY JANE", "Mary-Jane"))
  expect highlighted("Then {ours} wept.", "Then {theirs} laughed.") == ["missing"]
}
