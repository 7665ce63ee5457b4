import ./alignment { align, highlighted, numbers_in }
import ./samples

test "title pages and chapter headings in either edition change no other highlight" {
  titles = "Night Watch\nby Ann Lee\n\u{c}\u{c}CHAPTER 1\n\u{c}"
  other = each(samples.large_print, samples.simplified)
  expected = highlighted(samples.ordinary, other)
  expect highlighted(samples.ordinary, concat([titles, other])) == expected
  expect highlighted(concat([titles, samples.ordinary]), other) == ["missing", "missing"] + expected
}

test "a title doesn't take the place of a first sentence that has the same terms" {
  story = "The storm was over. Mara woke."
  expect highlighted(story, "The Storm\n\u{c}{story}") == ["The storm was over.", "Mara woke."]
  expect highlighted("The Storm\n\u{c}{story}", story)
    == ["missing", "The storm was over.", "Mara woke."]
}

table Title | text: Str {
  echo      | "The Storm\n\u{c}"
  part      | "Mara\n\u{c}"
  whole     | "Mara In A Storm\n\u{c}"
  stacked   | "Storms\n\u{c}Chapter 1\n\u{c}"
}

table Opening | past: Str                       | present: Str {
  storm       | "The storm was over."           | "The storm is over."
  name        | "It was Mara."                  | "It is Mara."
  both        | "Mara was in the storm."        | "Mara is in the storm."
  longer      | "Mara slept through the storm." | "Mara sleeps through the storm."
}

// Either edition may leave a chapter's title out, or have a page of its own before it.
type Printing = untitled | titled | with_notice
data Chapter { title: Title, opening: Opening, ours: Printing, theirs: Printing }
type Chapters = List<Chapter> where 1 <= it.size <= 4

fn Printing.pages(self, title: Title, notice: Str) -> Text {
  match self {
    :untitled => ""
    :titled => title.text
    :with_notice => "{notice}\n\u{c}{title.text}"
  }
}

test "a chapter's first sentence is found alone, whatever it shares with a title" (
  chapters: Chapters,
) {
  var told = "", retold = ""
  for at, chapter in chapters {
    // The rest of the chapter is long enough to keep it from being paired with another.
    rest = List.filled_by(5, i => "Boat{at}x{i} met ship{at}x{i}.").join(" ")
    told.add(chapter.ours.pages(chapter.title, "Night Watch"))
    told.add("{chapter.opening.past} {rest}\n\u{c}")
    retold.add(chapter.theirs.pages(chapter.title, "Large Print"))
    retold.add("{chapter.opening.present} {rest}\n\u{c}")
  }

  found = highlighted(told, retold)
  for i, sentence in highlighted(told, told) {
    if Opening.all.first_where(opening => opening.past == sentence) is some(opening) {
      expect found[i] == opening.present
    }
  }
}

// The same heading as each edition prints it, with the sentences that the tutor's has.
table Heading | ours: Str                   | theirs: Str                                    | count: Size {
  page        | "The Storm\n\u{c}"          | "THE STORM\n\u{c}"                             | 1
  in_page     | "Night Storm\n\n"           | "Night Storm\n\n"                              | 1
  either      | "Mara\n\n"                  | "Mara\n\u{c}"                                  | 1
  quoted      | "“Mara at Sea”\n\n"         | "Mara at Sea\n\n"                              | 1
  question    | "Who Heard the Storm?\n\n"  | "Who Heard the Storm?\n\n"                     | 1
  stacked     | "Night\n\nThe Storm\n\u{c}" | "Night\n\nThe Storm\n\u{c}"                    | 2
  twice       | "Storm\n\u{c}Storm\n\n"     | "Storm\n\u{c}Storm\n\n"                        | 2
  joined      | "Storm:\n\nAt Sea\n\u{c}"   | "Storm: At Sea\n\u{c}"                         | 2
  credited    | "The Storm\n\u{c}"          | "The Storm\n\nby Ann Lee and Raj Patel\n\u{c}" | 1
  uncredited  | "Gulls\nby Ann Lee\n\u{c}"  | "Gulls\n\u{c}"                                 | 1
  divided     | "Night\nAt Sea\n\u{c}"      | "Night\n\nAt Sea\n\u{c}"                       | 1
}

// Any of these may be beside a heading, in either edition.
table Beside | text: Str {
  nothing    | ""
  echo       | "The storm was over."
  name       | "It was Mara."
  full       | "Mara heard the storm at sea at night."
  simpler    | "Mara hears thunder at night."
  other      | "Gulls cried."
}

// Both editions have theirs on the same side of the heading, which is then at the same point.
data Headed { heading: Heading, ours: Beside, theirs: Beside, is_before: Bool }
type Book = List<Headed> where 1 <= it.size <= 4

test "a heading that both editions have gets just itself, whatever is beside it" (book: Book) {
  var told = "", retold = "", places = List<(Size, Size)>()
  for at, chapter in book {
    if chapter.is_before {
      told.add("{chapter.ours.text}\n\u{c}")
      retold.add("{chapter.theirs.text}\n\u{c}")
    }

    places.push((told.size, retold.size))
    (ours, theirs) = if chapter.is_before {
      ("", "")
    } else {
      (chapter.ours.text, chapter.theirs.text)
    }

    // These lines show that the edition isn't double spaced, though it has a byline.
    rest = List.filled_by(5, i => "Boat{at}x{i} met ship{at}x{i}.").join("\n")
    told.add("{chapter.heading.ours}{ours} {rest}\n\u{c}")
    retold.add("{chapter.heading.theirs}{theirs} {rest}\n\u{c}")
  }

  (original, aligned) = align(told, "{retold}Printed in Leeds.")
  for at, (ours, theirs) in places {
    heading = book[at].heading
    their_end = theirs + heading.theirs.trim_end().size
    var found = List<Span>()
    for i, sentence in original.sentences {
      if ours <= sentence.start < ours + heading.ours.size {
        found.push(aligned.highlights[i] else panic("heading {at} is missing"))
      } else if aligned.highlights[i] is some(span) {
        expect span.end <= theirs or their_end <= span.start
      }
    }

    expect found.size == heading.count
    expect (found[0].start, found[found.size - 1].end) == (theirs, their_end)
  }
}

test "names alone don't match the tutor's title if it has a byline that the edition's lacks" {
  expect highlighted("The Storm\nby Ann Lee\n\u{c}Mara woke.", "The Storm\n\u{c}Mara woke.")
    == ["missing", "Mara woke."]
}

test "an opening title is found, though either edition has it again" {
  (title, again) = ("The Storm\n\u{c}", each("The Storm\n\u{c}", "The Storm\n\n"))
  (ours, theirs) = each((again, ""), ("", again))
  (original, aligned) = align(
    "{title}{ours}Mara heard the storm at night.",
    "{title}{theirs}Mara hears thunder at night.",
  )
  expect aligned.highlights[0] == original.sentences[0]
}

test "a title page is found whole, though one edition has a line for a common word" {
  page = "The Storm By Ann Lee"
  expect highlighted("The Storm\n\nBy\n\nAnn Lee\n\u{c}Mara woke.", "{page}\n\u{c}Mara wakes.")
    == [page, page, page, "Mara wakes."]
}

table TitleWord | text: Str {
  common        | "The"
  lower         | "by"
  telling       | "Storm"
  name          | "Mara"
  cry           | "Run!"
}

table TitleGap | text: Str {
  space        | " "
  line         | "\n"
  paragraph    | "\n\n"
}

data TitleLaid { word: TitleWord, ours: TitleGap, theirs: TitleGap }
type TitleLines = List<TitleLaid> where it.size < 20

test "the same title page is found and highlighted alone, however each edition lays it out" (
  page: TitleLines,
  beside: (Beside, Beside),
  is_repeated: Bool,
) {
  ours = "{page.map(laid => laid.word.text + laid.ours.text).join("")}Night\n\u{c}"
  theirs = "{page.map(laid => laid.word.text + laid.theirs.text).join("")}Night\n\u{c}"
  (original, aligned) = align(
    "{ours}{beside.0.text}\nDogs ran.\n\u{c}{if is_repeated { theirs } else { "" }}",
    "{theirs}{beside.1.text}\nDogs run.",
  )
  for i, sentence in original.sentences {
    if sentence.start < ours.size {
      span = aligned.highlights[i] else panic("sentence {i} is missing")
      found = numbers_in(span, aligned.edition.text)
      expect span.to.page == 1 and numbers_in(sentence, ours).all(number => found.has(number))
    } else if aligned.highlights[i] is some(span) {
      expect span.from.page > 1
    }
  }
}

test "a heading that the other edition has only elsewhere is matched like any sentence" {
  rest = "Gulls cried. Bread rose. Shops shut."
  expect highlighted(
    "The Lamp\n\nMara woke. {rest}",
    "The lamp is out. {rest}\n\nThe Lamp\n\nI ran.",
  ) == ["The lamp is out.", "missing", "Gulls cried.", "Bread rose.", "Shops shut."]
}
