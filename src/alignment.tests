import random
import unicode
import ./grammar
import ./samples
import ./spans { words_in }

// Returns the tutor's edition, and the other one aligned with it.
pub fn align(told: [u8], retold: [u8]) -> (Edition, Alignment) {
  original = Edition.parse(told)
  (original, Alignment(original, Frozen.of(Edition.parse(retold))))
}

// Returns the words of each highlight.
pub fn highlighted(told: [u8], retold: [u8]) -> List<Text> {
  (_, alignment) = align(told, retold)
  alignment.highlights.map(highlight => if highlight is some(span) {
    alignment.edition.words_of(span)
  } else {
    "missing"
  })
}

// With a notice at its end, an edition is no longer a reprint, and its sentences have to be paired.
const endings: List<Text> = ["", "\n\nPrinted in Leeds."]

test "large print has every sentence, wherever its lines and pages break" {
  found = highlighted(samples.ordinary, concat([samples.large_print, each(endings)]))
    .map(words => words.replace("light- ", "light"))
  expect found == highlighted(samples.ordinary, samples.ordinary)
  expect found.size == 17 and not found.has("missing")
}

test "no sentence goes missing at any line length, even with double spacing" {
  words_per_line = each(1..=12)
  line_end = each("\n", "\n\n", "\n\u{c}")
  lines =
    samples.ordinary.utf8_lossy().words().list().chunks(words_per_line).map(line => line.join(" "))
  sentences = highlighted(samples.ordinary, samples.ordinary)
  ending = each(endings)

  // A page of just "The" or "The Keeper's" is a title, so only a reprint has the heading whole.
  is_heading_cut = words_per_line <= 2 and line_end == "\n\u{c}" and not ending.is_empty()
  for i, words in highlighted(samples.ordinary, lines.join(line_end) + ending) {
    if i == 0 and is_heading_cut {
      expect words == if words_per_line == 1 { "Keeper's Daughter" } else { "missing" }
    } else {
      expect words.contains(sentences[i])
    }
  }
}

// Fills lines of at most this many columns.
fn wrapped(text: Str, columns: Int, line_end: Str) -> Text {
  var lines = List<Text>()
  for word in text.words() {
    if lines.last() is some(line) and line.size + 1 + word.size <= columns {
      lines[lines.size - 1].add(" {word}")
    } else {
      lines.push(word)
    }
  }

  lines.join(line_end)
}

test "a reprint in capitals has exactly the tutor's sentences, and the other way round" {
  capitals =
    wrapped(samples.large_print.utf8_lossy().upper_ascii(), each(1, 16), each("\n", "\n\n"))
  expect highlighted(samples.ordinary, capitals)
    == highlighted(samples.large_print, samples.large_print).map(words => words.upper_ascii())
  expect highlighted(capitals, samples.large_print).map(words => words.upper_ascii())
    == highlighted(capitals, capitals)
}

test "a reprint that breaks a line at a dash still has every sentence, whole" {
  told = "Wind—cold wind—blew.\n\nAnd Then\n\nMara woke. \"Why?\" she asked."
  expect highlighted(
    told,
    "WIND—\nCOLD WIND—BLEW.\n\u{c}AND THEN\n\u{c}MARA WOKE. \"WHY?\" SHE ASKED.",
  ) == ["WIND— COLD WIND—BLEW.", "AND THEN", "MARA WOKE.", `"WHY?" SHE ASKED.`]
}

table Piece | text: Str {
  word      | "ab"
  name      | "É"
  common    | "It"
  stop      | "."
  quote     | "”"
  dash      | "—"
  hyphens   | "--"
  ellipsis  | "…"
  slash     | "/"
  star      | "*"
}

table Gap   | text: Str {
  tight     | ""
  space     | " "
  line      | "\n"
  paragraph | "\n\n"
  page      | "\u{c}"
}

// A piece of a story, with what follows it in the tutor's edition and in the learner's.
data Laid { piece: Piece, ours: Gap, theirs: Gap }

// A letter's number stands for it, so that a highlight can't pass by having other words like it.
fn numbers_in(span: Span, text: Str) -> List<Int> {
  letters_before = text[..span.start].char_list().count(unicode.is_letter)
  List.filled_by(
    text[span.start..span.end].char_list().count(unicode.is_letter),
    i => letters_before + i,
  )
}

test "a reprint has all of each sentence, wherever either edition has gaps" (story: List<Laid>) {
  (ours, aligned) = align(
    "{story.map(laid => laid.piece.text + laid.ours.text).join("")}end",
    "{story.map(laid => laid.piece.text + laid.theirs.text).join("")}END",
  )
  theirs = aligned.edition.value
  for i, sentence in ours.sentences {
    wanted = numbers_in(sentence, ours.text)
    if wanted.is_empty() { continue }
    span = aligned.highlights[i] else panic("sentence {i} is missing")
    expect wanted.all(number => numbers_in(span, theirs.text).has(number))

    // It has no word that's wholly another sentence's.
    for word in words_in(theirs.text) {
      letters = numbers_in(word, theirs.text)
      if span.start <= word.start < span.end {
        expect letters.is_empty() or letters.any(number => wanted.has(number))
      }
    }
  }
}

test "title pages and chapter headings in either edition change no other highlight" {
  titles = "Night Watch\nby Ann Lee\n\u{c}\u{c}CHAPTER 1\n\u{c}"
  other = each(samples.large_print, samples.simplified)
  expected = highlighted(samples.ordinary, other)
  expect highlighted(samples.ordinary, concat([titles, other])) == expected
  expect highlighted(concat([titles, samples.ordinary]), other) == ["missing", "missing"] + expected
}

test "a title doesn't take the place of a first sentence that has the same terms" {
  story = "The storm was over. Mara woke."
  expect highlighted(story, "The Storm\n\u{c}{story}") == ["The storm was over.", "Mara woke."]
  expect highlighted("The Storm\n\u{c}{story}", story)
    == ["missing", "The storm was over.", "Mara woke."]
}

table Title | text: Str {
  echo      | "The Storm\n\u{c}"
  part      | "Mara\n\u{c}"
  whole     | "Mara In A Storm\n\u{c}"
  stacked   | "Storms\n\u{c}Chapter 1\n\u{c}"
}

table Opening | past: Str                       | present: Str {
  storm       | "The storm was over."           | "The storm is over."
  name        | "It was Mara."                  | "It is Mara."
  both        | "Mara was in the storm."        | "Mara is in the storm."
  longer      | "Mara slept through the storm." | "Mara sleeps through the storm."
}

// Either edition may leave a chapter's title out, or have a page of its own before it.
type Printing = untitled | titled | with_notice
data Chapter { title: Title, opening: Opening, ours: Printing, theirs: Printing }
type Chapters = List<Chapter> where 1 <= it.size <= 4

fn Printing.pages(self, title: Title, notice: Str) -> Text {
  match self {
    :untitled => ""
    :titled => title.text
    :with_notice => "{notice}\n\u{c}{title.text}"
  }
}

test "a chapter's first sentence is found alone, whatever it shares with a title" (
  chapters: Chapters,
) {
  var told = "", retold = ""
  for at, chapter in chapters {
    // The rest of the chapter is long enough to keep it from being paired with another.
    rest = List.filled_by(5, i => "Boat{at}x{i} met ship{at}x{i}.").join(" ")
    told.add(chapter.ours.pages(chapter.title, "Night Watch"))
    told.add("{chapter.opening.past} {rest}\n\u{c}")
    retold.add(chapter.theirs.pages(chapter.title, "Large Print"))
    retold.add("{chapter.opening.present} {rest}\n\u{c}")
  }

  found = highlighted(told, retold)
  for i, sentence in highlighted(told, told) {
    if Opening.all.first_where(opening => opening.past == sentence) is some(opening) {
      expect found[i] == opening.present
    }
  }
}

// The same heading as each edition prints it, with the sentences that the tutor's has.
table Heading | ours: Str                   | theirs: Str                                    | count: Size {
  page        | "The Storm\n\u{c}"          | "THE STORM\n\u{c}"                             | 1
  in_page     | "Night Storm\n\n"           | "Night Storm\n\n"                              | 1
  either      | "Mara\n\n"                  | "Mara\n\u{c}"                                  | 1
  quoted      | "“Mara at Sea”\n\n"         | "Mara at Sea\n\n"                              | 1
  question    | "Who Heard the Storm?\n\n"  | "Who Heard the Storm?\n\n"                     | 1
  stacked     | "Night\n\nThe Storm\n\u{c}" | "Night\n\nThe Storm\n\u{c}"                    | 2
  twice       | "Storm\n\u{c}Storm\n\n"     | "Storm\n\u{c}Storm\n\n"                        | 2
  joined      | "Storm:\n\nAt Sea\n\u{c}"   | "Storm: At Sea\n\u{c}"                         | 2
  credited    | "The Storm\n\u{c}"          | "The Storm\n\nby Ann Lee and Raj Patel\n\u{c}" | 1
  uncredited  | "Gulls\nby Ann Lee\n\u{c}"  | "Gulls\n\u{c}"                                 | 1
  divided     | "Night\nAt Sea\n\u{c}"      | "Night\n\nAt Sea\n\u{c}"                       | 1
}

// Any of these may be beside a heading, in either edition.
table Beside | text: Str {
  nothing    | ""
  echo       | "The storm was over."
  name       | "It was Mara."
  full       | "Mara heard the storm at sea at night."
  simpler    | "Mara hears thunder at night."
  other      | "Gulls cried."
}

// Both editions have theirs on the same side of the heading, which is then at the same point.
data Headed { heading: Heading, ours: Beside, theirs: Beside, is_before: Bool }
type Book = List<Headed> where 1 <= it.size <= 4

test "a heading that both editions have gets just itself, whatever is beside it" (book: Book) {
  var told = "", retold = "", places = List<(Size, Size)>()
  for at, chapter in book {
    if chapter.is_before {
      told.add("{chapter.ours.text}\n\u{c}")
      retold.add("{chapter.theirs.text}\n\u{c}")
    }

    places.push((told.size, retold.size))
    (ours, theirs) = if chapter.is_before {
      ("", "")
    } else {
      (chapter.ours.text, chapter.theirs.text)
    }

    // These lines show that the edition isn't double spaced, though it has a byline.
    rest = List.filled_by(5, i => "Boat{at}x{i} met ship{at}x{i}.").join("\n")
    told.add("{chapter.heading.ours}{ours} {rest}\n\u{c}")
    retold.add("{chapter.heading.theirs}{theirs} {rest}\n\u{c}")
  }

  (original, aligned) = align(told, "{retold}Printed in Leeds.")
  for at, (ours, theirs) in places {
    heading = book[at].heading
    their_end = theirs + heading.theirs.trim_end().size
    var found = List<Span>()
    for i, sentence in original.sentences {
      if ours <= sentence.start < ours + heading.ours.size {
        found.push(aligned.highlights[i] else panic("heading {at} is missing"))
      } else if aligned.highlights[i] is some(span) {
        expect span.end <= theirs or their_end <= span.start
      }
    }

    expect found.size == heading.count
    expect (found[0].start, found[found.size - 1].end) == (theirs, their_end)
  }
}

test "names alone don't match the tutor's title if it has a byline that the edition's lacks" {
  expect highlighted("The Storm\nby Ann Lee\n\u{c}Mara woke.", "The Storm\n\u{c}Mara woke.")
    == ["missing", "Mara woke."]
}

test "an opening title is found, though either edition has it again" {
  (title, again) = ("The Storm\n\u{c}", each("The Storm\n\u{c}", "The Storm\n\n"))
  (ours, theirs) = each((again, ""), ("", again))
  (original, aligned) = align(
    "{title}{ours}Mara heard the storm at night.",
    "{title}{theirs}Mara hears thunder at night.",
  )
  expect aligned.highlights[0] == original.sentences[0]
}

test "a title page is found whole, though one edition has a line for a common word" {
  page = "The Storm By Ann Lee"
  expect highlighted("The Storm\n\nBy\n\nAnn Lee\n\u{c}Mara woke.", "{page}\n\u{c}Mara wakes.")
    == [page, page, page, "Mara wakes."]
}

table TitleWord | text: Str {
  common        | "The"
  lower         | "by"
  telling       | "Storm"
  name          | "Mara"
  cry           | "Run!"
}

table TitleGap | text: Str {
  space        | " "
  line         | "\n"
  paragraph    | "\n\n"
}

data TitleLaid { word: TitleWord, ours: TitleGap, theirs: TitleGap }
type TitleLines = List<TitleLaid> where it.size < 20

test "the same title page is found and highlighted alone, however each edition lays it out" (
  page: TitleLines,
  beside: (Beside, Beside),
  is_repeated: Bool,
) {
  ours = "{page.map(laid => laid.word.text + laid.ours.text).join("")}Night\n\u{c}"
  theirs = "{page.map(laid => laid.word.text + laid.theirs.text).join("")}Night\n\u{c}"
  (original, aligned) = align(
    "{ours}{beside.0.text}\nDogs ran.\n\u{c}{if is_repeated { theirs } else { "" }}",
    "{theirs}{beside.1.text}\nDogs run.",
  )
  for i, sentence in original.sentences {
    if sentence.start < ours.size {
      span = aligned.highlights[i] else panic("sentence {i} is missing")
      found = numbers_in(span, aligned.edition.text)
      expect span.to.page == 1 and numbers_in(sentence, ours).all(number => found.has(number))
    } else if aligned.highlights[i] is some(span) {
      expect span.from.page > 1
    }
  }
}

test "a heading that the other edition has only elsewhere is matched like any sentence" {
  rest = "Gulls cried. Bread rose. Shops shut."
  expect highlighted(
    "The Lamp\n\nMara woke. {rest}",
    "The lamp is out. {rest}\n\nThe Lamp\n\nI ran.",
  ) == ["The lamp is out.", "missing", "Gulls cried.", "Bread rose.", "Shops shut."]
}

test "a row of stars is missing only from a reprint that leaves it out" {
  told = "Wind—rain.\n\n* * *\n\nMara woke."
  expect highlighted(told, "Wind—\nrain. * * * Mara woke.")
    == ["Wind— rain.", "* * *", "Mara woke."]
  expect highlighted(told, "Wind—\nrain. Mara woke.") == ["Wind— rain.", "missing", "Mara woke."]
}

test "an edition with as many words, but other ones, isn't a reprint" {
  expect highlighted("Mara woke. Gulls cried.", "Mara woke. Bread rose.")
    == ["Mara woke.", "missing"]
}

test "a long sentence is found whole in double-spaced capitals, with a notice before the story" {
  sentence = highlighted(samples.ordinary, samples.ordinary)[1]
  capitals = wrapped("Large print. {sentence}".upper_ascii(), each(1, 16, 40), "\n\n")
  expect highlighted(sentence, capitals) == [sentence.upper_ascii()]
}

test "a simplified edition splits, merges, rewords and leaves out sentences" {
  expect highlighted(samples.ordinary, samples.simplified) == [
    "The Keeper's Daughter",
    "There is a big storm tonight. Mara's father is sick in bed. Nobody can look after the lighthouse.",
    "Mara puts on his coat. She lights a candle. She climbs the stairs to the top.",
    "missing",
    "missing",
    "missing",
    "missing",
    "The lamp is out.",
    "Her fingers are cold and her matches are damp.",
    "Her fingers are cold and her matches are damp.",
    "At last she gets a small flame. The beam shines on the water.",
    "Mr. Okafor is in his fishing boat. He is going toward the rocks.",
    `Mara shouts, "Turn back!"`,
    `Mara shouts, "Turn back!"`,
    "He sees the light and turns the wheel.",
    "In the morning the sea is calm.",
    "Mr. Okafor brings a basket of fish. Mara is asleep on the stairs.",
  ]
}

test "a name doesn't get a highlight for a sentence that a merge left out" {
  left_out = each(
    "Tom had been born in a distant city.",
    "Tom wept.",
    "Tom was there.",
    "Tom loved the cows.",
  )
  merged = "Tom opened the gate and the cows went out to the field."
  expect highlighted(
    "Tom opened the heavy gate. {left_out} The cows went out to the field.",
    merged,
  ) == [merged, "missing", merged]
}

test "a name of several words doesn't get a highlight for a sentence that was left out" {
  merged = "Mr. Okafor opened the heavy gate and the cows went out to the field."
  left_out = "Mr. Okafor had been born in a distant city."
  expect highlighted("He opened the heavy gate. {left_out} The cows went out to the field.", merged)
    == [merged, "missing", merged]
  expect highlighted("Mary Jane drowned in the river.", "Mary Jane baked a cake.") == ["missing"]
}

test "a name doesn't match two short sentences that say different things" {
  expect highlighted("Then Tom wept.", "Then Tom laughed.") == ["missing"]
}

test "names alone never match a sentence, though they do with what else it says" {
  who = each("Tom", "Mr. Okafor", "Dr. Mary Jane Bell", "Tom and Éloïse", "Mara O’Neill’s")
  deed = each("wept", "drowned in the river", "had been born in a distant city")
  line_end = each(" ", "\n")
  sentence = "Then {who} {deed}.".replace(" ", line_end)
  expect highlighted(sentence, "Then {who} laughed.") == ["missing"]
  expect highlighted("Then {who} laughed.", sentence.upper_ascii()) == ["missing"]
  expect highlighted(sentence, "So {who} {deed} alone.") == ["So {who} {deed} alone."]

  merged = "{who} opened the heavy iron gate and the brown cows went out to the field."
  expect highlighted(
    "She opened the heavy iron gate. {sentence} The brown cows went out to the field.",
    merged,
  ) == [merged, "missing", merged]
}

test "two stray words don't get a highlight for a long sentence that a merge left out" {
  left_out =
    "Years before, in a distant city by the sea, a young man had sold her mother an old clock."
  merged = "The old man opened the heavy iron gate and the brown cows went out to the field."
  expect highlighted(left_out, merged) == ["missing"]
  expect highlighted(
    "She opened the heavy iron gate. {left_out} The brown cows went out to the field.",
    merged,
  ) == [merged, "missing", merged]
}

test "a sentence that's retold in the present tense is found" {
  (told, retold) = each(
    ("She died.", "She dies."),
    ("He used it.", "He uses it."),
    ("They replied.", "They reply."),
    ("The families agreed.", "The family agrees."),
    ("He was going.", "He goes."),
  )
  expect highlighted(told, retold) == [retold]
}

// Says only that someone did this, in any tense.
fn in_any_tense(verb: [Text], edit rng: random.Rng) -> Text {
  form = rng.below(5)
  "{["They will", "He", "She was", "I", "We have"][form]} {verb[form]}."
}

test "in any tenses, a story lacks just the sentences that were left out" (seed: u64) {
  var rng = random.new(seed), verbs = grammar.irregular_verbs()
  rng.shuffle(edit verbs)

  var told = List<Text>(), retold = List<Text>(), expected = List<Text>()
  for at, verb in verbs[..24] {
    told.push(in_any_tense(verb, edit rng))
    is_kept = rng.below(4) > 0
    retold.push(in_any_tense(if is_kept { verb } else { verbs[24 + at] }, edit rng))
    expected.push(if is_kept { retold[at] } else { "missing" })
  }

  expect highlighted(told.join(" "), retold.join(" ")) == expected
}

test "a sentence of only common words is found in another tense" {
  (past, present) = each(
    ("It was.", "It is."),
    ("Was I?", "Am I?"),
    ("I was.", "I’m."),
    ("I wasn't.", "I am not."),
    ("We weren't.", "We aren't."),
    ("She did.", "She does."),
    ("He didn't.", "He doesn't."),
    ("She did it.", "She has done it."),
    ("What did he do?", "What is he doing?"),
    ("They had.", "They have."),
    ("They hadn't.", "They haven't."),
    ("They said so.", "They say so."),
    ("Then Tom and I said no.", "Then Tom and I say no."),
    ("I could.", "I can."),
    ("I could not.", "I cannot."),
    ("He couldn't.", "He can't."),
    ("He wouldn’t.", "He won’t."),
    ("I shouldn't.", "I shan't."),
  )
  (told, retold) = each((past, present), (present, past))
  expect highlighted("Rain fell. {told} Dogs ran.", "Rain falls. {retold} Dogs run.")
    == ["Rain falls.", retold, "Dogs run."]
}

test "a contraction isn't taken for the verb that it looks like" {
  expect highlighted("He wins.", each("He won't.", "HE WON’T.")) == ["missing"]
}

test "a name isn't enough even if it's spelled like a verb of the story" {
  who = each("Drew", "Rose")
  others = "Smoke rises. Mara draws."
  expect highlighted("Then {who} wept. {others}", "Then {who} laughed. {others}")
    == ["missing", "Smoke rises.", "Mara draws."]
}

test "no-break spaces between an edition's sentences don't make them one" {
  sentences = [
    "Mara woke.", "Gulls cried.", "Bread rose.", "Shops shut.", "Rain fell.", "Dogs ran.",
  ]
  typed = sentences.join("\u{a0} ") + each(endings)
  expect highlighted(sentences.join(" "), typed) == sentences.map(sentence => "{sentence}")
  expect highlighted(typed, "Mara woke. Dogs ran.")[1] == "missing"
}

test "a no-break space after a hyphen doesn't cut the word" {
  typed = "An Anglo-\u{a0}\n\nSaxon king rode by."
  expect highlighted(typed, typed) == ["An Anglo- Saxon king rode by."]
}

// What an edition is typed from. A word processor may have put something else for some of it.
table Typed  | plain: Str | processed: Str {
  word       | "storm"    | "storm"
  name       | "Mara"     | "Mara"
  initial    | "T"        | "T"
  accent     | "\u{301}"  | "\u{301}"
  apostrophe | "'"        | "\u{b4}"
  stop       | "."        | "."
  cry        | "!"        | "!"
  quote      | "”"        | "”"
  star       | "*"        | "*"
  hyphen     | "-"        | "-"
  soft       | "\u{ad}"   | "\u{ad}"
  space      | " "        | " "
  line       | "\n"       | "\n"
  page       | "\u{c}"    | "\u{c}"
}

table Unseen | text: Str {
  nothing    | ""
  order_mark | "\u{feff}"
  zero_width | "\u{200b}"
  several    | "\u{2060}\u{200e}\u{61c}\u{e0001}\u{fe0f}"
}

data Keyed { typed: Typed, then: Unseen }

fn as_plain(text: Str) -> Text {
  unseen = Unseen.all.flat_map(kind => kind.text.char_list())
  Text.from_chars(text.chars.filter(c => not unseen.has(c))).replace("\u{b4}", "'")
}

// What a reader sees of a span: the pages and lines where it begins and ends, and its text.
fn seen(span: Span, edition: Edition) -> Text {
  "{span.from.page}:{span.from.line} {span.to.page}:{span.to.line} {as_plain(edition.text_of(span))}"
}

fn expect_seen_alike(plain: (Str, Str), processed: (Str, Str)) {
  views = [plain, processed].map(((told, retold)) => {
    (ours, aligned) = align(told, retold)
    theirs = aligned.edition.value
    (
      aligned.has_same_words,
      ours.sentences.map(span => seen(span, ours)),
      theirs.sentences.map(span => seen(span, theirs)),
      aligned.highlights.map(highlight => highlight.map(span => seen(span, theirs))),
    )
  })

  expect views[0] == views[1]
}

test "characters that print nothing change nothing that's seen, wherever they are" (
  story: List<Keyed>,
) {
  plain = "End {story.map(keyed => keyed.typed.plain).join("")}"
  processed = "End {story.map(keyed => keyed.typed.processed + keyed.then.text).join("")}"
  for opening in ["", "Printed in Leeds. "] {
    expect_seen_alike((plain, opening + plain), (plain, opening + processed))
    expect_seen_alike((plain, opening + plain), (processed, opening + plain))
  }
}

test "characters that print nothing change nothing that's seen, all through the samples" {
  unseen = each(Unseen.all).text
  (told, retold) =
    (samples.ordinary.utf8_lossy(), each(samples.large_print, samples.simplified).utf8_lossy())
  spread = [told, retold].map(text => text.chars.map(c => "{unseen}{c}{unseen}").join(""))
  expect_seen_alike((told, retold), (spread[0], retold))
  expect_seen_alike((told, retold), (told, spread[1]))
}

test "every format character but the soft hyphen is one that prints nothing" {
  ranges = unicode.category_ranges("Cf") else panic("Cf is a category")
  for range in ranges.chunks(2) {
    for code in range[0]..=range[1] {
      c = Char.of(u32(code)) else panic("{code} is a character")
      if c == '\u{ad}' { continue }
      expect highlighted("Run! Tom shouted.", "R{c}un!{c} {c} Tom shouts.")
        == ["R{c}un!{c}", "Tom shouts."]
    }
  }
}

// Each of these may be between the parts of a compound.
table Joint    | text: Str {
  space        | " "
  line_end     | "\n"
  hyphen       | "-"
  soft         | "\u{ad}"
  typographic  | "\u{2010}"
  non_breaking | "\u{2011}"
  broken       | "-\n"
}

// The tutor's part, the learner's, and the learner's when their line is too short for it.
table Part | ours: Str | theirs: Str | broken: Str {
  ice      | "ice"     | "ice"       | "ice"
  cream    | "cream"   | "creams"    | "cre-\nams"
  common   | "in"      | "in"        | "in"
  verb     | "woke"    | "wakes"     | "wakes"
  number   | "seventy" | "seventy"   | "sev\u{ad}en\u{ad}ty"
  name     | "Mara"    | "Mara"      | "Ma-\nra"
}

// One edition has a space before the part, and the other has the joint.
data Joined { part: Part, joint: Joint, is_ours: Bool, is_broken: Bool }
data Phrase { first: Part, rest: List<Joined>, has_more: Bool }
type Phrases = List<Phrase> where it.size <= 4 and it.all(phrase => phrase.rest.size <= 4)

// Returns the index of each highlight's first and last sentences.
fn paired_sentences(told: Str, retold: Str) -> List<(Size?, Size?)?> {
  (_, aligned) = align(told, retold)
  all = aligned.edition.sentences
  aligned.highlights.map(highlight => highlight.map(span => {
    (all.find_where(each => each.start == span.start), all.find_where(each => each.end == span.end))
  }))
}

test "hyphens where the other edition has spaces change no match" (phrases: Phrases) {
  var told = "Rain fell.", retold = "Rain falls.", spaced = (copy told, copy retold)
  for phrase in phrases {
    // With these words, it takes two terms to find the sentence.
    opening = if phrase.has_more { " Hungry gulls stole" } else { " It was" }
    told.add("{opening} {phrase.first.ours}")
    retold.add(" It is {phrase.first.theirs}")
    spaced.0.add("{opening} {phrase.first.ours}")
    spaced.1.add(" It is {phrase.first.theirs}")
    for next in phrase.rest {
      (ours, theirs) = if next.is_ours { (next.joint.text, " ") } else { (" ", next.joint.text) }
      told.add(ours + next.part.ours)
      retold.add(theirs + if next.is_broken { next.part.broken } else { next.part.theirs })
      spaced.0.add(" {next.part.ours}")
      spaced.1.add(" {next.part.theirs}")
    }

    told.add(".")
    retold.add(".")
    spaced.0.add(".")
    spaced.1.add(".")
  }

  expect paired_sentences(told, retold) == paired_sentences(spaced.0, spaced.1)
}

test "a compound finds its closed form, even in a story that also has it with a space" {
  (ours, theirs) =
    each(("to-day", "today"), ("today", "to-day"), ("to-day", "to day"), ("to-\nday", "tod-\nay"))
  (our_other, their_other) = (each("day to day", "day-to-day"), each("day to day", "day-to-day"))
  expect highlighted(
    "It was {ours}. We lived {our_other}.",
    "It is {theirs}. We live {their_other}.",
  ) == ["It is {theirs}.".replace("\n", " "), "We live {their_other}."]
}

test "the parts of a broken word don't find other words" {
  expect highlighted("It was a car-\npet. Pets ran.", "It is a car. Pets run.")
    == ["missing", "Pets run."]
  expect highlighted("So it be-\ncame. Rain was coming.", "So it came. Rain is coming.")
    == ["missing", "Rain is coming."]
}

test "a name isn't enough for having a hyphen in one edition" {
  (ours, theirs) = each(("Mary-Jane", "MARY JANE"), ("MARY JANE", "Mary-Jane"))
  expect highlighted("Then {ours} wept.", "Then {theirs} laughed.") == ["missing"]
}

test "an unrelated story has none of the sample's passages" {
  other = "The baker rose at four. He kneaded the dough, and his daughter swept the shop floor."
  expect highlighted(samples.ordinary, other).all(words => words == "missing")
}
