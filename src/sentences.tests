fn marked(text: Str) -> Text {
  split(text).spans.map(span => text[span.start..span.end]).join("|")
}

expect split(" \n").spans.is_empty()
expect marked(" One. Two!  Three? Four… Five ") == "One.|Two!|Three?|Four…|Five"
expect marked("no capitals. none at all.") == "no capitals.|none at all."

test "a sentence keeps its quotation marks and its speaker" {
  expect marked(`"Stop!" she said. "Why?" He ran.`) == `"Stop!" she said.|"Why?"|He ran.`
  expect marked("« Oui ! » Elle partit.") == "« Oui ! »|Elle partit."
}

test "not every dot is a full stop" {
  expect marked("Mr. J. Bell paid 3.50 at 5 p.m. today. So did I. Then we left.")
    == "Mr. J. Bell paid 3.50 at 5 p.m. today.|So did I.|Then we left."
  expect marked("Well... maybe. Or . . . maybe not.") == "Well... maybe.|Or . . . maybe not."
}

// Each of these would be an initial or an abbreviation if it stood alone.
const short_forms: List<Text> = ["T", "S", "B", "É", "ST", "MS", "Dr"]

test "a stop after the end of a longer word ends the sentence, whatever that end is" {
  start = each("4", "21", "COULDN'", "TOM’", "TOM‘", "Zoë'", "JOSE\u{301}", "JOSE\u{301}'", "1950'")
  next = each("Mara ran.", "MARA RAN.", "mara ran.")
  for ending in short_forms {
    expect marked("It was {start}{ending}. {next}") == "It was {start}{ending}.|{next}"
  }
}

test "a stop after an initial or an abbreviation ends no sentence, whatever opens it" {
  opening =
    each("", "We met ", "4 ", "'", "’", "‘", "“", "(", "We said, '", "\"'", "We met—", "J.-")
  for short_form in short_forms {
    text = "{opening}{short_form}. Bell ran."
    expect marked(text) == text
  }
}

test "a heading is a sentence of its own" {
  expect marked("The Lamp\n\nMara woke.") == "The Lamp|Mara woke."
  expect marked("The Lamp\n\n\nWe\n\nmet\n\nMara.") == "The Lamp|We\n\nmet\n\nMara."
}

test "a sentence carries on over a line, double spacing or a page" {
  text = each("We met\nMara.", "We met\n\nher.", "We met\n\n\u{c}\nMara.", "A light-\n\u{c}house.")
  expect marked(text) == text
}

test "a sentence in capitals carries on over double spacing, and past an abbreviation" {
  expect marked("THE LAMP\n\n\nWE MET\n\nMR. BELL\n\nAT SEA.\n\nHE WAVED.")
    == "THE LAMP|WE MET\n\nMR. BELL\n\nAT SEA.|HE WAVED."
  expect marked("THE LAMP\n\nWE MET\nAT SEA.\n\nHE WAVED.\n\nI RAN.")
    == "THE LAMP|WE MET\nAT SEA.|HE WAVED.|I RAN."
}

test "a single-spaced note doesn't hide an edition's double spacing" {
  expect marked("Set in\nlarge type.\n\nWe\n\nmet\n\nour\n\nMara.")
    == "Set in\nlarge type.|We\n\nmet\n\nour\n\nMara."
}

// Two of these three line ends carry the sentence on.
fn is_double_spaced_with(more: Str, count: Size) -> Bool {
  text = "We\n\nmet\n\nour\n\nMara."
  split(text + more.repeat(count)).spans[0].end == text.size
}

// They have to outnumber the single line ends, and be a tenth of all.
test is_double_spaced_with {
  "\nI ran.", 1    => true
  "\nI ran.", 2    => false
  "\n\nI ran.", 17 => true
  "\n\nI ran.", 18 => false
}

test "a heading in capitals isn't taken for double spacing" {
  expect marked("THE LAMP\n\nWE MET.\nHE WAVED.") == "THE LAMP|WE MET.|HE WAVED."
}

// Ways to lay out a chapter. Each has what follows its heading, and then its sentences.
table Layout     | after_heading: Str | sentence: Str                     | between: Str | count: Size {
  line_each      | "\n\n"             | "We met Mara."                    | "\n"         | 4
  wrapped        | "\n\n"             | "We\nmet\nMara."                  | " "          | 2
  paragraph_each | "\n\n"             | "We met Mara."                    | "\n\n"       | 24
  double_spaced  | "\n\n\n"           | "We\n\nmet\n\nour\n\nMara."       | "\n\n"       | 3
  double_each    | "\n\n\n"           | "We met Mara."                    | "\n\n"       | 4
  triple_spaced  | "\n\n\n\n"         | "We\n\n\nmet\n\n\nour\n\n\nMara." | " "          | 3
}

// Lines that are no part of the story.
table Stray | text: Str {
  absent    | ""
  byline    | "by Ann Lee"
  address   | "www.easyreads.example"
  credit    | "with pictures\nby Raj Patel"
  notice    | "all rights reserved."
}

data Chapter { after_heading: Stray, at_end: Stray }

test "a stray line changes no sentence but its neighbor, in any layout" (
  layout: Layout,
  chapters: List<Chapter>,
) {
  var text = "", wanted = List<Size>(), allowed = Set<Size>()
  for chapter in chapters {
    // A heading may be joined to the stray line after it.
    text.add("The Lamp")
    if chapter.after_heading is :absent { wanted.push(text.size) }
    allowed.add(text.size)
    if chapter.after_heading is not :absent {
      text.add(layout.after_heading + chapter.after_heading.text)
      allowed.add(text.size)
    }

    for i in 0..layout.count {
      text.add((if i == 0 { layout.after_heading } else { layout.between }) + layout.sentence)
      wanted.push(text.size)
    }

    if chapter.at_end is not :absent {
      text.add(layout.after_heading + chapter.at_end.text)
      allowed.add(text.size)
    }

    text.add(layout.after_heading)
  }

  ends = split(text).spans.map(sentence => sentence.end)
  expect ends.filter(end => wanted.has(end) or not allowed.has(end)) == wanted
}

test "a sentence doesn't end in the middle of a hyphenated word" {
  hyphen = each("-", "\u{ad}", "\u{2010}", "\u{2011}", "\u{fe63}", "\u{ff0d}")
  text = "An Anglo{hyphen}\n\nSaxon king rode by."
  expect marked(text) == text
  expect marked("But I--\n\nShe left.") == "But I--|She left."
}

table Word     | text: Str      | may_end_title: Bool | is_lower: Bool {
  name         | "Mara"         | true                | false
  capitals     | "ÉTÉ"          | true                | false
  number       | "12"           | true                | false
  possessive   | "Mara’s"       | true                | false
  trademark    | "Print®"       | true                | false
  broken       | "Edi-\n\ntion" | true                | false
  lower        | "went"         | false               | true
  compound     | "anti-\nRoman" | false               | true
  quoted       | "“and"         | false               | true
  opened       | "“Mara"        | false               | false
  closed       | "Mara”"        | false               | false
  comma        | "Mara,"        | false               | false
  dash         | "Mara--"       | false               | false
  stop         | "Mara."        | false               | false
  abbreviation | "Mr."          | false               | false
  dots         | "..."          | false               | false
  star         | "*"            | false               | false
}

table Turn   | text: Str {
  bare       | "\u{c}"
  margins    | "\n\n\u{c}\n\n"
  blank_page | "\n\u{c}\n\u{c}"
}

type PageSize = Int where 1 <= it <= 21
data Page { size: PageSize, first: Word, middle: Word, last: Word, turn: Turn }

fn Page.words(self) -> List<Word> {
  if @size == 1 { [@last] } else { [@first] + List.filled(@size - 2, @middle) + [@last] }
}

test "a page break ends a sentence after a title, and is otherwise a space" (pages: List<Page>) {
  var paged = "", unpaged = "", title_ends = List<Size>()
  for at, page in pages {
    printed = page.words().map(word => word.text).join(" ")
    is_continued = pages.get(at + 1) is some(next) and next.words()[0].is_lower
    if page.size <= 20 and page.last.may_end_title and not is_continued {
      title_ends.push(paged.size + printed.size)
    }

    paged.add(printed + page.turn.text)
    unpaged.add(printed + " ".repeat(page.turn.text.size))
  }

  expect Set.of(split(paged).spans.map(sentence => sentence.end))
    == Set.of(split(unpaged).spans.map(sentence => sentence.end) + title_ends)

  // Just those are titles, unless the text ends there.
  found = split(paged)
  for at, sentence in found.spans {
    expect found.is_title[at] == (title_ends.has(sentence.end) and at + 1 < found.spans.size)
  }
}

fn sentence_count(before: Str, size: Size) -> Int {
  split("{before}{"Row ".repeat(size)}\u{c}Mara woke.").spans.size
}

// A title may have 20 words, and one that's broken over a page counts on the page where it ends.
test sentence_count {
  "", 20                       => 2
  "", 21                       => 1
  "It was the end of\u{c}", 20 => 2
  "It was the end of\u{c}", 21 => 1
  "A light-\u{c}house ", 19    => 2
  "A light-\u{c}house ", 20    => 1
}

test "a title may have a hyphen for a dash, but can't end in one" {
  expect marked("Part 1 - Storm\n\u{c}Mara woke.") == "Part 1 - Storm|Mara woke."
  text =
    each("Part 1 - storm\n\u{c}Mara woke.", "An Anglo-\n\u{c}Saxon rode by.", "Part -\u{c}One.")
  expect marked(text) == text
}

table Piece | text: Str {
  word      | "ab"
  name      | "É"
  stop      | "."
  quote     | "”"
  space     | " "
  newline   | "\n"
  page      | "\u{c}"
}

test "every word is in exactly one sentence" (pieces: List<Piece>) {
  text = pieces.map(piece => piece.text).join("")
  expect split(text).spans.flat_map(span => text[span.start..span.end].words().list())
    == text.words().list()
}
