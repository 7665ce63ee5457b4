// The lessons and texts that tests of the server share.
import ./classroom { Lesson }

// The lighthouse is for following a tutor. Nobody has joined it yet.
pub const lighthouse: Lesson = Lesson {
  editions: [
    ("ordinary", lighthouse_ordinary),
    ("large", lighthouse_large),
    ("simple", lighthouse_simple),
  ],
}

pub const lighthouse_ordinary = """
  Mara climbed the lighthouse stairs. Gulls
  screamed above the harbor.
  \u{c}She polished the brass lamp and trimmed its wick.
  A fishing boat came home at dawn.
  """

pub const lighthouse_large = """
  Mara climbed the light-
  house stairs.
  \u{c}Gulls screamed above
  the harbor. She polished
  \u{c}the brass lamp and
  trimmed its wick.
  \u{c}A fishing boat came
  home at dawn.
  """

pub const lighthouse_simple = """
  Mara climbs the stairs.
  \u{c}She polishes the lamp.
  She trims the wick.
  \u{c}A boat comes home.
  """

// The letter is for checking and correcting. It has a retelling, which a learner follows, and a
// reprint.
pub const letter: Lesson = Lesson {
  editions: [("own", letter_story), ("easy", letter_easy), ("big", letter_big)],
  followed: "easy",
}

pub const letter_story = """
  Rosa opened the letter.
  She was frightened.
  A boy ate an orange.
  \u{c}Lucia read the letter twice.
  She laughed.

  """

pub const letter_easy = """
  Rosa opens the letter.
  She is afraid.
  \u{c}Lucia reads the let-
  ter twice.
  It is good news.
  She laughs.

  """

pub const letter_big = """
  Rosa opened the letter. She was
  \u{c}frightened. A boy ate an orange. Lucia read the letter twice. She laughed.

  """

// The replies to `CHECK easy 1` and `GAPS easy`, before any correction.
pub const first_page_of_easy: List<Text> = [
  "OK 6",
  "SENTENCE 1:1:1 1:1:24 Rosa opened the letter.",
  "AT 1:1:1 1:1:23 Rosa opens the letter.",
  "SENTENCE 1:2:1 1:2:20 She was frightened.",
  "MISSING",
  "SENTENCE 1:3:1 1:3:21 A boy ate an orange.",
  "MISSING",
]

pub const gaps_in_easy: List<Text> = [
  "OK 4",
  "MISSING 1:2:1 1:2:20 She was frightened.",
  "MISSING 1:3:1 1:3:21 A boy ate an orange.",
  "SPARE 1:2:1 1:2:15 She is afraid.",
  "SPARE 2:3:1 2:3:17 It is good news.",
]

// Three highlights of the retelling.
pub const afraid = "1:2:1 1:2:15 She is afraid."
pub const reads_twice = "2:1:1 2:2:11 Lucia reads the let- ter twice."
pub const good_news = "2:3:1 2:3:17 It is good news."

// A story and its retelling, which begin with the same title page.
pub const storm_story = "The Storm\n\u{c}Mara heard the storm at night.\nThe dog barked.\n"
pub const storm_easy = "The Storm\n\u{c}Mara hears thunder at night.\nThe dog barks.\n"

pub const two_sentences = "Rosa opened the letter.\nShe laughed.\n"
