// What a learner is sent for editions in other tenses and layouts. The modules that do the matching
// have the generated tests.
import server/scenarios
import ./classroom { ask, hear_next, one_edition, receive, two_editions, with_lesson }
import ./stories { lighthouse_large, lighthouse_ordinary, storm_easy, storm_story }

const past_tense = "We met Tom at the station. Tom went to Paris. He slept. He wrote to Anna.\n"

const present_tense =
  "We meet Tom at the station.\nTom goes to Paris.\nHe sleeps.\nHe writes to Anna.\n"

test "an edition in the present tense has the sentences whose verbs are irregular" with scenarios {
  with_lesson(two_editions(past_tense, present_tense), replies => {
    expect replies[1] == "OK pages 1 sentences 4 missing 0"
    expect hear_next(4) == [
      "AT 1:1:1 1:1:28 We meet Tom at the station.",
      "AT 1:2:1 1:2:19 Tom goes to Paris.",
      "AT 1:3:1 1:3:11 He sleeps.",
      "AT 1:4:1 1:4:19 He writes to Anna.",
    ]
  })
}

test "an edition in the past tense has the sentences whose verbs are irregular" with scenarios {
  with_lesson(two_editions(present_tense, past_tense), replies => {
    expect replies[1] == "OK pages 1 sentences 4 missing 0"
    expect hear_next(3)[2] == "AT 1:1:47 1:1:56 He slept."
  })
}

test "a sentence with the same names but another verb is still missing" with scenarios {
  edition = present_tense.replace("goes to", "dreams of")
  with_lesson(two_editions(past_tense, edition), replies => {
    expect replies[1] == "OK pages 1 sentences 4 missing 1"
    expect hear_next(4).map(notice => notice == "MISSING") == [false, true, false, false]
  })
}

test "an irregular plural finds its singular" with scenarios {
  lesson = two_editions("The bell rang. The children ran.\n", "The bell rings.\nThe child runs.\n")
  with_lesson(lesson, _ => { expect hear_next(2)[1] == "AT 1:2:1 1:2:16 The child runs." })
}

test "a learner's title page isn't highlighted with the first sentence" with scenarios {
  edition = "Large Print Edition\n\u{c}The lamp went out.\nThe boat hit the rocks.\n"
  with_lesson(two_editions("The lamp went out. The boat hit the rocks.\n", edition), replies => {
    expect replies[1] == "OK pages 2 sentences 3 missing 0"
    expect hear_next(1) == ["AT 2:1:1 2:1:19 The lamp went out."]
  })
}

test "a short first sentence is found after a title page" with scenarios {
  story = "\"No.\" She shut the door.\n"
  with_lesson(two_editions(story, "Large Print Edition\n\u{c}{story}"), _ => {
    expect hear_next(1) == [`AT 2:1:1 2:1:6 "No."`]
  })
}

test "the tutor's title page isn't published with the first sentence" with scenarios {
  story = "Night Watch\n\nby Ann Lee\n\u{c}The lamp went out. The boat hit the rocks.\n"
  with_lesson(two_editions(story, "The lamp is out.\nThe boat hits the rocks.\n"), replies => {
    expect replies[0] == "OK pages 2 sentences 3"
    expect ask("PLACE 2:1") == ["OK 2:1:1 2:1:19"]
    expect receive("other") == "AT 1:1:1 1:1:17 The lamp is out.\n"
  })
}

test "a title page that's left empty still counts as a page" with scenarios {
  with_lesson(two_editions(lighthouse_ordinary, "\u{c}{lighthouse_large}"), replies => {
    expect replies[1] == "OK pages 5 sentences 4 missing 0"
    expect hear_next(1) == ["AT 2:1:1 2:2:14 Mara climbed the light- house stairs."]
  })
}

test "a short page that ends in mid-sentence isn't a title" with scenarios {
  story = each(
    "She gave the coat to\n\u{c}Mara and left.\n",
    "Then she saw Mara\n\u{c}and waved.\n",
    "She waved to Mr.\n\u{c}Okafor.\n",
  )
  with_lesson(one_edition(story), replies => { expect replies == ["OK pages 2 sentences 1"] })
}

test "a title that both editions have is found, and highlighted alone" with scenarios {
  (gap, span) = each(("\n\u{c}", "2:1:1 2:1:29"), ("\n\n", "1:3:1 1:3:29"))
  lesson = two_editions(
    "The Storm{gap}Mara heard the storm at night.\nThe dog barked.\n",
    "The Storm{gap}Mara hears thunder at night.\nThe dog barks.\n",
  )
  with_lesson(lesson, replies => {
    expect replies[1].ends_with(" sentences 3 missing 0")
    expect hear_next(2) == ["AT 1:1:1 1:1:10 The Storm", "AT {span} Mara hears thunder at night."]
  })
}

test "a title is found with a short byline that only the tutor has, but not a longer one"
    with scenarios {
  (byline, notice) =
    each(("by Ann Lee", "AT 1:1:1 1:1:10 The Storm"), ("by Ann Marie Lee", "MISSING"))
  with_lesson(two_editions(storm_story.replace("Storm\n", "Storm\n{byline}\n"), storm_easy), _ => {
    expect hear_next(2) == [notice, "AT 2:1:1 2:1:29 Mara hears thunder at night."]
  })
}

test "a chapter that takes the number of one that's left out is still found" with scenarios {
  lesson = two_editions(
    "Chapter 1\n\nMara woke.\n\nChapter 2\n\nTom fell.\n\nChapter 3\n\nThe boat sank.\n",
    "Chapter 1\n\nMara wakes.\n\nChapter 2\n\nThe boat sinks.\n",
  )
  with_lesson(lesson, _ => {
    expect hear_next(6) == [
      "AT 1:1:1 1:1:10 Chapter 1",
      "AT 1:3:1 1:3:12 Mara wakes.",
      "AT 1:5:1 1:5:10 Chapter 2",
      "MISSING",
      "MISSING",
      "AT 1:7:1 1:7:16 The boat sinks.",
    ]
  })
}

const with_headings = "The Letter\n\nRosa opened the letter.\nShe laughed.\n\nThe Visitor\n\nHe was there.\nThe dog barked.\n"

const with_byline = "The Letter\n\nby Ann Lee\n\nRosa opens the letter.\nShe laughs.\n\nThe Visitor\n\nHe is there.\nThe dog barks.\n"

test "a byline doesn't join an edition's headings to their sentences" with scenarios {
  with_lesson(two_editions(with_headings, with_byline), replies => {
    expect replies[1] == "OK pages 1 sentences 6 missing 0"
    expect hear_next(5) == [
      "AT 1:1:1 1:3:11 The Letter by Ann Lee",
      "AT 1:5:1 1:5:23 Rosa opens the letter.",
      "AT 1:6:1 1:6:12 She laughs.",
      "AT 1:8:1 1:8:12 The Visitor",
      "AT 1:10:1 1:10:13 He is there.",
    ]
  })
}

test "a byline doesn't join the tutor's own headings to their sentences" with scenarios {
  with_lesson(two_editions(with_byline, with_headings), _ => {
    expect ask("PLACE 1:10") == ["OK 1:10:1 1:10:13"]
    expect receive("other") == "AT 1:8:1 1:8:14 He was there.\n"
  })
}

test "a web address at the end doesn't join headings to their sentences" with scenarios {
  edition = with_byline.replace("by Ann Lee\n\n", "") + "\nwww.easyreads.example\n"
  with_lesson(two_editions(with_headings, edition), replies => {
    expect replies[1] == "OK pages 1 sentences 7 missing 0"
    expect hear_next(5)[4] == "AT 1:8:1 1:8:13 He is there."
  })
}

test "a double-spaced edition's sentences carry on over its blank lines" with scenarios {
  lesson = two_editions(
    "Rosa opened the letter from her Aunt Lucia. The dog barked at the door.\n",
    "Rosa opens the\n\nletter from\n\nAunt Lucia.\n\nThe dog barks\n\nat the door.\n",
  )
  with_lesson(lesson, _ => {
    expect hear_next(2) == [
      "AT 1:1:1 1:5:12 Rosa opens the letter from Aunt Lucia.",
      "AT 1:7:1 1:9:13 The dog barks at the door.",
    ]
  })
}

test "in capitals, a sentence that ends in a contraction is found" with scenarios {
  lesson = two_editions(
    "Tom tried to lift the box.\nHe couldn't.\nRosa opened the letter.\n",
    "TOM TRIED TO LIFT THE BOX.\nHE COULDN'T.\nROSA OPENS THE LETTER.\n",
  )
  with_lesson(lesson, replies => {
    expect replies[1] == "OK pages 1 sentences 3 missing 0"
    expect hear_next(3)[1..]
      == ["AT 1:2:1 1:2:13 HE COULDN'T.", "AT 1:3:1 1:3:23 ROSA OPENS THE LETTER."]
  })
}

test "a capital at the end of a word isn't an initial, but one that's quoted is" with scenarios {
  story = "IT WAS TOM\u{2019}S.\nShe lived in flat 4B.\nMR. T. BAKER CAME.\n'J. Smith is here.'\n"
  with_lesson(two_editions(story, story), replies => {
    expect replies[0] == "OK pages 1 sentences 4"
    expect ask("NEXT\nNEXT\nNEXT\nNEXT")
      == ["OK 1:1:1 1:1:14", "OK 1:2:1 1:2:22", "OK 1:3:1 1:3:19", "OK 1:4:1 1:4:20"]
  })
}

const plainly_typed = "Rosa opened the letter.\nRun!\nTom shouted.\n"

test "characters that print nothing don't stop an edition being a reprint" with scenarios {
  (story, edition, notice) = each(
    (
      plainly_typed,
      "\u{feff}Rosa opened the letter.\n\u{c}\u{feff}Run!\nTom shouted.\n",
      "AT 2:1:1 2:1:6 \u{feff}Run!",
    ),
    (
      plainly_typed,
      "Rosa opened the letter.\u{200b}\nRun!\u{200b}\nTom shouted.\n",
      "AT 1:2:1 1:2:6 Run!\u{200b}",
    ),
    (
      "Rosa ran.\nI don't.\nTom fell.\n",
      "Rosa ran.\nI don\u{b4}t.\nTom fell.\n",
      "AT 1:2:1 1:2:9 I don\u{b4}t.",
    ),
  )
  with_lesson(two_editions(story, edition), replies => {
    expect replies[1].ends_with(" sentences 3 missing 0")
    expect ask("RESET other") == ["ERR same_words"]
    expect hear_next(2)[1] == notice
  })
}

test "characters that print nothing lose no sentence of a simplified edition" with scenarios {
  edition = "Rosa opens the letter.\u{200b}\nRun\u{2060}!\nTom shouts.\n"
  with_lesson(two_editions(plainly_typed, edition), replies => {
    expect replies[1] == "OK pages 1 sentences 3 missing 0"
    expect hear_next(3) == [
      "AT 1:1:1 1:1:24 Rosa opens the letter.\u{200b}",
      "AT 1:2:1 1:2:6 Run\u{2060}!",
      "AT 1:3:1 1:3:12 Tom shouts.",
    ]
  })
}

test "a hyphen finds a space, a closed word and the rest of a broken one" with scenarios {
  lesson = two_editions(
    "She bought an ice-cream.\nShe was twenty one.\nShe came to-day.\nShe was fright-\nened.\n",
    "She buys an ice cream.\nShe is twenty-one.\nShe comes today.\nShe is frightened.\n",
  )
  with_lesson(lesson, replies => {
    expect replies[1] == "OK pages 1 sentences 4 missing 0"
    expect hear_next(4) == [
      "AT 1:1:1 1:1:23 She buys an ice cream.",
      "AT 1:2:1 1:2:19 She is twenty-one.",
      "AT 1:3:1 1:3:17 She comes today.",
      "AT 1:4:1 1:4:19 She is frightened.",
    ]
  })
}

test "a name is known for one with a plain hyphen, but not with a rarer one" with scenarios {
  hyphen = each("-", "\u{2011}", "\u{fe63}", "\u{ff0d}")
  lesson = two_editions(
    "Then Mary{hyphen}Jane wept.\nThe dog barked.\n",
    "Then Mary{hyphen}Jane laughed.\nThe dog barks.\n",
  )
  with_lesson(lesson, _ => {
    expect hear_next(1)
      == [if hyphen == "-" { "MISSING" } else { "AT 1:1:1 1:1:24 Then Mary{hyphen}Jane laughed." }]
  })
}
