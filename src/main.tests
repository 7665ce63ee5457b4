// These tests run the real main on a simulated network and clock.
import server/scenarios { checkpoint, send_sigterm, wait }
import ./classroom {
  are_accepted, ask, expect_last_reply, follow, hear_next, join, one_edition, position_of, receive,
  send, send_at_once, sign_in, two_editions, upload, with_lesson, with_server,
}
import ./stories {
  letter, lighthouse, lighthouse_large, lighthouse_ordinary, storm_easy, storm_story,
}

test "a tutor signs in and loads a story" with scenarios {
  with_server(() => {
    sign_in("ann")
    expect ask(upload("STORY ordinary", " \n")) == ["ERR no_words"]
    expect ask(upload("STORY ordinary", lighthouse_ordinary) + "\r") == ["OK pages 2 sentences 4"]
  })
}

test "the reply to each edition counts its pages, its sentences and those it lacks" with scenarios {
  (lesson, counts) = each(
    (
      lighthouse,
      ["pages 2 sentences 4", "pages 4 sentences 4 missing 0", "pages 3 sentences 4 missing 1"],
    ),
    (
      letter,
      ["pages 2 sentences 5", "pages 2 sentences 5 missing 2", "pages 2 sentences 5 missing 0"],
    ),
  )
  with_lesson(lesson, replies => { expect replies == counts.map(count => "OK {count}") })
}

test "a tutor goes to a sentence by its page and line, or to the next one" with scenarios {
  with_server(() => {
    sign_in("ann")
    expect ask("PLACE 1:1\nNEXT") == ["ERR no_story", "ERR no_story"]
    _ = ask(upload("STORY ordinary", lighthouse_ordinary))
    expect ask("NEXT") == ["OK 1:1:1 1:1:36"]
    expect ask("PLACE 1:2") == ["OK 1:1:37 1:2:27"]
    expect ask("PLACE 3:1") == ["ERR no_place"]
    expect ask("NEXT") == ["OK 2:1:1 2:1:50"]
    expect ask("PLACE 2:2:9\nNEXT") == ["OK 2:2:1 2:2:34", "ERR no_place"]
  })
}

test "the tutor is told which editions lack a sentence" with scenarios {
  with_lesson(lighthouse, _ => {
    expect ask("NEXT\nNEXT") == ["OK 1:1:1 1:1:36", "OK 1:1:37 1:2:27 missing simple"]
  })
}

test "an edition needs a story, a new name and room" with scenarios {
  with_server(() => {
    sign_in("ann")
    expect ask(upload("EDITION copy", "Hi.")) == ["ERR no_story"]
    _ = ask(upload("STORY ordinary", "Hi."))
    expect ask(upload("EDITION ordinary", "Hi.")) == ["ERR name_taken"]
    for i in 2..=16 { expect are_accepted(ask(upload("EDITION copy{i}", "Hi."))) }

    expect ask(upload("EDITION copy17", "Hi.")) == ["ERR too_many_editions"]
  })
}

test "of two editions that are loaded under one name at once, one is refused" with scenarios {
  with_lesson(lighthouse, _ => {
    request = "TUTOR ann-0123456789abcdef\n" + upload("EDITION copy", lighthouse_ordinary)
    replies = send_at_once([("desk", request), ("laptop", request)])
    expect replies.sorted()
      == ["OK ann\nERR name_taken\n", "OK ann\nOK pages 2 sentences 4 missing 0\n"]
  })
}

test "an edition that races a new story is never kept with the old one's alignment" with scenarios {
  with_lesson(lighthouse, _ => {
    sign_in("ann", connection: "desk")
    replies = send_at_once([
      ("ann", upload("EDITION copy", lighthouse_ordinary)),
      (
        "desk",
        upload("STORY ordinary", "Bread rose. Ovens cooled. Shops shut. Rain fell.") + "NEXT\n",
      ),
    ])
    expect (replies[0], join("copy")) is ("OK pages 2 sentences 4 missing 0\n", "ERR no_edition\n")
      | ("ERR story_changed\n", "ERR no_edition\n")
      | ("OK pages 2 sentences 4 missing 4\n", "MISSING\n")
  })
}

test "each learner gets the tutor's place in their own edition" with scenarios {
  with_lesson(lighthouse, _ => {
    for edition in ["ordinary", "large", "simple"] { follow(edition) }

    _ = ask("PLACE 2:1")
    expect receive("ordinary")
      == "AT 2:1:1 2:1:50 She polished the brass lamp and trimmed its wick.\n"
    expect receive("large")
      == "AT 2:2:13 3:2:18 She polished the brass lamp and trimmed its wick.\n"
    expect receive("simple") == "AT 2:1:1 2:2:20 She polishes the lamp. She trims the wick.\n"

    _ = ask("PLACE 1:2")
    expect receive("large") == "AT 2:1:1 2:2:12 Gulls screamed above the harbor.\n"
    expect receive("simple") == "MISSING\n"
  })
}

const past_tense = "We met Tom at the station. Tom went to Paris. He slept. He wrote to Anna.\n"

const present_tense =
  "We meet Tom at the station.\nTom goes to Paris.\nHe sleeps.\nHe writes to Anna.\n"

test "an edition in the present tense has the sentences whose verbs are irregular" with scenarios {
  with_lesson(two_editions(past_tense, present_tense), replies => {
    expect replies[1] == "OK pages 1 sentences 4 missing 0"
    expect hear_next(4) == [
      "AT 1:1:1 1:1:28 We meet Tom at the station.",
      "AT 1:2:1 1:2:19 Tom goes to Paris.",
      "AT 1:3:1 1:3:11 He sleeps.",
      "AT 1:4:1 1:4:19 He writes to Anna.",
    ]
  })
}

test "an edition in the past tense has the sentences whose verbs are irregular" with scenarios {
  with_lesson(two_editions(present_tense, past_tense), replies => {
    expect replies[1] == "OK pages 1 sentences 4 missing 0"
    expect hear_next(3)[2] == "AT 1:1:47 1:1:56 He slept."
  })
}

test "a sentence with the same names but another verb is still missing" with scenarios {
  edition = present_tense.replace("goes to", "dreams of")
  with_lesson(two_editions(past_tense, edition), replies => {
    expect replies[1] == "OK pages 1 sentences 4 missing 1"
    expect hear_next(4).map(notice => notice == "MISSING") == [false, true, false, false]
  })
}

test "an irregular plural finds its singular" with scenarios {
  lesson = two_editions("The bell rang. The children ran.\n", "The bell rings.\nThe child runs.\n")
  with_lesson(lesson, _ => { expect hear_next(2)[1] == "AT 1:2:1 1:2:16 The child runs." })
}

test "a learner's title page isn't highlighted with the first sentence" with scenarios {
  edition = "Large Print Edition\n\u{c}The lamp went out.\nThe boat hit the rocks.\n"
  with_lesson(two_editions("The lamp went out. The boat hit the rocks.\n", edition), replies => {
    expect replies[1] == "OK pages 2 sentences 3 missing 0"
    expect hear_next(1) == ["AT 2:1:1 2:1:19 The lamp went out."]
  })
}

test "a short first sentence is found after a title page" with scenarios {
  story = "\"No.\" She shut the door.\n"
  with_lesson(two_editions(story, "Large Print Edition\n\u{c}{story}"), _ => {
    expect hear_next(1) == [`AT 2:1:1 2:1:6 "No."`]
  })
}

test "the tutor's title page isn't published with the first sentence" with scenarios {
  story = "Night Watch\n\nby Ann Lee\n\u{c}The lamp went out. The boat hit the rocks.\n"
  with_lesson(two_editions(story, "The lamp is out.\nThe boat hits the rocks.\n"), replies => {
    expect replies[0] == "OK pages 2 sentences 3"
    expect ask("PLACE 2:1") == ["OK 2:1:1 2:1:19"]
    expect receive("other") == "AT 1:1:1 1:1:17 The lamp is out.\n"
  })
}

test "a title page that's left empty still counts as a page" with scenarios {
  with_lesson(two_editions(lighthouse_ordinary, "\u{c}{lighthouse_large}"), replies => {
    expect replies[1] == "OK pages 5 sentences 4 missing 0"
    expect hear_next(1) == ["AT 2:1:1 2:2:14 Mara climbed the light- house stairs."]
  })
}

test "a short page that ends in mid-sentence isn't a title" with scenarios {
  story = each(
    "She gave the coat to\n\u{c}Mara and left.\n",
    "Then she saw Mara\n\u{c}and waved.\n",
    "She waved to Mr.\n\u{c}Okafor.\n",
  )
  with_lesson(one_edition(story), replies => { expect replies == ["OK pages 2 sentences 1"] })
}

const with_headings = "The Letter\n\nRosa opened the letter.\nShe laughed.\n\nThe Visitor\n\nHe was there.\nThe dog barked.\n"

const with_byline = "The Letter\n\nby Ann Lee\n\nRosa opens the letter.\nShe laughs.\n\nThe Visitor\n\nHe is there.\nThe dog barks.\n"

test "a byline doesn't join an edition's headings to their sentences" with scenarios {
  with_lesson(two_editions(with_headings, with_byline), replies => {
    expect replies[1] == "OK pages 1 sentences 6 missing 0"
    expect hear_next(5) == [
      "AT 1:1:1 1:3:11 The Letter by Ann Lee",
      "AT 1:5:1 1:5:23 Rosa opens the letter.",
      "AT 1:6:1 1:6:12 She laughs.",
      "AT 1:8:1 1:8:12 The Visitor",
      "AT 1:10:1 1:10:13 He is there.",
    ]
  })
}

test "a byline doesn't join the tutor's own headings to their sentences" with scenarios {
  with_lesson(two_editions(with_byline, with_headings), _ => {
    expect ask("PLACE 1:10") == ["OK 1:10:1 1:10:13"]
    expect receive("other") == "AT 1:8:1 1:8:14 He was there.\n"
  })
}

test "a web address at the end doesn't join headings to their sentences" with scenarios {
  edition = with_byline.replace("by Ann Lee\n\n", "") + "\nwww.easyreads.example\n"
  with_lesson(two_editions(with_headings, edition), replies => {
    expect replies[1] == "OK pages 1 sentences 7 missing 0"
    expect hear_next(5)[4] == "AT 1:8:1 1:8:13 He is there."
  })
}

test "a double-spaced edition's sentences carry on over its blank lines" with scenarios {
  lesson = two_editions(
    "Rosa opened the letter from her Aunt Lucia. The dog barked at the door.\n",
    "Rosa opens the\n\nletter from\n\nAunt Lucia.\n\nThe dog barks\n\nat the door.\n",
  )
  with_lesson(lesson, _ => {
    expect hear_next(2) == [
      "AT 1:1:1 1:5:12 Rosa opens the letter from Aunt Lucia.",
      "AT 1:7:1 1:9:13 The dog barks at the door.",
    ]
  })
}

const plainly_typed = "Rosa opened the letter.\nRun!\nTom shouted.\n"

test "characters that print nothing don't stop an edition being a reprint" with scenarios {
  (story, edition, notice) = each(
    (
      plainly_typed,
      "\u{feff}Rosa opened the letter.\n\u{c}\u{feff}Run!\nTom shouted.\n",
      "AT 2:1:1 2:1:6 \u{feff}Run!",
    ),
    (
      plainly_typed,
      "Rosa opened the letter.\u{200b}\nRun!\u{200b}\nTom shouted.\n",
      "AT 1:2:1 1:2:6 Run!\u{200b}",
    ),
    (
      "Rosa ran.\nI don't.\nTom fell.\n",
      "Rosa ran.\nI don\u{b4}t.\nTom fell.\n",
      "AT 1:2:1 1:2:9 I don\u{b4}t.",
    ),
  )
  with_lesson(two_editions(story, edition), replies => {
    expect replies[1].ends_with(" sentences 3 missing 0")
    expect ask("RESET other") == ["ERR same_words"]
    expect hear_next(2)[1] == notice
  })
}

test "characters that print nothing lose no sentence of a simplified edition" with scenarios {
  edition = "Rosa opens the letter.\u{200b}\nRun\u{2060}!\nTom shouts.\n"
  with_lesson(two_editions(plainly_typed, edition), replies => {
    expect replies[1] == "OK pages 1 sentences 3 missing 0"
    expect hear_next(3) == [
      "AT 1:1:1 1:1:24 Rosa opens the letter.\u{200b}",
      "AT 1:2:1 1:2:6 Run\u{2060}!",
      "AT 1:3:1 1:3:12 Tom shouts.",
    ]
  })
}

test "a title that both editions have is found, and highlighted alone" with scenarios {
  (gap, span) = each(("\n\u{c}", "2:1:1 2:1:29"), ("\n\n", "1:3:1 1:3:29"))
  lesson = two_editions(
    "The Storm{gap}Mara heard the storm at night.\nThe dog barked.\n",
    "The Storm{gap}Mara hears thunder at night.\nThe dog barks.\n",
  )
  with_lesson(lesson, replies => {
    expect replies[1].ends_with(" sentences 3 missing 0")
    expect hear_next(2) == ["AT 1:1:1 1:1:10 The Storm", "AT {span} Mara hears thunder at night."]
  })
}

test "in capitals, a sentence that ends in a contraction is found" with scenarios {
  lesson = two_editions(
    "Tom tried to lift the box.\nHe couldn't.\nRosa opened the letter.\n",
    "TOM TRIED TO LIFT THE BOX.\nHE COULDN'T.\nROSA OPENS THE LETTER.\n",
  )
  with_lesson(lesson, replies => {
    expect replies[1] == "OK pages 1 sentences 3 missing 0"
    expect hear_next(3)[1..]
      == ["AT 1:2:1 1:2:13 HE COULDN'T.", "AT 1:3:1 1:3:23 ROSA OPENS THE LETTER."]
  })
}

test "a capital at the end of a word isn't an initial, but one that's quoted is" with scenarios {
  story = "IT WAS TOM\u{2019}S.\nShe lived in flat 4B.\nMR. T. BAKER CAME.\n'J. Smith is here.'\n"
  with_lesson(two_editions(story, story), replies => {
    expect replies[0] == "OK pages 1 sentences 4"
    expect ask("NEXT\nNEXT\nNEXT\nNEXT")
      == ["OK 1:1:1 1:1:14", "OK 1:2:1 1:2:22", "OK 1:3:1 1:3:19", "OK 1:4:1 1:4:20"]
  })
}

test "a hyphen finds a space, a closed word and the rest of a broken one" with scenarios {
  lesson = two_editions(
    "She bought an ice-cream.\nShe was twenty one.\nShe came to-day.\nShe was fright-\nened.\n",
    "She buys an ice cream.\nShe is twenty-one.\nShe comes today.\nShe is frightened.\n",
  )
  with_lesson(lesson, replies => {
    expect replies[1] == "OK pages 1 sentences 4 missing 0"
    expect hear_next(4) == [
      "AT 1:1:1 1:1:23 She buys an ice cream.",
      "AT 1:2:1 1:2:19 She is twenty-one.",
      "AT 1:3:1 1:3:17 She comes today.",
      "AT 1:4:1 1:4:19 She is frightened.",
    ]
  })
}

test "a latecomer starts at the tutor's place, and may be silent all lesson" with scenarios {
  with_lesson(lighthouse, _ => {
    _ = ask("PLACE 2:2")
    expect join("simple") == "AT 3:1:1 3:1:19 A boat comes home.\n"
    wait(2h)
    _ = ask("PLACE 2:2")
    expect receive("simple") == "AT 3:1:1 3:1:19 A boat comes home.\n"
  })
}

test "a learner who keeps up gets every place of a burst" with scenarios {
  with_lesson(lighthouse, _ => {
    follow("simple")
    _ = ask("NEXT\n".repeat(4))
    expect receive("simple").lines().map(line => line.first_bytes(8))
      == ["AT 1:1:1", "MISSING", "AT 2:1:1", "AT 3:1:1"]
  })
}

test "a learner steps away, rereads, and rejoins at the tutor's current place" with scenarios {
  with_lesson(lighthouse, _ => {
    _ = ask("NEXT")
    for edition in ["simple", "large"] { expect join(edition).starts_with("AT 1:1:1 ") }
    expect send("simple", "AWAY\n") == "OK\n"

    _ = ask("PLACE 2:2")
    expect receive("large").starts_with("AT 4:1:1 ")
    expect receive("simple") == ""
    expect send("simple", "PAGE 2\n") == "OK 2\nShe polishes the lamp.\nShe trims the wick.\n"
    expect send("simple", "PAGE 3\nPAGE 4\n") == "OK 1\nA boat comes home.\nERR no_place\n"

    expect send("simple", "REJOIN\n") == "OK\nAT 3:1:1 3:1:19 A boat comes home.\n"
    expect send("simple", "AWAY\nREJOIN\n") == "OK\nOK\nAT 3:1:1 3:1:19 A boat comes home.\n"
    _ = ask("PLACE 1:2")
    expect receive("simple") == "MISSING\n"
  })
}

test "a learner who is away is still told that the story has ended" with scenarios {
  with_lesson(lighthouse, _ => {
    follow("simple")
    expect send("simple", "AWAY\n") == "OK\n"
    _ = ask(upload("STORY ordinary", "Hi."))
    expect_last_reply("simple", "", "ENDED\n")
  })
}

test "learners who join or rejoin as the tutor moves go only forward, and arrive" with scenarios {
  with_lesson(lighthouse, _ => {
    follow("simple")
    expect send("simple", "AWAY\n") == "OK\n"
    replies = send_at_once([
      ("simple", "REJOIN\n"),
      ("large", "JOIN ann large\n"),
      ("ann", "NEXT\n".repeat(4)),
    ])
    for i, (learner, last) in [("simple", "AT 3:1:1 "), ("large", "AT 4:1:1 ")] {
      heard = replies[i] + receive(learner)
      places = heard.lines().filter(line => line.starts_with("AT "))
      expect places.is_sorted()
      expect places.last() is some(place) and place.starts_with(last)
    }
  })
}

test "a learner who stops reading holds nobody up, and then skips ahead" with scenarios {
  with_lesson(one_edition("{"Row ".repeat(10_000)}home.\nStop."), _ => {
    for _ in 0..10 { expect are_accepted(ask("PLACE 1:1")) }
    expect ask("NEXT") == ["OK 1:2:1 1:2:6"]

    heard = receive("own").lines().map(line => line.first_bytes(20))
    expect heard.size < 11 and heard.last() == "AT 1:2:1 1:2:6 Stop."
  })
}

test "a learner can list the editions, and join only one of those" with scenarios {
  with_lesson(lighthouse, _ => {
    expect_last_reply("a", "EDITIONS ann\n", "OK ordinary large simple\n")
    expect_last_reply("b", "EDITIONS raj\n", "ERR no_story\n")
    expect_last_reply("c", "JOIN raj simple\n", "ERR no_story\n")
    expect_last_reply("d", "JOIN ann braille\n", "ERR no_edition\n")
  })
}

test "a new story ends the old one for its learners, but a refused one doesn't" with scenarios {
  with_lesson(lighthouse, _ => {
    follow("ordinary")
    _ = ask(upload("STORY ordinary", " "))
    expect receive("ordinary") == ""
    _ = ask(upload("STORY ordinary", "Hi.") + "NEXT")
    expect_last_reply("ordinary", "", "ENDED\n")
  })
}

test "neither a learner nor another tutor can move a group" with scenarios {
  with_lesson(lighthouse, _ => {
    sign_in("raj")
    expect are_accepted(ask(lighthouse.uploads(), "raj"))
    follow("simple")
    follow("large")
    expect ask("NEXT", "raj") == ["OK 1:1:1 1:1:36"]
    expect_last_reply("large", "NEXT\n", "ERR bad_request\n")
    expect receive("simple") == ""
  })
}

test "nobody can load a story without a tutor's token" with scenarios {
  with_server(() => {
    story = upload("STORY ordinary", lighthouse_ordinary)
    expect_last_reply("a", story, "ERR bad_request\n")
    expect_last_reply("b", "TUTOR guess\n{story}", "ERR bad_token\n")
  })
}

test "a wrong token gets the same reply, however close it is" with scenarios {
  with_lesson(lighthouse, _ => {
    guess = each(
      "ann",
      "ann-0123456789abcde",
      "ann-0123456789abcdeg",
      "ann-0123456789abcdef0",
      "ANN-0123456789ABCDEF",
      "ann:ann-0123456789abcdef",
      "bob-0123456789abcdef",
    )
    expect_last_reply("guesser", "TUTOR {guess}\nNEXT\n", "ERR bad_token\n")
    expect join("simple") == "WAITING\n"
  })
}

test "a request that can't be read closes the connection" with scenarios {
  with_server(() => {
    sign_in("ann")
    (request, error) = each(
      ("STORY ordinary -1", "bad_request"),
      ("PLACE 1", "bad_request"),
      ("PLACE 1:99999999999999999999", "bad_request"),
      ("PLACE start 1:1", "bad_request"),
      ("STORY a/b 1", "bad_request"),
      ("CHECK ordinary", "bad_request"),
      ("CHECK ordinary 1:1", "bad_request"),
      ("GAPS ordinary 1", "bad_request"),
      ("UNMATCH ordinary 1", "bad_request"),
      ("RESET", "bad_request"),
      ("RESET ordinary 1:1", "bad_request"),
      ("MATCH ordinary 1:1 1:1", "bad_request"),
      ("MATCH ordinary 1:1 1:1 1:1:", "bad_request"),
      ("STORY ordinary 1048577", "too_long"),
    )
    expect_last_reply("ann", "{request}\n", "ERR {error}\n")
  })
}

test "a shutdown doesn't wait for idle clients" with scenarios {
  with_lesson(lighthouse, _ => {
    follow("simple")
    since = checkpoint()
    send_sigterm()
    expect since.exit_codes() == [0]
    expect checkpoint().at - since.at < 1000
  })
}

table Piece | text: Str {
  word      | "ab"
  name      | "É"
  emoji     | "🙂"
  stop      | ". "
  hyphen    | "\u{2010}"
  mark      | "\u{feff}"
  space     | " "
  tab       | "\t"
  newline   | "\n"
  crlf      | "\r\n"
  page      | "\u{c}"
}

type Pieces = List<Piece> where it.size <= 24

// Asks for each page until one is refused, and returns their lines.
fn read_pages(learner: Str) -> List<List<Text>> {
  var pages = List<List<Text>>()
  loop {
    reply = send(learner, "PAGE {pages.size + 1}\n")
    if reply == "ERR no_place\n" { return pages }
    parts = reply.split('\n').map(line => "{line}")
    expect parts[0] == "OK {parts.size - 2}" and parts.last() == ""
    pages.push(parts[1..parts.size - 1])
  }
}

// The words that a reader finds between two positions.
fn words_between(pages: [List<Text>], from: Str, to: Str) -> Text {
  var seen = ""
  for i, page in pages {
    for j, line in page {
      for k, c in line.char_list() {
        here = (i + 1, j + 1, k + 1)
        if position_of(from) <= here < position_of(to) { seen.push_char(c) }
      }

      seen.push(' ')
    }
  }

  seen.words().list().join(" ")
}

// A byte order mark that stands alone is no word.
fn printed_words(text: Str) -> List<Str> {
  text.words().filter(word => word.chars.any(c => c != '\u{feff}'))
}

// Reads a text through, as a learner who has only the replies to go by.
fn expect_readable(text: Str) {
  pages = read_pages("own")
  printed = text.replace("\r", "").split('\u{c}').map(page => "{page}")
  for i, page in printed {
    if i < pages.size {
      expect pages[i].join("\n") == page.trim_suffix("\n")
    } else {
      expect printed_words(page).is_empty()
    }
  }

  var heard = List<Text>()
  while ask("NEXT") != ["ERR no_place"] {
    notice = receive("own")
    ["AT", from, to, ..] = notice.words().list() else panic("{notice} isn't a highlight")
    words = words_between(pages, from, to)
    expect notice == "AT {from} {to} {words}\n"
    heard.push(words)

    // The tutor can go to any character of the sentence, such as its first or its last.
    (page, line, column) = position_of(to)
    for position in ["{from}", "{page}:{line}:{column - 1}"] {
      expect ask("PLACE {position}") == ["OK {from} {to}"]
      expect receive("own") == notice
    }
  }

  expect printed_words(heard.join(" ")) == printed_words(text)
}

test "a highlight's words are at its position on the pages that are sent" (pieces: Pieces)
    with scenarios {
  text = " {pieces.map(piece => piece.text).join("")}end"
  with_lesson(one_edition(text), _ => expect_readable(text))
}

test "a byte order mark inside an edition takes up a column" with scenarios {
  text = "One.\n\u{c}\u{feff}\u{feff}Two.\n\u{c}\u{feff}"
  with_lesson(one_edition(text), _ => expect_readable(text))
}

test "a bad setting ends the program with code 2, before it listens" with scenarios {
  scenarios.run(main, autostart: false, () => {
    (command, complaint) = each(
      ("--listen 127.0.0.1:8090", "TUTORS"),
      ("TUTORS=ann:0123456789abcdef", "--listen"),
      (
        "TUTORS=a/b:0123456789abcdef --listen 127.0.0.1:8090",
        "a name in TUTORS has to be 1 to 64 letters, digits, - or _",
      ),
    )
    ended = scenarios.run_command(command)
    expect ended.exit_code == 2 and ended.stdout == ""
    expect ended.stderr.contains(complaint)
  })
}

const two_sentences = "Rosa opened the letter.\nShe laughed.\n"

test "a request may have spaces around it, tabs in it and CR LF after it" with scenarios {
  with_lesson(one_edition(two_sentences), _ => {
    expect ask("  PLACE\t1:2  \r") == ["OK 1:2:1 1:2:13"]
  })
}

test "an empty line is ignored unless it's the first, and lower case is refused" with scenarios {
  with_lesson(one_edition(two_sentences), _ => {
    expect send("own", "\n\nAWAY\n") == "OK\n"
    expect_last_reply("own", "away\n", "ERR bad_request\n")
    expect_last_reply("newcomer", "\n", "ERR bad_request\n")
  })
}

test "a request may have 512 bytes before its line feed, and no more" with scenarios {
  with_lesson(one_edition(two_sentences), _ => {
    expect ask("PLACE 1:1".pad_end(512)) == ["OK 1:1:1 1:1:24"]
    expect_last_reply("ann", "{"PLACE 1:1".pad_end(513)}\n", "ERR too_long\n")
  })
}

test "a refused upload leaves the lesson as it was, and a name may have 64 letters" with scenarios {
  with_lesson(one_edition(two_sentences), _ => {
    expect ask(upload("STORY own", "One.\rTwo.\n")) == ["ERR not_text"]
    expect ask(upload("EDITION e", "")) == ["ERR no_words"]
    expect ask(upload("EDITION e", "Go! ".repeat(10_001))) == ["ERR too_many_sentences"]
    expect ask(upload("EDITION {"e".repeat(64)}", two_sentences))
      == ["OK pages 1 sentences 2 missing 0"]
    expect ask("NEXT") == ["OK 1:1:1 1:1:24"]
    expect receive("own") == "AT 1:1:1 1:1:24 Rosa opened the letter.\n"
    expect_last_reply("ann", upload("EDITION {"e".repeat(65)}", two_sentences), "ERR bad_request\n")
  })
}

test "a blank page has no lines, and those at the end aren't pages" with scenarios {
  with_lesson(one_edition("Rosa ran.\n\n\u{c}\u{c}Tom fell.\u{c} \n"), replies => {
    expect replies == ["OK pages 3 sentences 2"]
    expect send("own", "PAGE 1\n") == "OK 2\nRosa ran.\n\n"
    expect send("own", "PAGE 2\nPAGE 3\n") == "OK 0\nOK 1\nTom fell.\n"
    expect send("own", "PAGE 0\nPAGE 4\n") == "ERR no_place\nERR no_place\n"
  })
}

test "a chapter that takes the number of one that's left out is still found" with scenarios {
  lesson = two_editions(
    "Chapter 1\n\nMara woke.\n\nChapter 2\n\nTom fell.\n\nChapter 3\n\nThe boat sank.\n",
    "Chapter 1\n\nMara wakes.\n\nChapter 2\n\nThe boat sinks.\n",
  )
  with_lesson(lesson, _ => {
    expect hear_next(6) == [
      "AT 1:1:1 1:1:10 Chapter 1",
      "AT 1:3:1 1:3:12 Mara wakes.",
      "AT 1:5:1 1:5:10 Chapter 2",
      "MISSING",
      "MISSING",
      "AT 1:7:1 1:7:16 The boat sinks.",
    ]
  })
}

test "a title is found with a short byline that only the tutor has, but not a longer one"
    with scenarios {
  (byline, notice) =
    each(("by Ann Lee", "AT 1:1:1 1:1:10 The Storm"), ("by Ann Marie Lee", "MISSING"))
  with_lesson(two_editions(storm_story.replace("Storm\n", "Storm\n{byline}\n"), storm_easy), _ => {
    expect hear_next(2) == [notice, "AT 2:1:1 2:1:29 Mara hears thunder at night."]
  })
}

test "a name is known for one with a plain hyphen, but not with a rarer one" with scenarios {
  hyphen = each("-", "\u{2011}", "\u{fe63}", "\u{ff0d}")
  lesson = two_editions(
    "Then Mary{hyphen}Jane wept.\nThe dog barked.\n",
    "Then Mary{hyphen}Jane laughed.\nThe dog barks.\n",
  )
  with_lesson(lesson, _ => {
    expect hear_next(1)
      == [if hyphen == "-" { "MISSING" } else { "AT 1:1:1 1:1:24 Then Mary{hyphen}Jane laughed." }]
  })
}
