// These tests run the real main on a simulated network and clock.
import server/scenarios { checkpoint, send_sigterm, wait }
import ./classroom {
  are_accepted, ask, expect_last_reply, follow, join, one_edition, position_of, receive, send,
  send_at_once, sign_in, upload, with_lesson, with_server,
}
import ./stories { letter, lighthouse, lighthouse_ordinary }

test "a tutor signs in and loads a story" with scenarios {
  with_server(() => {
    sign_in("ann")
    expect ask(upload("STORY ordinary", " \n")) == ["ERR no_words"]
    expect ask(upload("STORY ordinary", lighthouse_ordinary) + "\r") == ["OK pages 2 sentences 4"]
  })
}

test "the reply to each edition counts its pages, its sentences and those it lacks" with scenarios {
  (lesson, counts) = each(
    (
      lighthouse,
      ["pages 2 sentences 4", "pages 4 sentences 4 missing 0", "pages 3 sentences 4 missing 1"],
    ),
    (
      letter,
      ["pages 2 sentences 5", "pages 2 sentences 5 missing 2", "pages 2 sentences 5 missing 0"],
    ),
  )
  with_lesson(lesson, replies => { expect replies == counts.map(count => "OK {count}") })
}

test "a tutor goes to a sentence by its page and line, or to the next one" with scenarios {
  with_server(() => {
    sign_in("ann")
    expect ask("PLACE 1:1\nNEXT") == ["ERR no_story", "ERR no_story"]
    _ = ask(upload("STORY ordinary", lighthouse_ordinary))
    expect ask("NEXT") == ["OK 1:1:1 1:1:36"]
    expect ask("PLACE 1:2") == ["OK 1:1:37 1:2:27"]
    expect ask("PLACE 3:1") == ["ERR no_place"]
    expect ask("NEXT") == ["OK 2:1:1 2:1:50"]
    expect ask("PLACE 2:2:9\nNEXT") == ["OK 2:2:1 2:2:34", "ERR no_place"]
  })
}

test "the tutor is told which editions lack a sentence" with scenarios {
  with_lesson(lighthouse, _ => {
    expect ask("NEXT\nNEXT") == ["OK 1:1:1 1:1:36", "OK 1:1:37 1:2:27 missing simple"]
  })
}

test "an edition needs a story, a new name and room" with scenarios {
  with_server(() => {
    sign_in("ann")
    expect ask(upload("EDITION copy", "Hi.")) == ["ERR no_story"]
    _ = ask(upload("STORY ordinary", "Hi."))
    expect ask(upload("EDITION ordinary", "Hi.")) == ["ERR name_taken"]
    for i in 2..=16 { expect are_accepted(ask(upload("EDITION copy{i}", "Hi."))) }

    expect ask(upload("EDITION copy17", "Hi.")) == ["ERR too_many_editions"]
  })
}

test "of two editions that are loaded under one name at once, one is refused" with scenarios {
  with_lesson(lighthouse, _ => {
    request = "TUTOR ann-0123456789abcdef\n" + upload("EDITION copy", lighthouse_ordinary)
    replies = send_at_once([("desk", request), ("laptop", request)])
    expect replies.sorted()
      == ["OK ann\nERR name_taken\n", "OK ann\nOK pages 2 sentences 4 missing 0\n"]
  })
}

test "an edition that races a new story is never kept with the old one's alignment" with scenarios {
  with_lesson(lighthouse, _ => {
    sign_in("ann", connection: "desk")
    replies = send_at_once([
      ("ann", upload("EDITION copy", lighthouse_ordinary)),
      (
        "desk",
        upload("STORY ordinary", "Bread rose. Ovens cooled. Shops shut. Rain fell.") + "NEXT\n",
      ),
    ])
    expect (replies[0], join("copy")) is ("OK pages 2 sentences 4 missing 0\n", "ERR no_edition\n")
      | ("ERR story_changed\n", "ERR no_edition\n")
      | ("OK pages 2 sentences 4 missing 4\n", "MISSING\n")
  })
}

test "each learner gets the tutor's place in their own edition" with scenarios {
  with_lesson(lighthouse, _ => {
    for edition in ["ordinary", "large", "simple"] { follow(edition) }

    _ = ask("PLACE 2:1")
    expect receive("ordinary")
      == "AT 2:1:1 2:1:50 She polished the brass lamp and trimmed its wick.\n"
    expect receive("large")
      == "AT 2:2:13 3:2:18 She polished the brass lamp and trimmed its wick.\n"
    expect receive("simple") == "AT 2:1:1 2:2:20 She polishes the lamp. She trims the wick.\n"

    _ = ask("PLACE 1:2")
    expect receive("large") == "AT 2:1:1 2:2:12 Gulls screamed above the harbor.\n"
    expect receive("simple") == "MISSING\n"
  })
}

test "a latecomer starts at the tutor's place, and may be silent all lesson" with scenarios {
  with_lesson(lighthouse, _ => {
    _ = ask("PLACE 2:2")
    expect join("simple") == "AT 3:1:1 3:1:19 A boat comes home.\n"
    wait(2h)
    _ = ask("PLACE 2:2")
    expect receive("simple") == "AT 3:1:1 3:1:19 A boat comes home.\n"
  })
}

test "a learner who keeps up gets every place of a burst" with scenarios {
  with_lesson(lighthouse, _ => {
    follow("simple")
    _ = ask("NEXT\n".repeat(4))
    expect receive("simple").lines().map(line => line.first_bytes(8))
      == ["AT 1:1:1", "MISSING", "AT 2:1:1", "AT 3:1:1"]
  })
}

test "a learner steps away, rereads, and rejoins at the tutor's current place" with scenarios {
  with_lesson(lighthouse, _ => {
    _ = ask("NEXT")
    for edition in ["simple", "large"] { expect join(edition).starts_with("AT 1:1:1 ") }
    expect send("simple", "AWAY\n") == "OK\n"

    _ = ask("PLACE 2:2")
    expect receive("large").starts_with("AT 4:1:1 ")
    expect receive("simple") == ""
    expect send("simple", "PAGE 2\n") == "OK 2\nShe polishes the lamp.\nShe trims the wick.\n"
    expect send("simple", "PAGE 3\nPAGE 4\n") == "OK 1\nA boat comes home.\nERR no_place\n"

    expect send("simple", "REJOIN\n") == "OK\nAT 3:1:1 3:1:19 A boat comes home.\n"
    expect send("simple", "AWAY\nREJOIN\n") == "OK\nOK\nAT 3:1:1 3:1:19 A boat comes home.\n"
    _ = ask("PLACE 1:2")
    expect receive("simple") == "MISSING\n"
  })
}

test "a learner who is away is still told that the story has ended" with scenarios {
  with_lesson(lighthouse, _ => {
    follow("simple")
    expect send("simple", "AWAY\n") == "OK\n"
    _ = ask(upload("STORY ordinary", "Hi."))
    expect_last_reply("simple", "", "ENDED\n")
  })
}

test "learners who join or rejoin as the tutor moves go only forward, and arrive" with scenarios {
  with_lesson(lighthouse, _ => {
    follow("simple")
    expect send("simple", "AWAY\n") == "OK\n"
    replies = send_at_once([
      ("simple", "REJOIN\n"),
      ("large", "JOIN ann large\n"),
      ("ann", "NEXT\n".repeat(4)),
    ])
    for i, (learner, last) in [("simple", "AT 3:1:1 "), ("large", "AT 4:1:1 ")] {
      heard = replies[i] + receive(learner)
      places = heard.lines().filter(line => line.starts_with("AT "))
      expect places.is_sorted()
      expect places.last() is some(place) and place.starts_with(last)
    }
  })
}

test "a learner who stops reading holds nobody up, and then skips ahead" with scenarios {
  with_lesson(one_edition("{"Row ".repeat(10_000)}home.\nStop."), _ => {
    for _ in 0..10 { expect are_accepted(ask("PLACE 1:1")) }
    expect ask("NEXT") == ["OK 1:2:1 1:2:6"]

    heard = receive("own").lines().map(line => line.first_bytes(20))
    expect heard.size < 11 and heard.last() == "AT 1:2:1 1:2:6 Stop."
  })
}

test "a learner can list the editions, and join only one of those" with scenarios {
  with_lesson(lighthouse, _ => {
    expect_last_reply("a", "EDITIONS ann\n", "OK ordinary large simple\n")
    expect_last_reply("b", "EDITIONS raj\n", "ERR no_story\n")
    expect_last_reply("c", "JOIN raj simple\n", "ERR no_story\n")
    expect_last_reply("d", "JOIN ann braille\n", "ERR no_edition\n")
  })
}

test "a new story ends the old one for its learners, but a refused one doesn't" with scenarios {
  with_lesson(lighthouse, _ => {
    follow("ordinary")
    _ = ask(upload("STORY ordinary", " "))
    expect receive("ordinary") == ""
    _ = ask(upload("STORY ordinary", "Hi.") + "NEXT")
    expect_last_reply("ordinary", "", "ENDED\n")
  })
}

test "neither a learner nor another tutor can move a group" with scenarios {
  with_lesson(lighthouse, _ => {
    sign_in("raj")
    expect are_accepted(ask(lighthouse.uploads(), "raj"))
    follow("simple")
    follow("large")
    expect ask("NEXT", "raj") == ["OK 1:1:1 1:1:36"]
    expect_last_reply("large", "NEXT\n", "ERR bad_request\n")
    expect receive("simple") == ""
  })
}

test "nobody can load a story without a tutor's token" with scenarios {
  with_server(() => {
    story = upload("STORY ordinary", lighthouse_ordinary)
    expect_last_reply("a", story, "ERR bad_request\n")
    expect_last_reply("b", "TUTOR guess\n{story}", "ERR bad_token\n")
  })
}

test "a wrong token gets the same reply, however close it is" with scenarios {
  with_lesson(lighthouse, _ => {
    guess = each(
      "ann",
      "ann-0123456789abcde",
      "ann-0123456789abcdeg",
      "ann-0123456789abcdef0",
      "ANN-0123456789ABCDEF",
      "ann:ann-0123456789abcdef",
      "bob-0123456789abcdef",
    )
    expect_last_reply("guesser", "TUTOR {guess}\nNEXT\n", "ERR bad_token\n")
    expect join("simple") == "WAITING\n"
  })
}

test "a request that can't be read closes the connection" with scenarios {
  with_server(() => {
    sign_in("ann")
    (request, error) = each(
      ("STORY ordinary -1", "bad_request"),
      ("PLACE 1", "bad_request"),
      ("PLACE 1:99999999999999999999", "bad_request"),
      ("PLACE start 1:1", "bad_request"),
      ("STORY a/b 1", "bad_request"),
      ("CHECK ordinary", "bad_request"),
      ("CHECK ordinary 1:1", "bad_request"),
      ("GAPS ordinary 1", "bad_request"),
      ("UNMATCH ordinary 1", "bad_request"),
      ("RESET", "bad_request"),
      ("RESET ordinary 1:1", "bad_request"),
      ("MATCH ordinary 1:1 1:1", "bad_request"),
      ("MATCH ordinary 1:1 1:1 1:1:", "bad_request"),
      ("STORY ordinary 1048577", "too_long"),
    )
    expect_last_reply("ann", "{request}\n", "ERR {error}\n")
  })
}

test "a shutdown doesn't wait for idle clients" with scenarios {
  with_lesson(lighthouse, _ => {
    follow("simple")
    since = checkpoint()
    send_sigterm()
    expect since.exit_codes() == [0]
    expect checkpoint().at - since.at < 1000
  })
}

table Piece | text: Str {
  word      | "ab"
  name      | "É"
  emoji     | "🙂"
  stop      | ". "
  hyphen    | "\u{2010}"
  mark      | "\u{feff}"
  space     | " "
  tab       | "\t"
  newline   | "\n"
  crlf      | "\r\n"
  page      | "\u{c}"
}

type Pieces = List<Piece> where it.size <= 24

// Asks for each page until one is refused, and returns their lines.
fn read_pages(learner: Str) -> List<List<Text>> {
  var pages = List<List<Text>>()
  loop {
    reply = send(learner, "PAGE {pages.size + 1}\n")
    if reply == "ERR no_place\n" { return pages }
    parts = reply.split('\n').map(line => "{line}")
    expect parts[0] == "OK {parts.size - 2}" and parts.last() == ""
    pages.push(parts[1..parts.size - 1])
  }
}

// The words that a reader finds between two positions.
fn words_between(pages: [List<Text>], from: Str, to: Str) -> Text {
  var seen = ""
  for i, page in pages {
    for j, line in page {
      for k, c in line.char_list() {
        here = (i + 1, j + 1, k + 1)
        if position_of(from) <= here < position_of(to) { seen.push_char(c) }
      }

      seen.push(' ')
    }
  }

  seen.words().list().join(" ")
}

// A byte order mark that stands alone is no word.
fn printed_words(text: Str) -> List<Str> {
  text.words().filter(word => word.chars.any(c => c != '\u{feff}'))
}

// Reads a text through, as a learner who has only the replies to go by.
fn expect_readable(text: Str) {
  pages = read_pages("own")
  printed = text.replace("\r", "").split('\u{c}').map(page => "{page}")
  for i, page in printed {
    if i < pages.size {
      expect pages[i].join("\n") == page.trim_suffix("\n")
    } else {
      expect printed_words(page).is_empty()
    }
  }

  var heard = List<Text>()
  while ask("NEXT") != ["ERR no_place"] {
    notice = receive("own")
    ["AT", from, to, ..] = notice.words().list() else panic("{notice} isn't a highlight")
    words = words_between(pages, from, to)
    expect notice == "AT {from} {to} {words}\n"
    heard.push(words)

    // The tutor can go to any character of the sentence, such as its first or its last.
    (page, line, column) = position_of(to)
    for position in ["{from}", "{page}:{line}:{column - 1}"] {
      expect ask("PLACE {position}") == ["OK {from} {to}"]
      expect receive("own") == notice
    }
  }

  expect printed_words(heard.join(" ")) == printed_words(text)
}

test "a highlight's words are at its position on the pages that are sent" (pieces: Pieces)
    with scenarios {
  text = " {pieces.map(piece => piece.text).join("")}end"
  with_lesson(one_edition(text), _ => expect_readable(text))
}

test "a byte order mark inside an edition takes up a column" with scenarios {
  text = "One.\n\u{c}\u{feff}\u{feff}Two.\n\u{c}\u{feff}"
  with_lesson(one_edition(text), _ => expect_readable(text))
}

test "a bad setting ends the program with code 2, before it listens" with scenarios {
  scenarios.run(main, autostart: false, () => {
    (command, complaint) = each(
      ("--listen 127.0.0.1:8090", "TUTORS"),
      ("TUTORS=ann:0123456789abcdef", "--listen"),
      (
        "TUTORS=a/b:0123456789abcdef --listen 127.0.0.1:8090",
        "a name in TUTORS has to be 1 to 64 letters, digits, - or _",
      ),
    )
    ended = scenarios.run_command(command)
    expect ended.exit_code == 2 and ended.stdout == ""
    expect ended.stderr.contains(complaint)
  })
}

const two_sentences = "Rosa opened the letter.\nShe laughed.\n"

test "a request may have spaces around it, tabs in it and CR LF after it" with scenarios {
  with_lesson(one_edition(two_sentences), _ => {
    expect ask("  PLACE\t1:2  \r") == ["OK 1:2:1 1:2:13"]
  })
}

test "an empty line is ignored unless it's the first, and lower case is refused" with scenarios {
  with_lesson(one_edition(two_sentences), _ => {
    expect send("own", "\n\nAWAY\n") == "OK\n"
    expect_last_reply("own", "away\n", "ERR bad_request\n")
    expect_last_reply("newcomer", "\n", "ERR bad_request\n")
  })
}

test "a request may have 512 bytes before its line feed, and no more" with scenarios {
  with_lesson(one_edition(two_sentences), _ => {
    expect ask("PLACE 1:1".pad_end(512)) == ["OK 1:1:1 1:1:24"]
    expect_last_reply("ann", "{"PLACE 1:1".pad_end(513)}\n", "ERR too_long\n")
  })
}

test "a refused upload leaves the lesson as it was, and a name may have 64 letters" with scenarios {
  with_lesson(one_edition(two_sentences), _ => {
    expect ask(upload("STORY own", "One.\rTwo.\n")) == ["ERR not_text"]
    expect ask(upload("EDITION e", "")) == ["ERR no_words"]
    expect ask(upload("EDITION e", "Go! ".repeat(10_001))) == ["ERR too_many_sentences"]
    expect ask(upload("EDITION {"e".repeat(64)}", two_sentences))
      == ["OK pages 1 sentences 2 missing 0"]
    expect ask("NEXT") == ["OK 1:1:1 1:1:24"]
    expect receive("own") == "AT 1:1:1 1:1:24 Rosa opened the letter.\n"
    expect_last_reply("ann", upload("EDITION {"e".repeat(65)}", two_sentences), "ERR bad_request\n")
  })
}

test "a blank page has no lines, and those at the end aren't pages" with scenarios {
  with_lesson(one_edition("Rosa ran.\n\n\u{c}\u{c}Tom fell.\u{c} \n"), replies => {
    expect replies == ["OK pages 3 sentences 2"]
    expect send("own", "PAGE 1\n") == "OK 2\nRosa ran.\n\n"
    expect send("own", "PAGE 2\nPAGE 3\n") == "OK 0\nOK 1\nTom fell.\n"
    expect send("own", "PAGE 0\nPAGE 4\n") == "ERR no_place\nERR no_place\n"
  })
}
