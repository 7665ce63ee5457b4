// Following the tutor, stepping away and reading pages.
import server/scenarios { wait }
import ./classroom {
  are_accepted, ask, expect_last_reply, follow, join, one_edition, position_of, receive, send,
  send_at_once, upload, with_lesson,
}
import ./stories { lighthouse }

test "each learner gets the tutor's place in their own edition" with scenarios {
  with_lesson(lighthouse, _ => {
    for edition in ["ordinary", "large", "simple"] { follow(edition) }

    _ = ask("PLACE 2:1")
    expect receive("ordinary")
      == "AT 2:1:1 2:1:50 She polished the brass lamp and trimmed its wick.\n"
    expect receive("large")
      == "AT 2:2:13 3:2:18 She polished the brass lamp and trimmed its wick.\n"
    expect receive("simple") == "AT 2:1:1 2:2:20 She polishes the lamp. She trims the wick.\n"

    _ = ask("PLACE 1:2")
    expect receive("large") == "AT 2:1:1 2:2:12 Gulls screamed above the harbor.\n"
    expect receive("simple") == "MISSING\n"
  })
}

test "a latecomer starts at the tutor's place, and may be silent all lesson" with scenarios {
  with_lesson(lighthouse, _ => {
    _ = ask("PLACE 2:2")
    expect join("simple") == "AT 3:1:1 3:1:19 A boat comes home.\n"
    wait(2h)
    _ = ask("PLACE 2:2")
    expect receive("simple") == "AT 3:1:1 3:1:19 A boat comes home.\n"
  })
}

test "a learner who keeps up gets every place of a burst" with scenarios {
  with_lesson(lighthouse, _ => {
    follow("simple")
    _ = ask("NEXT\n".repeat(4))
    expect receive("simple").lines().map(line => line.first_bytes(8))
      == ["AT 1:1:1", "MISSING", "AT 2:1:1", "AT 3:1:1"]
  })
}

test "a learner steps away, rereads, and rejoins at the tutor's current place" with scenarios {
  with_lesson(lighthouse, _ => {
    _ = ask("NEXT")
    for edition in ["simple", "large"] { expect join(edition).starts_with("AT 1:1:1 ") }
    expect send("simple", "AWAY\n") == "OK\n"

    _ = ask("PLACE 2:2")
    expect receive("large").starts_with("AT 4:1:1 ")
    expect receive("simple") == ""
    expect send("simple", "PAGE 2\n") == "OK 2\nShe polishes the lamp.\nShe trims the wick.\n"
    expect send("simple", "PAGE 3\nPAGE 4\n") == "OK 1\nA boat comes home.\nERR no_place\n"

    expect send("simple", "REJOIN\n") == "OK\nAT 3:1:1 3:1:19 A boat comes home.\n"
    expect send("simple", "AWAY\nREJOIN\n") == "OK\nOK\nAT 3:1:1 3:1:19 A boat comes home.\n"
    _ = ask("PLACE 1:2")
    expect receive("simple") == "MISSING\n"
  })
}

test "a learner who is away is still told that the story has ended" with scenarios {
  with_lesson(lighthouse, _ => {
    follow("simple")
    expect send("simple", "AWAY\n") == "OK\n"
    _ = ask(upload("STORY ordinary", "Hi."))
    expect_last_reply("simple", "", "ENDED\n")
  })
}

test "learners who join or rejoin as the tutor moves go only forward, and arrive" with scenarios {
  with_lesson(lighthouse, _ => {
    follow("simple")
    expect send("simple", "AWAY\n") == "OK\n"
    replies = send_at_once([
      ("simple", "REJOIN\n"),
      ("large", "JOIN ann large\n"),
      ("ann", "NEXT\n".repeat(4)),
    ])
    for i, (learner, last) in [("simple", "AT 3:1:1 "), ("large", "AT 4:1:1 ")] {
      heard = replies[i] + receive(learner)
      places = heard.lines().filter(line => line.starts_with("AT "))
      expect places.is_sorted()
      expect places.last() is some(place) and place.starts_with(last)
    }
  })
}

test "a learner who stops reading holds nobody up, and then skips ahead" with scenarios {
  with_lesson(one_edition("{"Row ".repeat(10_000)}home.\nStop."), _ => {
    for _ in 0..10 { expect are_accepted(ask("PLACE 1:1")) }
    expect ask("NEXT") == ["OK 1:2:1 1:2:6"]

    heard = receive("own").lines().map(line => line.first_bytes(20))
    expect heard.size < 11 and heard.last() == "AT 1:2:1 1:2:6 Stop."
  })
}

test "a new story ends the old one for its learners, but a refused one doesn't" with scenarios {
  with_lesson(lighthouse, _ => {
    follow("ordinary")
    _ = ask(upload("STORY ordinary", " "))
    expect receive("ordinary") == ""
    _ = ask(upload("STORY ordinary", "Hi.") + "NEXT")
    expect_last_reply("ordinary", "", "ENDED\n")
  })
}

test "a blank page has no lines, and those at the end aren't pages" with scenarios {
  with_lesson(one_edition("Rosa ran.\n\n\u{c}\u{c}Tom fell.\u{c} \n"), replies => {
    expect replies == ["OK pages 3 sentences 2"]
    expect send("own", "PAGE 1\n") == "OK 2\nRosa ran.\n\n"
    expect send("own", "PAGE 2\nPAGE 3\n") == "OK 0\nOK 1\nTom fell.\n"
    expect send("own", "PAGE 0\nPAGE 4\n") == "ERR no_place\nERR no_place\n"
  })
}

table Piece | text: Str {
  word      | "ab"
  name      | "É"
  emoji     | "🙂"
  stop      | ". "
  hyphen    | "\u{2010}"
  mark      | "\u{feff}"
  space     | " "
  tab       | "\t"
  newline   | "\n"
  crlf      | "\r\n"
  page      | "\u{c}"
}

type Pieces = List<Piece> where it.size <= 24

// Asks for each page until one is refused, and returns their lines.
fn read_pages(learner: Str) -> List<List<Text>> {
  var pages = List<List<Text>>()
  loop {
    reply = send(learner, "PAGE {pages.size + 1}\n")
    if reply == "ERR no_place\n" { return pages }
    parts = reply.split('\n').map(line => "{line}")
    expect parts[0] == "OK {parts.size - 2}" and parts.last() == ""
    pages.push(parts[1..parts.size - 1])
  }
}

// The words that a reader finds between two positions.
fn words_between(pages: [List<Text>], from: Str, to: Str) -> Text {
  var seen = ""
  for i, page in pages {
    for j, line in page {
      for k, c in line.char_list() {
        here = (i + 1, j + 1, k + 1)
        if position_of(from) <= here < position_of(to) { seen.push_char(c) }
      }

      seen.push(' ')
    }
  }

  seen.words().list().join(" ")
}

// A byte order mark that stands alone is no word.
fn printed_words(text: Str) -> List<Str> {
  text.words().filter(word => word.chars.any(c => c != '\u{feff}'))
}

// Reads a text through, as a learner who has only the replies to go by.
fn expect_readable(text: Str) {
  pages = read_pages("own")
  printed = text.replace("\r", "").split('\u{c}').map(page => "{page}")
  for i, page in printed {
    if i < pages.size {
      expect pages[i].join("\n") == page.trim_suffix("\n")
    } else {
      expect printed_words(page).is_empty()
    }
  }

  var heard = List<Text>()
  while ask("NEXT") != ["ERR no_place"] {
    notice = receive("own")
    ["AT", from, to, ..] = notice.words().list() else panic("{notice} isn't a highlight")
    words = words_between(pages, from, to)
    expect notice == "AT {from} {to} {words}\n"
    heard.push(words)

    // The tutor can go to any character of the sentence, such as its first or its last.
    (page, line, column) = position_of(to)
    for position in ["{from}", "{page}:{line}:{column - 1}"] {
      expect ask("PLACE {position}") == ["OK {from} {to}"]
      expect receive("own") == notice
    }
  }

  expect printed_words(heard.join(" ")) == printed_words(text)
}

test "a highlight's words are at its position on the pages that are sent" (pieces: Pieces)
    with scenarios {
  text = " {pieces.map(piece => piece.text).join("")}end"
  with_lesson(one_edition(text), _ => expect_readable(text))
}

test "a byte order mark inside an edition takes up a column" with scenarios {
  text = "One.\n\u{c}\u{feff}\u{feff}Two.\n\u{c}\u{feff}"
  with_lesson(one_edition(text), _ => expect_readable(text))
}
