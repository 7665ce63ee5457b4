// Loading editions and publishing places.
import server/scenarios
import ./classroom {
  are_accepted, ask, expect_last_reply, join, one_edition, receive, send_at_once, sign_in, upload,
  with_lesson, with_server,
}
import ./stories { letter, lighthouse, lighthouse_ordinary, two_sentences }

test "a tutor signs in and loads a story" with scenarios {
  with_server(() => {
    sign_in("ann")
    expect ask(upload("STORY ordinary", " \n")) == ["ERR no_words"]
    expect ask(upload("STORY ordinary", lighthouse_ordinary) + "\r") == ["OK pages 2 sentences 4"]
  })
}

test "the reply to each edition counts its pages, its sentences and those it lacks" with scenarios {
  (lesson, counts) = each(
    (
      lighthouse,
      ["pages 2 sentences 4", "pages 4 sentences 4 missing 0", "pages 3 sentences 4 missing 1"],
    ),
    (
      letter,
      ["pages 2 sentences 5", "pages 2 sentences 5 missing 2", "pages 2 sentences 5 missing 0"],
    ),
  )
  with_lesson(lesson, replies => { expect replies == counts.map(count => "OK {count}") })
}

test "an edition needs a story, a new name and room" with scenarios {
  with_server(() => {
    sign_in("ann")
    expect ask(upload("EDITION copy", "Hi.")) == ["ERR no_story"]
    _ = ask(upload("STORY ordinary", "Hi."))
    expect ask(upload("EDITION ordinary", "Hi.")) == ["ERR name_taken"]
    for i in 2..=16 { expect are_accepted(ask(upload("EDITION copy{i}", "Hi."))) }

    expect ask(upload("EDITION copy17", "Hi.")) == ["ERR too_many_editions"]
  })
}

test "a refused upload leaves the lesson as it was, and a name may have 64 letters" with scenarios {
  with_lesson(one_edition(two_sentences), _ => {
    expect ask(upload("STORY own", "One.\rTwo.\n")) == ["ERR not_text"]
    expect ask(upload("EDITION e", "")) == ["ERR no_words"]
    expect ask(upload("EDITION e", "Go! ".repeat(10_001))) == ["ERR too_many_sentences"]
    expect ask(upload("EDITION {"e".repeat(64)}", two_sentences))
      == ["OK pages 1 sentences 2 missing 0"]
    expect ask("NEXT") == ["OK 1:1:1 1:1:24"]
    expect receive("own") == "AT 1:1:1 1:1:24 Rosa opened the letter.\n"
    expect_last_reply("ann", upload("EDITION {"e".repeat(65)}", two_sentences), "ERR bad_request\n")
  })
}

test "of two editions that are loaded under one name at once, one is refused" with scenarios {
  with_lesson(lighthouse, _ => {
    request = "TUTOR ann-0123456789abcdef\n" + upload("EDITION copy", lighthouse_ordinary)
    replies = send_at_once([("desk", request), ("laptop", request)])
    expect replies.sorted()
      == ["OK ann\nERR name_taken\n", "OK ann\nOK pages 2 sentences 4 missing 0\n"]
  })
}

test "an edition that races a new story is never kept with the old one's alignment" with scenarios {
  with_lesson(lighthouse, _ => {
    sign_in("ann", connection: "desk")
    replies = send_at_once([
      ("ann", upload("EDITION copy", lighthouse_ordinary)),
      (
        "desk",
        upload("STORY ordinary", "Bread rose. Ovens cooled. Shops shut. Rain fell.") + "NEXT\n",
      ),
    ])
    expect (replies[0], join("copy")) is ("OK pages 2 sentences 4 missing 0\n", "ERR no_edition\n")
      | ("ERR story_changed\n", "ERR no_edition\n")
      | ("OK pages 2 sentences 4 missing 4\n", "MISSING\n")
  })
}

test "a tutor goes to a sentence by its page and line, or to the next one" with scenarios {
  with_server(() => {
    sign_in("ann")
    expect ask("PLACE 1:1\nNEXT") == ["ERR no_story", "ERR no_story"]
    _ = ask(upload("STORY ordinary", lighthouse_ordinary))
    expect ask("NEXT") == ["OK 1:1:1 1:1:36"]
    expect ask("PLACE 1:2") == ["OK 1:1:37 1:2:27"]
    expect ask("PLACE 3:1") == ["ERR no_place"]
    expect ask("NEXT") == ["OK 2:1:1 2:1:50"]
    expect ask("PLACE 2:2:9\nNEXT") == ["OK 2:2:1 2:2:34", "ERR no_place"]
  })
}

test "the tutor is told which editions lack a sentence" with scenarios {
  with_lesson(lighthouse, _ => {
    expect ask("NEXT\nNEXT") == ["OK 1:1:1 1:1:36", "OK 1:1:37 1:2:27 missing simple"]
  })
}
