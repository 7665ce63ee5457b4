// Starting afresh with PLACE start and RESET.
import server/scenarios
import ./classroom {
  are_accepted, ask, expect_last_reply, follow, hear_next, join_and_step_away, receive, send,
  send_at_once, sign_in, skip_notices, two_editions, upload, with_lesson, with_server,
}
import ./stories {
  afraid, first_page_of_easy, gaps_in_easy, letter, letter_easy, reads_twice, storm_easy,
  storm_story,
}

test "the tutor goes back to the start, and can correct the first sentence again" with scenarios {
  with_lesson(letter, _ => {
    join_and_step_away("easy")
    _ = ask("PLACE 2:1")
    skip_notices("easy")
    expect ask("PLACE start") == ["OK"]
    expect receive("easy") == "WAITING\n"
    expect receive("away") == ""
    expect send("away", "REJOIN\n") == "OK\nWAITING\n"

    expect ask("UNMATCH easy 1:1") == ["OK"]
    expect receive("easy") + receive("away") == ""
    expect ask("NEXT") == ["OK 1:1:1 1:1:24 missing easy"]
    expect receive("easy") == "MISSING\n"
    expect receive("away") == "MISSING\n"
  })
}

test "going to the start tells every edition each time, and keeps the corrections" with scenarios {
  with_lesson(letter, _ => {
    follow("own")
    follow("big")
    expect ask("MATCH easy 1:2 1:2 1:2\nPLACE start\nPLACE start") == ["OK {afraid}", "OK", "OK"]
    for edition in ["own", "easy", "big"] { expect receive(edition) == "WAITING\nWAITING\n" }

    _ = ask("PLACE 1:2")
    expect receive("easy") == "AT {afraid}\n"
  })
}

test "going to the start needs a story" with scenarios {
  with_server(() => {
    sign_in("ann")
    expect ask("PLACE start\nPLACE start") == ["ERR no_story", "ERR no_story"]
  })
}

test "the start isn't a position in any other request" with scenarios {
  with_lesson(letter, _ => {
    request = each(
      "UNMATCH easy start",
      "MATCH easy start 1:1 1:1",
      "MATCH easy 1:1 start 1:1",
      "MATCH easy 1:1 1:1 start",
      "CHECK easy start",
    )
    expect_last_reply("ann", "{request}\n", "ERR bad_request\n")
  })
}

test "a reset before the lesson brings back the automatic highlights" with scenarios {
  with_lesson(letter, _ => {
    expect are_accepted(ask("MATCH easy 1:2 1:2 1:2\nUNMATCH easy 2:2"))
    expect ask("RESET easy") == ["OK changed 2"]
    expect ask("GAPS easy") == gaps_in_easy
    expect ask("RESET easy") == ["OK changed 0"]
    expect receive("easy") == ""
  })
}

test "a reset counts the sentences that change, and not the corrections" with scenarios {
  with_lesson(letter, _ => {
    expect are_accepted(ask("MATCH easy 1:2 1:2 1:2\nUNMATCH easy 1:2"))
    expect are_accepted(ask("MATCH easy 2:1 2:1 2:1\nMATCH easy 2:1 2:2 2:2"))
    expect ask("RESET easy") == ["OK changed 1"]
    expect are_accepted(ask("MATCH easy 1:2 1:2 1:2"))
    expect ask("RESET easy") == ["OK changed 1"]
  })
}

test "a reset keeps another edition's corrections" with scenarios {
  with_lesson(letter, _ => {
    _ = ask(upload("EDITION twin", letter_easy))
    expect are_accepted(ask("MATCH easy 1:2 1:2 1:2\nMATCH twin 1:2 1:2 1:2"))
    expect ask("RESET easy") == ["OK changed 1"]
    expect ask("PLACE 1:2") == ["OK 1:2:1 1:2:20 missing easy"]
  })
}

test "a reset of the current sentence tells just that edition's followers" with scenarios {
  with_lesson(letter, _ => {
    join_and_step_away("easy")
    follow("big")
    expect are_accepted(ask("UNMATCH easy 2:1\nPLACE 2:1"))
    skip_notices("big")
    expect receive("easy") == "MISSING\n"
    expect ask("RESET easy") == ["OK changed 1"]
    expect receive("easy") == "AT {reads_twice}\n"
    expect receive("away") + receive("big") == ""
    expect send("away", "REJOIN\n") == "OK\nAT {reads_twice}\n"
  })
}

test "a reset of a later sentence sends nothing, and keeps the tutor's place" with scenarios {
  with_lesson(letter, _ => {
    expect are_accepted(ask("MATCH easy 2:2 2:3 2:4\nPLACE 2:1"))
    skip_notices("easy")
    expect ask("RESET easy") == ["OK changed 1"]
    expect receive("easy") == ""
    expect ask("NEXT") == ["OK 2:2:1 2:2:13"]
    expect receive("easy") == "AT 2:4:1 2:4:12 She laughs.\n"
  })
}

test "a reset needs a story, and an edition in other words" with scenarios {
  with_lesson(letter, _ => {
    sign_in("raj")
    expect ask("RESET easy", "raj") == ["ERR no_story"]
    expect ask("RESET tiny\nRESET a/b") == ["ERR no_edition", "ERR no_edition"]
    expect ask("RESET own\nRESET big") == ["ERR same_words", "ERR same_words"]
  })
}

test "a reset that would send a learner backward waits until the tutor goes back" with scenarios {
  with_lesson(letter, _ => {
    expect are_accepted(ask("UNMATCH easy 2:1\nMATCH easy 1:3 2:3 2:3\nPLACE 1:3"))
    expect receive("easy") == "AT 2:3:1 2:3:17 It is good news.\n"
    expect ask("RESET easy\nNEXT") == ["ERR already_read", "OK 2:1:1 2:1:29 missing easy"]
    expect receive("easy") == "MISSING\n"

    expect ask("PLACE 1:2\nRESET easy\nPLACE 2:1")[1] == "OK changed 2"
    expect receive("easy") == "MISSING\nAT {reads_twice}\n"
  })
}

test "a reset that would take back a highlight that has been read changes nothing" with scenarios {
  with_lesson(letter, _ => {
    correction = each(
      "MATCH easy 1:1 1:1:6 1:1",  // Only its start would move back.
      "MATCH easy 1:1 1:1 1:2",    // Only its end would.
      "MATCH easy 1:2 1:2 1:2",    // It would be taken away.
    )
    place = each("PLACE 1:2", "PLACE 2:1")
    expect are_accepted(ask("{correction}\nUNMATCH easy 2:2\n{place}"))
    before = ask("CHECK easy 1\nCHECK easy 2")
    skip_notices("easy")
    expect ask("RESET easy") == ["ERR already_read"]
    expect ask("CHECK easy 1\nCHECK easy 2") == before
    expect receive("easy") == ""

    expect ask("PLACE start\nRESET easy") == ["OK", "OK changed 2"]
    expect ask("CHECK easy 1") == first_page_of_easy
  })
}

test "a reset may move a highlight that has been read forward" with scenarios {
  with_lesson(letter, _ => {
    expect are_accepted(ask("MATCH easy 1:1 1:1:1 1:1:5\nMATCH easy 2:1 1:2 1:2\nPLACE 2:1"))
    expect receive("easy") == "AT {afraid}\n"
    expect ask("RESET easy") == ["OK changed 2"]
    expect receive("easy") == "AT {reads_twice}\n"
  })
}

test "of two resets at once, one counts the changes" with scenarios {
  with_lesson(letter, _ => {
    sign_in("ann", connection: "desk")
    expect are_accepted(ask("MATCH easy 1:2 1:2 1:2\nUNMATCH easy 2:2"))
    replies = send_at_once([("ann", "RESET easy\n"), ("desk", "RESET easy\n")])
    expect replies.sorted() == ["OK changed 0\n", "OK changed 2\n"]
  })
}

test "a title page that both editions have can be corrected and reset" with scenarios {
  with_lesson(two_editions(storm_story, storm_easy), _ => {
    expect ask("MATCH other 2:1 1:1 2:1")
      == ["OK 1:1:1 2:1:29 The Storm Mara hears thunder at night."]
    expect ask("UNMATCH other 1:1\nRESET other") == ["OK", "OK changed 2"]
    expect hear_next(2)
      == ["AT 1:1:1 1:1:10 The Storm", "AT 2:1:1 2:1:29 Mara hears thunder at night."]
  })
}
