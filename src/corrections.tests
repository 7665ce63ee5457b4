// Correcting a highlight with MATCH and UNMATCH.
import server/scenarios
import ./classroom {
  are_accepted, ask, expect_last_reply, follow, join_and_step_away, receive, send, send_at_once,
  sign_in, skip_notices, upload, with_lesson,
}
import ./stories {
  afraid, first_page_of_easy, gaps_in_easy, good_news, letter, letter_easy, reads_twice,
}

test "an unmatched sentence is missing for a learner who has already joined" with scenarios {
  with_lesson(letter, _ => {
    expect ask("UNMATCH easy 2:1\nUNMATCH easy 2:1") == ["OK", "OK"]
    expect receive("easy") == ""
    expect ask("CHECK easy 2")[2] == "MISSING"
    expect ask("GAPS easy").has("SPARE 2:1:1 2:2:11 Lucia reads the let- ter twice.")
    expect ask("PLACE 2:1") == ["OK 2:1:1 2:1:29 missing easy"]
    expect receive("easy") == "MISSING\n"
    expect_last_reply("visitor", "EDITIONS ann\n", "OK own easy big\n")
  })
}

test "a sentence that has been read is unmatched only from before it" with scenarios {
  with_lesson(letter, _ => {
    _ = ask("PLACE 2:2")
    expect ask("UNMATCH easy 2:2\nUNMATCH easy 2:1") == ["ERR already_read", "ERR already_read"]
    expect ask("UNMATCH easy 1:2") == ["OK"]
    _ = ask("PLACE 2:1")
    expect ask("UNMATCH easy 2:2\nNEXT") == ["OK", "OK 2:2:1 2:2:13 missing easy"]
  })
}

test "unmatching needs a story, an edition in other words and a place" with scenarios {
  with_lesson(letter, _ => {
    sign_in("raj")
    expect ask("UNMATCH easy 1:1", "raj") == ["ERR no_story"]
    expect ask("UNMATCH tiny 9:1") == ["ERR no_edition"]
    expect ask("UNMATCH big 1:1\nUNMATCH own 9:1") == ["ERR same_words", "ERR same_words"]
    expect ask("UNMATCH easy 9:1\nUNMATCH easy 2:2:13") == ["ERR no_place", "ERR no_place"]
    expect ask("GAPS easy") == gaps_in_easy
  })
}

test "a sentence that's matched before the lesson is sent in its turn" with scenarios {
  with_lesson(letter, _ => {
    expect ask("MATCH easy 1:2 1:2 1:2") == ["OK {afraid}"]
    expect receive("easy") == ""
    expect ask("GAPS easy") == [
      "OK 2",
      "MISSING 1:3:1 1:3:21 A boy ate an orange.",
      "SPARE 2:3:1 2:3:17 It is good news.",
    ]
    expect ask("NEXT\nNEXT")[1] == "OK 1:2:1 1:2:20"
    expect receive("easy") == "AT 1:1:1 1:1:23 Rosa opens the letter.\nAT {afraid}\n"
  })
}

test "a match is whole words, and a sentence that it touches isn't spare" with scenarios {
  with_lesson(letter, _ => {
    expect ask("MATCH easy 2:1 2:2:2 2:2:6") == ["OK 2:1:17 2:2:11 let- ter twice."]
    expect ask("MATCH easy 2:1 2:1:6 2:1:13") == ["OK 2:1:7 2:1:12 reads"]
    expect ask("GAPS easy") == gaps_in_easy
  })
}

test "matches stay in order, but may overlap" with scenarios {
  with_lesson(letter, _ => {
    expect ask("MATCH easy 1:2 2:3 2:3") == ["ERR out_of_order 2:1:1"]
    expect ask("MATCH easy 2:2 1:2 1:2") == ["ERR out_of_order 2:1:1"]
    expect ask("MATCH easy 1:2 1:1 1:2")
      == ["OK 1:1:1 1:2:15 Rosa opens the letter. She is afraid."]
    expect ask("UNMATCH easy 2:1") == ["OK"]
    expect ask("MATCH easy 1:2 2:3 2:3") == ["OK 2:3:1 2:3:17 It is good news."]
    expect ask("PLACE 2:1") == ["OK 2:1:1 2:1:29 missing easy"]
    expect receive("easy") == "MISSING\n"
  })
}

test "a match that's out of order both ways names the earlier sentence" with scenarios {
  with_lesson(letter, _ => {
    expect ask("MATCH easy 1:2 1:2 1:2") == ["OK {afraid}"]
    expect ask("MATCH easy 1:3 1:1 2:4") == ["ERR out_of_order 1:2:1"]
    expect ask("MATCH easy 1:3 1:2 2:4") == ["ERR out_of_order 2:1:1"]
    expect ask("MATCH easy 1:3 1:2 1:2") == ["OK {afraid}"]
  })
}

test "a highlight that has been read can only move forward" with scenarios {
  with_lesson(letter, _ => {
    _ = ask("PLACE 2:2")
    skip_notices("easy")
    expect ask("UNMATCH easy 2:2") == ["ERR already_read"]
    expect ask("MATCH easy 2:2 2:3 2:4") == ["ERR already_read"]
    expect ask("MATCH easy 2:1 2:1:1 2:1:6") == ["ERR already_read"]
    expect ask("MATCH easy 2:2 1:1 1:1") == ["ERR already_read"]
    expect ask("MATCH easy 1:2 1:2 1:2") == ["OK {afraid}"]
    expect ask("MATCH easy 1:3 2:3 2:3") == ["ERR out_of_order 2:1:1"]
    expect ask("MATCH easy 2:1 2:2:5 2:2") == ["OK 2:2:5 2:2:11 twice."]
    expect receive("easy") == ""

    _ = ask("PLACE 2:1")
    skip_notices("easy")
    expect ask("MATCH easy 2:2 2:3 2:4") == ["OK 2:3:1 2:4:12 It is good news. She laughs."]
    _ = ask("NEXT")
    expect receive("easy") == "AT 2:3:1 2:4:12 It is good news. She laughs.\n"
  })
}

test "correcting the current sentence tells just that edition's followers, once" with scenarios {
  with_lesson(letter, _ => {
    _ = ask(upload("EDITION twin", letter_easy))
    join_and_step_away("easy")
    follow("big")
    follow("twin")
    _ = ask("PLACE 1:2")
    skip_notices("big")
    skip_notices("twin")
    expect receive("easy") == "MISSING\n"
    expect ask("UNMATCH easy 1:2") == ["OK"]
    expect receive("easy") == ""

    for notice in ["AT {afraid}\n", ""] {
      expect ask("MATCH easy 1:2 1:2 1:2") == ["OK {afraid}"]
      expect receive("easy") == notice
      expect receive("away") + receive("big") + receive("twin") == ""
    }

    expect send("away", "REJOIN\n") == "OK\nAT {afraid}\n"
    expect send("latecomer", "JOIN ann easy\n") == "AT {afraid}\n"
    expect send("twin", "REJOIN\n") == "OK\nMISSING\n"
  })
}

test "a learner who keeps up gets every correction of a burst" with scenarios {
  with_lesson(letter, _ => {
    _ = ask("PLACE 1:2\nMATCH easy 1:2 1:2:1 1:2:2\nMATCH easy 1:2 1:2 1:2\nNEXT")
    expect receive("easy") == "MISSING\nAT 1:2:1 1:2:4 She\nAT {afraid}\nMISSING\n"
  })
}

test "of two corrections at once that would cross, one is refused" with scenarios {
  with_lesson(letter, _ => {
    sign_in("ann", connection: "desk")
    replies =
      send_at_once([("ann", "MATCH easy 1:2 1:2 1:2\n"), ("desk", "MATCH easy 1:3 1:1 1:1\n")])
    expect (replies[0], replies[1]) is (
      "OK 1:2:1 1:2:15 She is afraid.\n",
      "ERR out_of_order 1:2:1\n",
    ) | ("ERR out_of_order 1:3:1\n", "OK 1:1:1 1:1:23 Rosa opens the letter.\n")
  })
}

// A request that changes the highlight of the sentence at 2:1, which a move there would refuse.
table Race   | setup: Str                          | request: Str             | reply: Str     | before: Str | after: Str {
  correction | "PLACE 1:3"                         | "MATCH easy 2:1 1:2 1:2" | "OK {afraid}"  | reads_twice | afraid
  reset      | "MATCH easy 2:1 2:3 2:3\nPLACE 1:3" | "RESET easy"             | "OK changed 1" | good_news   | reads_twice
}

test "a correction or a reset that races the tutor's move is either in time or refused"
    with scenarios {
  race = each(Race.all)
  with_lesson(letter, _ => {
    sign_in("ann", connection: "desk")
    join_and_step_away("easy")
    expect are_accepted(ask(race.setup))
    skip_notices("easy")

    replies = send_at_once([("desk", "{race.request}\n"), ("ann", "NEXT\n"), ("away", "REJOIN\n")])
    is_in_time = replies[0] == "{race.reply}\n"
    expect is_in_time or replies[0] == "ERR already_read\n"

    notice = "AT {if is_in_time { race.after } else { race.before }}\n"
    expect receive("easy") == notice
    expect (replies[2] + receive("away")).replace("MISSING\n", "") == "OK\n{notice}"
    expect "{ask("CHECK easy 2")[2]}\n" == notice
  })
}

test "a match that's refused changes nothing" with scenarios {
  with_lesson(letter, _ => {
    (request, error) = each(
      ("MATCH tiny 9:1 1:1 1:1", "no_edition"),
      ("MATCH own 9:1 1:1 1:1", "same_words"),
      ("MATCH big 1:1 1:1:1 1:1:24", "same_words"),
      ("MATCH easy 9:1 1:2 1:2", "no_place"),
      ("MATCH easy 1:2 1:3 1:3", "no_place"),
      ("MATCH easy 1:2 1:2 1:2:16", "no_place"),
      ("MATCH easy 1:2 1:2:4 1:2:5", "no_place"),
      ("MATCH easy 1:2 1:2:8 1:2:2", "no_place"),
      ("MATCH easy 1:1 1:2:8 1:2:2", "no_place"),
    )
    _ = ask("NEXT")
    skip_notices("easy")
    expect ask(request) == ["ERR {error}"]
    expect ask("CHECK easy 1") == first_page_of_easy
    expect receive("easy") == ""
  })
}

test "corrections end with their story" with scenarios {
  with_lesson(letter, _ => {
    expect ask("UNMATCH easy 1:1") == ["OK"]
    _ = ask(letter.uploads())
    expect ask("CHECK easy 1") == first_page_of_easy
  })
}

test "a learner can't check, correct or reset" with scenarios {
  with_lesson(letter, _ => {
    request =
      each("CHECK easy 1", "GAPS easy", "MATCH easy 1:2 1:2 1:2", "UNMATCH easy 1:1", "RESET easy")
    expect_last_reply("easy", "{request}\n", "ERR bad_request\n")
    expect ask("CHECK easy 1") == first_page_of_easy
  })
}
