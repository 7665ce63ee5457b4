// How a connection begins and ends, who may send what, and how a request is typed.
import server/scenarios
import ./classroom {
  are_accepted, ask, expect_last_reply, follow, join, one_edition, receive, send, sign_in, upload,
  with_lesson, with_server,
}
import ./stories { lighthouse, lighthouse_ordinary, two_sentences }

test "a learner can list the editions, and join only one of those" with scenarios {
  with_lesson(lighthouse, _ => {
    expect_last_reply("a", "EDITIONS ann\n", "OK ordinary large simple\n")
    expect_last_reply("b", "EDITIONS raj\n", "ERR no_story\n")
    expect_last_reply("c", "JOIN raj simple\n", "ERR no_story\n")
    expect_last_reply("d", "JOIN ann braille\n", "ERR no_edition\n")
  })
}

test "neither a learner nor another tutor can move a group" with scenarios {
  with_lesson(lighthouse, _ => {
    sign_in("raj")
    expect are_accepted(ask(lighthouse.uploads(), "raj"))
    follow("simple")
    follow("large")
    expect ask("NEXT", "raj") == ["OK 1:1:1 1:1:36"]
    expect_last_reply("large", "NEXT\n", "ERR bad_request\n")
    expect receive("simple") == ""
  })
}

test "nobody can load a story without a tutor's token" with scenarios {
  with_server(() => {
    story = upload("STORY ordinary", lighthouse_ordinary)
    expect_last_reply("a", story, "ERR bad_request\n")
    expect_last_reply("b", "TUTOR guess\n{story}", "ERR bad_token\n")
  })
}

test "a wrong token gets the same reply, however close it is" with scenarios {
  with_lesson(lighthouse, _ => {
    guess = each(
      "ann",
      "ann-0123456789abcde",
      "ann-0123456789abcdeg",
      "ann-0123456789abcdef0",
      "ANN-0123456789ABCDEF",
      "ann:ann-0123456789abcdef",
      "bob-0123456789abcdef",
    )
    expect_last_reply("guesser", "TUTOR {guess}\nNEXT\n", "ERR bad_token\n")
    expect join("simple") == "WAITING\n"
  })
}

test "a request may have spaces around it, tabs in it and CR LF after it" with scenarios {
  with_lesson(one_edition(two_sentences), _ => {
    expect ask("  PLACE\t1:2  \r") == ["OK 1:2:1 1:2:13"]
  })
}

test "an empty line is ignored unless it's the first, and lower case is refused" with scenarios {
  with_lesson(one_edition(two_sentences), _ => {
    expect send("own", "\n\nAWAY\n") == "OK\n"
    expect_last_reply("own", "away\n", "ERR bad_request\n")
    expect_last_reply("newcomer", "\n", "ERR bad_request\n")
  })
}

test "a request may have 512 bytes before its line feed, and no more" with scenarios {
  with_lesson(one_edition(two_sentences), _ => {
    expect ask("PLACE 1:1".pad_end(512)) == ["OK 1:1:1 1:1:24"]
    expect_last_reply("ann", "{"PLACE 1:1".pad_end(513)}\n", "ERR too_long\n")
  })
}

test "a request that can't be read closes the connection" with scenarios {
  with_server(() => {
    sign_in("ann")
    (request, error) = each(
      ("STORY ordinary -1", "bad_request"),
      ("PLACE 1", "bad_request"),
      ("PLACE 1:99999999999999999999", "bad_request"),
      ("PLACE start 1:1", "bad_request"),
      ("STORY a/b 1", "bad_request"),
      ("CHECK ordinary", "bad_request"),
      ("CHECK ordinary 1:1", "bad_request"),
      ("GAPS ordinary 1", "bad_request"),
      ("UNMATCH ordinary 1", "bad_request"),
      ("RESET", "bad_request"),
      ("RESET ordinary 1:1", "bad_request"),
      ("MATCH ordinary 1:1 1:1", "bad_request"),
      ("MATCH ordinary 1:1 1:1 1:1:", "bad_request"),
      ("STORY ordinary 1048577", "too_long"),
    )
    expect_last_reply("ann", "{request}\n", "ERR {error}\n")
  })
}
