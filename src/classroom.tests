// Helpers for the tests that run the real main on a simulated network and clock. Each connection
// has a name. A tutor's is usually named for them, and a learner's for their edition.
import tasks
import server/scenarios { write_bytes }
import ./main

pub fn with_server(scenario: fn()) {
  scenarios.run(
    main.main,
    settings: [
      "--listen", "127.0.0.1:8090", "TUTORS=ann:ann-0123456789abcdef,raj:raj-0123456789abcdef",
    ],
    scenario,
  )
}

// Sends text on the named connection, which stays open, and returns what arrives within a second.
pub fn send(connection: Str, text: Str) -> Text {
  write_bytes(connection, text, 1s).bytes().utf8_lossy()
}

pub fn receive(connection: Str) -> Text { send(connection, "") }

pub fn expect_last_reply(connection: Str, text: Str, expected: Str) {
  reply = write_bytes(connection, text, 1s)
  expect reply.bytes().utf8_lossy() == expected
  expect reply.is_closed()
}

// Sends each text on its connection at the same time, in many orders, and returns the replies.
pub fn send_at_once(requests: [(Str, Str)]) -> List<Text> {
  simulate(only: [], () => tasks.map(requests, ((connection, text)) => send(connection, text)))
}

pub fn sign_in(tutor: Str, connection: Str? = none) {
  expect send(connection else tutor, "TUTOR {tutor}-0123456789abcdef\n") == "OK {tutor}\n"
}

// Sends one or more requests as a tutor, and returns the lines of the replies.
pub fn ask(requests: Str, tutor: Str = "ann") -> List<Text> {
  replies = send(tutor, "{requests}\n")
  expect replies.ends_with("\n")
  replies.split('\n').map(line => "{line}")[..replies.count("\n")]
}

pub fn are_accepted(replies: [Text]) -> Bool { replies.all(reply => reply.starts_with("OK")) }

pub fn upload(command: Str, text: Str) -> Text { "{command} {text.size}\n{text}" }

// Returns the learner's first notice.
pub fn join(edition: Str) -> Text { send(edition, "JOIN ann {edition}\n") }

// A learner joins before the tutor has published a place.
pub fn follow(edition: Str) { expect join(edition) == "WAITING\n" }

// Another does that on the connection "away", and steps away.
pub fn join_and_step_away(edition: Str) {
  expect send("away", "JOIN ann {edition}\nAWAY\n") == "WAITING\nOK\n"
}

// Reads what a learner has been sent so far, so that a test can look at just what follows.
pub fn skip_notices(learner: Str) { _ = receive(learner) }

// The names and texts of a story's editions, with the tutor's first, and any that a learner
// follows.
pub data Lesson { editions: List<(Text, Text)>, followed: Text? = none }

// Returns the requests that load the editions.
pub fn Lesson.uploads(self) -> Text {
  List
    .filled_by(@editions.size, i => {
      (name, text) = @editions[i]
      upload("{if i == 0 { "STORY" } else { "EDITION" }} {name}", text)
    })
    .join("")
}

// Ann signs in and loads the lesson. The scenario is given the reply to each edition.
pub fn with_lesson(lesson: Lesson, scenario: fn([Text])) {
  with_server(() => {
    sign_in("ann")
    replies = ask(lesson.uploads())
    expect replies.size == lesson.editions.size and are_accepted(replies)
    if lesson.followed is some(edition) { follow(edition) }
    scenario(replies)
  })
}

// A learner follows the tutor's own edition.
pub fn one_edition(story: Str) -> Lesson { Lesson { editions: [("own", story)], followed: "own" } }

// A learner follows the other one.
pub fn two_editions(story: Str, other: Str) -> Lesson {
  Lesson { editions: [("own", story), ("other", other)], followed: "other" }
}

// Returns what that learner hears as the tutor publishes this many sentences.
pub fn hear_next(count: Size) -> List<Text> {
  _ = ask("NEXT\n".repeat(count))
  receive("other").lines().map(line => "{line}")
}

pub fn position_of(word: Str) -> (Int, Int, Int) {
  [some(page), some(line), some(column)] =
    word.split(':').map(part => part.to_int()) else panic("{word} isn't a position")
  (page, line, column)
}
