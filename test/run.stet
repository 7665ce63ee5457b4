// Tries the built server on what a simulation can't show: real sockets, a full room and the largest
// editions. It's run with the program's path in PROGRAM and a free port in PORT.
import exec
import net
import random
import settings
import tasks
import server/listener

const token = "0123456789abcdef"

fn hear(edit client: listener.Connection) -> Text { client.read_line(1 << 21).utf8_lossy() }

fn expect_line(edit client: listener.Connection, expected: Str) {
  line = hear(edit client)
  if line != expected { panic("expected {expected}, but got {line}") }
}

// Returns 10,000 sentences of 17 made-up words, some of which are far commoner than others.
fn novel() -> List<Text> {
  var rng = random.new(1)
  List.filled_by(10_000, _ => {
    "{List.filled_by(17, _ => "w{rng.below(rng.below(9_999) + 1).zero_pad(4)}").join(" ")}."
  })
}

// The ordinary edition has a sentence on each line, and is padded to the largest size. The abridged
// one has a sentence on each page, and lacks every tenth.
fn load_novel(edit tutor: listener.Connection, sentences: [Text]) {
  ordinary = sentences.join("\n").pad_end(1 << 20)
  tutor.send("STORY ordinary {ordinary.size}\n{ordinary}")
  expect_line(edit tutor, "OK pages 1 sentences 10000")

  var abridged = ""
  for i, sentence in sentences {
    if i % 10 != 9 { abridged.add("{sentence}\n\u{c}") }
  }

  tutor.send("EDITION abridged {abridged.size}\n{abridged}")
  expect_line(edit tutor, "OK pages 9000 sentences 9000 missing 1000")
}

// The tutor publishes the last hundred sentences in one burst, and every learner has to get each.
fn read_to_a_full_room(port: net.Port, edit tutor: listener.Connection, sentences: [Text]) {
  var sockets = List<net.Conn>(), learners = List<listener.Connection>()
  for _ in 0..300 { sockets.push(net.connect("127.0.0.1", port)) }
  for socket in sockets { learners.push(listener.wrap_outgoing(socket.id(), 120s)) }
  for edit learner in learners {
    learner.send("JOIN ann abridged\n")
    expect_line(edit learner, "WAITING")
  }

  tutor.send("PLACE 1:9901\n{"NEXT\n".repeat(99)}")
  tutor.flush()
  for edit learner in learners {
    for i in 9_900..10_000 {
      page = i - i / 10 + 1
      expect_line(
        edit learner,
        if i % 10 == 9 { "MISSING" } else { "AT {page}:1:1 {page}:1:103 {sentences[i]}" },
      )
    }
  }

  for line in 9_901..=10_000 {
    missing = if line % 10 == 0 { " missing abridged" } else { "" }
    expect_line(edit tutor, "OK 1:{line}:1 1:{line}:103{missing}")
  }

  // The last sentence is missing, and they all get it once it's matched.
  highlight = "9000:1:1 9000:1:103 {sentences[9_998]}"
  tutor.send("MATCH abridged 1:10000 9000:1 9000:1\n")
  expect_line(edit tutor, "OK {highlight}")
  for edit learner in learners { expect_line(edit learner, "AT {highlight}") }
}

// The tutor matches each of the other missing sentences with the one before it, in one burst, and
// then checks all 10,000.
fn fill_the_gaps(edit tutor: listener.Connection, sentences: [Text]) {
  page_of = List.filled_by(10_000, i => i - (i + 1) / 10 + 1)
  own = List.filled_by(10_000, i => "1:{i + 1}:1 1:{i + 1}:103 {sentences[i]}")
  matched = List.filled_by(10_000, i => {
    "{page_of[i]}:1:1 {page_of[i]}:1:103 {sentences[if i % 10 == 9 { i - 1 } else { i }]}"
  })

  missing = List.filled_by(999, k => 10 * k + 9)

  tutor.send("GAPS abridged\n")
  expect_line(edit tutor, "OK 999")
  for i in missing { expect_line(edit tutor, "MISSING {own[i]}") }

  tutor.send(missing.map(i => "MATCH abridged 1:{i + 1} {page_of[i]}:1 {page_of[i]}:1\n").join(""))
  for i in missing { expect_line(edit tutor, "OK {matched[i]}") }

  tutor.send("GAPS abridged\nCHECK abridged 1\n")
  expect_line(edit tutor, "OK 0")
  expect_line(edit tutor, "OK 20000")
  for i in 0..10_000 {
    expect_line(edit tutor, "SENTENCE {own[i]}")
    expect_line(edit tutor, "AT {matched[i]}")
  }
}

// Those matches can be dropped only from before the first of them. The tutor then corrects and
// resets a thousand times more.
fn start_afresh(edit tutor: listener.Connection, sentences: [Text]) {
  tutor.send("RESET abridged\nPLACE start\nRESET abridged\nGAPS abridged\n")
  for reply in ["ERR already_read", "OK", "OK changed 1000", "OK 1000"] {
    expect_line(edit tutor, reply)
  }

  for line in 10..=10_000 by 10 {
    expect_line(edit tutor, "MISSING 1:{line}:1 1:{line}:103 {sentences[line - 1]}")
  }

  tutor.send("UNMATCH abridged 1:1\nRESET abridged\n".repeat(1_000))
  for _ in 0..1_000 {
    expect_line(edit tutor, "OK")
    expect_line(edit tutor, "OK changed 1")
  }
}

// A reprint of the largest size, with the most words that fit, is matched to its last word.
fn read_a_reprint(port: net.Port, edit tutor: listener.Connection) {
  word_count = 1 << 19
  tutor.send("STORY ordinary {1 << 20}\n{"a ".repeat(word_count)}")
  expect_line(edit tutor, "OK pages 1 sentences 1")
  tutor.send("EDITION capitals {1 << 20}\n{"A\n".repeat(word_count)}NEXT\n")
  expect_line(edit tutor, "OK pages 1 sentences 1 missing 0")
  expect_line(edit tutor, "OK 1:1:1 1:1:{1 << 20}")

  socket = net.connect("127.0.0.1", port)
  var learner = listener.wrap_outgoing(socket.id(), 120s)
  learner.send("JOIN ann capitals\n")
  expect_line(edit learner, "AT 1:1:1 1:{word_count}:2{" A".repeat(word_count)}")
}

// An edition that shares nothing with that story is matched with it from end to end.
fn match_the_most_words(edit tutor: listener.Connection) {
  word_count = 1 << 19
  tutor.send("EDITION other {1 << 20}\n{"b\n".repeat(word_count)}")
  expect_line(edit tutor, "OK pages 1 sentences 1 missing 1")
  tutor.send("MATCH other 1:1 1:1 1:{word_count}\n")
  expect_line(edit tutor, "OK 1:1:1 1:{word_count}:2{" b".repeat(word_count)}")
}

// Every sentence of this edition has a hyphen for a space, and a character that prints nothing. The
// tutor's repeats the title once more than it does, so they're paired a second time.
fn load_an_ebook(edit tutor: listener.Connection, sentences: [Text]) {
  story = "{"The Storm\n\u{c}".repeat(3)}So {sentences[..9_900].join("\n")}"
  tutor.send("STORY ordinary {story.size}\n{story}")
  expect_line(edit tutor, "OK pages 4 sentences 9903")

  lines = sentences[..9_800].map(sentence => "{sentence[..5]}-{sentence[6..]}\u{200b}")
  ebook = "{"THE STORM\n\u{c}".repeat(2)}\u{feff}So {lines.join("\n")}"
  tutor.send("EDITION ebook {ebook.size}\n{ebook}CHECK ebook 1\n")
  expect_line(edit tutor, "OK pages 3 sentences 9802 missing 101")
  for line in ["OK 2", "SENTENCE 1:1:1 1:1:10 The Storm", "AT 1:1:1 1:1:10 THE STORM"] {
    expect_line(edit tutor, line)
  }
}

fn main() {
  program = Env.get("PROGRAM") else panic("PROGRAM isn't set")
  port = settings.port("PORT") else panic("PORT isn't set")
  command = exec.any_program("env", [
    "TUTORS=ann:{token}",
    copy Str(program),
    "--listen",
    "127.0.0.1:{port}",
  ])
  :started(server) = exec.start(command, exec.Start { output: :pipe, error: :inherit })
    else panic("the server didn't start")
  if Exec.stream(server, :output)?.next() is none { panic("the server didn't start") }

  socket = net.connect("127.0.0.1", port)
  var tutor = listener.wrap_outgoing(socket.id(), 120s)
  tutor.send("TUTOR {token}\n")
  expect_line(edit tutor, "OK ann")

  sentences = novel()
  load_novel(edit tutor, sentences)
  read_to_a_full_room(port, edit tutor, sentences)
  fill_the_gaps(edit tutor, sentences)
  start_afresh(edit tutor, sentences)
  load_an_ebook(edit tutor, sentences)
  read_a_reprint(port, edit tutor)
  match_the_most_words(edit tutor)
  if exec.stop(server, :term, 10s) is not :exited(0) { panic("the server didn't stop cleanly") }
}
