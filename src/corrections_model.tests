// Compares the server with a plain model of corrections to the letter's retelling, in which a
// highlight is the numbers of its first and last words.
import server/scenarios
import ./classroom { ask, position_of, receive, send, upload, with_lesson }
import ./stories { gaps_in_easy, letter, letter_easy }

const letter_sentences: List<Text> = [
  "1:1:1 1:1:24 Rosa opened the letter.",
  "1:2:1 1:2:20 She was frightened.",
  "1:3:1 1:3:21 A boy ate an orange.",
  "2:1:1 2:1:29 Lucia read the letter twice.",
  "2:2:1 2:2:13 She laughed.",
]

const easy_words: List<(Text, Text, Text)> = [
  ("1:1:1", "1:1:5", "Rosa"),
  ("1:1:6", "1:1:11", "opens"),
  ("1:1:12", "1:1:15", "the"),
  ("1:1:16", "1:1:23", "letter."),
  ("1:2:1", "1:2:4", "She"),
  ("1:2:5", "1:2:7", "is"),
  ("1:2:8", "1:2:15", "afraid."),
  ("2:1:1", "2:1:6", "Lucia"),
  ("2:1:7", "2:1:12", "reads"),
  ("2:1:13", "2:1:16", "the"),
  ("2:1:17", "2:2:4", "let- ter"),
  ("2:2:5", "2:2:11", "twice."),
  ("2:3:1", "2:3:3", "It"),
  ("2:3:4", "2:3:6", "is"),
  ("2:3:7", "2:3:11", "good"),
  ("2:3:12", "2:3:17", "news."),
  ("2:4:1", "2:4:4", "She"),
  ("2:4:5", "2:4:12", "laughs."),
]

const easy_sentences: List<(Int, Int)> = [(0, 3), (4, 6), (7, 11), (12, 15), (16, 17)]

type LetterSentence = Int where 0 <= it <= 4
type EasyWord = Int where 0 <= it <= 17

type Step =
  | place(LetterSentence)
  | start
  | next
  | match_words(LetterSentence, EasyWord, EasyWord)
  | unmatch(LetterSentence)
  | reset
  | away
  | rejoin

type Steps = List<Step> where it.size <= 24

data ModelLesson {
  highlights: List<(Int, Int)?> = [(0, 3), none, none, (7, 11), (16, 17)],
  place: Int = -1,
  is_away: Bool = false,
}

fn start_of(sentence: Int) -> Text { letter_sentences[sentence].cut(' ').0 }

fn easy_span(run: (Int, Int)) -> Text {
  words = easy_words[run.0..run.1 + 1].map(word => word.2).join(" ")
  "{easy_words[run.0].0} {easy_words[run.1].1} {words}"
}

fn ModelLesson.notice(self, sentence: Int) -> Text {
  if sentence < 0 { return "WAITING" }
  if @highlights[sentence] is some(run) { "AT {easy_span(run)}" } else { "MISSING" }
}

fn ModelLesson.check(self, sentences: [Int]) -> List<Text> {
  ["OK {2 * sentences.size}"]
    + sentences.flat_map(i => ["SENTENCE {letter_sentences[i]}", @notice(i)])
}

// Sorts the gaps by how many highlights come before each.
fn ModelLesson.gaps(self) -> List<Text> {
  runs = @highlights.filter_map(highlight => highlight)
  var gaps = List<(Int, Text)>()
  for i, highlight in @highlights {
    if highlight is none {
      gaps.push((@highlights[..i].count(run => run is not none), "MISSING {letter_sentences[i]}"))
    }
  }

  for (first, last) in easy_sentences {
    if runs.all(run => run.1 < first or last < run.0) {
      gaps.push((runs.count(run => run.1 < first), "SPARE {easy_span((first, last))}"))
    }
  }

  ["OK {gaps.size}"] + gaps.sorted_by(gap => gap.0).map(gap => gap.1)
}

// Returns the tutor's reply.
fn ModelLesson.correct(edit self, sentence: Int, run: (Int, Int)?) -> Text {
  if run is some((first, last)) and last < first { return "ERR no_place" }
  if sentence <= @place and @highlights[sentence] is some(read) {
    is_forward = run is some((first, last)) and first >= read.0 and last >= read.1
    if not is_forward { return "ERR already_read" }
  }

  if run is some((first, last)) {
    for i in [4, 3, 2, 1, 0] {
      if i < sentence and @highlights[i] is some(other) and (first < other.0 or last < other.1) {
        return "ERR out_of_order {start_of(i)}"
      }
    }

    for i in [0, 1, 2, 3, 4] {
      if i > sentence and @highlights[i] is some(other) and (first > other.0 or last > other.1) {
        return "ERR out_of_order {start_of(i)}"
      }
    }
  }

  @highlights[sentence] = run
  if run is some(words) { "OK {easy_span(words)}" } else { "OK" }
}

// Returns the tutor's reply.
fn ModelLesson.reset(edit self) -> Text {
  loaded = ModelLesson {}.highlights
  for i in 0..@place + 1 {
    read = @highlights[i] else continue
    is_forward = loaded[i] is some((first, last)) and first >= read.0 and last >= read.1
    if not is_forward { return "ERR already_read" }
  }

  changed = [0, 1, 2, 3, 4].count(i => @highlights[i] != loaded[i])
  @highlights = loaded
  "OK changed {changed}"
}

// Takes a step on both the server and the model, and returns what the learner hears.
fn ModelLesson.follow(edit self, step: Step) -> Text {
  before = @notice(@place)
  var is_published = false
  match step {
    :place(sentence) => {
      expect ask("PLACE {start_of(sentence)}")[0].starts_with("OK {start_of(sentence)} ")
      @place = sentence
      is_published = true
    }
    :start => {
      expect ask("PLACE start") == ["OK"]
      @place = -1
      is_published = true
    }
    :next => {
      is_published = @place < 4
      expect ask("NEXT")[0].starts_with(if is_published { "OK " } else { "ERR no_place" })
      if is_published { @place += 1 }
    }
    :match_words(sentence, first, last) => {
      request = "MATCH easy {start_of(sentence)} {easy_words[first].0} {easy_words[last].1}"
      expect ask(request) == [@correct(sentence, (first, last))]
    }
    :unmatch(sentence) => {
      expect ask("UNMATCH easy {start_of(sentence)}") == [@correct(sentence, none)]
    }
    :reset => { expect ask("RESET easy") == [@reset()] }
    :away => {
      expect send("easy", "AWAY\n") == "OK\n"
      @is_away = true
    }
    :rejoin => {
      expect send("easy", "REJOIN\n") == "OK\n{@notice(@place)}\n"
      @is_away = false
      return @notice(@place)
    }
  }

  is_due = not @is_away and (is_published or @notice(@place) != before)
  heard = receive("easy")
  expect heard == if is_due { "{@notice(@place)}\n" } else { "" }
  heard
}

test "a corrected lesson agrees with a plain model, and never goes backward" (steps: Steps)
    with scenarios {
  with_lesson(letter, _ => {
    _ = ask(upload("EDITION twin", letter_easy))
    var model = ModelLesson {}, last = ((0, 0, 0), (0, 0, 0))
    for step in steps {
      goes_back = step is :start or (step is :place(sentence) and sentence < model.place)
      if goes_back { last = ((0, 0, 0), (0, 0, 0)) }
      if model.follow(step).words().list() is ["AT", from, to, ..] {
        expect position_of(from) >= last.0 and position_of(to) >= last.1
        last = (position_of(from), position_of(to))
      }

      expect ask("CHECK easy 1\nCHECK easy 2\nGAPS easy\nGAPS twin")
        == model.check([0, 1, 2]) + model.check([3, 4]) + model.gaps() + gaps_in_easy
    }
  })
}
