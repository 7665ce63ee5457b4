// Compares the server with a plain model of two groups, whose tutors, learners and intruders send
// anything in any order.
import server/scenarios { close }
import ./classroom { ask, expect_last_reply, join, receive, send, sign_in, upload, with_server }
import ./stories { lighthouse_ordinary, lighthouse_simple }

type Tutor = ann | raj
type Sentence = Int where 0 <= it <= 3

// Two editions of the lighthouse, with the notice for each of the tutor's four sentences.
table Book | text: Str           | notices: [Str] {
  ordinary | lighthouse_ordinary | ordinary_notices
  simple   | lighthouse_simple   | simple_notices
}

const ordinary_notices: [Str] = [
  "AT 1:1:1 1:1:36 Mara climbed the lighthouse stairs.\n",
  "AT 1:1:37 1:2:27 Gulls screamed above the harbor.\n",
  "AT 2:1:1 2:1:50 She polished the brass lamp and trimmed its wick.\n",
  "AT 2:2:1 2:2:34 A fishing boat came home at dawn.\n",
]

const simple_notices: [Str] = [
  "AT 1:1:1 1:1:24 Mara climbs the stairs.\n",
  "MISSING\n",
  "AT 2:1:1 2:2:20 She polishes the lamp. She trims the wick.\n",
  "AT 3:1:1 3:1:19 A boat comes home.\n",
]

type Order = story | edition | place(Sentence) | start | next

// How someone who isn't a tutor may begin, before they give a tutor's order.
table Intruder | greeting: Str                  | refusal: Str {
  stranger     | ""                             | "ERR bad_request\n"
  guesser      | "TUTOR ann-0123456789abcdeg\n" | "ERR bad_token\n"
  namer        | "TUTOR raj\n"                  | "ERR bad_token\n"
}

// Each group has a learner for each book.
type Action =
  | order(Tutor, Order)
  | reconnect(Tutor)
  | join(Tutor, Book)
  | away(Tutor, Book)
  | rejoin(Tutor, Book)
  | learner_order(Tutor, Book, Order)
  | intrude(Intruder, Order)

type Actions = List<Action> where it.size <= 16

// `following` has the learners who are connected, and is false for those who are away.
data ModelGroup { has_simple: Bool = false, place: Int? = none, following: Map<Book, Bool> = Map() }

fn Order.request(self) -> Text {
  match self {
    :story => upload("STORY ordinary", lighthouse_ordinary)
    :edition => upload("EDITION simple", lighthouse_simple)
    :place(sentence) => "PLACE {["1:1", "1:2", "2:1", "2:2"][sentence]}\n"
    :start => "PLACE start\n"
    :next => "NEXT\n"
  }
}

fn ModelGroup.notice(self, book: Book) -> Text {
  if @place is some(place) { book.notices[place] } else { "WAITING\n" }
}

fn learner_of(tutor: Tutor, book: Book) -> Text { "{tutor.name}-{book.name}" }

// Gives a tutor's order to both the server and the model, and checks what that group hears.
fn ModelGroup.obey(edit self, tutor: Tutor, order: Order) {
  reply = ask(order.request(), tutor.name)
  place: Int = match order {
    :story => {
      expect reply == ["OK pages 2 sentences 4"]
      for book, _ in @following {
        expect_last_reply(learner_of(tutor, book), "", "ENDED\n")
        close(learner_of(tutor, book))
      }

      self = ModelGroup {}
      return
    }
    :edition => {
      expect reply
        == [if @has_simple { "ERR name_taken" } else { "OK pages 3 sentences 4 missing 1" }]
      @has_simple = true
      return
    }
    :start => {
      expect reply == ["OK"]
      @place = none
      return @expect_notices(tutor)
    }
    :place(sentence) => sentence
    :next => (@place else -1) + 1
  }

  if place == 4 {
    expect reply == ["ERR no_place"]
    return
  }

  @place = place
  span = ordinary_notices[place].words().list()[1..3].join(" ")
  expect reply == ["OK {span}{if @has_simple and place == 1 { " missing simple" } else { "" }}"]
  @expect_notices(tutor)
}

fn ModelGroup.expect_notices(self, tutor: Tutor) {
  for book, is_following in @following {
    if is_following { expect receive(learner_of(tutor, book)) == @notice(book) }
  }
}

fn ModelGroup.join(edit self, tutor: Tutor, book: Book) {
  learner = learner_of(tutor, book)
  if @following.has(book) { close(learner) }
  request = "JOIN {tutor.name} {book.name}\n"
  if book is :simple and not @has_simple {
    expect_last_reply(learner, request, "ERR no_edition\n")
    close(learner)
  } else {
    expect send(learner, request) == @notice(book)
    @following[book] = true
  }
}

fn act(edit model: [ModelGroup], action: Action) {
  match action {
    :order(tutor, order) => model[Int(tutor)].obey(tutor, order)
    :reconnect(tutor) => {
      close(tutor.name)
      sign_in(tutor.name)
    }
    :join(tutor, book) => model[Int(tutor)].join(tutor, book)
    :away(tutor, book) => if model[Int(tutor)].following.has(book) {
      expect send(learner_of(tutor, book), "AWAY\n") == "OK\n"
      model[Int(tutor)].following[book] = false
    }
    :rejoin(tutor, book) => if model[Int(tutor)].following.has(book) {
      expect send(learner_of(tutor, book), "REJOIN\n") == "OK\n{model[Int(tutor)].notice(book)}"
      model[Int(tutor)].following[book] = true
    }
    :learner_order(tutor, book, order) => if model[Int(tutor)].following.swap_remove(book)
        is not none {
      expect_last_reply(learner_of(tutor, book), order.request(), "ERR bad_request\n")
      close(learner_of(tutor, book))
    }
    :intrude(intruder, order) => {
      expect_last_reply("intruder", intruder.greeting + order.request(), intruder.refusal)
      close("intruder")
    }
  }
}

test "two groups agree with a plain model, whoever sends what" (actions: Actions) with scenarios {
  with_server(() => {
    var model = [ModelGroup {}, ModelGroup {}]
    for tutor in Tutor.all {
      sign_in(tutor.name)
      for order in [Order.story, :edition] { act(edit model, :order(tutor, order)) }
      for book in Book.all { act(edit model, :join(tutor, book)) }
    }

    for action in actions {
      act(edit model, action)

      // Nobody has heard anything more, and a latecomer finds each group where its tutor left it.
      for tutor in Tutor.all {
        group = model[Int(tutor)]
        for book, _ in group.following { expect receive(learner_of(tutor, book)) == "" }
        expect send("latecomer", "JOIN {tutor.name} ordinary\n") == group.notice(:ordinary)
        close("latecomer")
      }
    }
  })
}
