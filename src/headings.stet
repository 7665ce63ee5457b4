// Sentences that aren't the story's own. There are three kinds, and each has one use:
//
// - A *heading* has no stop, or is an unquoted question or exclamation with a paragraph to itself.
//   One that both editions have is *shared*, and is paired only with its like.
// - A *title* is a heading that ends a short page. Splitting has to tell those anyway, so
//   sentences.stet decides and an Edition keeps the answer. Here it only breaks a tie.
// - A *title page* is the first page, if that ends in a title. If both editions have the same one,
//   title_page.stet matches it by its letters, and it never gets to a pairing.
//
// This file finds the shared headings, and has all that a pairing does about them and titles.
import ./body { Body }
import ./letters { letters_of }
import ./passages { longest_run }
import ./sentences { has_stop, is_lower_case }
import ./spans { Span }
import ./unseen

// What a sentence or a passage is to a pairing. A sentence may be both of these, or neither.
pub data Role { is_title: Bool = false, is_shared_heading: Bool = false }

// The role of each sentence in each edition.
pub data Roles { original: List<Role>, other: List<Role> }

// A passage is a title if it begins with one. Returns none if it mixes shared headings with other
// sentences, since it can't then be paired with anything.
pub fn role_of_passage(roles: [Role]) -> Role? {
  first = roles[0]
  if roles.all(role => role.is_shared_heading == first.is_shared_heading) { first } else { none }
}

// A shared heading goes only with another, and one of them has to have all of the other's terms. It
// may add a byline.
pub fn may_pair(ours: Role, theirs: Role, has_all_terms: Bool) -> Bool {
  ours.is_shared_heading == theirs.is_shared_heading
    and (has_all_terms or not ours.is_shared_heading)
}

// A title may have the very terms of the sentence after it, and mustn't win that tie. So it costs
// a little to pair a title with anything else.
const title_penalty = 1

// A long byline can outweigh its heading, and a pair that gains nothing is never chosen. This is
// the least gain that leaves something after the penalty.
const least_heading_gain = title_penalty + 1

// Returns what two passages gain by being paired, given what their wording alone would gain.
pub fn adjusted_gain(gain: Int, ours: Role, theirs: Role, is_one_for_one: Bool) -> Int {
  raised = if ours.is_shared_heading and is_one_for_one {
    max(gain, least_heading_gain)
  } else {
    gain
  }

  if ours.is_title == theirs.is_title { raised } else { raised - title_penalty }
}

// A heading is taken to be shared if it has the same letters as one anywhere in the other body.
pub fn roles_in(original: Body, other: Body) -> Roles {
  (ours, theirs) = (by_letters(original), by_letters(other))
  Roles { original: roles_of(original, ours, theirs), other: roles_of(other, theirs, ours) }
}

// `ours` has this body's headings, and `theirs` the other's.
fn roles_of(body: Body, ours: ByLetters, theirs: ByLetters) -> List<Role> {
  var roles = body.is_title.map(is_title => Role { is_title })
  for letters, indexes in ours {
    if not theirs.has(letters) { continue }
    for at in indexes { roles[at].is_shared_heading = true }
  }

  roles
}

// The letters of each run of headings, with the sentences of the runs that have those. There are
// runs because editions break a heading's lines differently.
type ByLetters = Map<Text, List<Int>>

// A heading is also listed without its byline.
fn by_letters(body: Body) -> ByLetters {
  var headings = Map<Int, Text>(), found: ByLetters = Map()
  for at, sentence in body.sentences {
    words = unseen.as_read(body.text[sentence.start..sentence.end])
    if not is_heading(words, stands_alone(body.sentences, at)) { continue }
    headings[at] = letters_of(words)
    found.get_or_insert(letters_of(without_byline(words)), []).push(at)
  }

  for first, _ in headings {
    var letters = "", run = List<Int>()
    for at in first..first + longest_run {
      letters.add(headings.get(at) else break)
      run.push(at)
      found.get_or_insert(letters, []).extend(run)
    }
  }

  found
}

fn is_heading(words: Str, is_alone: Bool) -> Bool {
  not has_stop(words) or is_alone and (words.ends_with("?") or words.ends_with("!"))
}

// Whether the sentence at `at` has a paragraph to itself.
fn stands_alone(all: [Span], at: Size) -> Bool {
  (at == 0 or is_set_apart(all[at - 1], all[at]))
    and (at + 1 == all.size or is_set_apart(all[at], all[at + 1]))
}

// Whether there's a blank line or a page break between them.
fn is_set_apart(sentence: Span, next: Span) -> Bool {
  next.from.page > sentence.to.page or next.from.line > sentence.to.line + 1
}

// A byline is the rest of a heading, from a line that begins in lower case.
fn without_byline(heading: Str) -> Text {
  lines = heading.split('\n').list()
  count = lines[1..].find_where(is_lower_case) else return heading
  lines[..count + 1].join("\n")
}
