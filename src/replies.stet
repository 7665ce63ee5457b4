// The wording of every notice and reply, apart from the refusals. README.md describes them.
import ./alignment { Alignment }
import ./edition { Edition }
import ./gaps { Gap }
import ./learner { Notice, notice_of }
import ./spans { Span }
import ./story { Story }

pub const ok = "OK\n"

pub fn notice_line(notice: Notice, edition: Edition) -> Text {
  claim if notice is :at(span) {
    (from, to) = (span.from, span.to)
    result
      == "AT {from.page}:{from.line}:{from.column} {to.page}:{to.line}:{to.column} {edition.words_of(span)}\n"
  }

  claim (result == "MISSING\n") == (notice is :missing)

  match notice {
    :waiting => "WAITING\n"
    :missing => "MISSING\n"
    :ended => "ENDED\n"
    :at(span) => span_line("AT", span, edition)
  }
}

pub fn sign_in_reply(group: Str) -> Text { "OK {group}\n" }

pub fn editions_reply(story: Story) -> Text { "OK {story.editions.keys().join(" ")}\n" }

pub fn story_reply(original: Edition) -> Text { "OK {counts_of(original)}\n" }

pub fn edition_reply(aligned: Alignment) -> Text {
  "OK {counts_of(aligned.edition.value)} missing {aligned.missing_count()}\n"
}

fn counts_of(edition: Edition) -> Text {
  "pages {edition.page_count()} sentences {edition.sentences.size}"
}

// The reply to any request that moves the tutor, given the story as that left it.
pub fn place_reply(story: Story) -> Text {
  place = story.place else return ok
  span = story.original.sentences[place]
  lacking = story.editions_missing(place)
  missing = if lacking.is_empty() { "" } else { " missing {lacking.join(" ")}" }
  "OK {span.from} {span.to}{missing}\n"
}

// This begins the reply to a check, and the `check_lines` of each sentence follow it.
pub fn check_header(sentence_count: Size) -> Text { count_line(2 * sentence_count) }

// One of the tutor's sentences, and then the notice of it for a learner of the aligned edition.
pub fn check_lines(original: Edition, aligned: Alignment, sentence: Size) -> Text {
  spec span = original.sentences[sentence]
  claim result
    == "SENTENCE {span.from} {span.to} {original.words_of(span)}\n"
      + notice_line(notice_of(sentence, aligned), aligned.edition.value)

  span_line("SENTENCE", original.sentences[sentence], original)
    + notice_line(notice_of(sentence, aligned), aligned.edition.value)
}

pub fn gaps_reply(gaps: [Gap], original: Edition, other: Edition) -> Text {
  lines = gaps.map(gap => match gap {
    :missing(sentence) => span_line("MISSING", original.sentences[sentence], original)
    :spare(sentence) => span_line("SPARE", other.sentences[sentence], other)
  })

  count_line(lines.size) + lines.join("")
}

// Says how many lines follow.
fn count_line(count: Int) -> Text { "OK {count}\n" }

pub fn correction_reply(highlight: Span?, edition: Edition) -> Text {
  if highlight is some(span) { span_line("OK", span, edition) } else { ok }
}

pub fn reset_reply(changed: Size) -> Text { "OK changed {changed}\n" }

fn span_line(label: Str, span: Span, edition: Edition) -> Text {
  "{label} {span.from} {span.to} {edition.words_of(span)}\n"
}

// The reply says how many lines follow, and then has the page's text with its last line ended.
pub fn page_reply(page: Str) -> Text {
  claim result.bytes.cut('\n') is (head, some(body))
    and head == "OK ".bytes + signed_decimal(body.count_of('\n'))
    and (body.size == 0 or body[body.size - 1] == '\n')
    and (body == page.bytes or body == page.bytes + ['\n'] and not page.ends_with("\n"))

  ending = if page.is_empty() or page.ends_with("\n") { "" } else { "\n" }
  "OK {page.count("\n") + ending.size}\n{page}{ending}"
}
