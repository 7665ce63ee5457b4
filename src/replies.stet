// What a learner is sent, and what a tutor sees when they check it. README.md describes both.
import ./alignment { Alignment }
import ./edition { Edition }
import ./gaps { Gap }
import ./learner { Notice, notice_of }
import ./spans { Span }

pub fn notice_line(notice: Notice, own: Edition) -> Text {
  claim if notice is :at(span) {
    (from, to) = (span.from, span.to)
    result
      == "AT {from.page}:{from.line}:{from.column} {to.page}:{to.line}:{to.column} {own.words_of(span)}\n"
  }

  claim (result == "MISSING\n") == (notice is :missing)

  match notice {
    :waiting => "WAITING\n"
    :missing => "MISSING\n"
    :ended => "ENDED\n"
    :at(span) => span_line("AT", span, own)
  }
}

// One of the tutor's sentences, and then the notice of it for a learner of the aligned edition.
pub fn check_lines(original: Edition, aligned: Alignment, sentence: Size) -> Text {
  spec own = original.sentences[sentence]
  claim result
    == "SENTENCE {own.from} {own.to} {original.words_of(own)}\n"
      + notice_line(notice_of(sentence, aligned), aligned.edition.value)

  span_line("SENTENCE", original.sentences[sentence], original)
    + notice_line(notice_of(sentence, aligned), aligned.edition.value)
}

pub fn gap_line(gap: Gap, original: Edition, other: Edition) -> Text {
  match gap {
    :missing(sentence) => span_line("MISSING", original.sentences[sentence], original)
    :spare(sentence) => span_line("SPARE", other.sentences[sentence], other)
  }
}

fn span_line(label: Str, span: Span, edition: Edition) -> Text {
  "{label} {span.from} {span.to} {edition.words_of(span)}\n"
}

// The reply says how many lines follow, and then has the page's text with its last line ended.
pub fn page_reply(page: Str) -> Text {
  claim result.bytes.cut('\n') is (head, some(body))
    and head == "OK ".bytes + signed_decimal(body.count_of('\n'))
    and (body.size == 0 or body[body.size - 1] == '\n')
    and (body == page.bytes or body == page.bytes + ['\n'] and not page.ends_with("\n"))

  ending = if page.is_empty() or page.ends_with("\n") { "" } else { "\n" }
  "OK {page.count("\n") + ending.size}\n{page}{ending}"
}
