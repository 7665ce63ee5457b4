// What a learner is sent. README.md describes it.
import ./edition { Edition }
import ./learner { Notice }

pub fn notice_line(notice: Notice, own: Edition) -> Text {
  claim if notice is :at(span) {
    (from, to) = (span.from, span.to)
    result
      == "AT {from.page}:{from.line}:{from.column} {to.page}:{to.line}:{to.column} {own.words_of(span)}\n"
  }

  claim (result == "MISSING\n") == (notice is :missing)

  match notice {
    :waiting => "WAITING\n"
    :missing => "MISSING\n"
    :ended => "ENDED\n"
    :at(span) => "AT {span.from} {span.to} {own.words_of(span)}\n"
  }
}

// The reply says how many lines follow, and then has the page's text with its last line ended.
pub fn page_reply(page: Str) -> Text {
  claim result.bytes.cut('\n') is (head, some(body))
    and head == "OK ".bytes + signed_decimal(body.count_of('\n'))
    and (body.size == 0 or body[body.size - 1] == '\n')
    and (body == page.bytes or body == page.bytes + ['\n'] and not page.ends_with("\n"))

  ending = if page.is_empty() or page.ends_with("\n") { "" } else { "\n" }
  "OK {page.count("\n") + ending.size}\n{page}{ending}"
}
