// The connection of a learner.
import server/listener
import ./edition { Edition }
import ./groups
import ./learner { Learner, Notice }
import ./protocol
import ./refusal { Refusal }
import ./story { Story }

pub fn serve(edit connection: listener.Connection, group: Str, edition_name: Str) {
  var reader = Learner.join(groups.story_of(group) else fail Refusal.no_story, edition_name)
  loop {
    if reader.catch_up(current_story(group)) is some(notice) {
      send_notice(edit connection, reader, notice)
      if notice is :ended { return }
    }

    connection.mark_idle()
    line = connection.read_line_or(
      protocol.max_line_size,
      groups.changes_to(group),
      () => reader.has_news(current_story(group)),
    ) else continue
    if line.is_empty() { continue }
    request = protocol.parse_learner_request(line) else return connection.send("ERR bad_request\n")
    match request {
      :away => {
        reader.step_away()
        connection.send("OK\n")
      }
      :rejoin => {
        reader.rejoin()
        connection.send("OK\n")
      }
      :page(number) => send_page(edit connection, reader.aligned.edition.value, number)
    }
  }
}

fn current_story(group: Str) -> Story {
  groups.story_of(group) else panic("a story is only ever replaced by another")
}

fn send_notice(edit connection: listener.Connection, reader: Learner, notice: Notice) {
  match notice {
    :waiting => connection.send("WAITING\n")
    :missing => connection.send("MISSING\n")
    :ended => connection.send("ENDED\n")
    :at(span) => {
      connection.reserve_memory(3 * (span.end - span.start))
      connection.send("AT {span.from} {span.to} {reader.aligned.edition.words_of(span)}\n")
    }
  }
}

fn send_page(edit connection: listener.Connection, own: Edition, number: Int) {
  page = own.page(number) else return connection.send("ERR no_place\n")
  connection.reserve_memory(2 * page.size)
  ending = if page.is_empty() or page.ends_with("\n") { "" } else { "\n" }
  connection.send("OK {page.count("\n") + ending.size}\n{page}{ending}")
}
