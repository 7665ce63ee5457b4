// The connection of a learner.
import server/listener
import ./edition { Edition }
import ./groups
import ./learner { Learner, Notice }
import ./protocol
import ./refusal { Refusal }
import ./replies
import ./spans { is_highlight_in }
import ./story { Story }

pub fn serve(edit connection: listener.Connection, group: Str, edition_name: Str) {
  // **Own text.** A notice is the one that was just worked out from the learner's own group, and is
  // sent from that story's edition of the name that they joined. A page is sent from the edition as
  // they joined it. A story never changes an edition's text.
  claim before groups.story_of(asked) { asked == group }
  claim before send_notice(_, edition, notice) {
    (last Learner.catch_up returned some(due) and due == notice)
      and (last groups.story_of returned some(story)
        and (notice is :ended
          or story.editions.get(edition_name) is some(aligned)
            and identical(edition, aligned.edition.value)))
      and if notice is :at(span) { is_highlight_in(span, edition.text.bytes) }
  }

  claim before send_page(_, edition, _) {
    last Learner.join(_, name) returned joined
      and name == edition_name
      and identical(edition, joined.aligned.edition.value)
  }

  var reader = Learner.join(groups.story_of(group) else fail Refusal.no_story, edition_name)
  joined_edition = reader.aligned.edition
  loop {
    if reader.catch_up(current_story(group)) is some(notice) {
      send_notice(edit connection, reader.aligned.edition.value, notice)
      if notice is :ended { return }
    }

    connection.mark_idle()
    line = connection.read_line_or(
      protocol.max_line_size,
      groups.changes_to(group),
      () => reader.has_news(current_story(group)),
    ) else continue
    if line.is_empty() { continue }
    request =
      protocol.parse_learner_request(line) else return connection.send(Refusal.bad_request.reply())
    match request {
      :away => {
        reader.step_away()
        connection.send(replies.ok)
      }
      :rejoin => {
        reader.rejoin()
        connection.send(replies.ok)
      }
      :page(number) => send_page(edit connection, joined_edition.value, number)
    }
  }
}

fn current_story(group: Str) -> Story {
  groups.story_of(group) else panic("a story is only ever replaced by another")
}

fn send_notice(edit connection: listener.Connection, edition: Edition, notice: Notice) {
  claim before listener.Connection.send(_, bytes) {
    bytes == replies.notice_line(notice, edition).bytes
  }

  if notice is :at(span) { connection.reserve_memory(3 * (span.end - span.start)) }
  connection.send(replies.notice_line(notice, edition))
}

fn send_page(edit connection: listener.Connection, edition: Edition, number: Int) {
  claim before listener.Connection.send(_, bytes) {
    if edition.page(number) is some(page) {
      bytes == replies.page_reply(page).bytes
    } else {
      bytes == "ERR no_place\n".bytes
    }
  }

  page = edition.page(number) else return connection.send(Refusal.no_place.reply())
  connection.reserve_memory(2 * page.size)
  connection.send(replies.page_reply(page))
}
