// The connection of a tutor who has signed in.
import cores
import tasks
import server/config
import server/listener
import ./alignment { Alignment }
import ./edition { Edition }
import ./gaps { gaps_in }
import ./groups
import ./protocol { UploadSize }
import ./refusal { Refusal }
import ./replies
import ./story { Story }

pub fn serve(edit connection: listener.Connection, group: Str) {
  connection.send(replies.sign_in_reply(group))
  loop {
    connection.mark_idle()
    line = connection.read_line(protocol.max_line_size)
    if line.is_empty() { continue }
    request =
      protocol.parse_tutor_request(line) else return connection.send(Refusal.bad_request.reply())
    answer(edit connection, group, request) catch Refusal(why) { connection.send(why.reply()) }

    // In a burst, let the learners have this place before the next one replaces it.
    _ = tasks.sleep(0s)
  }
}

fn answer(edit connection: listener.Connection, group: Str, request: protocol.TutorRequest) {
  reply = match request {
    :story(name, size) => {
      original = read_edition(edit connection, size)
      groups.begin_story(group, name, original)
      replies.story_reply(original.value)
    }
    :edition(name, size) => {
      replies.edition_reply(add_edition(edit connection, group, name, size).value)
    }
    :place(position) =>
      replies.place_reply(groups.change_story(group, story => story.go_to(position)).0)
    :start => replies.place_reply(groups.change_story(group, story => story.go_to_start()).0)
    :next => replies.place_reply(groups.change_story(group, story => story.go_to_next()).0)
    :check(name, page) => return send_check(edit connection, story_of(group), name, page)
    :gaps(name) => list_gaps(story_of(group), name)
    :correct(name, place, selection) => {
      (corrected, highlight) =
        groups.change_story(group, story => story.correct(name, place, selection))
      replies.correction_reply(highlight, corrected.aligned(name).edition.value)
    }
    :reset(name) => replies.reset_reply(groups.change_story(group, story => story.reset(name)).1)
  }

  connection.send(reply)
}

fn story_of(group: Str) -> Story { groups.story_of(group) else fail Refusal.no_story }

// Thousands of sentences may share one long highlight, so the reply is never built whole.
fn send_check(edit connection: listener.Connection, story: Story, name: Str, page: Int) {
  claim before replies.check_lines(original, shown, _) {
    identical(original, story.original.value)
      and story.editions.get(name) is some(aligned)
      and identical(shown, aligned.value)
  }

  aligned = story.aligned(name)
  sentences = story.original.sentences_on(page) else fail Refusal.no_place
  connection.send(replies.check_header(sentences.size))
  for sentence in sentences {
    connection.send(replies.check_lines(story.original.value, aligned.value, sentence))
    if not tasks.yield_now() { fail listener.EndReason.aborted }
  }
}

fn list_gaps(story: Story, name: Str) -> Text {
  aligned = story.aligned(name)
  replies.gaps_reply(gaps_in(aligned.value), story.original.value, aligned.edition.value)
}

fn add_edition(
  edit connection: listener.Connection,
  group: Str,
  name: Str,
  size: Int,
) -> Frozen<Alignment> {
  loaded = read_edition(edit connection, size)
  current = story_of(group)
  current.check_can_add(name)

  // Aligning a novel takes seconds, and the lessons carry on meanwhile.
  connection.flush()
  connection.reserve_memory(current.original.sentences.size * loaded.sentences.size)
  aligned = cores.compute(() => Frozen.of(Alignment(current.original.value, loaded)))
    else fail listener.EndReason.aborted
  _ = groups.change_story(group, story => story.add(current.number, name, aligned))
  aligned
}

fn read_edition(edit connection: listener.Connection, size: Int) -> Frozen<Edition> {
  bytes = connection.read_exact(UploadSize.of(size) else fail listener.EndReason.too_long)
  if not config.has_memory_for_growth(8 * size) { fail Refusal.full }
  Frozen.of(Edition.parse(bytes))
}
