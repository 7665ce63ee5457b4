// The connection of a tutor who has signed in.
import server/config
import server/listener
import ./edition { Edition }
import ./groups
import ./protocol { UploadSize }
import ./refusal { Refusal }
import ./story { Story }

pub fn serve(edit connection: listener.Connection, group: Str) {
  connection.send("OK {group}\n")
  loop {
    connection.mark_idle()
    line = connection.read_line(protocol.max_line_size)
    if line.is_empty() { continue }
    request = protocol.parse_tutor_request(line) else return connection.send("ERR bad_request\n")
    reply = run(edit connection, group, request) catch Refusal(why) { "ERR {why.name}" }
    connection.send("{reply}\n")
  }
}

fn run(edit connection: listener.Connection, group: Str, request: protocol.TutorRequest) -> Text {
  match request {
    :story(_, size) => {
      original = read_edition(edit connection, size)
      groups.begin_story(group, original)
      "OK pages {original.page_count()} sentences {original.sentences.size}"
    }
    :place(position) => describe_place(groups.change_story(group, story => story.go_to(position)))
    :next => describe_place(groups.change_story(group, story => story.go_to_next()))
  }
}

fn describe_place(story: Story) -> Text {
  span = story.original.sentences[story.place else panic("the tutor has just moved")]
  "OK {span.from} {span.to}"
}

fn read_edition(edit connection: listener.Connection, size: Int) -> Frozen<Edition> {
  bytes = connection.read_exact(UploadSize.of(size) else fail listener.EndReason.too_long)
  if not config.has_memory_for_growth(8 * size) { fail Refusal.full }
  Frozen.of(Edition.parse(bytes))
}
