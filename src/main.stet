// TUTORS=name:token,… broker --listen HOST:PORT
//
// Shares a tutor's place in a story with learners who read other editions of it. README.md has the
// protocol.
import cli
import net
import tasks
import server/auth_throttle
import server/config
import server/listener
import ./groups { Shared }
import ./protocol
import ./talk

// **Only the tutor.** A group's story or place changes only on a connection that has given the
// token of that group's tutor.
claim before groups.begin_story(group, _, _) inside talk.handle_connection {
  last auth_throttle.verify_token_text returned :valid(tutor) and tutor == group
}

claim before groups.change_story(group, _) inside talk.handle_connection {
  last auth_throttle.verify_token_text returned :valid(tutor) and tutor == group
}

claim never uses Shared except [groups.begin_story, groups.change_story, groups.story_of]

data Options is cli.Cli {
  listen: net.Address,  // where tutors and learners connect
}

// The exit code is 2 for a bad setting, and 1 for any other failure.
fn main() {
  Options { listen: address } = cli.read<Options>("broker")
  tutors = config.tokens_from_env("TUTORS")
  if not tutors.names().all(name => protocol.is_name(name)) {
    fail config.exit_error(2, "a name in TUTORS has to be 1 to 64 letters, digits, - or _")
  }

  with Shared = groups.new() {
    has_listened = listener.serve(
      address.host,
      address.port,
      talk.options,
      port => Console.line("listening on {address.line_with_port(port)}"),
      connection => talk.handle_connection(edit connection, tutors),
      talk.send_goodbye,
    )
    if not has_listened { tasks.quit(1) }
  }
}
