// How a connection begins and ends. Its first line decides whose session it is.
import net
import server/auth_throttle
import server/config
import server/listener
import ./groups
import ./learner_session
import ./protocol
import ./refusal { Refusal }
import ./replies
import ./tutor_session

pub const options: listener.Options = listener.Options {
  files_per_connection: 0,
  read_timeout: 60s,
  shutdown_timeout: 4s,
}

pub fn handle_connection(edit connection: listener.Connection, tutors: config.Tokens) {
  // `tutors` has only hashes. The tokens themselves are in the environment.
  claim never uses Env

  connection.mark_idle()
  line = connection.read_line(protocol.max_line_size)

  // A bad line closes the connection, since the client may be speaking some other protocol.
  greeting = protocol.parse_greeting(line) else return connection.send(Refusal.bad_request.reply())

  // People may be silent for a whole lesson. TCP keepalive drops those who have gone.
  connection.idle_timeout = forever
  match greeting {
    :tutor(token) => match auth_throttle.verify_token_text(connection.socket, token, tutors) {
      :valid(name) => tutor_session.serve(edit connection, name)
      :invalid => connection.send(Refusal.bad_token.reply())
      :try_later => connection.send(Refusal.try_later.reply())
    }
    :join(group, edition) => learner_session.serve(
      edit connection,
      group,
      edition,
    ) catch Refusal(why) {
      connection.send(why.reply())
    }
    :editions(group) => {
      story = groups.story_of(group) else return connection.send(Refusal.no_story.reply())
      connection.send(replies.editions_reply(story))
    }
  }
}

pub fn send_goodbye(socket: net.Conn, reason: listener.EndReason) {
  match reason {
    :full => _ = Net.write(socket, Refusal.full.reply())
    :too_long => _ = Net.write(socket, Refusal.too_long.reply())
    :draining | :idle | :stopped(_) | :closed | :aborted => {}
  }
}
