// Handles one connection: it reads each request and sends the reply.
import net
import server/listener
import ./day { Day }
import ./protocol
import ./question

pub const options: listener.Options = listener.Options {
  files_per_connection: 0,
  shutdown_timeout: 4s,
}

pub fn handle_connection(edit connection: listener.Connection, day: Day) {
  loop {
    connection.mark_idle()
    line = connection.read_line(protocol.max_line_size)

    // This closes the connection, since the client may be speaking some other protocol.
    request = protocol.parse(line) else return connection.send("bye not a request\n")
    match request.command {
      :ask(asked) => {
        position = day.position_at(asked.time)
        var book = copy day.checkpoint_for(position)
        day.replay(edit book, position)
        connection.send(protocol.answer_line(request.tag, question.answer(book, asked.subject)))
      }
      :mistake(advice) => connection.send("{request.tag} error {advice}\n")
      :status => {
        sizes = "events {day.events.size} checkpoints {day.checkpoints.size}"
        connection.send("{request.tag} status {sizes}\n")
      }
    }
  }
}

// The listener calls this whenever a connection ends, unless handle_connection returned normally.
pub fn send_goodbye(socket: net.Conn, reason: listener.EndReason) {
  goodbye = match reason {
    :full => "bye server full\n"
    :draining => "bye shutting down\n"
    :idle => "bye idle\n"
    :too_long => "bye line too long\n"
    :stopped(_) | :closed | :aborted => return
  }

  _ = Net.write(socket, goodbye)
}
