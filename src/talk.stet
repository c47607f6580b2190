// Handles one connection: it passes on questions as they arrive, and sends replies as they're
// ready.
import net
import tasks
import server/listener { Connection }
import ./day { Day }
import ./desk { Client, Desk }
import ./pass { Ticket }
import ./protocol
import ./question { Question }

// A connection isn't read while its unanswered questions weigh this much. That limits the memory
// that a client can tie up by not reading its replies.
const max_load = 1000
const levels_per_weight = 50

pub const options: listener.Options = listener.Options {
  files_per_connection: 0,
  memory_per_connection: 4 << 20,
  shutdown_timeout: 4s,
  limits: tasks.Limits { cpu: :per_slice(10s), memory: 16 << 20 },
}

type Session {
  client: Client,
  burst: List<Ticket> = [],  // Questions that have been read, but aren't at the desk yet.
  load: Size = 0,            // The weight of every question that has been read and not replied to.
}

fn weight(asked: Question) -> Int {
  match asked.subject {
    :levels(depth) => depth.ceil_div(levels_per_weight)
    :place(_) => 1
  }
}

pub fn handle_connection(edit connection: Connection, day: Day) {
  var session = Session { client: Client.new() }
  session.serve_requests(edit connection, day) catch reason {
    // The client may still be reading, as one is that has only closed its sending side.
    if reason is :closed | :idle | :too_long | :draining {
      session.send_all_replies(edit connection)
    }

    fail reason
  }

  session.send_all_replies(edit connection)
  connection.send("bye not a request\n")
}

// Returns at a line that isn't a request, since the client may be speaking some other protocol.
fn Session.serve_requests(edit self, edit connection: Connection, day: Day) {
  loop {
    @send_ready_replies(edit connection)
    while @load >= max_load { @send_next_replies(edit connection) }
    if @load == 0 { connection.mark_idle() }  // Otherwise a shutdown waits for the replies.

    line = @read_line_unless_reply(edit connection) else continue
    request = protocol.parse(line) else return
    match request.command {
      :ask(asked) => {
        @load += weight(asked)
        @burst.push(Ticket { client: @client.id, tag: request.tag, question: asked })
      }
      :status => connection.send(protocol.status_line(request.tag, day, Desk.tally()))
      :mistake(advice) => connection.send("{request.tag} error {advice}\n")
    }
  }
}

// Returns none if a reply is ready first.
fn Session.read_line_unless_reply(edit self, edit connection: Connection) -> List<u8>? {
  // Between a burst's lines, read_line_or would let the passes run for a whole time slice.
  if connection.buffered().has('\n') { return connection.read_line(protocol.max_line_size) }

  @post_burst()
  connection.read_line_or(protocol.max_line_size, @client.bell(), () => @client.has_reply())
}

// Questions that arrive together are handed over together. Otherwise a pass could set off with the
// first alone, and go by the times of the rest.
fn Session.post_burst(edit self) {
  if not @burst.is_empty() { Desk.ask(replace(edit @burst, [])) }
}

fn Session.send_ready_replies(edit self, edit connection: Connection) {
  while @client.next_reply() is some(reply) {
    @load -= weight(reply.ticket.question)
    connection.send(protocol.answer_line(reply.ticket.tag, reply.answer))
  }
}

fn Session.send_next_replies(edit self, edit connection: Connection) {
  @post_burst()
  connection.flush()
  _ = connection.wait_for(@client.bell(), forever, () => @client.has_reply())
  @send_ready_replies(edit connection)
}

fn Session.send_all_replies(edit self, edit connection: Connection) {
  while @load > 0 { @send_next_replies(edit connection) }
  connection.flush()
  connection.mark_idle()
}

// The listener calls this whenever a connection ends, unless handle_connection returned normally.
pub fn send_goodbye(socket: net.Conn, reason: listener.EndReason) {
  goodbye = match reason {
    :full => "bye server full\n"
    :draining => "bye shutting down\n"
    :idle => "bye idle\n"
    :too_long => "bye line too long\n"
    :stopped(_) | :closed | :aborted => return
  }

  _ = Net.write(socket, goodbye)
}
