// Handles one connection: it passes on questions as they arrive, and sends replies as they're
// ready. ending.stet says how it ends.
import tasks
import server/listener { Connection, EndReason }
import ./book { Extent }
import ./day { Day }
import ./desk { Client, Desk }
import ./ending
import ./pass { Reply, Ticket }
import ./protocol
import ./question { Question }
import ./queues { Standing, light_share }

// A connection isn't read while its unanswered questions weigh this much. That limits the memory
// that a client can tie up by not reading its replies, and the work that it can put ahead of
// others.
const max_load = 10_000
const levels_per_weight = 5
const steps_per_weight = 5

// Nor is it read while it has this many, unless it can borrow the desk's spare room. The more that
// the server takes in, the more of them share a pass. But if every connection could have ten times
// as many, a newcomer to a busy server would wait ten times as long.
const usual_share = 1000

// Replies that are ready go out together, up to this weight. With a write for each, a shutdown's
// millions of refusals would take most of its time.
const weight_per_write = 1000

pub const options: listener.Options = listener.Options {
  files_per_connection: 0,
  memory_per_connection: 4 << 20,
  write_timeout: ending.longest_stall,
  shutdown_timeout: ending.shutdown_time,
  queues_new_callers: false,  // Or a newcomer would wait for a round for each batch that's in line.
  limits: tasks.Limits { cpu: :per_slice(10s), memory: 16 << 20 },
}

type Session {
  client: Client,
  largest: Extent,           // The most that the day's book ever holds.
  burst: List<Ticket> = [],  // Questions that have been read, but aren't at the desk yet.
  open: Size = 0,            // How many questions have been read and not replied to.
  load: Size = 0,            // What those weigh.
  standing: Standing = Standing.new(),
}
  claim every ticket in @burst { ticket.client == @client.id }

fn weight(asked: Question, largest: Extent) -> Int {
  match asked.subject {
    :levels(depth) => question.levels_listed(depth, largest).ceil_div(levels_per_weight)
    // However slow they are, the usual share has to fit, or hundreds couldn't share a pass.
    :place(_) => min(question.effort(asked.subject, largest), max_load / usual_share)
    :follow(span) => max(span.count.ceil_div(steps_per_weight), max_load / usual_share)
  }
}

// Returns whether it may take in another question, and borrows the spare room if that needs it.
// The ready replies have to be sent first, so that the passes still owe all the open ones.
fn Session.reserve_room(self) -> Bool {
  @load < max_load
    and (@open < usual_share
      or Desk.borrow_spare_room(@client.id, @open + 1 - usual_share, @standing.has_closed))
}

// Questions that are still unread count too, or a batch of the deepest would be light, five at a
// time.
fn Session.is_light(self, unread: [u8]) -> Bool {
  var unanswered = @open
  for line in unread.split_inclusive('\n') {
    if unanswered > light_share { break }
    if line.ends_with("\n") and protocol.is_question(line) { unanswered += 1 }
  }

  unanswered <= light_share
}

fn Session.accept(edit self, tag: Str, asked: Question) {
  claim questions_on(@burst) == questions_on(old @burst) + [(Text(tag), asked)]
  claim @open == old @open + 1

  @open += 1
  @load += weight(asked, @largest)
  @burst.push(Ticket { client: @client.id, tag, question: asked, serial: Desk.next_serial() })
}

pub fn handle_connection(edit connection: Connection, day: Day) {
  // It only asks and collects under the id that it was given.
  claim Desk.join.calls.size <= 1
  claim before Desk.ask(tickets, _) {
    last Desk.join returned id and every ticket in tickets { ticket.client == id }
  }

  claim before Desk.next_reply(client) { last Desk.join returned id and client == id }

  // It begins no read once a shutdown has stopped taking requests.
  claim before Session.read_line_unless_reply { last Desk.is_taking_requests returned true }

  // Each line that's read is parsed, once.
  claim before protocol.parse(line) {
    last Session.read_line_unless_reply returned some(latest)
      and latest == line
      and lines_read() == protocol.parse.calls.size + 1
  }

  claim lines_read() == protocol.parse.calls.size

  // Whenever it waits, the desk has had just the questions on those lines, once each and in order.
  claim before Connection.read_line_or { questions_posted() == questions_read() }
  claim before Connection.read_line(reader, _) {
    reader.buffered().has('\n') or questions_posted() == questions_read()
  }

  claim before Connection.wait_for { questions_posted() == questions_read() }
  claim before Session.wait_for_line { questions_posted() == questions_read() }

  // Each reply that it collects is sent, once.
  claim before send_replies(_, replies) {
    last Session.collect_replies returned latest
      and latest == replies
      and replies_collected() == replies_sent() + replies.size
  }

  // Unless the connection is broken off, it has sent as many replies as it read questions.
  claim fails :aborted or replies_sent() == questions_read().size

  socket = connection.socket
  var session = Session { client: Client.new(), largest: day.largest }
  session.serve_requests(edit connection, day) catch reason {
    prove questions_posted() + questions_on(session.burst) == questions_read()

    // The client may still be reading, as one is that has only closed its sending side.
    if reason is :closed { session.note_close() }
    if reason is not :aborted {
      ending.send_last_replies(socket, () => session.send_all_replies(edit connection))
    }

    fail reason
  }

  ending.send_last_replies(socket, () => session.send_all_replies(edit connection))
  ending.send_goodbye_for_non_request(socket)
}

// Returns at a line that isn't a request, since the client may be speaking some other protocol.
fn Session.serve_requests(edit self, edit connection: Connection, day: Day) {
  proved require @burst.is_empty() and @open == 0
  claim questions_posted() + questions_on(@burst) == questions_read()
  claim fails :aborted or @open == questions_read().size - replies_sent()
  claim fails :aborted or replies_collected() == replies_sent()

  loop {
    invariant @is_accounted_for()

    @send_ready_replies(edit connection)
    while not @reserve_room() {
      invariant @is_accounted_for()

      @send_next_replies(edit connection)
    }

    if @open == 0 { connection.mark_idle() }  // Otherwise a shutdown waits for the replies.

    if not Desk.is_taking_requests() { fail EndReason.draining }
    line = @read_line_unless_reply(edit connection) else continue
    request = protocol.parse(line) else return
    match request.command {
      :ask(asked) => @accept(request.tag, asked)
      :status => connection.send(protocol.status_line(request.tag, day, Desk.tally()))
      :mistake(advice) => connection.send("{request.tag} error {advice}\n")
    }
  }
}

// Returns none if a reply is ready first.
fn Session.read_line_unless_reply(edit self, edit connection: Connection) -> List<u8>? {
  // It takes just that line from the connection, so none is skipped.
  claim if succeeds and result is some(line) {
    connection.consumed
      == old connection.consumed + line + listener.line_ending(connection.had_crlf)
  } else {
    connection.consumed == old connection.consumed
  }

  // Between a burst's lines, read_line_or would let the passes run for a whole time slice.
  if connection.buffered().has('\n') { return connection.read_line(protocol.max_line_size) }

  @post_burst(connection.buffered())

  // A client isn't idle while it's owed a reply, so its silence counts from the last one.
  connection.idle_timeout = if @open == 0 { options.idle_timeout } else { forever }
  if @open == 0 {
    @wait_for_line(edit connection)
    return connection.read_line(protocol.max_line_size)
  }

  connection.read_line_or(protocol.max_line_size, @client.bell(), () => @client.has_reply())
}

// Waits until there's a whole line, or too much for one. read_line would go on waiting once a
// shutdown had stopped taking requests, and read_line_or would count the client's silence from its
// last request.
fn Session.wait_for_line(self, edit connection: Connection) {
  longest = protocol.max_line_size + "\r".size
  while not connection.buffered().has('\n') and connection.buffered_size() <= longest {
    match connection.wait_for_more_input_or(
      @client.bell(),
      options.idle_timeout,
      () => not Desk.is_taking_requests(),
    ) {
      :input => {}
      :condition_met => fail EndReason.draining
      :timed_out => fail EndReason.idle
    }
  }
}

// Questions that arrive together are handed over together. Otherwise a pass could set off with the
// first alone, and go by the times of the rest.
fn Session.post_burst(edit self, unread: [u8]) {
  claim questions_posted() == questions_on(old @burst) and @burst.is_empty()

  // A batch never joins the light queue, and ten or fewer always do if no more input is in hand.
  claim before Desk.ask(_, queue) {
    if queue is :light { old @open <= 10 } else { old @open > 10 or not unread.is_empty() }
  }

  // An open connection's questions never join the closed ones.
  claim before Desk.ask(_, queue) { queue is not :closed or old @standing.has_closed }

  is_light = @is_light(unread)
  for move in @standing.update(is_light, @burst.size) { Desk.move(@client.id, move) }
  if not @burst.is_empty() { Desk.ask(replace(edit @burst, []), @standing.queue()) }
}

fn Session.note_close(edit self) {
  if @standing.note_close() is some(move) { Desk.move(@client.id, move) }
}

fn Session.send_ready_replies(edit self, edit connection: Connection) {
  claim if succeeds {
    replies_sent() == old @open - @open and replies_collected() == replies_sent()
  } else {
    fails :aborted
  }

  while @client.has_reply() {
    invariant replies_sent() == old @open - @open and replies_collected() == replies_sent()

    @open -= send_replies(edit connection, @collect_replies())
  }
}

// Takes as many of the replies that are ready as go in one write.
fn Session.collect_replies(edit self) -> List<Reply> {
  claim result == Desk.next_reply.calls.filter_map(call => call.result else none)
  claim replies_collected() == result.size

  var replies = List<Reply>()
  load_before = @load
  while load_before - @load < weight_per_write and @client.next_reply() is some(reply) {
    @load -= weight(reply.ticket.question, @largest)
    replies.push(reply)
  }

  replies
}

// Returns how many it sent.
fn send_replies(edit connection: Connection, replies: [Reply]) -> Size {
  claim before Connection.send(_, bytes) {
    bytes
      == replies.map(reply => protocol.answer_line(reply.ticket.tag, reply.answer)).join("").bytes
  }

  claim Connection.send.calls.size <= 1
  claim if succeeds {
    Connection.send returned _ and result == replies.size
  } else {
    fails :aborted
  }

  var lines = ""
  for reply in replies {
    lines.add(protocol.answer_line(reply.ticket.tag, reply.answer))
  }

  connection.send(lines) catch _ { fail EndReason.aborted }
  replies.size
}

fn Session.send_next_replies(edit self, edit connection: Connection) {
  @post_burst(connection.buffered())
  connection.flush()
  woken_by = connection.wait_for(@client.bell(), forever, () => @client.has_reply())
  if woken_by is :peer_closed { @note_close() }
  @send_ready_replies(edit connection)
}

// If it can't, it fails with :aborted, so that the client gets no goodbye.
fn Session.send_all_replies(edit self, edit connection: Connection) {
  claim if succeeds { replies_sent() == old @open } else { fails :aborted }
  claim before Connection.wait_for { questions_posted() == questions_on(old @burst) }

  while @open > 0 {
    invariant replies_sent() == old @open - @open and replies_collected() == replies_sent()
    invariant questions_posted() + questions_on(@burst) == questions_on(old @burst)

    @send_next_replies(edit connection) catch _ { fail EndReason.aborted }
  }

  connection.flush()
  connection.mark_idle()
}

// These are about what one connection has done so far.

spec fn Session.is_accounted_for(self) -> Bool {
  questions_posted() + questions_on(@burst) == questions_read()
    and @open == questions_read().size - replies_sent()
    and replies_collected() == replies_sent()
}

spec fn lines_read() -> Int {
  Session.read_line_unless_reply.calls.count(call => call.result is some(some(_)))
}

spec fn questions_read() -> [(Text, Question)] {
  protocol.parse.calls.filter_map(call => {
    if call.result is some(some(request)) and request.command is :ask(asked) {
      (request.tag, asked)
    } else {
      none
    }
  })
}

spec fn questions_posted() -> [(Text, Question)] {
  Desk.ask.calls.flat_map(call => questions_on(call.args.tickets))
}

spec fn questions_on(tickets: [Ticket]) -> [(Text, Question)] {
  tickets.map(ticket => (ticket.tag, ticket.question))
}

spec fn replies_collected() -> Int {
  Desk.next_reply.calls.count(call => call.result is some(some(_)))
}

spec fn replies_sent() -> Int { send_replies.calls.sum(call => call.result else 0) }
