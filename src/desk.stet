// Where connections leave questions for the task that runs the passes, and collect its replies.
// Neither side ever waits for the other to be ready.
must only panic explicitly  // A panic in the middle of a change would end the server.

import tasks
import ./pass { Positive, Reply, Ticket }
import ./queues { Move, Queue }
import ./scheduler { Tally }

pub const notice_posted = tasks.Notify.new()
const reply_delivered = tasks.Notify.new()

pub type Notice = asked(List<Ticket>, Queue) | moved(client: Int, move: Move) | left(client: Int)

pub port Desk {
  // A connection's side
  join() -> Int
  leave(client: Int)
  next_serial() -> Int
  ask(take tickets: List<Ticket>, queue: Queue)
  move(client: Int, move: Move)
  has_reply(client: Int) readonly -> Bool

  next_reply(client: Int) -> Reply?
    // Nobody is ever handed another client's reply.
    claim if result is some(reply) { reply.ticket.client == client }

  borrow_spare_room(client: Int, questions: Positive, has_closed: Bool) -> Bool
  tally() readonly -> Tally
  signal_time() readonly -> MonotonicTime?
  is_taking_requests() readonly -> Bool

  // The passes' side
  has_notice() readonly -> Bool
  take_notices() -> List<Notice>
  note_signal(time: MonotonicTime)
  run_out_of_time()
  is_out_of_time() readonly -> Bool
  stop_taking_requests()
  deliver(replies: [Reply], tally: Tally)
}

// One open connection at a time may have more than its usual share of questions on the passes, and
// so may one that has closed. Each reply pays some back as soon as it's delivered, so a client
// can't keep the room by reading slowly.
data Loan { client: Int, questions: Positive }
type SpareRoom { loan: Loan? = none }

fn SpareRoom.lend(edit self, wanted: Loan) -> Bool {
  if @loan is some(loan) and loan.client != wanted.client { return false }
  @loan = wanted
  true
}

fn SpareRoom.note_reply(edit self, client: Int) {
  if @loan is some(loan) and loan.client == client {
    @loan = Positive.of(loan.questions - 1).map(questions => Loan { client, questions })
  }
}

fn SpareRoom.take_back(edit self, client: Int) {
  if @loan?.client == client { @loan = none }
}

// The notices and outboxes are bounded by what talk.stet lets each connection have unanswered.
pub shared type State {
  last_client: Int = 0,
  last_serial: Int = 0,
  notices: List<Notice> = [],
  outboxes: Map<Int, Deque<Reply>> = Map(),
  open_room: SpareRoom = SpareRoom {},
  closed_room: SpareRoom = SpareRoom {},
  latest_tally: Tally = Tally {},
  signaled_at: MonotonicTime? = none,
  has_time: Bool = true,  // Until a shutdown's grace is over.
  takes_requests: Bool = true,
}
  claim every client, outbox in @outboxes {
    client <= @last_client and every reply in outbox.items() { reply.ticket.client == client }
  }
  claim every method { @last_client >= old @last_client }

  claim every method except [run_out_of_time] { @has_time == old @has_time }

  // Notices and replies only come and go by these methods, whose own claims say how.
  claim every method except [leave, ask, move, take_notices] { @notices == old @notices }
  claim every method except [join, leave, next_reply, deliver] {
    identical(@outboxes, old @outboxes)
  }

// The replies that are waiting for a client, or none if it isn't connected.
spec fn State.waiting_for(self, client: Int) -> [Reply]? {
  if @outboxes.get(client) is some(outbox) { outbox.items() } else { none }
}

pub fn State.new() -> State {
  claim result.has_time

  State {}
}

pub State is Desk {
  fn join(edit self) -> Int {
    // An id is never used again, so a reply that's on its way can't reach a later connection.
    claim result > old @last_client and @waiting_for(result) == some([])
    claim every other: Int {
      other == result or @waiting_for(other) == (old self).waiting_for(other)
    }

    @last_client += 1
    @outboxes[@last_client] = Deque()
    @last_client
  }

  fn leave(edit self, client: Int) {
    claim @notices == old @notices + [:left(client)] and @waiting_for(client) is none
    claim every other: Int {
      other == client or @waiting_for(other) == (old self).waiting_for(other)
    }

    @outboxes.swap_remove(client)
    @open_room.take_back(client)
    @closed_room.take_back(client)
    @notices.push(:left(client))
    notice_posted.wake_all()
  }

  fn next_serial(edit self) -> Int {
    @last_serial += 1
    @last_serial
  }

  fn ask(edit self, take tickets: List<Ticket>, queue: Queue) {
    claim @notices == old @notices + [:asked(old tickets, queue)]

    @notices.push(:asked(tickets, queue))
    notice_posted.wake_all()
  }

  fn move(edit self, client: Int, move: Move) {
    claim @notices == old @notices + [:moved(client, move)]

    if move is :to_closed { @open_room.take_back(client) }
    @notices.push(:moved(client, move))
    notice_posted.wake_all()
  }

  fn has_reply(self, client: Int) -> Bool {
    claim result == (@waiting_for(client) is some(waiting) and waiting.size > 0)

    @outboxes.get(client) is some(outbox) and not outbox.is_empty()
  }

  fn next_reply(edit self, client: Int) -> Reply? {
    // Each reply is handed out once, in the order that they were delivered.
    claim if (old self).waiting_for(client) is some(waiting) {
      result == waiting.first() and @waiting_for(client) == waiting[min(waiting.size, 1)..]
    } else {
      result is none and @waiting_for(client) is none
    }

    claim every other: Int {
      other == client or @waiting_for(other) == (old self).waiting_for(other)
    }

    edit outbox = @outboxes.get(client) else return none
    outbox.pop_front()
  }

  fn borrow_spare_room(edit self, client: Int, questions: Positive, has_closed: Bool) -> Bool {
    edit room = if has_closed { @closed_room } else { @open_room }
    room.lend(Loan { client, questions })
  }

  fn tally(self) -> Tally { @latest_tally }

  fn signal_time(self) -> MonotonicTime? { @signaled_at }

  fn is_taking_requests(self) -> Bool { @takes_requests }

  fn has_notice(self) -> Bool {
    claim result == (@notices.size > 0)

    not @notices.is_empty()
  }

  fn take_notices(edit self) -> List<Notice> {
    claim result == old @notices and @notices.is_empty()

    replace(edit @notices, [])
  }

  fn note_signal(edit self, time: MonotonicTime) { @signaled_at = time }

  fn run_out_of_time(edit self) { @has_time = false }

  fn is_out_of_time(self) -> Bool {
    claim result == not @has_time

    not @has_time
  }

  fn stop_taking_requests(edit self) {
    @takes_requests = false
    for client, _ in @outboxes { reply_delivered.derive(client).wake_all() }
  }

  fn deliver(edit self, replies: [Reply], tally: Tally) {
    // Each client that's still connected gets just its own replies, once each.
    claim every client: Int {
      has_gained(@waiting_for(client), (old self).waiting_for(client), replies, client)
    }

    @latest_tally = tally
    for reply in replies {
      edit outbox = @outboxes.get(reply.ticket.client) else continue  // It has left.
      outbox.push_back(reply)
      @open_room.note_reply(reply.ticket.client)
      @closed_room.note_reply(reply.ticket.client)
      reply_delivered.derive(reply.ticket.client).wake_all()
    }
  }
}

spec fn has_gained(now: [Reply]?, before: [Reply]?, replies: [Reply], client: Int) -> Bool {
  if before is some(waiting) {
    now == waiting + replies.filter(reply => reply.ticket.client == client)
  } else {
    now is none
  }
}

// However a connection ends, its Client is dropped, and that withdraws its questions.
pub unique type Client { pub readonly id: Int } cleanup Desk.leave(id)

pub fn Client.new() -> Client { Client { id: Desk.join() } }

// This is woken when the client gets a reply, and when a shutdown stops taking requests.
pub fn Client.bell(self) -> tasks.Notify { reply_delivered.derive(@id) }

pub fn Client.has_reply(self) -> Bool { Desk.has_reply(@id) }

pub fn Client.next_reply(self) -> Reply? { Desk.next_reply(@id) }
