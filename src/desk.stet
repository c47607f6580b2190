// Where connections leave questions for the task that runs the passes, and collect its replies.
// Neither side ever waits for the other to be ready.
import shared_state { Queue, SharedState, Table, Visitor }
import tasks
import ./pass { Reply, Ticket }
import ./scheduler { Tally }

pub const notice_posted = tasks.Notify.new()
const reply_delivered = tasks.Notify.new()

pub shared port Desk = SharedState<State>

pub type Notice = asked(List<Ticket>) | left(client: Int)

// The queues are bounded by what talk.stet lets each connection have unanswered.
pub type State {
  last_client: Int = 0,
  notices: Queue<Notice> = Queue(),
  outboxes: Table<Int, Outbox> = Table(),
  tally: Tally = Tally {},
}

type Outbox { replies: Queue<Reply> = Queue() }

fn State.visit_tables(edit self, edit visitor: Visitor) {
  @notices.visit(edit visitor)
  @outboxes.visit_with_rows(edit visitor, Outbox.visit_tables)
}

fn Outbox.visit_tables(edit self, edit visitor: Visitor) { @replies.visit(edit visitor) }

pub fn new() -> SharedState<State> { shared_state.new(State {}, State.visit_tables) }

pub fn tally() -> Tally { shared_state.read(Desk, state => state.tally) }

// A connection's side

// However a connection ends, its Client is dropped, and that withdraws its questions. An id is
// never used again, so a reply that's already on its way can't reach a later connection.
pub unique type Client { pub readonly id: Int } cleanup leave(id)

pub fn Client.new() -> Client {
  id = shared_state.change(Desk, (state, _) => {
    state.last_client += 1
    state.outboxes.put(state.last_client, Outbox {})
    state.last_client
  })

  Client { id }
}

fn leave(client: Int) {
  shared_state.change(Desk, (state, _) => state.outboxes.remove(client))
  post(:left(client))
}

pub fn ask(take tickets: List<Ticket>) { post(:asked(tickets)) }

fn post(notice: Notice) {
  shared_state.change(Desk, (state, tx) => {
    state.notices.push_back(notice)
    tx.wake_all(notice_posted)
  })
}

// This is woken when the client gets a reply.
pub fn Client.bell(self) -> tasks.Notify { reply_delivered.derive(@id) }

pub fn Client.has_reply(self) -> Bool {
  shared_state.read(Desk, state => not state.outboxes.at(@id).replies.is_empty())
}

pub fn Client.next_reply(self) -> Reply? {
  shared_state.change(Desk, (state, _) => state.outboxes.at_to_edit(@id).replies.pop_front())
}

// The passes' side

pub fn has_notice() -> Bool {
  shared_state.read(Desk, state => not state.notices.is_empty())
}

pub fn next_notice() -> Notice? {
  shared_state.change(Desk, (state, _) => state.notices.pop_front())
}

pub fn deliver(replies: [Reply], tally: Tally) {
  shared_state.change(Desk, (state, tx) => {
    state.tally = tally
    for reply in replies {
      edit outbox = state.outboxes.get_to_edit(reply.ticket.client) else continue  // It has left.
      outbox.replies.push_back(reply)
      tx.wake_all(reply_delivered.derive(reply.ticket.client))
    }
  })
}
