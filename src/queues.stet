// The five queues, which of them a connection's new questions join, and when and where they move.
//
// A connection keeps a Standing, which gives it the moves to make. Each goes by way of the desk to
// the dispatcher, which holds the questions.

// A connection with no more unanswered questions than this is light, and doesn't wait for batches.
pub const light_share = 10

pub type Queue =
  | light
  | head  // Questions that were light, until their connection asked more.
  | batch
  | closed  // Batches whose clients have closed their sending sides, and may have gone.
  | tail    // What was left when a connection became light again.

// Each takes one connection's questions to another queue.
pub type Move =
  | to_head                          // Out of the light connections' way.
  | to_closed                        // Out of the open connections' way.
  | to_tail(stays_if_running: Bool)  // Out from behind the batches.

pub fn Move.target(self) -> Queue {
  match self {
    :to_head => :head
    :to_closed => :closed
    :to_tail(_) => :tail
  }
}

// The queues that a move takes questions from. The first gets any lanes that are free, so at a
// close it's the head's few that begin again. A close makes no difference to urgent questions.
pub table sources_of(move: Move, is_urgent: Bool) -> List<Queue> {
  :to_head    | _     => [:light]
  :to_closed  | false => [:batch, :head]
  :to_closed  | true  => []
  :to_tail(_) | false => [:head, :batch, :closed]
  :to_tail(_) | true  => [:head, :batch]
}

// Questions only move down the list of queues, or a connection that kept changing could put one off
// for ever.
claim every move: Move, is_urgent: Bool {
  every source in sources_of(move, is_urgent) { Int(source) < Int(move.target()) }
}

// Whether a question that's on a running pass finishes there.
pub fn Move.stays_if_running(self) -> Bool { self is :to_tail(true) }

pub type Standing {
  pub readonly has_closed: Bool = false,  // Whether it's known to have closed its sending side.
  is_light: Bool = true,

  // Set once it has sent more than a light share together, until it's light again. Otherwise every
  // batch would end with a replay of its own.
  stays_if_running: Bool = false,
}

pub fn Standing.new() -> Standing { Standing {} }

// The one that its new questions join.
pub fn Standing.queue(self) -> Queue {
  if @is_light { :light } else if @has_closed { :closed } else { :batch }
}

// Returns the moves to make before any new questions join, of which there are `sent_together`.
pub fn Standing.update(edit self, is_light: Bool, sent_together: Size) -> List<Move> {
  moves: List<Move> = match (@is_light, is_light) {
    (true, false) if @has_closed => [:to_head, :to_closed]
    (true, false) => [:to_head]
    (false, true) => [:to_tail(@stays_if_running)]
    (true, true) | (false, false) => []
  }

  @is_light = is_light
  @stays_if_running = not is_light and (@stays_if_running or sent_together > light_share)
  moves
}

// Returns the move to make, if there is one.
pub fn Standing.note_close(edit self) -> Move? {
  had_closed = replace(edit @has_closed, true)
  if had_closed or @is_light { none } else { :to_closed }
}
