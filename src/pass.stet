// One book that moves forward through the day, and answers the questions riding on it as it reaches
// each one's time.
import ./book { Book }
import ./day { Day }
import ./question { Answer, Effort, Question }
import ./replay

// A replay of this many takes about as long as a unit of effort.
pub const events_per_effort = 256

pub type Positive = Int where it >= 1

// A question, with the connection that it came from and that client's tag for it.
pub data Ticket { client: Int, tag: Text, question: Question }
pub data Reply { ticket: Ticket, answer: Answer }

pub fn effort_of(ticket: Ticket, day: Day) -> Effort {
  question.effort(ticket.question.subject, day.largest)
}

pub spec fn replies_to(ticket: Ticket, replies: [Reply]) -> Int {
  replies.count(reply => reply.ticket == ticket)
}

// Whether each answer is what a replay from the start of the day gives.
pub spec fn are_right(replies: [Reply], day: Day) -> Bool {
  every reply in replies {
    replay.is_right(reply.answer, reply.ticket.question, day.events)
  }
}

data Rider { ticket: Ticket, stop: Size }

pub type Pass {
  pub readonly number: ProofOnly<Int>,  // Passes are numbered in the order that they're made.

  // A question takes a seat for each unit of its effort. It doesn't free them when it leaves, or
  // newer ones could keep a pass from ever reaching a late time, and from making way for another.
  seats: Size,
  book: Book = Book.new(),
  riders: List<Rider> = [],   // The last is the next to be answered.
  clients: Set<Int> = Set(),  // Everyone who has ever boarded.
}
  claim every rider in @riders { @clients.has(rider.ticket.client) }
  claim every rider in @riders { @book.position <= rider.stop }
  claim every i in 0..@riders.size, j in i..@riders.size { @riders[i].stop >= @riders[j].stop }
  claim every method { @number == old @number and @seats <= old @seats }

// Whether the book is this day's, and each rider's stop is at its question's time in this day.
pub spec fn Pass.is_through(self, day: Day) -> Bool {
  day.owns(@book)
    and every rider in @riders { day.is_position_at(rider.stop, rider.ticket.question.time) }
}

// How many times this ticket is on board. A client may repeat a tag and a question.
pub spec fn Pass.carries(self, ticket: Ticket) -> Int {
  @riders.count(rider => rider.ticket == ticket)
}

// The most work that the pass can still do, whoever joins it. A stride counts as 1, and an answer
// as its effort. Each turn either answers a rider or moves on by a whole stride.
pub spec fn Pass.work_left(self, day: Day, stride: Positive) -> Int {
  max(day.events.size - @book.position, 0) / stride
    + @riders.sum(rider => effort_of(rider.ticket, day))
    + @seats
}

// What one turn did.
pub data Turn { replayed: Size, reply: Reply? }

// A new pass is at the start of the day, so any question can join it until its first turn.
pub fn Pass.new(number: ProofOnly<Int>, seats: Size) -> Pass {
  claim result.is_empty() and result.number == number

  Pass { number, seats }
}

pub fn Pass.is_empty(self) -> Bool { @riders.is_empty() }

pub fn Pass.can_take(self, stop: Size, effort: Effort) -> Bool {
  @seats >= effort and @book.position <= stop
}

// Whether the pass will replay events just after the checkpoint for `stop` in any case.
pub fn Pass.comes_near(self, day: Day, stop: Size) -> Bool {
  start = day.checkpoint_for(stop).position
  if @book.position > start { return true }
  riders_after_start = @riders.partition_point(rider => rider.stop >= start)
  nearest = @riders[..riders_after_start].last() else return false
  day.checkpoint_for(nearest.stop).position == start
}

// Adds a question that's to be answered at position `stop`, after any others for that position.
pub fn Pass.board(edit self, take ticket: Ticket, stop: Size, effort: Effort) {
  require @can_take(stop, effort)
  claim every other: Ticket {
    @carries(other) == (old self).carries(other) + Int(other == old ticket)
  }

  @seats -= effort
  @clients.add(ticket.client)
  @riders.insert(@riders.partition_point(rider => rider.stop > stop), Rider { ticket, stop })
}

pub fn Pass.drop_clients(edit self, gone: Set<Int>) {
  claim every ticket: Ticket {
    @carries(ticket) == if gone.has(ticket.client) { 0 } else { (old self).carries(ticket) }
  }

  claim every day: Day {
    if (old self).is_through(day) { @is_through(day) }
  }

  if @clients.has_any(gone) { @riders.retain(rider => not gone.has(rider.ticket.client)) }
}

// Takes one client's questions off, and returns them.
pub fn Pass.withdraw(edit self, client: Int) -> List<Ticket> {
  claim every ticket: Ticket {
    result.count_of(ticket) == if ticket.client == client { (old self).carries(ticket) } else { 0 }
  }

  claim every ticket: Ticket {
    @carries(ticket) == (old self).carries(ticket) - result.count_of(ticket)
  }

  claim every day: Day {
    if (old self).is_through(day) { @is_through(day) }
  }

  if not @clients.has(client) { return [] }
  tickets = @riders.filter(rider => rider.ticket.client == client).map(rider => rider.ticket)
  @riders.retain(rider => rider.ticket.client != client)
  tickets
}

// Returns a refusal for each rider.
pub fn Pass.refusals(self) -> List<Reply> {
  claim every ticket: Ticket { replies_to(ticket, result) == @carries(ticket) }
  claim every reply in result { reply.answer is :refused }

  @riders.map(rider => Reply { ticket: rider.ticket, answer: :refused })
}

// Takes turns until it has done a stride's worth of work, and returns how many events it replayed.
// Most answers are far quicker than a stride. With one turn each, a crowded pass would crawl while
// the others replayed the day again and again for a few riders.
pub fn Pass.take_turns(edit self, day: Day, stride: Positive, edit replies: List<Reply>) -> Int {
  require not @is_empty()
  proved require @is_through(day)
  claim @is_through(day)
  claim @work_left(day, stride) < (old self).work_left(day, stride)
  claim every ticket: Ticket { @carries(ticket) <= (old self).carries(ticket) }
  claim every ticket: Ticket {
    @carries(ticket) + replies_to(ticket, replies)
      == (old self).carries(ticket) + replies_to(ticket, old replies)
  }

  claim if are_right(old replies, day) { are_right(replies, day) }

  var replayed = 0, effort = 0
  while not @is_empty() and replayed + effort * events_per_effort < stride {
    turn = @take_turn(day, stride)
    replayed += turn.replayed
    if turn.reply is some(reply) {
      effort += effort_of(reply.ticket, day)
      replies.push(reply)
    }
  }

  replayed
}

// Moves toward the next rider's stop, and answers that rider if it gets there. It skips to a
// checkpoint if one is on the way, and then replays at most `stride` events.
pub fn Pass.take_turn(edit self, day: Day, stride: Positive) -> Turn {
  require not @is_empty()
  proved require @is_through(day)
  claim @is_through(day)
  claim @work_left(day, stride) < (old self).work_left(day, stride)
  claim every ticket: Ticket {
    @carries(ticket)
      == (old self).carries(ticket) - Int(result.reply is some(reply) and reply.ticket == ticket)
  }

  claim if result.reply is some(reply) {
    replay.is_right(reply.answer, reply.ticket.question, day.events)
  }

  stop = @riders[@riders.size - 1].stop
  checkpoint = day.checkpoint_for(stop)
  if checkpoint.position > @book.position { @book = checkpoint }

  replayed = min(stop - @book.position, stride)
  day.replay(edit @book, @book.position + replayed)
  if @book.position < stop { return Turn { replayed, reply: none } }

  Rider { ticket, .. } = @riders.remove(@riders.size - 1)
  answer = question.answer(@book, ticket.question.subject)
  Turn { replayed, reply: Reply { ticket, answer } }
}
