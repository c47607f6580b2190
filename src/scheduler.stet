// Decides which pass each question rides on, and which passes run.
//
// Nothing starves, because a question stays on its pass, a pass takes a limited number of turns
// whoever joins it, and passes run in the order that they were made.
import ./day { Day }
import ./pass { Pass, Positive, Reply, Ticket }
import ./replay

pub data Limits {
  lanes: Positive = 4,       // How many passes run at once. Each of those holds a copy of a book.
  seats: Positive = 10_000,  // How many questions one pass ever takes.
  stride: Positive = 4096,   // How many events a pass replays in a turn.
}

// Counts of the work done so far.
pub data Tally { passes: Int = 0, answered: Int = 0, replayed: Int = 0 }

pub type Scheduler {
  day: read Day,
  limits: Limits,
  passes: List<Pass> = [],  // Oldest first. The first `lanes` of them are running.
  pub readonly tally: Tally = Tally {},
}
  claim every pass in @passes { pass.is_through(@day) and not pass.is_empty() }
  claim every method { identical(@day, old @day) and @limits == old @limits }

pub spec fn unanswered(passes: [Pass], ticket: Ticket) -> Int {
  passes.sum(pass => pass.carries(ticket))
}

pub fn Scheduler.new(day: Day, limits: Limits) -> Scheduler {
  claim identical(result.day, day) and result.is_idle()

  Scheduler { day, limits }
}

pub fn Scheduler.is_idle(self) -> Bool { @passes.is_empty() }

pub fn Scheduler.ask(edit self, take ticket: Ticket) {
  claim every other: Ticket {
    unanswered(@passes, other) == unanswered(old @passes, other) + Int(other == old ticket)
  }

  stop = @day.position_at(ticket.question.time)
  if @pass_to_join(stop) is some(at) { return @passes[at].board(ticket, stop) }

  var fresh = Pass.new(@limits.seats)
  fresh.board(ticket, stop)
  @passes.push(fresh)
  @tally.passes += 1
}

// Returns none if the question should have a new pass. It prefers a pass whose work it can share,
// then a new one that can start at once, and then any that hasn't gone by.
fn Scheduler.pass_to_join(self, stop: Size) -> Size? {
  sharing = @passes.find_where(pass => pass.can_take(stop) and pass.comes_near(@day, stop))
  if sharing is not none or @passes.size < @limits.lanes { return sharing }
  @passes.find_where(pass => pass.can_take(stop))
}

// Forgets the questions of a client that has gone.
pub fn Scheduler.drop_client(edit self, client: Int) {
  claim every ticket: Ticket {
    unanswered(@passes, ticket)
      == if ticket.client == client { 0 } else { unanswered(old @passes, ticket) }
  }

  for at in 0..@passes.size {
    invariant @passes.size == (old @passes).size and every pass in @passes { pass.is_through(@day) }

    invariant every ticket: Ticket {
      ticket.client == client or unanswered(@passes, ticket) == unanswered(old @passes, ticket)
    }

    invariant every ticket: Ticket {
      if ticket.client == client {
        every i in 0..at { @passes[i].carries(ticket) == 0 }
      }
    }

    @passes[at].drop_client(client)
  }

  @passes.retain(pass => not pass.is_empty())
}

// Gives each running pass one turn, and returns the answers that they reached.
pub fn Scheduler.run_round(edit self) -> List<Reply> {
  claim every ticket: Ticket {
    unanswered(@passes, ticket)
      == unanswered(old @passes, ticket) - result.count(reply => reply.ticket == ticket)
  }

  claim every reply in result {
    replay.is_right(reply.answer, reply.ticket.question, @day.events)
  }

  var replies = List<Reply>()
  for at in 0..min(@passes.size, @limits.lanes) {
    invariant every pass in @passes { pass.is_through(@day) }
    invariant every reply in replies {
      replay.is_right(reply.answer, reply.ticket.question, @day.events)
    }

    invariant every ticket: Ticket {
      unanswered(@passes, ticket)
        == unanswered(old @passes, ticket) - replies.count(reply => reply.ticket == ticket)
    }

    turn = @passes[at].take_turn(@day, @limits.stride)
    @tally.replayed += turn.replayed
    if turn.reply is some(reply) { replies.push(reply) }
  }

  @passes.retain(pass => not pass.is_empty())
  @tally.answered += replies.size
  replies
}
