// Decides which pass each question rides on, and which passes run.
//
// Nothing starves, because a question stays on its pass, a pass takes a limited number of turns
// whoever joins it, and passes run in the order that they were made.
import ./day { Day }
import ./pass { Pass, Positive, Reply, Ticket }
import ./replay

pub data Limits {
  lanes: Positive = 4,       // How many passes run at once. Each of those holds a copy of a book.
  seats: Positive = 10_000,  // How many questions one pass ever takes.
  stride: Positive = 4096,   // How many events a pass replays in a turn.
}

// Counts of the work done so far.
pub data Tally { passes: Int = 0, answered: Int = 0, replayed: Int = 0 }

pub type Scheduler {
  day: read Day,
  limits: Limits,
  passes: List<Pass> = [],  // Oldest first. The first `lanes` of them are running.
  pub readonly tally: Tally = Tally {},
}
  claim every pass in @passes { pass.is_through(@day) and not pass.is_empty() }
  claim every i in 0..@passes.size, j in i..@passes.size { @passes[i].number <= @passes[j].number }
  claim every pass in @passes { pass.number <= @tally.passes }
  claim every pass in @passes {
    pass.turns_left(@day.events.size, @limits.stride)
      <= @day.events.size / @limits.stride + @limits.seats
  }
  claim every method { identical(@day, old @day) and @limits == old @limits }

pub spec fn unanswered(passes: [Pass], ticket: Ticket) -> Int {
  passes.sum(pass => pass.carries(ticket))
}

// The most rounds that it can take to finish every pass up to number `last`.
spec fn rounds_left(passes: [Pass], last: Int, events: Int, stride: Positive) -> Int {
  passes.sum(pass => if pass.number <= last { pass.turns_left(events, stride) } else { 0 })
}

// How many times this ticket is on the passes after number `last`.
spec fn unanswered_after(passes: [Pass], last: Int, ticket: Ticket) -> Int {
  passes.sum(pass => if pass.number > last { pass.carries(ticket) } else { 0 })
}

pub spec fn Scheduler.rounds_to_finish(self, last: Int) -> Int {
  rounds_left(@passes, last, @day.events.size, @limits.stride)
}

pub fn Scheduler.new(day: Day, limits: Limits) -> Scheduler {
  claim identical(result.day, day) and result.is_idle()

  Scheduler { day, limits }
}

pub fn Scheduler.is_idle(self) -> Bool { @passes.is_empty() }

pub fn Scheduler.ask(edit self, take ticket: Ticket) {
  claim every last: Int {
    if last <= old @tally.passes { @rounds_to_finish(last) <= (old self).rounds_to_finish(last) }
  }

  claim every last: Int, other: Ticket {
    unanswered_after(@passes, last, other)
      <= unanswered_after(old @passes, last, other) + Int(other == old ticket)
  }

  claim every other: Ticket {
    unanswered(@passes, other) == unanswered(old @passes, other) + Int(other == old ticket)
  }

  stop = @day.position_at(ticket.question.time)
  if @pass_to_join(stop) is some(at) {
    @passes[at].board(ticket, stop)
    prove @passes[at].turns_left(@day.events.size, @limits.stride)
      == (old @passes)[at].turns_left(@day.events.size, @limits.stride)
    prove every last: Int { @rounds_to_finish(last) == (old self).rounds_to_finish(last) }
    return
  }

  @tally.passes += 1
  var fresh = Pass.new(proof_only(@tally.passes), @limits.seats)
  fresh.board(ticket, stop)
  @passes.push(fresh)
}

// Returns none if the question should have a new pass. It prefers a pass whose work it can share,
// then a new one that can start at once, and then any that hasn't gone by.
fn Scheduler.pass_to_join(self, stop: Size) -> Size? {
  sharing = @passes.find_where(pass => pass.can_take(stop) and pass.comes_near(@day, stop))
  if sharing is not none or @passes.size < @limits.lanes { return sharing }
  @passes.find_where(pass => pass.can_take(stop))
}

// Forgets the questions of a client that has gone.
pub fn Scheduler.drop_client(edit self, client: Int) {
  claim every last: Int { @rounds_to_finish(last) <= (old self).rounds_to_finish(last) }
  claim every last: Int, ticket: Ticket {
    unanswered_after(@passes, last, ticket) <= unanswered_after(old @passes, last, ticket)
  }

  claim every ticket: Ticket {
    unanswered(@passes, ticket)
      == if ticket.client == client { 0 } else { unanswered(old @passes, ticket) }
  }

  for at in 0..@passes.size {
    invariant @passes.size == (old @passes).size and every pass in @passes { pass.is_through(@day) }

    invariant every ticket: Ticket {
      ticket.client == client or unanswered(@passes, ticket) == unanswered(old @passes, ticket)
    }

    invariant every ticket: Ticket {
      if ticket.client == client {
        every i in 0..at { @passes[i].carries(ticket) == 0 }
      }
    }

    invariant every i in 0..@passes.size {
      is_no_further_behind(@passes[i], (old @passes)[i], @day.events.size, @limits.stride)
    }

    @passes[at].drop_client(client)
  }

  @passes.retain(pass => not pass.is_empty())
}

// Gives each running pass one turn, and returns the answers that they reached.
pub fn Scheduler.run_round(edit self) -> List<Reply> {
  claim every last: Int {
    @rounds_to_finish(last) <= max((old self).rounds_to_finish(last) - 1, 0)
  }

  claim every last: Int, ticket: Ticket {
    unanswered_after(@passes, last, ticket) <= unanswered_after(old @passes, last, ticket)
  }

  claim every ticket: Ticket {
    unanswered(@passes, ticket)
      == unanswered(old @passes, ticket) - result.count(reply => reply.ticket == ticket)
  }

  claim every reply in result {
    replay.is_right(reply.answer, reply.ticket.question, @day.events)
  }

  var replies = List<Reply>()
  for at in 0..min(@passes.size, @limits.lanes) {
    invariant every pass in @passes { pass.is_through(@day) }
    invariant every reply in replies {
      replay.is_right(reply.answer, reply.ticket.question, @day.events)
    }

    invariant every ticket: Ticket {
      unanswered(@passes, ticket)
        == unanswered(old @passes, ticket) - replies.count(reply => reply.ticket == ticket)
    }

    invariant @passes.size == (old @passes).size and @tally.passes == old @tally.passes
    invariant every i in 0..@passes.size {
      is_no_further_behind(@passes[i], (old @passes)[i], @day.events.size, @limits.stride)
    }

    invariant at == 0
      or @passes[0].turns_left(@day.events.size, @limits.stride)
        < (old @passes)[0].turns_left(@day.events.size, @limits.stride)

    turn = @passes[at].take_turn(@day, @limits.stride)
    @tally.replayed += turn.replayed
    if turn.reply is some(reply) { replies.push(reply) }
  }

  @passes.retain(pass => not pass.is_empty())
  @tally.answered += replies.size
  replies
}

spec fn is_no_further_behind(pass: Pass, was: Pass, events: Int, stride: Positive) -> Bool {
  pass.number == was.number
    and pass.turns_left(events, stride) <= was.turns_left(events, stride)
    and every ticket: Ticket { pass.carries(ticket) <= was.carries(ticket) }
}

// Take `last` to be the newest pass just after a question is asked. The question is on a pass up to
// `last`, and the first claim limits the rounds that those need. The claims on `ask`, `drop_client`
// and `run_round` say that nothing raises that number or moves the question, and that each round
// lowers it. The last claim says that the question is no longer waiting once it reaches 0.
pub proof fn nothing_starves(scheduler: Scheduler, last: Int, ticket: Ticket) {
  spec limits = scheduler.limits
  claim scheduler.rounds_to_finish(last)
    <= scheduler.passes.size * (scheduler.day.events.size / limits.stride + limits.seats)
  claim unanswered_after(scheduler.passes, scheduler.tally.passes, ticket) == 0
  claim if scheduler.rounds_to_finish(last) == 0 {
    unanswered(scheduler.passes, ticket) == unanswered_after(scheduler.passes, last, ticket)
  }
}
