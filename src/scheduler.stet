// Decides which pass each question rides on, and runs the passes.
//
// Nothing starves, because a question never changes passes within a scheduler, a pass does a
// limited amount of work whoever joins it, and the first pass is always running. Only an older
// question, which has moved from another scheduler, can put a pass ahead of one that's waiting.
part scheduler/boarding, scheduler/moves, scheduler/rounds, proofs/scheduler

import ./day { Day }
import ./lineup { Lineup }
import ./pass { Kind, Pass, Positive, Reply, Ticket, Trip, are_right, replies_to }
import ./question

const least_seats = 10_000

pub data Limits {
  lanes: Positive = 4,  // How many passes run at once. Each of those holds a copy of a book.
  seats: Positive = least_seats,  // The most effort that a pass's questions add up to.
  stride: Positive = 4096,  // How many events a pass replays in a turn.
}

// A full pass does at least as much work in its answers as in its replay. With fewer seats, a long
// day would be replayed again and again for a few slow questions each time.
pub fn Limits.for_events(count: Size) -> Limits {
  Limits { seats: max(least_seats, count / pass.events_per_effort) }
}

// A shielded scheduler keeps questions from waiting for other clients' follows, and so shares less.
// - separates_short_follows: they get passes of their own kind, and don't count as quick questions.
// - joins_any_follow: a question may ride on a slower pass that has none of its own client's.
// - evens_out_work: in a round, each pass does as much work as the slowest one's stride.
pub table Policy | separates_short_follows: Bool | joins_any_follow: Bool | evens_out_work: Bool {
  sharing        | false                         | true                   | false
  shielded       | true                          | false                  | true
}

// Counts of the work done so far.
pub data Tally { passes: Int = 0, answered: Int = 0, replayed: Int = 0 }

pub type Scheduler {
  pub readonly day: read Day,
  limits: Limits,
  policy: Policy,
  lineup: Lineup,
  pub readonly tally: Tally = Tally {},
  pub readonly passes_moved: Int = 0,  // How many are in another scheduler's tally too.
  pub readonly work_done: Int = 0,     // As the number of events that would take as long to replay.
}
  claim every pass in @lineup.passes { pass.is_through(@day) and not pass.is_empty() }
  claim every i in 0..@lineup.passes.size, j in i..@lineup.passes.size {
    @lineup.passes[i].number <= @lineup.passes[j].number
  }
  claim every pass in @lineup.passes { pass.number <= @tally.passes }
  claim every pass in @lineup.passes {
    pass.work_left(@day, @limits.stride) <= most_work(@day, @limits)
  }
  claim every method {
    identical(@day, old @day) and @limits == old @limits and @policy == old @policy
  }

  // Nothing else puts off the passes that are already there, including a method that's added later.
  claim every method except [ask_in_turn, ask_all_in_turn] {
    every last: Int {
      if last <= old @tally.passes { @work_to_finish(last) <= (old self).work_to_finish(last) }
    }
  }
  claim every method { @tally.passes >= old @tally.passes }

// The most work that one pass ever does.
spec fn most_work(day: Day, limits: Limits) -> Int {
  day.events.size / limits.stride + max(limits.seats, question.most_effort(day.largest))
}

// How many times this ticket is waiting for an answer.
pub spec fn unanswered(passes: [Pass], ticket: Ticket) -> Int {
  passes.sum(pass => pass.carries(ticket))
}

pub spec fn Scheduler.owes(self, ticket: Ticket) -> Int { unanswered(@lineup.passes, ticket) }

// The same, but only on passes that are behind number `last`.
spec fn unanswered_after(passes: [Pass], last: Int, ticket: Ticket) -> Int {
  passes.sum(pass => if pass.number > last { pass.carries(ticket) } else { 0 })
}

// The most work, and so the most rounds, that it can take to finish every pass up to number `last`.
pub spec fn Scheduler.work_to_finish(self, last: Int) -> Int {
  @lineup.passes.sum(pass => if pass.number <= last {
    pass.work_left(@day, @limits.stride)
  } else {
    0
  })
}

// Whether a pass of one could be a pass of the other.
pub spec fn Scheduler.is_like(self, other: Scheduler) -> Bool {
  identical(@day, other.day)
    and @limits.seats == other.limits.seats
    and @limits.stride == other.limits.stride
}

pub fn Scheduler.new(day: Day, limits: Limits, policy: Policy) -> Scheduler {
  claim identical(result.day, day) and result.is_idle()

  Scheduler { day, limits, policy, lineup: Lineup.new(limits.lanes) }
}

pub fn Scheduler.is_idle(self) -> Bool { @lineup.passes.is_empty() }

// Forgets the questions of clients that have gone.
pub fn Scheduler.drop_clients(edit self, gone: Set<Int>) {
  claim every last: Int { @work_to_finish(last) <= (old self).work_to_finish(last) }
  claim every last: Int, ticket: Ticket {
    unanswered_after(@lineup.passes, last, ticket)
      <= unanswered_after(old @lineup.passes, last, ticket)
  }

  // Nobody else's question is lost.
  claim every ticket: Ticket {
    unanswered(@lineup.passes, ticket)
      == if gone.has(ticket.client) { 0 } else { unanswered(old @lineup.passes, ticket) }
  }

  for at in 0..@lineup.passes.size {
    invariant have_lost_no_ground(@lineup.passes, old @lineup.passes, @day, @limits.stride)
    invariant every ticket: Ticket {
      gone.has(ticket.client)
        or unanswered(@lineup.passes, ticket) == unanswered(old @lineup.passes, ticket)
    }

    invariant every ticket: Ticket {
      if gone.has(ticket.client) {
        every i in 0..at { @lineup.passes[i].carries(ticket) == 0 }
      }
    }

    @lineup.pass_at(at).drop_clients(gone)
  }

  @lineup.remove_empty_passes()
}

// Gives up on every question that's waiting, and returns a refusal for each.
pub fn Scheduler.refuse_all(edit self) -> List<Reply> {
  claim @is_idle()
  claim every ticket: Ticket {
    replies_to(ticket, result) == unanswered(old @lineup.passes, ticket)
  }

  claim every reply in result { reply.answer is :refused }

  var refusals = List<Reply>()
  for pass in @lineup.passes { refusals.append(pass.refusals()) }

  @lineup = Lineup.new(@limits.lanes)
  refusals
}

// Take `last` to be tally.passes just after a question is asked. The question is on a pass up to
// `last`, and the first claim limits the work that those need. The claims on Scheduler and its
// methods say that each round lowers that work, and that only an older question can raise it, by
// moving in. The last claim says that the question has left those passes once it reaches 0.
pub proof fn nothing_starves(scheduler: Scheduler, last: Int, ticket: Ticket) {
  claim scheduler.work_to_finish(last)
    <= scheduler.lineup.passes.size * most_work(scheduler.day, scheduler.limits)
  claim unanswered_after(scheduler.lineup.passes, scheduler.tally.passes, ticket) == 0
  claim if scheduler.work_to_finish(last) == 0 {
    unanswered(scheduler.lineup.passes, ticket)
      == unanswered_after(scheduler.lineup.passes, last, ticket)
  }
}
