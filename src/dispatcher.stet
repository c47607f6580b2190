// Holds the questions of all five queues. Each queue has a scheduler for its ordinary questions,
// and all but the closed one have another for urgent ones.
//
// No scheduler can starve another, because each has its own lanes, and they all run in every round.
import ./day { Day }
import ./pass { Reply, Ticket, are_right, replies_to }
import ./queues { Move, Queue, sources_of }
import ./scheduler { Limits, Scheduler, Tally }

const scheduler_count = 9

type SchedulerIndex = Int where 0 <= it < scheduler_count

// Urgent questions can't all count as light, since a whole batch may be urgent. A round's replies
// are in this order.
table index_of(queue: Queue, is_urgent: Bool) -> SchedulerIndex {
  :batch  | true  => 0
  :light  | true  => 1
  :head   | true  => 2
  :tail   | true  => 3
  :batch  | false => 4
  :light  | false => 5
  :head   | false => 6
  :tail   | false => 7
  :closed | false => 8
  :closed | true  => 0
}

// No two kinds of question share a scheduler, except that a close makes no difference to urgent
// ones.
claim every one: (Queue, Bool), other: (Queue, Bool) {
  one == other
    or index_of(one.0, one.1) != index_of(other.0, other.1)
    or (one is (:batch | :closed, true) and other is (:batch | :closed, true))
}

pub type Dispatcher { pub readonly day: read Day, schedulers: [Scheduler; scheduler_count] }
  claim every scheduler in @schedulers { identical(scheduler.day, @day) }
  claim every scheduler in @schedulers { scheduler.is_like(@schedulers[0]) }
  claim every method { identical(@day, old @day) }
  claim every method except [move, hand_over] {
    every at in 0..scheduler_count { has_kept_up(@schedulers[at], (old @schedulers)[at]) }
  }

// Whether the passes that a scheduler had earlier need no more work than they did.
spec fn has_kept_up(now: Scheduler, earlier: Scheduler) -> Bool {
  now.tally.passes >= earlier.tally.passes and every last: Int {
    if last <= earlier.tally.passes { now.work_to_finish(last) <= earlier.work_to_finish(last) }
  }
}

// Whether they need less, or are finished.
spec fn has_gained(now: Scheduler, earlier: Scheduler) -> Bool {
  every last: Int {
    now.work_to_finish(last) <= max(earlier.work_to_finish(last) - 1, 0)
  }
}

pub spec fn Dispatcher.owes(self, ticket: Ticket) -> Int {
  claim result >= 0

  @schedulers.sum(scheduler => scheduler.owes(ticket))
}

pub fn Dispatcher.new(day: Day, limits: Limits) -> Dispatcher {
  claim identical(result.day, day) and result.is_idle()

  shielded = Scheduler.new(day, limits, :shielded)
  var schedulers = [Scheduler.new(day, limits, :sharing); scheduler_count]
  for is_urgent in [false, true] {
    schedulers[index_of(:light, is_urgent)] = shielded
    schedulers[index_of(:tail, is_urgent)] = shielded
  }

  Dispatcher { day, schedulers }
}

pub fn Dispatcher.is_idle(self) -> Bool { @schedulers.all(scheduler => scheduler.is_idle()) }

pub fn Dispatcher.tally(self) -> Tally {
  Tally {
    passes: @schedulers.sum(scheduler => scheduler.tally.passes - scheduler.passes_moved),
    answered: @schedulers.sum(scheduler => scheduler.tally.answered),
    replayed: @schedulers.sum(scheduler => scheduler.tally.replayed),
  }
}

pub fn Dispatcher.ask_all(edit self, tickets: [Ticket], queue: Queue) {
  claim every ticket: Ticket {
    @owes(ticket) == (old self).owes(ticket) + tickets.count_of(ticket)
  }

  // Each joins its own scheduler, even if urgent and ordinary ones come together.
  claim every ticket: Ticket {
    own = index_of(queue, ticket.question.is_urgent)
    @schedulers[own].owes(ticket) == (old @schedulers)[own].owes(ticket) + tickets.count_of(ticket)
  }

  // However many questions join their own schedulers, the others are just as they were.
  claim every at in 0..scheduler_count {
    identical(@schedulers[at], (old @schedulers)[at])
      or any ticket in tickets { at == index_of(queue, ticket.question.is_urgent) }
  }

  urgent = tickets.filter(ticket => ticket.question.is_urgent)
  ordinary = tickets.filter(ticket => not ticket.question.is_urgent)
  @schedulers[index_of(queue, is_urgent: true)].ask_all(urgent)
  @schedulers[index_of(queue, is_urgent: false)].ask_all(ordinary)
}

pub fn Dispatcher.move(edit self, client: Int, move: Move) {
  claim @has_only_moved(old self, client)

  // Newer questions can't put off the passes that were there before they were asked, and no pass is
  // put off outside the queue that they join.
  claim @has_moved_fairly(old self, move.target())

  for is_urgent in [false, true] {
    invariant @has_moved_fairly(old self, move.target())

    for source in sources_of(move, is_urgent) {
      invariant @has_moved_fairly(old self, move.target())

      @hand_over(client, source, move.target(), is_urgent, move.stays_if_running())
    }
  }
}

// The part of a move that's between two schedulers.
fn Dispatcher.hand_over(
  edit self,
  client: Int,
  from: Queue,
  to: Queue,
  is_urgent: Bool,
  stays_if_running: Bool,
) {
  proved require Int(from) < Int(to)
  claim @has_only_moved(old self, client)

  // Nobody else's question moves, none ever moves back, and urgent ones stay apart from the rest.
  claim every ticket: Ticket {
    (source, target) = (index_of(from, is_urgent), index_of(to, is_urgent))
    moved = (old @schedulers)[source].owes(ticket) - @schedulers[source].owes(ticket)
    moved >= 0
      and (ticket.client == client or moved == 0)
      and @schedulers[target].owes(ticket) == (old @schedulers)[target].owes(ticket) + moved
  }

  // Only the scheduler that they join can be put off, and then only by older questions.
  claim every at in 0..scheduler_count {
    is_fair(@schedulers[at], (old @schedulers)[at], is_joined: at == index_of(to, is_urgent))
  }

  @schedulers.edit_two(index_of(from, is_urgent), index_of(to, is_urgent), (source, target) => {
    source.hand_over(client, edit target, stays_if_running)
  })
}

// Whether no question is lost, and everyone else's are in the queues that they were.
spec fn Dispatcher.has_only_moved(self, earlier: Dispatcher, client: Int) -> Bool {
  every ticket: Ticket { @owes(ticket) == earlier.owes(ticket) }
    and every at in 0..scheduler_count {
      every ticket: Ticket {
        ticket.client == client
          or @schedulers[at].owes(ticket) == earlier.schedulers[at].owes(ticket)
      }
    }
}

spec fn Dispatcher.has_moved_fairly(self, earlier: Dispatcher, to: Queue) -> Bool {
  every at in 0..scheduler_count {
    is_joined = at == index_of(to, is_urgent: false) or at == index_of(to, is_urgent: true)
    is_fair(@schedulers[at], earlier.schedulers[at], is_joined)
  }
}

spec fn is_fair(now: Scheduler, earlier: Scheduler, is_joined: Bool) -> Bool {
  if is_joined { now.has_admitted_in_turn(earlier) } else { has_kept_up(now, earlier) }
}

// Forgets the questions of clients that have gone.
pub fn Dispatcher.drop_clients(edit self, gone: Set<Int>) {
  claim every ticket: Ticket {
    @owes(ticket) == if gone.has(ticket.client) { 0 } else { (old self).owes(ticket) }
  }

  for edit scheduler in @schedulers { scheduler.drop_clients(gone) }
}

// Runs a round of each scheduler, and then more of those that did less work, until they've caught
// up. On a large book, a round of answers is far slower than a round of replay.
pub fn Dispatcher.run_round(edit self) -> List<Reply> {
  // Every question comes closer to its answer, whatever the other schedulers hold.
  claim every at in 0..scheduler_count { has_gained(@schedulers[at], (old @schedulers)[at]) }

  claim every ticket: Ticket {
    @owes(ticket) == (old self).owes(ticket) - replies_to(ticket, result)
  }

  claim are_right(result, @day)

  var replies = List<Reply>(), work = [0; scheduler_count], most = 0
  for at in 0..scheduler_count {
    invariant @follows_from(old self, replies, at)

    work[at] = run_and_measure(edit @schedulers[at], edit replies)
    most = max(most, work[at])
  }

  for at in 0..scheduler_count {
    invariant @follows_from(old self, replies, scheduler_count)

    catch_up(edit @schedulers[at], most - work[at], edit replies)
  }

  replies
}

// Whether it's as it should be partway through a round, once `done` of the schedulers have run.
spec fn Dispatcher.follows_from(self, earlier: Dispatcher, replies: [Reply], done: Int) -> Bool {
  are_right(replies, @day)
    and every at in 0..scheduler_count {
      has_kept_up(@schedulers[at], earlier.schedulers[at])
        and (at >= done or has_gained(@schedulers[at], earlier.schedulers[at]))
    }
    and every ticket: Ticket {
      @owes(ticket) == earlier.owes(ticket) - replies_to(ticket, replies)
    }
}

fn catch_up(edit scheduler: Scheduler, work: Int, edit replies: List<Reply>) {
  var done = 0
  while done < work and not scheduler.is_idle() {
    done += run_and_measure(edit scheduler, edit replies)
  }
}

// Runs one round of a scheduler, and returns its work as a number of events.
fn run_and_measure(edit scheduler: Scheduler, edit replies: List<Reply>) -> Int {
  work_before = scheduler.work_done
  replies.append(scheduler.run_round())
  scheduler.work_done - work_before
}

// Gives up on every question that's waiting, and returns a refusal for each.
pub fn Dispatcher.refuse_all(edit self) -> List<Reply> {
  claim @is_idle()
  claim every ticket: Ticket { replies_to(ticket, result) == (old self).owes(ticket) }
  claim every reply in result { reply.answer is :refused }

  var refusals = List<Reply>()
  for at in 0..scheduler_count {
    invariant every ticket: Ticket {
      @owes(ticket) == (old self).owes(ticket) - replies_to(ticket, refusals)
    }

    refusals.append(@schedulers[at].refuse_all())
  }

  refusals
}
