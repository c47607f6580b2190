// Keeps two queues of passes, one for light connections' questions and one for everybody else's.
//
// Neither can starve the other or make it longer, because each has its own lanes, and both run in
// every round.
import ./day { Day }
import ./pass { Reply, Ticket, are_right, replies_to }
import ./scheduler { Limits, Scheduler, Tally }

pub type Queue = light | batch

pub type Dispatcher { pub readonly day: read Day, light: Scheduler, batch: Scheduler }
  claim identical(@light.day, @day) and identical(@batch.day, @day)
  claim every method { identical(@day, old @day) }
  claim every method {
    has_kept_up(@light, old @light) and has_kept_up(@batch, old @batch)
  }

// Whether the passes that a queue had earlier need no more work than they did.
spec fn has_kept_up(now: Scheduler, earlier: Scheduler) -> Bool {
  now.tally.passes >= earlier.tally.passes and every last: Int {
    if last <= earlier.tally.passes { now.work_to_finish(last) <= earlier.work_to_finish(last) }
  }
}

// Whether they need less, or are finished.
spec fn has_gained(now: Scheduler, earlier: Scheduler) -> Bool {
  every last: Int {
    now.work_to_finish(last) <= max(earlier.work_to_finish(last) - 1, 0)
  }
}

pub spec fn Dispatcher.owes(self, ticket: Ticket) -> Int {
  @light.owes(ticket) + @batch.owes(ticket)
}

pub fn Dispatcher.new(day: Day, limits: Limits) -> Dispatcher {
  claim identical(result.day, day) and result.is_idle()

  Dispatcher { day, light: Scheduler.new(day, limits), batch: Scheduler.new(day, limits) }
}

pub fn Dispatcher.is_idle(self) -> Bool { @light.is_idle() and @batch.is_idle() }

pub fn Dispatcher.tally(self) -> Tally {
  Tally {
    passes: @light.tally.passes + @batch.tally.passes,
    answered: @light.tally.answered + @batch.tally.answered,
    replayed: @light.tally.replayed + @batch.tally.replayed,
  }
}

pub fn Dispatcher.ask_all(edit self, tickets: [Ticket], queue: Queue) {
  claim every ticket: Ticket {
    @owes(ticket) == (old self).owes(ticket) + tickets.count_of(ticket)
  }

  // However many questions join one queue, the other is just as it was.
  claim if queue is :light { identical(@batch, old @batch) } else { identical(@light, old @light) }

  match queue {
    :light => @light.ask_all(tickets)
    :batch => @batch.ask_all(tickets)
  }
}

// Moves the questions of a client that has become light to the light queue. The last few of a batch
// stay on any pass that's running, or every batch would end with a replay of its own.
pub fn Dispatcher.promote(edit self, client: Int, ends_batch: Bool) {
  claim every ticket: Ticket { @owes(ticket) == (old self).owes(ticket) }

  // Nobody else's question moves, and none ever moves back.
  claim every ticket: Ticket {
    @batch.owes(ticket) <= (old @batch).owes(ticket)
      and (ticket.client == client or @batch.owes(ticket) == (old @batch).owes(ticket))
  }

  @light.ask_all(@batch.withdraw(client, leaves_running: ends_batch))
}

// Forgets the questions of clients that have gone.
pub fn Dispatcher.drop_clients(edit self, gone: Set<Int>) {
  claim every ticket: Ticket {
    @owes(ticket) == if gone.has(ticket.client) { 0 } else { (old self).owes(ticket) }
  }

  @light.drop_clients(gone)
  @batch.drop_clients(gone)
}

// Runs a round of each queue, and then more of the one that did less work, until it has caught up.
// On a large book, a round of answers is far slower than a round of replay.
pub fn Dispatcher.run_round(edit self) -> List<Reply> {
  // Every question comes closer to its answer, whatever the other queue holds.
  claim has_gained(@light, old @light) and has_gained(@batch, old @batch)

  claim every ticket: Ticket {
    @owes(ticket) == (old self).owes(ticket) - replies_to(ticket, result)
  }

  claim are_right(result, @day)

  var replies = List<Reply>()
  batch_work = run_and_measure(edit @batch, edit replies)
  light_work = run_and_measure(edit @light, edit replies)
  catch_up(edit @batch, light_work - batch_work, edit replies)
  catch_up(edit @light, batch_work - light_work, edit replies)
  replies
}

fn catch_up(edit queue: Scheduler, work: Int, edit replies: List<Reply>) {
  var done = 0
  while done < work and not queue.is_idle() { done += run_and_measure(edit queue, edit replies) }
}

// Runs one round of a queue, and returns its work as a number of events.
fn run_and_measure(edit queue: Scheduler, edit replies: List<Reply>) -> Int {
  work_before = queue.work_done
  replies.append(queue.run_round())
  queue.work_done - work_before
}

// Gives up on every question that's waiting, and returns a refusal for each.
pub fn Dispatcher.refuse_all(edit self) -> List<Reply> {
  claim @is_idle()
  claim every ticket: Ticket { replies_to(ticket, result) == (old self).owes(ticket) }
  claim every reply in result { reply.answer is :refused }

  var refusals = @batch.refuse_all()
  refusals.append(@light.refuse_all())
  refusals
}
