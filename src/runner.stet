// The background task that runs the passes.
import tasks
import ./day { Day }
import ./desk { Desk, Notice }
import ./dispatcher { Dispatcher }
import ./ending
import ./pass { Ticket, are_right, replies_to }
import ./scheduler { Limits }

// Runs until it's canceled.
pub fn run(day: Day) { tasks.all(() => run_passes(day), ending.time_shutdown) }

// Connections get to run between rounds, so their questions can join the passes that are under way.
fn run_passes(day: Day) {
  // Every answer is what a replay gives, and nothing is refused until the grace is over.
  claim before Desk.deliver(replies, _) {
    are_right(replies, day)
      or (Desk.is_out_of_time returned true and every reply in replies { reply.answer is :refused })
  }

  // No question gets more replies than the times that it was asked.
  claim before Desk.deliver(replies, _) {
    every ticket: Ticket {
      times_delivered(ticket) + replies_to(ticket, replies) <= times_taken(ticket)
    }
  }

  // The task only sleeps once every question has had its reply, unless its client has left.
  claim before wait_for_notice {
    every ticket: Ticket {
      has_left(ticket.client) or times_delivered(ticket) == times_taken(ticket)
    }
  }

  // However fast questions come, there's a round between one batch of them and the next.
  claim before Desk.take_notices {
    Desk.is_out_of_time returned true
      or Desk.take_notices.calls.size == Dispatcher.run_round.calls.size
  }

  var dispatcher = Dispatcher.new(day, Limits.for_events(day.events.size))
  while tasks.yield_now() {
    invariant identical(dispatcher.day, day)
    invariant Desk.is_out_of_time returned true
      or Desk.take_notices.calls.size == Dispatcher.run_round.calls.size
    invariant every ticket: Ticket {
      times_delivered(ticket) + dispatcher.owes(ticket) <= times_taken(ticket)
    }

    invariant every ticket: Ticket {
      has_left(ticket.client)
        or times_delivered(ticket) + dispatcher.owes(ticket) == times_taken(ticket)
    }

    if dispatcher.is_idle() and not wait_for_notice() { return }

    take_in(edit dispatcher, Desk.take_notices())
    replies = if Desk.is_out_of_time() { dispatcher.refuse_all() } else { dispatcher.run_round() }
    Desk.deliver(replies, dispatcher.tally())
  }
}

// Returns false if the task is canceled first.
fn wait_for_notice() -> Bool {
  desk.notice_posted.wait_until(forever, () => Desk.has_notice())
}

fn take_in(edit dispatcher: Dispatcher, notices: [Notice]) {
  claim identical(dispatcher.day, old dispatcher.day)
  claim every ticket: Ticket {
    is_taken_in(ticket, notices, dispatcher.owes(ticket) - (old dispatcher).owes(ticket))
  }

  // Questions join the queue that their connection chose.
  claim before Dispatcher.ask_all(_, tickets, queue) {
    any notice in notices {
      notice is :asked(asked, chosen) and asked == tickets and chosen == queue
    }
  }

  // Departures are dealt with together, or a crowd's would each go through the others' questions.
  var gone = Set<Int>()
  for at, notice in notices {
    invariant every ticket: Ticket {
      dispatcher.owes(ticket) == (old dispatcher).owes(ticket) + times_asked(ticket, notices[..at])
    }

    invariant every client: Int { gone.has(client) == notices[..at].has(:left(client)) }

    match notice {
      :asked(tickets, queue) => dispatcher.ask_all(tickets, queue)
      :moved(client, move) => dispatcher.move(client, move)
      :left(client) => gone.add(client)
    }
  }

  if not gone.is_empty() { dispatcher.drop_clients(gone) }
}

// Whether the notices account for a gain in the replies that are owed to a ticket.
spec fn is_taken_in(ticket: Ticket, notices: [Notice], gain: Int) -> Bool {
  gain <= times_asked(ticket, notices)
    and (notices.has(:left(ticket.client)) or gain == times_asked(ticket, notices))
}

spec fn times_asked(ticket: Ticket, notices: [Notice]) -> Int {
  notices.sum(notice => if notice is :asked(tickets, _) { tickets.count_of(ticket) } else { 0 })
}

// These are about the task's dealings with the desk so far.

spec fn times_taken(ticket: Ticket) -> Int {
  Desk.take_notices.calls.sum(call => if call.result is some(notices) {
    times_asked(ticket, notices)
  } else {
    0
  })
}

spec fn times_delivered(ticket: Ticket) -> Int {
  Desk.deliver.calls.sum(call => replies_to(ticket, call.args.replies))
}

spec fn has_left(client: Int) -> Bool {
  any Desk.take_notices returned notices { notices.has(:left(client)) }
}
