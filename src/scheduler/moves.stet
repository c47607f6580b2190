// Moves a client's questions from one scheduler to another. queues.stet says when, and to which.
part of scheduler

// Moves a client's questions to another scheduler, from the passes that wait for a lane, and unless
// `stays_if_running`, from those that are running too.
pub fn Scheduler.hand_over(edit self, client: Int, edit other: Scheduler, stays_if_running: Bool) {
  proved require @is_like(other)
  claim @is_like(other)

  // Nobody else's question moves, and none is lost.
  claim every ticket: Ticket {
    moved = (old self).owes(ticket) - @owes(ticket)
    moved >= 0
      and (ticket.client == client or moved == 0)
      and other.owes(ticket) == (old other).owes(ticket) + moved
  }

  // Newer questions can't put off the passes that were there before they were asked.
  claim other.has_admitted_in_turn(old other)

  (held_before, made_before) = (@lineup.passes.size, other.tally.passes)
  restarting = @withdraw(client, edit other, stays_if_running)
  other.ask_all_in_turn(restarting)

  // Only these can go ahead of a pass, and each counts as one that has joined.
  prove every ticket in restarting { restarting.count_of(ticket) > 0 }

  // For `status`, a pass that was emptied here and made again there is the same pass. One that was
  // only emptied still counts, and so does one that was only made, so just the pairs are taken off.
  @passes_moved += min(held_before - @lineup.passes.size, other.tally.passes - made_before)
}

// Takes those questions off, and returns any that the other scheduler can't carry on with.
fn Scheduler.withdraw(
  edit self,
  client: Int,
  edit other: Scheduler,
  stays_if_running: Bool,
) -> List<Ticket> {
  proved require @is_like(other)
  claim @is_like(other)
  claim every last: Int, ticket: Ticket {
    unanswered_after(@lineup.passes, last, ticket)
      <= unanswered_after(old @lineup.passes, last, ticket)
  }

  claim every ticket: Ticket {
    @owes(ticket) + other.owes(ticket) + result.count_of(ticket)
      == (old self).owes(ticket) + (old other).owes(ticket)
  }

  claim every ticket: Ticket { @owes(ticket) <= (old self).owes(ticket) }
  claim every ticket: Ticket {
    ticket.client == client or @owes(ticket) == (old self).owes(ticket)
  }

  claim every ticket: Ticket { other.owes(ticket) >= (old other).owes(ticket) }
  claim every serial: Int { other.has_kept_older(old other, serial) }

  var restarting = List<Ticket>()
  for at in 0..@lineup.passes.size {
    invariant every serial: Int { other.has_kept_older(old other, serial) }
    invariant have_lost_no_ground(@lineup.passes, old @lineup.passes, @day, @limits.stride)
    invariant every ticket: Ticket {
      unanswered(@lineup.passes, ticket) + other.owes(ticket) + restarting.count_of(ticket)
        == unanswered(old @lineup.passes, ticket) + (old other).owes(ticket)
    }

    invariant every ticket: Ticket {
      ticket.client == client
        or unanswered(@lineup.passes, ticket) == unanswered(old @lineup.passes, ticket)
    }

    is_running = @lineup.running.has(at)
    if is_running and stays_if_running { continue }
    has_carried_on = is_running and other.carry_on(@lineup.passes[at], client)
    tickets = @lineup.pass_at(at).withdraw(client)
    if not has_carried_on { restarting.append(tickets) }
  }

  @lineup.remove_empty_passes()
  restarting
}

// Takes a client's questions on from where another scheduler's pass has brought them. It returns
// false if no lane is free, since a pass that waited for one would hold a book meanwhile.
fn Scheduler.carry_on(edit self, from: Pass, client: Int) -> Bool {
  proved require from.is_through(@day)
    and from.work_left(@day, @limits.stride) <= most_work(@day, @limits)
  claim every ticket: Ticket {
    @owes(ticket)
      == (old self).owes(ticket)
        + if result and ticket.client == client { from.carries(ticket) } else { 0 }
  }

  claim every serial: Int { @has_kept_older(old self, serial) }

  kinds = from.tickets_of(client).map(ticket => @kind_of(ticket))
  slowest = kinds.max_by(kind => Int(kind)) else return false
  if not @lineup.has_lane_for(slowest) { return false }

  @tally.passes += 1
  @lineup.push(from.part_for(client, proof_only(@tally.passes), slowest))
  true
}

fn Scheduler.ask_all_in_turn(edit self, tickets: [Ticket]) {
  claim every ticket: Ticket {
    @owes(ticket) == (old self).owes(ticket) + tickets.count_of(ticket)
  }

  claim every serial: Int {
    if every ticket in tickets { serial <= ticket.serial } { @has_kept_older(old self, serial) }
  }

  ordered = tickets.sorted_by(ticket => ticket.serial)
  for at, next in ordered {
    invariant every ticket: Ticket {
      @owes(ticket) == (old self).owes(ticket) + ordered[..at].count_of(ticket)
    }

    @ask_in_turn(next)
  }
}

// Gives a question from another scheduler a place ahead of the passes that are waiting with only
// newer ones. At the back, it could be behind any number of those.
fn Scheduler.ask_in_turn(edit self, take ticket: Ticket) {
  claim every other: Ticket {
    @owes(other) == (old self).owes(other) + Int(other == old ticket)
  }

  claim every last: Int, other: Ticket {
    unanswered_after(@lineup.passes, last, other)
      <= unanswered_after(old @lineup.passes, last, other) + Int(other == old ticket)
  }

  // It can't put off the passes that were there before it was asked.
  claim every serial: Int {
    serial > old ticket.serial or @has_kept_older(old self, serial)
  }

  trip = @trip_for(ticket)
  newer = @first_to_overtake(ticket.serial, trip.kind()) else return @ask(ticket)
  previous = @lineup.passes[..newer].find_last_where(pass => pass.kind == trip.kind()) else newer
  if (@lineup.running + [previous, newer]).first_where(at => is_open_to(@lineup.passes[at], trip))
      is some(at) {
    return @lineup.pass_at(at).board(ticket, trip)
  }

  @tally.passes += 1
  @lineup.insert(newer, @new_pass(@lineup.passes[newer].number, ticket, trip))
}

fn Scheduler.first_to_overtake(self, serial: Int, kind: Kind) -> Size? {
  claim if result is some(at) {
    @lineup.passes[at].oldest_serial > serial and not @lineup.running.has(at)
  }

  var first: Size? = none
  for at, pass in reverse @lineup.passes {
    if pass.kind != kind { continue }
    if pass.oldest_serial <= serial or @lineup.running.has(at) { break }
    first = at
  }

  first
}

// Whether the passes up to number `last` have been made, each with a question as old as `serial`.
spec fn Scheduler.predates(self, last: Int, serial: Int) -> Bool {
  last <= @tally.passes
    and every pass in @lineup.passes { pass.number > last or pass.oldest_serial <= serial }
}

// Whether all such passes need no more work than they did.
spec fn Scheduler.has_kept_older(self, earlier: Scheduler, serial: Int) -> Bool {
  every last: Int {
    if earlier.predates(last, serial) {
      @predates(last, serial) and @work_to_finish(last) <= earlier.work_to_finish(last)
    }
  }
}

// Whether questions have only joined, and have put off none of the passes that were there before
// they were asked.
pub spec fn Scheduler.has_admitted_in_turn(self, earlier: Scheduler) -> Bool {
  every ticket: Ticket { @owes(ticket) >= earlier.owes(ticket) } and every serial: Int {
    if @has_admitted_no_older(earlier, serial) { @has_kept_older(earlier, serial) }
  }
}

// Whether no question that's older than `serial` has joined.
spec fn Scheduler.has_admitted_no_older(self, earlier: Scheduler, serial: Int) -> Bool {
  every ticket: Ticket {
    ticket.serial >= serial or @owes(ticket) <= earlier.owes(ticket)
  }
}
