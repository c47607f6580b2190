// Chooses a pass for each new question.
part of scheduler

pub fn Scheduler.ask(edit self, take ticket: Ticket) {
  // A new question doesn't move anyone to a newer pass.
  claim every last: Int, other: Ticket {
    unanswered_after(@lineup.passes, last, other)
      <= unanswered_after(old @lineup.passes, last, other) + Int(other == old ticket)
  }

  // It's now waiting, and so is every question that was.
  claim every other: Ticket {
    unanswered(@lineup.passes, other)
      == unanswered(old @lineup.passes, other) + Int(other == old ticket)
  }

  trip = @trip_for(ticket)
  if @pass_to_join(ticket.client, trip) is some(at) {
    return @lineup.pass_at(at).board(ticket, trip)
  }

  @tally.passes += 1
  @lineup.push(@new_pass(proof_only(@tally.passes), ticket, trip))
}

fn Scheduler.new_pass(self, number: ProofOnly<Int>, take ticket: Ticket, trip: Trip) -> Pass {
  var fresh = Pass.new(number, max(@limits.seats, trip.effort), trip.kind())
  fresh.board(ticket, trip)
  fresh
}

pub fn Scheduler.ask_all(edit self, tickets: [Ticket]) {
  claim every last: Int, ticket: Ticket {
    unanswered_after(@lineup.passes, last, ticket)
      <= unanswered_after(old @lineup.passes, last, ticket) + tickets.count_of(ticket)
  }

  claim every ticket: Ticket {
    @owes(ticket) == (old self).owes(ticket) + tickets.count_of(ticket)
  }

  claim if tickets.is_empty() { identical(self, old self) }

  ordered = @in_boarding_order(tickets)
  for at, next in ordered {
    invariant every last: Int, ticket: Ticket {
      unanswered_after(@lineup.passes, last, ticket)
        <= unanswered_after(old @lineup.passes, last, ticket) + ordered[..at].count_of(ticket)
    }

    invariant every ticket: Ticket {
      @owes(ticket) == (old self).owes(ticket) + ordered[..at].count_of(ticket)
    }

    @ask(next)
  }
}

// The slowest kinds go first, and follows from the earliest, so that the questions in a span find
// its pass.
fn Scheduler.in_boarding_order(self, tickets: [Ticket]) -> List<Ticket> {
  claim every ticket: Ticket { result.count_of(ticket) == tickets.count_of(ticket) }

  var slow = List<Ticket>(), quick = List<Ticket>()
  for at, next in tickets {
    invariant every ticket: Ticket {
      slow.count_of(ticket) + quick.count_of(ticket) == tickets[..at].count_of(ticket)
    }

    if @kind_of(next) is :quick { quick.push(next) } else { slow.push(next) }
  }

  slow.sort_by(ticket => (@kind_of(ticket) is :short_follow, ticket.question.time))
  slow.append(quick)
  slow
}

fn Scheduler.kind_of(self, ticket: Ticket) -> Kind {
  if ticket.question.subject is :follow(_) { @trip_for(ticket).kind() } else { :quick }
}

fn Scheduler.trip_for(self, ticket: Ticket) -> Trip {
  pass.trip_for(ticket, @day, @policy.separates_short_follows)
}

// Returns none if the question should have a new pass. It prefers a pass whose work it can share,
// then a new one that can start at once, and then any of its own kind that hasn't gone by.
fn Scheduler.pass_to_join(self, client: Int, trip: Trip) -> Size? {
  // A follow never slows down a pass that was made for a quicker kind.
  claim if result is some(at) { not trip.kind().is_slower_than(@lineup.passes[at].kind) }

  // A shielded question only joins a slower kind of pass along with its own client's follow.
  claim if result is some(at) and @policy is :shielded {
    @lineup.passes[at].kind == trip.kind()
      or @lineup.passes[at].has_own_follow(@day, client, trip.stop)
  }

  // It looks among the running passes, and then at the newest of its kind. A backlog can have
  // thousands between those, but each was too full for the question that the next was made for.
  if @lineup.running.first_where(at => @can_share(@lineup.passes[at], client, trip)) is some(at) {
    return at
  }

  newest = @lineup.passes.find_last_where(pass => pass.kind == trip.kind())
  if newest is some(at) and @can_share(@lineup.passes[at], client, trip) { return at }

  if @lineup.has_lane_for(trip.kind()) { return none }
  if @lineup.running.first_where(at => is_open_to(@lineup.passes[at], trip)) is some(at) {
    return at
  }

  if is_open_to(@lineup.passes[try newest], trip) { newest } else { none }
}

fn Scheduler.can_share(self, pass: Pass, client: Int, trip: Trip) -> Bool {
  suits = if pass.kind.is_slower_than(trip.kind()) {
    has_reached_checkpoint = pass.position() >= @day.checkpoint_for(trip.stop).position
    (has_reached_checkpoint and @policy.joins_any_follow)
      or pass.has_own_follow(@day, client, trip.stop)
  } else {
    pass.kind == trip.kind()
  }

  suits and pass.can_take(trip.stop, trip.effort) and pass.comes_near(@day, trip.stop)
}

fn is_open_to(pass: Pass, trip: Trip) -> Bool {
  pass.kind == trip.kind() and pass.can_take(trip.stop, trip.effort)
}
