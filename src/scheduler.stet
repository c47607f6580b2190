// Decides which pass each question rides on, and which passes run.
//
// Nothing starves, because a question never moves to another of these passes, a pass does a limited
// amount of work whoever joins it, and the oldest pass is always running. Only an older question,
// which has moved from another scheduler, can put a pass ahead of one that's waiting.
part proofs/scheduler

import ./day { Day }
import ./lineup { Lineup }
import ./pass { Kind, Pass, Positive, Reply, Ticket, Trip, are_right, replies_to }
import ./question

const least_seats = 10_000

pub data Limits {
  lanes: Positive = 4,  // How many passes run at once. Each of those holds a copy of a book.
  seats: Positive = least_seats,  // The most effort that a pass's questions add up to.
  stride: Positive = 4096,  // How many events a pass replays in a turn.
}

// A full pass does at least as much work in its answers as in its replay. With fewer seats, a long
// day would be replayed again and again for a few slow questions each time.
pub fn Limits.for_events(count: Size) -> Limits {
  Limits { seats: max(least_seats, count / pass.events_per_effort) }
}

// A shielded scheduler keeps questions from waiting for other clients' follows, and so shares less.
// - separates_short_follows: they get passes of their own kind, and don't count as quick questions.
// - joins_others_follows: a question may ride on a slower pass that has none of its own client's.
// - evens_out_work: in a round, each pass does as much work as the slowest one's stride.
pub table Policy | separates_short_follows: Bool | joins_others_follows: Bool
    | evens_out_work: Bool {
  sharing  | false | true  | false
  shielded | true  | false | true
}

// Counts of the work done so far.
pub data Tally { passes: Int = 0, answered: Int = 0, replayed: Int = 0 }

pub type Scheduler {
  pub readonly day: read Day,
  limits: Limits,
  policy: Policy,
  lineup: Lineup,
  pub readonly tally: Tally = Tally {},
  // How many have left, and are in another scheduler's tally too.
  pub readonly passes_moved: Int = 0,
  pub readonly work_done: Int = 0,  // As the number of events that would take as long to replay.
}
  claim every pass in @lineup.passes { pass.is_through(@day) and not pass.is_empty() }
  claim every i in 0..@lineup.passes.size, j in i..@lineup.passes.size {
    @lineup.passes[i].number <= @lineup.passes[j].number
  }
  claim every pass in @lineup.passes { pass.number <= @tally.passes }
  claim every pass in @lineup.passes {
    pass.work_left(@day, @limits.stride) <= most_work(@day, @limits)
  }
  claim every method {
    identical(@day, old @day) and @limits == old @limits and @policy == old @policy
  }

  // Nothing else puts off the passes that are already there, including a method that's added later.
  claim every method except [ask_in_turn, ask_all_in_turn] {
    every last: Int {
      if last <= old @tally.passes { @work_to_finish(last) <= (old self).work_to_finish(last) }
    }
  }
  claim every method { @tally.passes >= old @tally.passes }

// The most work that one pass ever does.
spec fn most_work(day: Day, limits: Limits) -> Int {
  day.events.size / limits.stride + max(limits.seats, question.most_effort(day.largest))
}

// How many times this ticket is waiting for an answer.
pub spec fn unanswered(passes: [Pass], ticket: Ticket) -> Int {
  passes.sum(pass => pass.carries(ticket))
}

pub spec fn Scheduler.owes(self, ticket: Ticket) -> Int { unanswered(@lineup.passes, ticket) }

// The same, but only on passes that are newer than number `last`.
spec fn unanswered_after(passes: [Pass], last: Int, ticket: Ticket) -> Int {
  passes.sum(pass => if pass.number > last { pass.carries(ticket) } else { 0 })
}

// The most work, and so the most rounds, that it can take to finish every pass up to number `last`.
pub spec fn Scheduler.work_to_finish(self, last: Int) -> Int {
  @lineup.passes.sum(pass => if pass.number <= last {
    pass.work_left(@day, @limits.stride)
  } else {
    0
  })
}

// Whether the passes up to number `last` have been made, each with a question as old as `serial`.
spec fn Scheduler.predates(self, last: Int, serial: Int) -> Bool {
  last <= @tally.passes
    and every pass in @lineup.passes { pass.number > last or pass.oldest_serial <= serial }
}

// Whether all such passes need no more work than they did.
spec fn Scheduler.has_kept_older(self, earlier: Scheduler, serial: Int) -> Bool {
  every last: Int {
    if earlier.predates(last, serial) {
      @predates(last, serial) and @work_to_finish(last) <= earlier.work_to_finish(last)
    }
  }
}

// Whether a pass of one could be a pass of the other.
pub spec fn Scheduler.is_like(self, other: Scheduler) -> Bool {
  identical(@day, other.day)
    and @limits.seats == other.limits.seats
    and @limits.stride == other.limits.stride
}

pub fn Scheduler.new(day: Day, limits: Limits, policy: Policy) -> Scheduler {
  claim identical(result.day, day) and result.is_idle()

  Scheduler { day, limits, policy, lineup: Lineup.new(limits.lanes) }
}

pub fn Scheduler.is_idle(self) -> Bool { @lineup.passes.is_empty() }

pub fn Scheduler.ask(edit self, take ticket: Ticket) {
  // A new question doesn't move anyone to a newer pass.
  claim every last: Int, other: Ticket {
    unanswered_after(@lineup.passes, last, other)
      <= unanswered_after(old @lineup.passes, last, other) + Int(other == old ticket)
  }

  // It's now waiting, and so is every question that was.
  claim every other: Ticket {
    unanswered(@lineup.passes, other)
      == unanswered(old @lineup.passes, other) + Int(other == old ticket)
  }

  trip = @trip_for(ticket)
  if @pass_to_join(ticket.client, trip) is some(at) {
    return @lineup.pass_at(at).board(ticket, trip)
  }

  @tally.passes += 1
  @lineup.push(@new_pass(proof_only(@tally.passes), ticket, trip))
}

fn Scheduler.new_pass(self, number: ProofOnly<Int>, take ticket: Ticket, trip: Trip) -> Pass {
  var fresh = Pass.new(number, max(@limits.seats, trip.effort), trip.kind())
  fresh.board(ticket, trip)
  fresh
}

pub fn Scheduler.ask_all(edit self, tickets: [Ticket]) {
  claim every last: Int, ticket: Ticket {
    unanswered_after(@lineup.passes, last, ticket)
      <= unanswered_after(old @lineup.passes, last, ticket) + tickets.count_of(ticket)
  }

  claim every ticket: Ticket {
    @owes(ticket) == (old self).owes(ticket) + tickets.count_of(ticket)
  }

  claim if tickets.is_empty() { identical(self, old self) }

  ordered = @in_boarding_order(tickets)
  for at, next in ordered {
    invariant every last: Int, ticket: Ticket {
      unanswered_after(@lineup.passes, last, ticket)
        <= unanswered_after(old @lineup.passes, last, ticket) + ordered[..at].count_of(ticket)
    }

    invariant every ticket: Ticket {
      @owes(ticket) == (old self).owes(ticket) + ordered[..at].count_of(ticket)
    }

    @ask(next)
  }
}

// The slowest kinds go first, and follows from the earliest, so that the questions in a span find
// its pass.
fn Scheduler.in_boarding_order(self, tickets: [Ticket]) -> List<Ticket> {
  claim every ticket: Ticket { result.count_of(ticket) == tickets.count_of(ticket) }

  var slow = List<Ticket>(), quick = List<Ticket>()
  for at, next in tickets {
    invariant every ticket: Ticket {
      slow.count_of(ticket) + quick.count_of(ticket) == tickets[..at].count_of(ticket)
    }

    if @kind_of(next) is :quick { quick.push(next) } else { slow.push(next) }
  }

  slow.sort_by(ticket => (@kind_of(ticket) is :short_follow, ticket.question.time))
  slow.append(quick)
  slow
}

fn Scheduler.kind_of(self, ticket: Ticket) -> Kind {
  if ticket.question.subject is :follow(_) { @trip_for(ticket).kind() } else { :quick }
}

fn Scheduler.trip_for(self, ticket: Ticket) -> Trip {
  pass.trip_for(ticket, @day, @policy.separates_short_follows)
}

// Returns none if the question should have a new pass. It prefers a pass whose work it can share,
// then a new one that can start at once, and then any of its own kind that hasn't gone by.
fn Scheduler.pass_to_join(self, client: Int, trip: Trip) -> Size? {
  // A follow never slows down a pass that was made for a quicker kind.
  claim if result is some(at) { not trip.kind().is_slower_than(@lineup.passes[at].kind) }

  // A shielded question only joins a slower kind of pass along with its own client's follow.
  claim if result is some(at) and @policy is :shielded {
    @lineup.passes[at].kind == trip.kind()
      or @lineup.passes[at].has_own_follow(@day, client, trip.stop)
  }

  // It looks among the running passes, and then at the newest of its kind. A backlog can have
  // thousands between those, but each was too full for the question that the next was made for.
  if @lineup.running.first_where(at => @can_share(@lineup.passes[at], client, trip)) is some(at) {
    return at
  }

  newest = @lineup.passes.find_last_where(pass => pass.kind == trip.kind())
  if newest is some(at) and @can_share(@lineup.passes[at], client, trip) { return at }

  if @lineup.has_lane_for(trip.kind()) { return none }
  if @lineup.running.first_where(at => is_open_to(@lineup.passes[at], trip)) is some(at) {
    return at
  }

  if is_open_to(@lineup.passes[try newest], trip) { newest } else { none }
}

fn Scheduler.can_share(self, pass: Pass, client: Int, trip: Trip) -> Bool {
  suits = if pass.kind.is_slower_than(trip.kind()) {
    has_reached_checkpoint = pass.position() >= @day.checkpoint_for(trip.stop).position
    (has_reached_checkpoint and @policy.joins_others_follows)
      or pass.has_own_follow(@day, client, trip.stop)
  } else {
    pass.kind == trip.kind()
  }

  suits and pass.can_take(trip.stop, trip.effort) and pass.comes_near(@day, trip.stop)
}

fn is_open_to(pass: Pass, trip: Trip) -> Bool {
  pass.kind == trip.kind() and pass.can_take(trip.stop, trip.effort)
}

// Forgets the questions of clients that have gone.
pub fn Scheduler.drop_clients(edit self, gone: Set<Int>) {
  claim every last: Int { @work_to_finish(last) <= (old self).work_to_finish(last) }
  claim every last: Int, ticket: Ticket {
    unanswered_after(@lineup.passes, last, ticket)
      <= unanswered_after(old @lineup.passes, last, ticket)
  }

  // Nobody else's question is lost.
  claim every ticket: Ticket {
    unanswered(@lineup.passes, ticket)
      == if gone.has(ticket.client) { 0 } else { unanswered(old @lineup.passes, ticket) }
  }

  for at in 0..@lineup.passes.size {
    invariant have_lost_no_ground(@lineup.passes, old @lineup.passes, @day, @limits.stride)
    invariant every ticket: Ticket {
      gone.has(ticket.client)
        or unanswered(@lineup.passes, ticket) == unanswered(old @lineup.passes, ticket)
    }

    invariant every ticket: Ticket {
      if gone.has(ticket.client) {
        every i in 0..at { @lineup.passes[i].carries(ticket) == 0 }
      }
    }

    @lineup.pass_at(at).drop_clients(gone)
  }

  @lineup.remove_empty_passes()
}

// Moves a client's questions to another scheduler, from the passes that wait for a lane, and unless
// `stays_if_running`, from those that are running too.
pub fn Scheduler.hand_over(edit self, client: Int, edit other: Scheduler, stays_if_running: Bool) {
  proved require @is_like(other)
  claim @is_like(other)

  // Nobody else's question moves, and none is lost.
  claim every ticket: Ticket {
    moved = (old self).owes(ticket) - @owes(ticket)
    moved >= 0
      and (ticket.client == client or moved == 0)
      and other.owes(ticket) == (old other).owes(ticket) + moved
  }

  (held_before, made_before) = (@lineup.passes.size, other.tally.passes)
  restarting = @withdraw(client, edit other, stays_if_running)
  other.ask_all_in_turn(restarting)
  @passes_moved += min(held_before - @lineup.passes.size, other.tally.passes - made_before)
}

// Takes those questions off, and returns any that the other scheduler can't carry on with.
fn Scheduler.withdraw(
  edit self,
  client: Int,
  edit other: Scheduler,
  stays_if_running: Bool,
) -> List<Ticket> {
  proved require @is_like(other)
  claim @is_like(other)
  claim every last: Int, ticket: Ticket {
    unanswered_after(@lineup.passes, last, ticket)
      <= unanswered_after(old @lineup.passes, last, ticket)
  }

  claim every ticket: Ticket {
    @owes(ticket) + other.owes(ticket) + result.count_of(ticket)
      == (old self).owes(ticket) + (old other).owes(ticket)
  }

  claim every ticket: Ticket { @owes(ticket) <= (old self).owes(ticket) }
  claim every ticket: Ticket {
    ticket.client == client or @owes(ticket) == (old self).owes(ticket)
  }

  var restarting = List<Ticket>()
  for at in 0..@lineup.passes.size {
    invariant have_lost_no_ground(@lineup.passes, old @lineup.passes, @day, @limits.stride)
    invariant every ticket: Ticket {
      unanswered(@lineup.passes, ticket) + other.owes(ticket) + restarting.count_of(ticket)
        == unanswered(old @lineup.passes, ticket) + (old other).owes(ticket)
    }

    invariant every ticket: Ticket {
      ticket.client == client
        or unanswered(@lineup.passes, ticket) == unanswered(old @lineup.passes, ticket)
    }

    is_running = @lineup.running.has(at)
    if is_running and stays_if_running { continue }
    has_carried_on = is_running and other.carry_on(@lineup.passes[at], client)
    tickets = @lineup.pass_at(at).withdraw(client)
    if not has_carried_on { restarting.append(tickets) }
  }

  @lineup.remove_empty_passes()
  restarting
}

// Takes a client's questions on from where another scheduler's pass has brought them. It returns
// false if no lane is free, since a pass that waited for one would hold a book meanwhile.
fn Scheduler.carry_on(edit self, from: Pass, client: Int) -> Bool {
  proved require from.is_through(@day)
    and from.work_left(@day, @limits.stride) <= most_work(@day, @limits)
  claim every ticket: Ticket {
    @owes(ticket)
      == (old self).owes(ticket)
        + if result and ticket.client == client { from.carries(ticket) } else { 0 }
  }

  kinds = from.tickets_of(client).map(ticket => @kind_of(ticket))
  slowest = kinds.max_by(kind => Int(kind)) else return false
  if not @lineup.has_lane_for(slowest) { return false }

  @tally.passes += 1
  @lineup.push(from.part_for(client, proof_only(@tally.passes), slowest))
  true
}

fn Scheduler.ask_all_in_turn(edit self, tickets: [Ticket]) {
  claim every ticket: Ticket {
    @owes(ticket) == (old self).owes(ticket) + tickets.count_of(ticket)
  }

  claim every serial: Int {
    if every ticket in tickets { serial <= ticket.serial } { @has_kept_older(old self, serial) }
  }

  ordered = tickets.sorted_by(ticket => ticket.serial)
  for at, next in ordered {
    invariant every serial: Int {
      if every ticket in tickets { serial <= ticket.serial } { @has_kept_older(old self, serial) }
    }

    invariant every ticket: Ticket {
      @owes(ticket) == (old self).owes(ticket) + ordered[..at].count_of(ticket)
    }

    @ask_in_turn(next)
  }
}

// Gives a question from another scheduler a place ahead of the passes that are waiting with only
// newer ones. At the back, it could be behind any number of those.
fn Scheduler.ask_in_turn(edit self, take ticket: Ticket) {
  claim every other: Ticket {
    @owes(other) == (old self).owes(other) + Int(other == old ticket)
  }

  claim every last: Int, other: Ticket {
    unanswered_after(@lineup.passes, last, other)
      <= unanswered_after(old @lineup.passes, last, other) + Int(other == old ticket)
  }

  // It can't put off the passes that were there before it was asked.
  claim every serial: Int {
    serial > old ticket.serial or @has_kept_older(old self, serial)
  }

  trip = @trip_for(ticket)
  newer = @first_to_overtake(ticket.serial, trip.kind()) else return @ask(ticket)
  previous = @lineup.passes[..newer].find_last_where(pass => pass.kind == trip.kind()) else newer
  if (@lineup.running + [previous, newer]).first_where(at => is_open_to(@lineup.passes[at], trip))
      is some(at) {
    return @lineup.pass_at(at).board(ticket, trip)
  }

  @tally.passes += 1
  @lineup.insert(newer, @new_pass(@lineup.passes[newer].number, ticket, trip))
}

fn Scheduler.first_to_overtake(self, serial: Int, kind: Kind) -> Size? {
  claim if result is some(at) {
    @lineup.passes[at].oldest_serial > serial and not @lineup.running.has(at)
  }

  var first: Size? = none
  for at, pass in reverse @lineup.passes {
    if pass.kind != kind { continue }
    if pass.oldest_serial <= serial or @lineup.running.has(at) { break }
    first = at
  }

  first
}

// Has each running pass do about a stride's worth of work, and returns the answers that they
// reached.
pub fn Scheduler.run_round(edit self) -> List<Reply> {
  // Every question comes a round closer to its answer, and none moves to a newer pass.
  claim every last: Int {
    @work_to_finish(last) <= max((old self).work_to_finish(last) - 1, 0)
  }

  claim every last: Int, ticket: Ticket {
    unanswered_after(@lineup.passes, last, ticket)
      <= unanswered_after(old @lineup.passes, last, ticket)
  }

  // A question stops waiting just when it's answered.
  claim every ticket: Ticket {
    unanswered(@lineup.passes, ticket)
      == unanswered(old @lineup.passes, ticket) - replies_to(ticket, result)
  }

  claim are_right(result, @day)

  // A stride with many followers is slow, and the other passes would only move at its pace.
  slowest =
    @lineup.running.map(at => @lineup.passes[at].work_to_replay(@limits.stride)).max() else 0
  share = if @policy.evens_out_work { slowest } else { 0 }

  var replies = List<Reply>()
  for lane, at in @lineup.running {
    invariant have_lost_no_ground(@lineup.passes, old @lineup.passes, @day, @limits.stride)
    invariant lane == 0
      or @lineup.passes[0].work_left(@day, @limits.stride)
        < (old @lineup.passes)[0].work_left(@day, @limits.stride)
    invariant are_right(replies, @day)
    invariant every ticket: Ticket {
      unanswered(@lineup.passes, ticket)
        == unanswered(old @lineup.passes, ticket) - replies_to(ticket, replies)
    }

    done = @lineup.pass_at(at).take_turns(@day, @limits.stride, edit replies, share)
    @tally.replayed += done.replayed
    @work_done += done.work
  }

  // The oldest pass has come closer, and it's among those up to `last` if any is.
  prove every last: Int {
    @work_to_finish(last) <= max((old self).work_to_finish(last) - 1, 0)
  }

  @lineup.remove_empty_passes()
  @tally.answered += replies.size
  replies
}

// Gives up on every question that's waiting, and returns a refusal for each.
pub fn Scheduler.refuse_all(edit self) -> List<Reply> {
  claim @is_idle()
  claim every ticket: Ticket {
    replies_to(ticket, result) == unanswered(old @lineup.passes, ticket)
  }

  claim every reply in result { reply.answer is :refused }

  var refusals = List<Reply>()
  for pass in @lineup.passes { refusals.append(pass.refusals()) }

  @lineup = Lineup.new(@limits.lanes)
  refusals
}

// Take `last` to be the newest pass just after a question is asked. The question is on a pass up to
// `last`, and the first claim limits the work that those need. The claims on Scheduler and its
// methods say that nothing raises that number or moves the question, and that each round lowers it.
// The last claim says that the question is no longer waiting once it reaches 0.
pub proof fn nothing_starves(scheduler: Scheduler, last: Int, ticket: Ticket) {
  claim scheduler.work_to_finish(last)
    <= scheduler.lineup.passes.size * most_work(scheduler.day, scheduler.limits)
  claim unanswered_after(scheduler.lineup.passes, scheduler.tally.passes, ticket) == 0
  claim if scheduler.work_to_finish(last) == 0 {
    unanswered(scheduler.lineup.passes, ticket)
      == unanswered_after(scheduler.lineup.passes, last, ticket)
  }
}
