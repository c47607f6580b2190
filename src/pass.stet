// One book that moves forward through the day, and answers the questions riding on it as it reaches
// each one's time. A follow rides to the start of its span, and is then shown each event in it.
part proofs/pass

import ./book { Book }
import ./day { Day }
import ./event { Event }
import ./follow { Follow, Report }
import ./order { Order }
import ./question { Answer, Effort, Question }
import ./replay
import ./story

// A replay of this many takes about as long as a unit of effort.
pub const events_per_effort = 256

// Showing an event to this many followers takes about as long as replaying it.
const followers_per_event = 32

pub type Positive = Int where it >= 1

// A question, with the connection that it came from and that client's tag for it. A question that
// was read later has a higher serial.
pub data Ticket { client: Int, tag: Text, question: Question, serial: Int }
pub data Reply { ticket: Ticket, answer: Answer }

pub fn effort_of(ticket: Ticket, day: Day) -> Effort {
  question.effort(ticket.question.subject, day.largest)
}

// A client's follow. `first` and `last` are the positions of the checkpoints for its two ends, and
// `end` is where it ends.
pub data Stretch { client: Int, first: Size, last: Size, end: Size }

// What a question needs of a pass. `stop` is the position at its time.
pub data Trip { stop: Size, effort: Effort, stretch: Stretch? = none }

// Each pass is made for one kind of trip. A follow is long if it goes by a checkpoint, so that its
// pass can't skip there.
pub type Kind = quick | short_follow | long_follow

pub fn Kind.is_slower_than(self, other: Kind) -> Bool { Int(self) > Int(other) }

pub fn Trip.kind(self) -> Kind {
  stretch = @stretch else return :quick
  if stretch.first == stretch.last { :short_follow } else { :long_follow }
}

// Unless it `separates_short_follows`, one of those is a quick trip.
pub fn trip_for(ticket: Ticket, day: Day, separates_short_follows: Bool) -> Trip {
  claim day.is_position_at(result.stop, ticket.question.time)
  claim result.effort == effort_of(ticket, day)

  trip = Trip { stop: day.position_at(ticket.question.time), effort: effort_of(ticket, day) }
  :follow(asked) = ticket.question.subject else return trip
  end = day.position_at(asked.to)
  (first, last) = (day.checkpoint_for(trip.stop).position, day.checkpoint_for(end).position)
  if first == last and not separates_short_follows { return trip }
  Trip { ..trip, stretch: Stretch { client: ticket.client, first, last, end } }
}

pub spec fn replies_to(ticket: Ticket, replies: [Reply]) -> Int {
  replies.count(reply => reply.ticket == ticket)
}

// Whether each answer is what a replay from the start of the day gives.
pub spec fn are_right(replies: [Reply], day: Day) -> Bool {
  every reply in replies {
    replay.is_right(reply.answer, reply.ticket.question, day.events)
  }
}

data Rider { ticket: Ticket, stop: Size }

// A follow whose span began at position `start`, and ends at `stop`.
data Follower { ticket: Ticket, span: Follow, start: Size, stop: Size, report: Report }

pub type Pass {
  // Numbers never fall along a lineup. A pass that joins at the back gets a new one, and a pass
  // that's put ahead of another shares that one's.
  pub readonly number: ProofOnly<Int>,
  pub readonly kind: Kind,
  pub readonly oldest_serial: Int = Int.max_value(),  // Of the questions that have ever boarded.

  // A question takes a seat for each unit of its effort. It doesn't free them when it leaves, or
  // newer ones could keep a pass from ever reaching a late time, and from making way for another.
  seats: Size,
  book: Book = Book.new(),
  riders: List<Rider> = [],        // The last is the next to be answered.
  followers: List<Follower> = [],  // The last is the next to end.
  clients: Set<Int> = Set(),       // Everyone who has ever boarded.
  stretches: List<Stretch> = [],   // Those of the trips that have.
}
  claim every rider in @riders { @clients.has(rider.ticket.client) }
  claim every rider in @riders { @book.position <= rider.stop }
  claim every i in 0..@riders.size, j in i..@riders.size { @riders[i].stop >= @riders[j].stop }
  claim every follower in @followers { @clients.has(follower.ticket.client) }
  claim every follower in @followers { @book.position <= follower.stop }
  claim every i in 0..@followers.size, j in i..@followers.size {
    @followers[i].stop >= @followers[j].stop
  }
  claim are_up_to(@followers, @book.history)
  claim every method { @number == old @number and @seats <= old @seats }
  claim every method { @oldest_serial <= old @oldest_serial }

// Whether the book is this day's, and each question's positions are at its times in this day.
pub spec fn Pass.is_through(self, day: Day) -> Bool {
  day.owns(@book)
    and every rider in @riders { day.is_position_at(rider.stop, rider.ticket.question.time) }
    and every follower in @followers { follower.is_through(day) }
}

spec fn Follower.is_through(self, day: Day) -> Bool {
  @ticket.question.subject == :follow(@span)
    and day.is_position_at(@start, @ticket.question.time)
    and day.is_position_at(@stop, @span.to)
}

// Whether its report is what a replay of these events gives.
spec fn Follower.is_up_to(self, events: [Event]) -> Bool {
  story.is_report(@report, @span, events, @start)
}

spec fn are_up_to(followers: [Follower], events: [Event]) -> Bool {
  every follower in followers { follower.is_up_to(events) }
}

// How many times this ticket is on board. A client may repeat a tag and a question.
pub spec fn Pass.carries(self, ticket: Ticket) -> Int {
  @riders.count(rider => rider.ticket == ticket)
    + @followers.count(follower => follower.ticket == ticket)
}

// The most work that the pass can still do, whoever joins it. A stride counts as 1, and an answer
// as its effort. Each turn gives an answer, begins a follow's span or moves on by a whole stride.
pub spec fn Pass.work_left(self, day: Day, stride: Positive) -> Int {
  max(day.events.size - @book.position, 0) / stride + @effort_left(day) + @seats
}

spec fn Pass.effort_left(self, day: Day) -> Int {
  @riders.sum(rider => effort_of(rider.ticket, day)) + @followers.size
}

// What some turns did. `work` is all of it, as the number of events that would take as long.
pub data Progress { replayed: Int = 0, work: Int = 0 }
pub data Turn { replayed: Size, work: Int, reply: Reply? }

// A new pass is at the start of the day, so any question can join it until its first turn.
pub fn Pass.new(number: ProofOnly<Int>, seats: Size, kind: Kind) -> Pass {
  claim result.is_empty() and result.number == number

  Pass { number, kind, seats }
}

pub fn Pass.is_empty(self) -> Bool { @riders.is_empty() and @followers.is_empty() }

pub fn Pass.position(self) -> Size { @book.position }

pub fn Pass.can_take(self, stop: Size, effort: Effort) -> Bool {
  @seats >= effort and @book.position <= stop
}

// Whether the pass will replay events just after the checkpoint for `stop` in any case.
pub fn Pass.comes_near(self, day: Day, stop: Size) -> Bool {
  start = day.checkpoint_for(stop).position
  if @book.position > start { return true }
  if @stretches.any(stretch => stretch.first <= start <= stretch.last) { return true }
  riders_after_start = @riders.partition_point(rider => rider.stop >= start)
  nearest = @riders[..riders_after_start].last() else return false
  day.checkpoint_for(nearest.stop).position == start
}

// Whether it has yet to finish a follow of this client's that comes near `stop`.
pub fn Pass.has_own_follow(self, day: Day, client: Int, stop: Size) -> Bool {
  start = day.checkpoint_for(stop).position
  @stretches.any(own => {
    own.client == client and @book.position < own.end and own.first <= start <= own.last
  })
}

// The work of replaying this many events, and showing them to the followers.
pub fn Pass.work_to_replay(self, events: Int) -> Int {
  events + events * @followers.size / followers_per_event
}

// Adds a question, after any others with the same stop.
pub fn Pass.board(edit self, take ticket: Ticket, trip: Trip) {
  require @can_take(trip.stop, trip.effort)
  claim @oldest_serial <= old ticket.serial
  claim every other: Ticket {
    @carries(other) == (old self).carries(other) + Int(other == old ticket)
  }

  stop = trip.stop
  @seats -= trip.effort
  @oldest_serial = min(@oldest_serial, ticket.serial)
  if trip.stretch is some(stretch) { @stretches.push(stretch) }
  @clients.add(ticket.client)
  @riders.insert(@riders.partition_point(rider => rider.stop > stop), Rider { ticket, stop })
}

pub fn Pass.drop_clients(edit self, gone: Set<Int>) {
  claim every ticket: Ticket {
    @carries(ticket) == if gone.has(ticket.client) { 0 } else { (old self).carries(ticket) }
  }

  claim every day: Day {
    if (old self).is_through(day) { @is_through(day) }
  }

  if not @clients.has_any(gone) { return }
  @riders.retain(rider => not gone.has(rider.ticket.client))
  @followers.retain(follower => not gone.has(follower.ticket.client))
}

pub fn Pass.tickets_of(self, client: Int) -> List<Ticket> {
  claim every ticket: Ticket {
    result.count_of(ticket) == if ticket.client == client { @carries(ticket) } else { 0 }
  }

  if not @clients.has(client) { return [] }
  tickets = @riders.filter(rider => rider.ticket.client == client).map(rider => rider.ticket)
  begun =
    @followers.filter(follower => follower.ticket.client == client).map(follower => follower.ticket)
  prove every ticket: Ticket {
    tickets.count_of(ticket)
      == if ticket.client == client { @riders.count(rider => rider.ticket == ticket) } else { 0 }
  }

  prove every ticket: Ticket {
    begun.count_of(ticket)
      == if ticket.client == client {
        @followers.count(follower => follower.ticket == ticket)
      } else {
        0
      }
  }

  tickets + begun
}

// Returns a new pass that has come just as far, and carries only this client's questions.
pub fn Pass.part_for(self, client: Int, number: ProofOnly<Int>, kind: Kind) -> Pass {
  claim result.number == number
  claim every ticket: Ticket {
    result.carries(ticket) == if ticket.client == client { @carries(ticket) } else { 0 }
  }

  claim every day: Day {
    if @is_through(day) { result.is_through(day) }
  }

  claim every day: Day, stride: Positive {
    result.work_left(day, stride) <= @work_left(day, stride)
  }

  Pass {
    number,
    kind,
    oldest_serial: @oldest_serial,
    seats: @seats,
    book: @book,
    riders: @riders.filter(rider => rider.ticket.client == client),
    followers: @followers.filter(follower => follower.ticket.client == client),
    clients: Set.of([client]),
    stretches: @stretches.filter(stretch => stretch.client == client),
  }
}

// Takes one client's questions off, and returns them.
pub fn Pass.withdraw(edit self, client: Int) -> List<Ticket> {
  claim every ticket: Ticket {
    result.count_of(ticket) == if ticket.client == client { (old self).carries(ticket) } else { 0 }
  }

  claim every ticket: Ticket {
    @carries(ticket) == (old self).carries(ticket) - result.count_of(ticket)
  }

  claim every day: Day {
    if (old self).is_through(day) { @is_through(day) }
  }

  if not @clients.has(client) { return [] }
  tickets = @tickets_of(client)
  @riders.retain(rider => rider.ticket.client != client)
  @followers.retain(follower => follower.ticket.client != client)
  @stretches.retain(stretch => stretch.client != client)
  tickets
}

// Returns a refusal for each question.
pub fn Pass.refusals(self) -> List<Reply> {
  claim every ticket: Ticket { replies_to(ticket, result) == @carries(ticket) }
  claim every reply in result { reply.answer is :refused }

  @riders.map(rider => Reply { ticket: rider.ticket, answer: :refused })
    + @followers.map(follower => Reply { ticket: follower.ticket, answer: :refused })
}

// Takes turns until it has done a stride's worth of work, or `share` if that's more.
// Most answers are far quicker than a stride. With one turn each, a crowded pass would crawl while
// the others replayed the day again and again for a few riders.
pub fn Pass.take_turns(
  edit self,
  day: Day,
  stride: Positive,
  edit replies: List<Reply>,
  share: Int,
) -> Progress {
  require not @is_empty()
  proved require @is_through(day)
  claim @is_through(day)
  claim @work_left(day, stride) < (old self).work_left(day, stride)
  claim every ticket: Ticket { @carries(ticket) <= (old self).carries(ticket) }
  claim every ticket: Ticket {
    @carries(ticket) + replies_to(ticket, replies)
      == (old self).carries(ticket) + replies_to(ticket, old replies)
  }

  claim if are_right(old replies, day) { are_right(replies, day) }

  var done = Progress {}
  while not @is_empty() and done.work < max(stride, share) {
    turn = @take_turn(day, stride)
    done.replayed += turn.replayed
    done.work += turn.work
    if turn.reply is some(reply) { replies.push(reply) }
  }

  done
}

// Moves toward the next stop, and serves one question if it gets there. Unless a follow needs every
// event, it skips to a checkpoint if one is on the way. Then it replays at most `stride` events.
pub fn Pass.take_turn(edit self, day: Day, stride: Positive) -> Turn {
  require not @is_empty()
  proved require @is_through(day)
  claim @is_through(day)
  claim @work_left(day, stride) < (old self).work_left(day, stride)
  claim every ticket: Ticket {
    @carries(ticket)
      == (old self).carries(ticket) - Int(result.reply is some(reply) and reply.ticket == ticket)
  }

  claim if result.reply is some(reply) {
    replay.is_right(reply.answer, reply.ticket.question, day.events)
  }

  stop = @next_stop()
  checkpoint = day.checkpoint_for(stop)
  if @followers.is_empty() and checkpoint.position > @book.position { @book = checkpoint }

  replayed = min(stop - @book.position, stride)
  @replay(day, @book.position + replayed)
  work = @work_to_replay(replayed)
  if @book.position < stop { return Turn { replayed, work, reply: none } }

  if @riders.last() is some(rider) and rider.stop == stop {
    effort = effort_of(rider.ticket, day)
    Turn { replayed, work: work + effort * events_per_effort, reply: @serve_rider(day) }
  } else {
    Turn { replayed, work: work + events_per_effort, reply: @serve_follower() }
  }
}

fn Pass.next_stop(self) -> Size {
  follower = @followers.last() else return @riders[@riders.size - 1].stop
  rider = @riders.last() else return follower.stop
  min(rider.stop, follower.stop)
}

fn Pass.replay(edit self, day: Day, position: Size) {
  proved require @is_through(day) and @book.position <= position <= day.events.size
  proved require every rider in @riders { position <= rider.stop }
  proved require every follower in @followers { position <= follower.stop }
  claim @is_through(day) and @book.position == position
  claim are_the_same_follows(@followers, old @followers)

  if @followers.is_empty() { return day.replay(edit @book, position) }
  while @book.position < position {
    invariant are_the_same_follows(@followers, old @followers)
      and are_up_to(@followers, @book.history)

    next = day.events[@book.position]
    before = @book.get(next.id)
    day.replay(edit @book, @book.position + 1)
    show_event(edit @followers, @book, next, before)
  }
}

fn show_event(edit followers: List<Follower>, book: Book, next: Event, before: Order?) {
  proved require follow.has_just_applied(book, next, before)
    and are_up_to(followers, follow.past_of(book))
  claim are_the_same_follows(followers, old followers) and are_up_to(followers, book.history)

  for at in 0..followers.size {
    edit follower = followers[at]
    follower.report.observe(follower.span, book, next, before, proof_only(follower.start))
  }
}

// Returns none if the next rider is a follow, which becomes a follower instead.
fn Pass.serve_rider(edit self, day: Day) -> Reply? {
  proved require @is_through(day) and @riders.last() is some(next) and next.stop == @book.position
  claim @is_through(day) and @book.position == old @book.position
  claim @effort_left(day) < (old self).effort_left(day)
  claim every ticket: Ticket {
    @carries(ticket)
      == (old self).carries(ticket) - Int(result is some(reply) and reply.ticket == ticket)
  }

  claim if result is some(reply) {
    replay.is_right(reply.answer, reply.ticket.question, day.events)
  }

  Rider { ticket, stop: start } = @riders.remove(@riders.size - 1)
  :follow(span) = ticket.question.subject else {
    answer = question.answer(@book, ticket.question.subject)
    return Reply { ticket, answer }
  }

  stop = day.position_at(span.to)
  proof later_is_further(day.events, ticket.question.time, span.to)
  at = @followers.partition_point(follower => follower.stop > stop)
  @followers.insert(at, Follower { ticket, span, start, stop, report: Report.new(span, @book) })
  none
}

fn Pass.serve_follower(edit self) -> Reply {
  Follower { ticket, report, .. } = @followers.remove(@followers.size - 1)
  Reply { ticket, answer: :follow(Box.of(report)) }
}
