import ./model { counting_day, deepening_day }
import ./tickets { follow_ticket, ticket_at }

fn quick_pass(seats: Size) -> Pass { Pass.new(proof_only(1), seats, :quick) }

fn Pass.ask(edit self, client: Int, time: Int) {
  @board(ticket_at(time, client: client), Trip { stop: time, effort: 1 })
}

fn Pass.follow(edit self, client: Int, from: Int, to: Int) {
  @board(follow_ticket(from, to, client: client), Trip { stop: from, effort: 1 })
}

// Runs the pass to its end. Returns each reply's client and quantity, and the events replayed.
fn Pass.finish(edit self, day: Day) -> (List<(Int, Int)>, Int) {
  var told = List<(Int, Int)>(), replayed = 0
  while not @is_empty() {
    turn = @take_turn(day, 10)
    replayed += turn.replayed
    if turn.reply is some(reply) and reply.answer is :place(place) {
      told.push((reply.ticket.client, place.order.quantity))
    }
  }

  (told, replayed)
}

test "riders share one replay, and are answered by time and then in the order that they came" {
  var pass = quick_pass(seats: 9)
  for client, time in [90, 30, 60, 30] { pass.ask(client, time) }
  expect pass.finish(counting_day(100, 1000)) == ([(1, 30), (3, 30), (2, 60), (0, 90)], 90)
}

test "a pass skips to a checkpoint, but never past a rider" {
  var pass = quick_pass(seats: 9)
  for client, time in [95, 19, 20] { pass.ask(client, time) }
  expect pass.finish(counting_day(100, 20)) == ([(1, 19), (2, 20), (0, 95)], 19 + 0 + 15)
}

test "a question can join a moving pass until its time has gone by" {
  day = counting_day(100, 1000)
  var pass = quick_pass(seats: 9)
  pass.ask(0, 90)
  expect pass.take_turn(day, 40) == Turn { replayed: 40, work: 40, reply: none }
  expect pass.can_take(40, 1) and not pass.can_take(39, 1)

  pass.ask(1, 40)
  expect pass.finish(day) == ([(1, 40), (0, 90)], 50)
}

test "a seat isn't freed by an answer, or by a client that leaves" {
  var pass = quick_pass(seats: 3)
  for client, time in [1, 50, 60] { pass.ask(client, time) }
  expect pass.take_turn(counting_day(100, 1000), 10).reply is not none
  pass.drop_clients(Set.of([1]))
  expect pass.riders.size == 1 and not pass.can_take(100, 1)
}

test "a slow question takes a seat for each unit of its effort, as soon as it joins" {
  day = deepening_day(500, 1000)
  var pass = quick_pass(seats: 9)
  slow = ticket_at(1, subject: :levels(500))
  pass.board(slow, trip_for(slow, day, separates_short_follows: false))
  expect pass.can_take(1, 4) and not pass.can_take(1, 5)
  expect pass.take_turn(day, 10).reply is not none and pass.seats == 4
}

test "a pass comes near the times that share a checkpoint with one of its riders" {
  day = counting_day(100, 20)
  var pass = quick_pass(seats: 9)
  for time in [25, 70] { pass.ask(0, time) }
  near = [19, 20, 39, 40, 59, 60, 79, 80].filter(stop => pass.comes_near(day, stop))
  expect near == [20, 39, 60, 79]
}

test "a stride's worth of work is many quick answers, or one slow one" {
  (depth, stride, answered) = each((1, 4096, 16), (1, 1, 1), (400, 4096, 4), (10_000, 4096, 1))
  day = deepening_day(2000, 5000)
  var pass = quick_pass(seats: 10_000), replies = List<Reply>()
  ticket = ticket_at(1, subject: :levels(depth))
  for _ in 0..20 {
    pass.board(ticket, trip_for(ticket, day, separates_short_follows: false))
  }

  expect pass.take_turns(day, stride, edit replies, share: 0).replayed == 1
  expect replies.size == answered
}

test "a pass skips to a checkpoint between follows, but never during one" {
  var pass = quick_pass(seats: 9)
  for (from, to) in [(25, 45), (30, 50), (85, 90)] { pass.follow(0, from, to) }
  pass.ask(1, 42)
  expect pass.finish(counting_day(100, 20)) == ([(1, 42)], 30 + 10)
}

test "a follow that has begun can be dropped, withdrawn or refused" {
  day = counting_day(100, 20)
  var pass = quick_pass(seats: 9)
  for client in 0..3 { pass.follow(client, 0, 90) }
  for _ in 0..5 { expect pass.take_turn(day, 10).reply is none }
  expect pass.followers.size == 3 and pass.book.position == 20

  pass.drop_clients(Set.of([0]))
  expect pass.withdraw(1).map(ticket => ticket.client) == [1]
  expect pass.refusals().map(reply => (reply.ticket.client, reply.answer)) == [(2, :refused)]
}
