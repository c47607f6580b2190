import ./follow { Follow }
import ./lineup { expect_books_only_in_lanes }
import ./model { Draft, FewEvents, FewIds, counting_day, day_of, deepening_day }
import ./question { Subject, max_depth }
import ./tickets { follow_ticket, ticket_at }

fn slow_ticket_at(time: Int) -> Ticket { ticket_at(time, subject: :levels(max_depth), client: 1) }

fn Scheduler.finish(edit self) -> List<Reply> {
  var replies = List<Reply>()
  while not @is_idle() { replies.append(@run_round()) }
  replies
}

fn expect_true_to_replay(day: Day, reply: Reply) {
  plain = model.replay(day.events, reply.ticket.question.time)
  match (reply.ticket.question.subject, reply.answer) {
    (:levels(depth), answer) =>
      expect answer == :levels(plain.levels(:buy, depth), plain.levels(:sell, depth))
    (:place(id), :place(place)) => {
      (order, ahead) = plain.place(id) else panic("the order isn't waiting")
      expect (place.order.side, place.order.price) == (order.side, order.price)
      expect place.order.quantity == order.quantity and place.ahead == ahead
    }
    (:place(id), answer) => expect answer == :absent and plain.place(id) is none
    (:follow(span), answer) => expect answer is :follow(report)
      and model.story_in(report.value) == model.follow(day.events, reply.ticket.question.time, span)
  }
}

type Few = Int where 1 <= it <= 3
type Percent = Int where 0 <= it <= 100

type Step =
  | levels(client: Few, when: Percent, depth: Few)
  | place(client: Few, when: Percent, id: FewIds)
  | follow(client: Few, when: Percent, length: Percent, id: FewIds)
  | round
  | leave(client: Few)
  | move(client: Few, stays_if_running: Bool)

test "whatever the order of arrivals, turns, moves and departures, each question gets its replay's answer once" (
  drafts: List<Draft>,
  spacing: FewEvents,
  lanes: Few,
  seats: FewEvents,
  stride: Few,
  policies: (Policy, Policy),
  steps: List<Step>,
) {
  // A follow takes 17 seats, so it needs the larger passes to share one.
  (day, scale) = each((day_of(drafts, spacing), 1), (model.busy_day_of(drafts, spacing), 30))
  limits = Limits { lanes, seats: seats * scale, stride }
  var scheduler = Scheduler.new(day, limits, policies.0)
  var other = Scheduler.new(day, limits, policies.1)
  var unanswered = List<Ticket>()
  for number, step in steps + List.filled(steps.size * (drafts.size + 2), Step.round) {
    match step {
      :levels(client, when, _) | :place(client, when, _) | :follow(client, when, _, _) => {
        time = (drafts.size / 2 + 2) * when / 100
        subject: Subject = match step {
          :levels(_, _, depth) => :levels(depth)
          :place(_, _, id) => :place(id)
          :follow(_, _, length, id) =>
            :follow(Follow { to: time + drafts.size * length / 100, id, count: 9 })
          else => panic("not a question")
        }

        ticket = ticket_at(time, "{number}", subject, client, serial: number)
        unanswered.push(ticket)
        scheduler.ask(ticket)
      }
      :leave(client) => {
        scheduler.drop_clients(Set<Int>.of([client]))
        other.drop_clients(Set<Int>.of([client]))
        unanswered.retain(ticket => ticket.client != client)
      }
      :move(client, stays_if_running) => scheduler.hand_over(client, edit other, stays_if_running)
      :round => for reply in scheduler.run_round() + other.run_round() {
        _ = unanswered.remove(unanswered.find(reply.ticket) else panic("it wasn't waiting"))
        expect_true_to_replay(day, reply)
      }
    }

    expect_books_only_in_lanes(scheduler.lineup)
    expect_books_only_in_lanes(other.lineup)
  }

  expect unanswered.is_empty() and scheduler.is_idle() and other.is_idle()
}

test "hundreds of questions in any order replay no event twice" {
  day = counting_day(1000, 100)
  var scheduler = Scheduler.new(day, Limits { stride: 7 }, :sharing)
  for n in 0..500 { scheduler.ask(ticket_at(n * 617 % 1000)) }
  expect scheduler.finish().size == 500
  expect scheduler.tally.passes == 4 and scheduler.tally.replayed < 1000
}

test "a question joins a pass that hasn't reached its time, and gets a new one if it has" {
  day = counting_day(100, 1000)
  var scheduler = Scheduler.new(day, Limits { stride: 10 }, :sharing)
  scheduler.ask(ticket_at(90, "first"))
  for _ in 0..5 { expect scheduler.run_round().is_empty() }

  scheduler.ask(ticket_at(60, "ahead"))
  expect scheduler.tally.passes == 1
  scheduler.ask(ticket_at(20, "behind"))
  expect scheduler.tally.passes == 2

  expect scheduler.finish().map(reply => reply.ticket.tag) == ["ahead", "behind", "first"]
  expect scheduler.tally == Tally { passes: 2, answered: 3, replayed: 90 + 20 }
}

test "passes that wait for a lane run in the order that they were made" {
  day = counting_day(100, 1000)
  var scheduler = Scheduler.new(day, Limits { lanes: 1, seats: 1, stride: 10 }, :sharing)
  for tag in ["a", "b", "c"] {
    scheduler.ask(ticket_at(if tag == "c" { 1 } else { 90 }, tag))
  }

  expect scheduler.finish().map(reply => reply.ticket.tag) == ["a", "b", "c"]
}

// Where a flood of newer questions is aimed, given how far the late question's pass has come.
type Flood = at_the_start | just_ahead | same_time | even_later

test "a late question is answered while newer ones arrive faster than they can be" {
  day = counting_day(1000, each(100, 5000))
  limits = Limits { lanes: each(1, 3), seats: 20, stride: 10 }
  flood = each(Flood.all)
  var scheduler = Scheduler.new(day, limits, :sharing), rounds = 0
  scheduler.ask(ticket_at(990, "late"))
  while not scheduler.run_round().any(reply => reply.ticket.tag == "late") {
    rounds += 1
    expect rounds < 990 / limits.stride + limits.seats

    time = match flood {
      :at_the_start => 1
      :just_ahead => scheduler.tally.replayed + 1
      :same_time => 990
      :even_later => 1000
    }

    for _ in 0..10 { scheduler.ask(ticket_at(time)) }
  }
}

test "few slow questions can cut in ahead of one that's just after them" {
  day = deepening_day(max_depth, 50_000)
  creep = each(0, 1)  // How far the flood moves on in each round.
  var scheduler = Scheduler.new(day, Limits {}, :sharing), rounds = 0
  scheduler.ask(slow_ticket_at(500))
  scheduler.ask(ticket_at(990, "late"))
  while not scheduler.run_round().any(reply => reply.ticket.tag == "late") {
    rounds += 1
    expect rounds <= 1 + 100  // The first question, and a hundredth of what a pass could take.
    scheduler.ask(slow_ticket_at(500 + rounds * creep))
  }
}

test "few slow questions can cut in ahead of a late one, even if they all arrive at once" {
  day = deepening_day(max_depth, 50_000)
  var scheduler = Scheduler.new(day, Limits {}, :sharing)
  scheduler.ask(ticket_at(990, "late"))
  scheduler.ask_all(List.filled(1000, slow_ticket_at(5)))
  ahead = scheduler.finish().find_where(reply => reply.ticket.tag == "late") else panic("no reply")
  expect ahead <= 4 * 100  // A hundredth of what each running pass could take.
}

test "a question that's too slow for any pass's seats gets a pass to itself" {
  day = deepening_day(500, 1000)
  var scheduler = Scheduler.new(day, Limits { seats: 4 }, :sharing)
  scheduler.ask_all([slow_ticket_at(5), slow_ticket_at(5)])
  expect scheduler.finish().size == 2 and scheduler.tally.passes == 2
}

test "a pass through a long day has more seats" {
  (events, seats) = each((0, 10_000), (2_560_000, 10_000), (25_600_000, 100_000))
  expect Limits.for_events(events).seats == seats
}

test "questions in a follow's span share its pass, even if they come just before it" {
  day = counting_day(1000, 100)
  var scheduler = Scheduler.new(day, Limits {}, :sharing)
  scheduler.ask_all([
    ticket_at(450),
    follow_ticket(350, 850),
    ticket_at(820),
    follow_ticket(150, 550),
  ])
  expect scheduler.finish().size == 4
  expect scheduler.tally == Tally { passes: 1, answered: 4, replayed: 750 }
}

test "other clients' long follows cost a quick question no rounds, whenever they come" {
  day = counting_day(1000, 100)
  var scheduler = Scheduler.new(day, Limits { stride: 10 }, :sharing), rounds = 0
  for _ in 0..each(0, 1, 20) {
    scheduler.ask(follow_ticket(0, 1000))
    for _ in 0..3 { _ = scheduler.run_round() }
  }

  scheduler.ask(ticket_at(950, "look", client: 1))
  loop {
    for from in [0, 900, 949] { scheduler.ask(follow_ticket(from, 1000)) }
    rounds += 1
    if scheduler.run_round().any(reply => reply.ticket.tag == "look") { break }
  }

  expect rounds == 5
}

test "another client's question shares a follow's pass once that has reached its checkpoint" {
  day = counting_day(1000, 100)
  var scheduler = Scheduler.new(day, Limits { stride: 10 }, :sharing)
  scheduler.ask(follow_ticket(0, 1000))
  while scheduler.tally.replayed < 200 { _ = scheduler.run_round() }
  scheduler.ask(ticket_at(250, client: 1))
  expect scheduler.finish().size == 2 and scheduler.tally.replayed == 1000
}

test "follows that miss the running passes gather on one that waits" {
  day = counting_day(1000, 100)
  var scheduler = Scheduler.new(day, Limits { stride: 1 }, :sharing)
  for _ in 0..400 {
    scheduler.ask(follow_ticket(0, 1000))
    for _ in 0..2 { expect scheduler.run_round().is_empty() }
  }

  expect scheduler.finish().size == 400 and scheduler.tally.replayed == 3 * 1000
}

test "a follow is answered while newer questions arrive faster than they can be" {
  day = counting_day(1000, each(100, 5000))
  limits = Limits { lanes: each(1, 4), seats: 60, stride: 10 }
  (flood_time, is_follow) = (each(0, 500, 1000), each(false, true))
  var scheduler = Scheduler.new(day, limits, :sharing), rounds = 0
  scheduler.ask(follow_ticket(10, 1000, "mine"))
  while not scheduler.run_round().any(reply => reply.ticket.tag == "mine") {
    rounds += 1
    expect rounds < 1000 / limits.stride + limits.seats

    newer = if is_follow { follow_ticket(flood_time, 1000) } else { ticket_at(flood_time) }
    scheduler.ask_all(List.filled(10, newer))
  }
}
