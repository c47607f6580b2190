import ./model { counting_day, deepening_day }
import ./question { Question, max_depth }
import ./tickets { follow_ticket, ticket_at }

// One of the schedulers, as its queue and whether it's the urgent one.
type Choice = (Queue, Bool)

const choices: List<Choice> = [
  (:batch, true),
  (:light, true),
  (:head, true),
  (:tail, true),
  (:batch, false),
  (:light, false),
  (:head, false),
  (:tail, false),
  (:closed, false),
]

fn Dispatcher.ask_in(edit self, tickets: [Ticket], choice: Choice) {
  (queue, is_urgent) = choice
  marked =
    tickets.map(ticket => Ticket { ..ticket, question: Question { ..ticket.question, is_urgent } })
  @ask_all(marked, queue)
}

// Runs until the question with this tag is answered, and returns how many rounds that took.
fn Dispatcher.rounds_until(edit self, tag: Str) -> Int {
  var rounds = 1
  while not @run_round().any(reply => reply.ticket.tag == tag) { rounds += 1 }
  rounds
}

test "a question takes no more rounds than it would alone, whatever the other schedulers' backlogs" {
  own = each(choices)
  day = counting_day(1000, 5000)
  (time, backlog) = (each(1, 500, 1000), each(0, 10, 1000))
  var dispatcher = Dispatcher.new(day, Limits { seats: 20, stride: 10 })
  for other in choices.filter(choice => choice != own) {
    dispatcher.ask_in(List.filled_by(backlog, n => ticket_at(n * 617 % 1000, "")), other)
  }

  for _ in 0..30 { _ = dispatcher.run_round() }

  dispatcher.ask_in([ticket_at(time, "look")], own)
  expect dispatcher.rounds_until("look") <= time.ceil_div(10)
}

test "a scheduler does as much work as another's round of slow answers, and no more" {
  answering = each(choices)
  replaying = each(choices.filter(choice => choice != answering))
  day = deepening_day(max_depth, 50_000)
  var dispatcher = Dispatcher.new(day, Limits { stride: 100 })
  dispatcher.ask_in(List.filled(2, ticket_at(0, "", :levels(1000))), answering)
  dispatcher.ask_in([ticket_at(max_depth, "")], replaying)

  // An answer of 1,000 levels counts as 2,560 events, and they're replayed 100 at a time.
  expect dispatcher.run_round().size == 1 and dispatcher.tally().replayed == 2600
}

test "a batch is answered while the other schedulers' questions arrive faster than they can be" {
  own: Queue = each(:batch, :closed)
  day = counting_day(1000, 5000)
  var dispatcher = Dispatcher.new(day, Limits { seats: 20, stride: 10 })
  dispatcher.ask_all([ticket_at(990, "batch")], own)
  flood_time = each(1, 990, 1000)
  others = choices.filter(choice => choice != (own, false))
  flooded = others.last_items(each(1..=others.size))
  var rounds = 1
  while not dispatcher.run_round().any(reply => reply.ticket.tag == "batch") {
    rounds += 1
    expect rounds <= 990 / 10
    for choice in flooded {
      dispatcher.ask_in(List.filled(10, ticket_at(flood_time, "")), choice)
    }
  }
}

test "all the queues are counted, dropped and refused" {
  day = counting_day(10, 100)
  var dispatcher = Dispatcher.new(day, Limits { stride: 1 })
  for at, choice in choices {
    leaving = ticket_at(9, "leaving", client: 1)
    dispatcher.ask_in([ticket_at(1, "early"), ticket_at(9, "{at}"), leaving], choice)
  }

  expect dispatcher.run_round().size == scheduler_count
  expect dispatcher.tally().passes == scheduler_count
    and dispatcher.tally().answered == scheduler_count
  dispatcher.drop_clients(Set.of([1]))
  expect dispatcher.refuse_all().map(reply => reply.ticket.tag)
    == List.filled_by(scheduler_count, at => "{at}")
}

test "a client that becomes light takes its questions along, but a batch's last few ride on" {
  (stays_if_running, moved) = each((false, "running waiting"), (true, "waiting"))
  is_urgent = each(false, true)
  day = counting_day(10, 100)
  var dispatcher = Dispatcher.new(day, Limits { lanes: 1, seats: 2 })
  other = ticket_at(1, "other", client: 1)
  tickets = [other, ticket_at(9, "running"), other, ticket_at(9, "waiting")]
  dispatcher.ask_in(tickets, (:batch, is_urgent))
  if each(false, true) { dispatcher.move(0, :to_closed) }
  dispatcher.move(0, :to_tail(stays_if_running))
  tails = dispatcher.schedulers[index_of(:tail, is_urgent)].refuse_all()
  expect tails.map(reply => reply.ticket.tag).sorted().join(" ") == moved
  expect dispatcher.refuse_all().size == 4 - moved.words().count()
}

// Has a light connection ask about these times, on a day with a checkpoint every 100 events and a
// stride of 10. They may take no more rounds than they would one after another on an idle server.
fn Dispatcher.expect_prompt_looks(edit self, times: [Int], is_urgent: Bool) {
  @ask_in(times.map(time => ticket_at(time, "look", :levels(5))), (:light, is_urgent))
  var answered = 0
  for _ in 0..times.sum(time => time % 100 / 10 + 1) {
    answered += @run_round().count(reply => reply.ticket.tag == "look")
  }

  expect answered == times.size
}

test "ten looks that are sent earliest first don't sit through others' follows" {
  is_urgent = each(false, true)
  day = counting_day(1000, 100)
  var dispatcher = Dispatcher.new(day, Limits { stride: 10 })
  for client in 1..=50 {
    dispatcher.ask_in(List.filled(10, follow_ticket(0, 1000, client: client)), (:light, is_urgent))
  }

  _ = dispatcher.run_round()
  dispatcher.expect_prompt_looks([10, 40, 60, 90, 110, 140, 160, 190, 210, 920], is_urgent)
}

type Time = Int where 0 <= it <= 1000
type UpToTen = Int where 1 <= it <= 10
type Rounds = Int where 0 <= it <= 40
type FewTimes = List<Time> where 1 <= it.size <= 10

// Some follows that are asked together, and how long it is until the next questions.
data Follows { from: Time, to: Time, is_short: Bool, count: UpToTen, pause: Rounds }

type OthersFollows = List<Follows> where it.size <= 12

test "a light connection with no follow waits for nobody's, whatever they are and however it asks" (
  others: OthersFollows,
  times: FewTimes,
  had_a_follow: Bool,
  is_urgent: Bool,
) {
  day = counting_day(1000, 100)
  var dispatcher = Dispatcher.new(day, Limits { stride: 10 })
  if had_a_follow {
    dispatcher.ask_in([follow_ticket(0, 1000, client: 1)], (:light, is_urgent))
    dispatcher.ask_in([follow_ticket(0, 110, "mine")], (:light, is_urgent))
    _ = dispatcher.rounds_until("mine")
  }

  for at, asked in others {
    to = if asked.is_short { asked.from / 100 * 100 + 99 } else { max(asked.from, asked.to) }
    follows = List.filled(asked.count, follow_ticket(asked.from, to, client: at + 1))
    dispatcher.ask_in(follows, (:light, is_urgent))
    for _ in 0..asked.pause { _ = dispatcher.run_round() }
  }

  dispatcher.expect_prompt_looks(times, is_urgent)
}

test "a light connection's look isn't held to the pace of a pass that follows have slowed down" {
  day = counting_day(1000, each(500, 5000))
  var dispatcher = Dispatcher.new(day, Limits { stride: 10 })
  dispatcher.ask_all(List.filled_by(288, n => follow_ticket(0, 1000, client: n + 1)), :light)
  while dispatcher.tally().replayed == 0 { _ = dispatcher.run_round() }

  // A stride with 288 followers counts as ten without.
  dispatcher.ask_all([ticket_at(400, "look")], :light)
  expect dispatcher.rounds_until("look") == 4
}

test "a follow loses no ground, however often its connection stops being light and becomes so again" {
  (rounds_apart, stays_if_running) = (each(1, 7, 60), each(false, true))
  day = counting_day(1000, 100)
  var dispatcher = Dispatcher.new(day, Limits { stride: 10 }), rounds = 1
  dispatcher.ask_in([follow_ticket(0, 1000)], (:light, each(false, true)))
  while dispatcher.run_round().is_empty() {
    if rounds % (2 * rounds_apart) == rounds_apart { dispatcher.move(0, :to_head) }
    if rounds % (2 * rounds_apart) == 0 { dispatcher.move(0, :to_tail(stays_if_running)) }
    rounds += 1
    expect rounds <= 1 + 1000 / 10
  }
}

test "a close moves a client's ordinary batch, and leaves the rest as it was" {
  choice = each(choices)
  day = counting_day(10, 100)
  var dispatcher = Dispatcher.new(day, Limits {})
  dispatcher.ask_in([ticket_at(9, "mine"), ticket_at(9, "other", client: 1)], choice)
  dispatcher.move(0, :to_closed)
  left = dispatcher.schedulers[index_of(choice.0, choice.1)].refuse_all()
  expect left.map(reply => reply.ticket.tag).sorted().join(" ")
    == if choice is (:head | :batch, false) { "other" } else { "mine other" }
}

test "on a quiet server, a batch takes the same rounds and passes whenever its client closes" {
  day = counting_day(1000, each(100, 5000))
  var open = Dispatcher.new(day, Limits { seats: 100, stride: 10 })
  open.ask_all(List.filled(22, follow_ticket(0, 1000)), :batch)
  for _ in 0..each(0, 3, 90, 150) { _ = open.run_round() }

  var closed = copy open
  closed.move(0, :to_closed)
  while not open.is_idle() { expect closed.run_round() == open.run_round() }
  expect closed.is_idle() and closed.tally() == open.tally()
}

test "a question that moves only waits for running passes of the newer ones that moved first" {
  (from, move): (Queue, Move) =
    each((:light, :to_head), (:batch, :to_closed), (:batch, :to_tail(false)))
  mine = each(follow_ticket(0, 1000, "mine"), ticket_at(999, "mine"))
  newcomers = each(1, 20, 200)
  day = counting_day(1000, 500)
  var dispatcher = Dispatcher.new(day, Limits { seats: 17, stride: 50 })
  dispatcher.ask_all([mine], from)
  for client in 1..=newcomers {
    dispatcher.ask_all(List.filled(10, Ticket { ..mine, client, tag: "", serial: client }), from)
    dispatcher.move(client, move)
  }

  dispatcher.move(0, move)
  expect dispatcher.rounds_until("mine") <= 2 * (1000 / 50 + 17)
}

test "batches that close in any order go on sharing passes" {
  day = counting_day(1000, 100)
  var dispatcher = Dispatcher.new(day, Limits { stride: 1 })
  step = each(1, 7, 19)
  for n in 0..20 {
    client = n * step % 20
    dispatcher.ask_all(
      List.filled(20, follow_ticket(0, 1000, client: client, serial: client)),
      :batch,
    )
    dispatcher.move(client, :to_closed)
    for _ in 0..25 { _ = dispatcher.run_round() }
  }

  while not dispatcher.is_idle() { _ = dispatcher.run_round() }
  expect dispatcher.tally().answered == 400 and dispatcher.tally().replayed == 3 * 1000
}
