import tasks
import ./event { Side }
import ./model { Draft, FewEvents, day_of }

fn addition(time: Instant, id: Int) -> Event { Event { time, id, action: :add(:buy, 100, 1) } }

test "a book from a checkpoint equals a replay from the start" (
  drafts: List<Draft>,
  spacing: FewEvents,
) {
  day = day_of(drafts, spacing)
  for time in 0..=drafts.size / 2 + 1 {
    position = day.position_at(time)
    var book = copy day.checkpoint_for(position)
    day.replay(edit book, position)

    plain = model.replay(day.events, time)
    for side in Side.all { expect book.levels(side, 3) == plain.levels(side, 3) }
    for id in 0..6 {
      expect book.place(id)?.ahead == plain.place(id).map(place => place.1)
    }
  }
}

test "a small book is saved at even intervals, and the last that fits is used" {
  var day = Day.new(4)
  for time in 0..5 {
    day.record(addition(time, 1))
    day.record(Event { time, id: 1, action: :cancel })
  }

  expect day.checkpoints.map(saved => saved.position) == [0, 4, 8]
  expect [0, 3, 4, 7, 8, 10].map(at => day.checkpoint_for(at).position) == [0, 0, 4, 4, 8, 8]
}

test "checkpoints of a book that only grows hold no more orders than the log has events" {
  var day = Day.new(1)
  for id in 0..1000 { day.record(addition(0, id)) }
  expect day.checkpoints.sum(saved => saved.size()) <= 1000
}

test "checkpoints of a small book take little memory, however large it once was" {
  prices = each(1, 10_000)
  checkpoints = tasks.isolated(limits: tasks.Limits { memory: 16 << 20 }, () => {
    var day = Day.new(10)
    for id in 0..10_000 {
      day.record(Event { time: 0, id, action: :add(:buy, id % prices, 1) })
    }

    for id in 1..10_000 { day.record(Event { time: 0, id, action: :cancel }) }
    for _ in 0..10_000 { day.record(Event { time: 0, id: 0, action: :change(0, 1) }) }
    day.checkpoints.size
  })

  expect checkpoints > 1000
}

test "an event that's refused leaves the day as it was" {
  var day = Day.new(1)
  day.record(addition(5, 1))
  expect day.record(addition(4, 2)) fails OutOfOrder {}
  expect day.record(addition(6, 1)) fails :already_waiting
  expect day.events == [addition(5, 1)] and day.closing_book.position == 1
}

test "a day knows the most orders and levels that its book ever had" (drafts: List<Draft>) {
  day = day_of(drafts, 3)
  books = List.filled_by(day.events.size + 1, n => model.replay(day.events[..n], drafts.size))
  expect books.map(plain => plain.waiting.size).max() == day.largest.orders

  depths = books.flat_map(plain => Side.all.map(side => plain.levels(side, drafts.size).size))
  expect depths.max() == day.largest.depth
}
