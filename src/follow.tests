import ./model { Draft, FewIds }

type FewSteps = Int where 0 <= it <= 4

fn expect_true_to_model(events: [Event], from: Instant, asked: Follow) {
  var book = Book.new()
  for past in events.filter(past => past.time <= from) { book.apply(past) }

  spec start = book.position
  var report = Report.new(asked, book)
  for next in events.filter(next => from < next.time <= asked.to) {
    before = book.get(next.id)
    book.apply(next)
    report.observe(asked, book, next, before, proof_only(start))
    expect report.to == book.place(asked.id)
  }

  expect model.story_in(report) == model.follow(events, from, asked)
}

test "a report agrees with the model, and with the order's place after every event" (
  drafts: List<Draft>,
  id: FewIds,
  count: FewSteps,
  skip: FewSteps,
) {
  events = model.busy_day_of(drafts, 1).events
  for from in [0, drafts.size / 6] {
    expect_true_to_model(events, from, Follow { to: drafts.size, id, count: max_count })
    expect_true_to_model(events, from, Follow { to: drafts.size / 3, id, count, skip })
  }
}
