// How a report stays true as it takes in one more event.
part of follow

pub spec fn past_of(book: Book) -> [Event] { book.history[..max(book.position - 1, 0)] }

pub spec fn has_just_applied(book: Book, next: Event, before: Order?) -> Bool {
  book.history == past_of(book) + [next]
    and before == waiting_after(past_of(book)).get(next.id)
    and is_possible(before, next.action)
}

// Whether `now` has the place and the amounts that follow `next`, and `what` is its step if it's
// one.
spec fn is_observed(
  now: Report,
  was: Report,
  what: What?,
  past: [Event],
  next: Event,
  id: OrderId,
) -> Bool {
  waiting = waiting_after(past)
  now.from == was.from
    and now.listed == was.listed
    and now.totals.steps == was.totals.steps
    and is_place_after(now.to, past + [next], id)
    and (what is none) == (step_at(past, next, id) is none)
    and (what is none or what == what_at(waiting, next, id))
    and now.totals.filled == was.totals.filled + amount_at(:filled, waiting, next, id)
    and now.totals.places_lost
      == was.totals.places_lost + amount_at(:places_lost, waiting, next, id)
    and now.totals.traded_ahead
      == was.totals.traded_ahead + amount_at(:traded_ahead, waiting, next, id)
    and now.totals.pulled_ahead
      == was.totals.pulled_ahead + amount_at(:pulled_ahead, waiting, next, id)
    and now.totals.traded_behind
      == was.totals.traded_behind + amount_at(:traded_behind, waiting, next, id)
}

// How much of `other` is ahead of `order`.
spec fn part_ahead(other: Order?, order: Order) -> Int {
  if other is some(waiting) and is_ahead(waiting, order) { waiting.quantity } else { 0 }
}

proof fn ahead_without(waiting: SpecMap<OrderId, Order>, id: OrderId, order: Order) {
  spec part = part_ahead(waiting.get(id), order)
  claim orders_ahead(waiting.without(id), order) == orders_ahead(waiting, order) - Int(part > 0)
  claim quantity_ahead(waiting.without(id), order) == quantity_ahead(waiting, order) - part
}

proof fn ahead_with(waiting: SpecMap<OrderId, Order>, id: OrderId, added: Order, order: Order) {
  spec part = part_ahead(added, order)
  claim orders_ahead(waiting.with_entry(id, added), order)
    == orders_ahead(waiting.without(id), order) + Int(part > 0)
  claim quantity_ahead(waiting.with_entry(id, added), order)
    == quantity_ahead(waiting.without(id), order) + part
}

// An event only changes what's ahead of an order by its own order's part.
proof fn ahead_after(past: [Event], next: Event, order: Order) {
  require past.size < 1 << 56

  spec before = waiting_after(past)
  spec after = waiting_after(past + [next])
  spec lost = part_ahead(before.get(next.id), order)
  spec gained = part_ahead(after.get(next.id), order)
  claim orders_ahead(after, order) == orders_ahead(before, order) - Int(lost > 0) + Int(gained > 0)
  claim quantity_ahead(after, order) == quantity_ahead(before, order) - lost + gained

  ahead_without(before, next.id, order)
  if after.get(next.id) is some(added) { ahead_with(before, next.id, added, order) }
}

proof fn same_ahead(waiting: SpecMap<OrderId, Order>, was: Order, now: Order) {
  require was.side == now.side and was.price == now.price and was.in_line_since == now.in_line_since
  claim orders_ahead(waiting, was) == orders_ahead(waiting, now)
  claim quantity_ahead(waiting, was) == quantity_ahead(waiting, now)
}

proof fn behind_them_all(waiting: SpecMap<OrderId, Order>, order: Order) {
  require every id: OrderId {
    if waiting.get(id) is some(other) { other.in_line_since < order.in_line_since }
  }

  claim orders_ahead(waiting, order) == orders_at(waiting, order.side, order.price)
  claim quantity_ahead(waiting, order) == quantity_at(waiting, order.side, order.price)
}

// The newest order has the rest of its line ahead of it.
proof fn at_the_back(waiting: SpecMap<OrderId, Order>, id: OrderId, order: Order) {
  require waiting.get(id) == order
  require every other_id: OrderId {
    if other_id != id and waiting.get(other_id) is some(other) {
      other.in_line_since < order.in_line_since
    }
  }

  claim orders_ahead(waiting, order) == orders_at(waiting, order.side, order.price) - 1
  claim quantity_ahead(waiting, order)
    == quantity_at(waiting, order.side, order.price) - order.quantity

  ahead_without(waiting, id, order)
  behind_them_all(waiting.without(id), order)
}

// What an order's own event leaves ahead of it.
proof fn own_place_after(past: [Event], next: Event) {
  require past.size < 1 << 56

  spec before = waiting_after(past)
  spec after = waiting_after(past + [next])
  claim after.get(next.id) == replay.outcome(before.get(next.id), next.action, past.size)
  claim if after.get(next.id) is some(now) {
    if now.in_line_since == past.size {
      orders_ahead(after, now) == orders_at(after, now.side, now.price) - 1
        and quantity_ahead(after, now) == quantity_at(after, now.side, now.price) - now.quantity
    } else {
      before.get(next.id) is some(was)
        and orders_ahead(after, now) == orders_ahead(before, was)
        and quantity_ahead(after, now) == quantity_ahead(before, was)
    }
  }

  if after.get(next.id) is some(now) {
    if now.in_line_since == past.size {
      at_the_back(after, next.id, now)
    } else if before.get(next.id) is some(was) {
      ahead_after(past, next, was)
      same_ahead(after, was, now)
    }
  }
}

// What another order's event does to this one.
proof fn other_place_after(past: [Event], next: Event, id: OrderId) {
  require past.size < 1 << 56 and next.id != id

  spec before = waiting_after(past)
  spec after = waiting_after(past + [next])
  claim after.get(id) == before.get(id)
  claim after.get(next.id) == replay.outcome(before.get(next.id), next.action, past.size)
}

proof fn is_no_step(report: Report, past: [Event], next: Event, id: OrderId) {
  require past.size < 1 << 56 and next.id != id and is_place_after(report.to, past, id)
  require is_possible(waiting_after(past).get(next.id), next.action)
  require not (waiting_after(past).get(next.id) is some(other)
    and report.to is some(place)
    and other.is_in_line_with(place.order))
  claim is_observed(report, report, none, past, next, id)

  if report.to is some(mine) { ahead_after(past, next, mine.order) }
}

// Whether `now` is `seen` with the event's step counted, and listed if it's on the page.
spec fn is_counted(now: Report, seen: Report, step: What?, asked: Follow, next: Event) -> Bool {
  what = step else return now == seen
  is_listed = seen.totals.steps >= asked.skip and seen.listed.size < asked.count
  now.from == seen.from
    and now.to == seen.to
    and now.totals.steps == seen.totals.steps + 1
    and now.totals == Totals { ..seen.totals, steps: now.totals.steps }
    and if is_listed {
      now.listed == seen.listed + [Step { time: next.time, who: next.id, what, place: seen.to }]
    } else {
      now.listed == seen.listed
    }
}

proof fn stays_true(
  now: Report,
  seen: Report,
  was: Report,
  step: What?,
  asked: Follow,
  past: [Event],
  next: Event,
  start: Size,
) {
  require is_report(was, asked, past, start)
  require is_observed(seen, was, step, past, next, asked.id),
    is_counted(now, seen, step, asked, next)
  claim is_report(now, asked, past + [next], start)
}
