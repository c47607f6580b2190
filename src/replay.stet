// What a replay from the start of the day gives. The claims in other modules are stated in these
// terms, so this is the file to check against the spec. None of it is built into the program.
import ./book { Place }
import ./event { Action, Event, OrderId, Price, Side }
import ./ladder { Level, Total }
import ./order { Order }
import ./question { Answer, Question, Subject }
import ./story

// Returns the orders that are waiting after these events, by id.
pub spec fn waiting_after(events: [Event]) -> SpecMap<OrderId, Order> {
  claim every id: OrderId {
    if result.get(id) is some(order) { order.in_line_since < events.size }
  }

  last = events.last() else return SpecMap<OrderId, Order>()
  position = Size.of(events.size - 1) else return SpecMap<OrderId, Order>()  // No log is that long.
  before = waiting_after(events[..events.size - 1])
  match outcome(before.get(last.id), last.action, position) {
    some(order) => before.with_entry(last.id, order)
    none => before.without(last.id)
  }
}

// Returns what a possible action leaves of an order.
pub spec fn outcome(before: Order?, action: Action, position: Size) -> Order? {
  if action is :add(side, price, quantity) {
    return Order { side, price, quantity, in_line_since: position }
  }

  order = before else return none
  match action {
    :change(price, quantity) if quantity > order.quantity or price != order.price => Order {
      ..order,
      price,
      quantity,
      in_line_since: position,
    }
    :change(_, quantity) => Order { ..order, quantity }
    :trade(quantity) if quantity < order.quantity => Order {
      ..order,
      quantity: order.quantity - quantity,
    }
    else => none
  }
}

pub spec fn is_possible(before: Order?, action: Action) -> Bool {
  match action {
    :add(_, _, _) => before is none
    :change(_, _) | :cancel => before is not none
    :trade(quantity) => before is some(order) and quantity <= order.quantity
  }
}

pub spec fn orders_at(waiting: SpecMap<OrderId, Order>, side: Side, price: Price) -> Int {
  waiting.entry_list().count(each => each.value.side == side and each.value.price == price)
}

pub spec fn quantity_at(waiting: SpecMap<OrderId, Order>, side: Side, price: Price) -> Int {
  waiting.entry_list().sum(each => if each.value.side == side and each.value.price == price {
    each.value.quantity
  } else {
    0
  })
}

pub spec fn is_better(side: Side, price: Price, other: Price) -> Bool {
  if side is :buy { price > other } else { price < other }
}

// Whether these are a side's best `depth` levels, or all of them if it has fewer.
pub spec fn are_best_levels(
  levels: [Level],
  waiting: SpecMap<OrderId, Order>,
  side: Side,
  depth: Int,
) -> Bool {
  are_true = every level in levels {
    level.total.orders > 0
      and level.total.orders == orders_at(waiting, side, level.price)
      and level.total.quantity == quantity_at(waiting, side, level.price)
  }

  are_in_order = every i in 1..levels.size { is_better(side, levels[i - 1].price, levels[i].price) }
  none_is_missed = every price: Price {
    if orders_at(waiting, side, price) > 0 and not levels.any(level => level.price == price) {
      levels.size == depth and every level in levels { is_better(side, level.price, price) }
    }
  }

  levels.size <= depth and are_true and are_in_order and none_is_missed
}

pub spec fn is_ahead(first: Order, second: Order) -> Bool {
  first.side == second.side
    and first.price == second.price
    and first.in_line_since < second.in_line_since
}

pub spec fn is_total_ahead(
  total: Total,
  entries: [MapEntry<OrderId, Order>],
  order: Order,
) -> Bool {
  total.orders == entries.count(each => is_ahead(each.value, order))
    and total.quantity
      == entries.sum(each => if is_ahead(each.value, order) { each.value.quantity } else { 0 })
}

pub spec fn is_place_of(place: Place, waiting: SpecMap<OrderId, Order>, id: OrderId) -> Bool {
  waiting.get(id) == place.order and is_total_ahead(place.ahead, waiting.entry_list(), place.order)
}

pub spec fn is_answer(answer: Answer, subject: Subject, waiting: SpecMap<OrderId, Order>) -> Bool {
  match subject {
    :levels(depth) => answer is :levels(bids, asks)
      and are_best_levels(bids, waiting, :buy, depth)
      and are_best_levels(asks, waiting, :sell, depth)
    :place(id) if waiting.has(id) => answer is :place(place) and is_place_of(place, waiting, id)
    :place(_) => answer is :absent
    :follow(_) => false  // No one instant answers it.
  }
}

// Whether a replay of `events` from the start gives this answer.
pub spec fn is_right(answer: Answer, asked: Question, events: [Event]) -> Bool {
  opaque
  if asked.subject is :follow(span) {
    start = Size.of(events.filter(past => past.time <= asked.time).size) else return false
    return answer is :follow(report)
      and story.is_report(report.value, span, events.filter(past => past.time <= span.to), start)
  }

  is_answer(answer, asked.subject, waiting_after(events.filter(past => past.time <= asked.time)))
}

// An urgent question has just the answer that it would have without the word.
pub proof fn urgency_changes_no_answer(answer: Answer, asked: Question, events: [Event]) {
  claim is_right(answer, asked, events)
    == is_right(answer, Question { ..asked, is_urgent: false }, events)
}

// The rules of the line, in a trader's words. They follow from `outcome`, and so are a check on it.

pub spec fn grows_or_moves(order: Order, action: Action) -> Bool {
  action is :change(price, quantity) and (quantity > order.quantity or price != order.price)
}

// An order that's new, grows or changes price is behind every other order in its line.
pub proof fn goes_to_the_back(events: [Event], next: Event, other_id: OrderId) {
  require events.size <= Size.max_items(), other_id != next.id

  spec before = waiting_after(events).get(next.id)
  spec after = waiting_after(events + [next])
  claim if next.action is :add(_, _, _)
      or (before is some(order) and grows_or_moves(order, next.action)) {
    after.get(next.id) is some(moved)
      and if after.get(other_id) is some(other)
          and other.side == moved.side
          and other.price == moved.price {
            is_ahead(other, moved)
          }
  }
}

// Nobody gets ahead of an order unless that order itself grows or changes price.
pub proof fn is_never_overtaken(events: [Event], next: Event, id: OrderId, other_id: OrderId) {
  require events.size <= Size.max_items(),
    is_possible(waiting_after(events).get(next.id), next.action)

  spec before = waiting_after(events)
  spec after = waiting_after(events + [next])
  claim if before.get(id) is some(was)
      and not (next.id == id and grows_or_moves(was, next.action)) {
    if after.get(id) is some(now) and after.get(other_id) is some(other) and is_ahead(other, now) {
      before.get(other_id) is some(other_was) and is_ahead(other_was, was)
    }
  }
}

// Of two orders in a line, one is always ahead.
pub proof fn never_tie(events: [Event], id: OrderId, other_id: OrderId) {
  require id != other_id

  spec waiting = waiting_after(events)
  claim if waiting.get(id) is some(order) and waiting.get(other_id) is some(other) {
    order.in_line_since != other.in_line_since
  }

  if events.size > 0 { never_tie(events[..events.size - 1], id, other_id) }
}
