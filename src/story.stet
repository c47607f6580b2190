// An order's steps and totals, as a replay from the start of the day gives them. Like replay.stet,
// this is a file to check against the spec, and none of it is built into the program.
//
// Throughout, `events` runs from the start of the day to the end of a span, and the span leaves out
// the first `start` of them.
import ./book { Place }
import ./event { Event, OrderId, Side }
import ./follow { Follow, Report, Step, Totals, What }
import ./order { Order }
import ./replay { grows_or_moves, is_ahead, waiting_after }

// A PLACE in a reply.
pub spec data Spot { side: Side, price: Int, quantity: Int, orders_ahead: Int, quantity_ahead: Int }

pub spec data TrueStep { time: Int, who: Int, what: What, spot: Spot? }

pub type Measure = filled | places_lost | traded_ahead | pulled_ahead | traded_behind

pub spec fn spot_in(waiting: SpecMap<OrderId, Order>, id: OrderId) -> Spot? {
  order = waiting.get(id) else return none
  Spot {
    side: order.side,
    price: order.price,
    quantity: order.quantity,
    orders_ahead: orders_ahead(waiting, order),
    quantity_ahead: quantity_ahead(waiting, order),
  }
}

pub spec fn orders_ahead(waiting: SpecMap<OrderId, Order>, order: Order) -> Int {
  waiting.entry_list().count(each => is_ahead(each.value, order))
}

pub spec fn quantity_ahead(waiting: SpecMap<OrderId, Order>, order: Order) -> Int {
  waiting.entry_list()
    .sum(each => if is_ahead(each.value, order) { each.value.quantity } else { 0 })
}

pub spec fn waits_ahead(waiting: SpecMap<OrderId, Order>, id: OrderId, other_id: OrderId) -> Bool {
  waiting.get(id) is some(order) and waiting.get(other_id) is some(other) and is_ahead(order, other)
}

// Returns none if `next`, which comes after the `past` events, isn't a step for this order.
pub spec fn step_at(past: [Event], next: Event, id: OrderId) -> TrueStep? {
  before = waiting_after(past)
  what = what_at(before, next, id)
  spot = spot_in(waiting_after(past + [next]), id)
  if spot == spot_in(before, id) and what is not :traded_behind { return none }
  TrueStep { time: next.time, who: next.id, what, spot }
}

pub spec fn what_at(before: SpecMap<OrderId, Order>, next: Event, id: OrderId) -> What {
  match next.action {
    :add(_, _, _) => :added
    :cancel => :cancelled
    :trade(_) => if waits_ahead(before, id, next.id) { :traded_behind } else { :traded }
    :change(price, _) if before.get(next.id) is some(was) and price != was.price => :moved
    :change(_, quantity) if before.get(next.id) is some(was) and quantity > was.quantity => :grew
    :change(_, _) => :shrank
  }
}

// What one event adds to a total.
pub spec fn amount_at(
  measure: Measure,
  before: SpecMap<OrderId, Order>,
  next: Event,
  id: OrderId,
) -> Int {
  was = before.get(next.id) else return 0
  traded = if next.action is :trade(quantity) { quantity } else { 0 }
  pulled = match next.action {
    :change(_, quantity) if not grows_or_moves(was, next.action) => was.quantity - quantity
    :change(_, _) | :cancel => was.quantity
    else => 0
  }

  match measure {
    :filled => if next.id == id { traded } else { 0 }
    :places_lost => Int(next.id == id and grows_or_moves(was, next.action))
    :traded_ahead => if waits_ahead(before, next.id, id) { traded } else { 0 }
    :pulled_ahead => if waits_ahead(before, next.id, id) { pulled } else { 0 }
    :traded_behind => if waits_ahead(before, id, next.id) { traded } else { 0 }
  }
}

pub spec fn steps_in(events: [Event], start: Size, id: OrderId) -> [TrueStep] {
  if events.size <= start { return [] }
  past = events[..events.size - 1]
  step = step_at(past, events[events.size - 1], id) else return steps_in(past, start, id)
  steps_in(past, start, id) + [step]
}

pub spec fn total_in(measure: Measure, events: [Event], start: Size, id: OrderId) -> Int {
  if events.size <= start { return 0 }
  past = events[..events.size - 1]
  total_in(measure, past, start, id)
    + amount_at(measure, waiting_after(past), events[events.size - 1], id)
}

pub spec fn is_report(report: Report, asked: Follow, events: [Event], start: Size) -> Bool {
  opaque
  start <= events.size
    and is_place_after(report.from, events[..start], asked.id)
    and is_place_after(report.to, events, asked.id)
    and are_totals(report.totals, events, start, asked.id)
    and is_page(report.listed, asked, steps_in(events, start, asked.id))
}

pub spec fn are_totals(totals: Totals, events: [Event], start: Size, id: OrderId) -> Bool {
  totals.steps == steps_in(events, start, id).size
    and totals.filled == total_in(:filled, events, start, id)
    and totals.places_lost == total_in(:places_lost, events, start, id)
    and totals.traded_ahead == total_in(:traded_ahead, events, start, id)
    and totals.pulled_ahead == total_in(:pulled_ahead, events, start, id)
    and totals.traded_behind == total_in(:traded_behind, events, start, id)
}

// Whether these leave out the first `skip` steps, and are up to `count` of the rest.
pub spec fn is_page(listed: [Step], asked: Follow, steps: [TrueStep]) -> Bool {
  listed.size == min(max(steps.size - asked.skip, 0), asked.count)
    and every i in 0..listed.size { shown(listed[i]) == steps[asked.skip + i] }
}

// Whether this is what `place` answers after these events.
pub spec fn is_place_after(place: Place?, events: [Event], id: OrderId) -> Bool {
  if place is some(found) {
    replay.is_place_of(found, waiting_after(events), id)
  } else {
    not waiting_after(events).has(id)
  }
}

pub spec fn shown(step: Step) -> TrueStep {
  TrueStep { time: step.time, who: step.who, what: step.what, spot: spot_of(step.place) }
}

pub spec fn spot_of(place: Place?) -> Spot? {
  Place { order, ahead } = place else return none
  Spot {
    side: order.side,
    price: order.price,
    quantity: order.quantity,
    orders_ahead: ahead.orders,
    quantity_ahead: ahead.quantity,
  }
}

// The rules of a follow, in an analyst's words. They're a check on the definitions above.

// Where the steps leave an order that began at `first`.
spec fn spot_after_steps(first: Spot?, steps: [TrueStep]) -> Spot? {
  if steps.last() is some(step) { step.spot } else { first }
}

// At each instant of the span, `place` gives the place in the latest step, or else the one at the
// start. `position` is how many events there are up to that instant.
pub proof fn agrees_with_place(
  events: [Event],
  start: Size,
  id: OrderId,
  time: Int,
  position: Size,
  place: Place?,
) {
  require start <= position <= events.size and is_place_after(place, events[..position], id)
  require every i in 0..events.size { (events[i].time <= time) == (i < position) }

  spec so_far = steps_in(events, start, id).filter(step => step.time <= time)
  claim spot_of(place) == spot_after_steps(spot_in(waiting_after(events[..start]), id), so_far)

  steps_until(events, start, id, time, position)
  no_change_is_missed(events[..position], start, id)
}

proof fn no_change_is_missed(events: [Event], start: Size, id: OrderId) {
  require start <= events.size
  claim spot_in(waiting_after(events), id)
    == spot_after_steps(spot_in(waiting_after(events[..start]), id), steps_in(events, start, id))

  if start < events.size { no_change_is_missed(events[..events.size - 1], start, id) }
}

proof fn steps_until(events: [Event], start: Size, id: OrderId, time: Int, position: Size) {
  require position <= events.size
  require every i in 0..events.size { (events[i].time <= time) == (i < position) }
  claim steps_in(events, start, id).filter(step => step.time <= time)
    == steps_in(events[..position], start, id)

  if events.size > 0 {
    steps_until(events[..events.size - 1], start, id, time, min(position, events.size - 1))
  }
}
