// Follows one order through a span of the day, an event at a time.
part proofs/follow

import ./book { Book, Place }
import ./event { Action, Event, OrderId }
import ./instant { Instant }
import ./order { Order }
import ./replay { is_ahead, is_possible, orders_at, quantity_at, waiting_after }
import ./story {
  amount_at, is_place_after, is_report, orders_ahead, quantity_ahead, step_at, what_at,
}

pub const max_count = 1000

pub type Count = Int where 0 <= it <= max_count
pub type Skip = Int where it >= 0

// Which order to follow and until when, and which of its steps to list.
pub data Follow { to: Instant, id: OrderId, count: Count, skip: Skip = 0 }

pub table What  | word: Str {
  added         | "added"
  cancelled     | "cancelled"
  traded        | "traded"
  traded_behind | "traded-behind"
  moved         | "moved"
  grew          | "grew"
  shrank        | "shrank"
}

// `who` is the event's order, and `place` is the followed order's just after the event.
pub data Step { time: Instant, who: OrderId, what: What, place: Place? }

pub data Totals {
  steps: Int = 0,
  filled: Int = 0,
  places_lost: Int = 0,
  traded_ahead: Int = 0,
  pulled_ahead: Int = 0,
  traded_behind: Int = 0,
}

// What has happened to an order in the events so far.
pub data Report { totals: Totals, from: Place?, to: Place?, listed: List<Step> }

// Starts a report at the book's position. That looks at every order, but no later event does.
pub fn Report.new(asked: Follow, book: Book) -> Report {
  claim is_report(result, asked, book.history, book.position)

  place = book.place(asked.id)
  Report { totals: Totals {}, from: place, to: place, listed: [] }
}

// Takes in the event that `book` has just applied. `before` is what that event's order was.
pub fn Report.observe(
  edit self,
  asked: Follow,
  book: Book,
  next: Event,
  before: Order?,
  start: ProofOnly<Size>,
) {
  proved require has_just_applied(book, next, before)
    and is_report(self, asked, past_of(book), start)
  claim is_report(self, asked, book.history, start)

  spec past = past_of(book)
  step = if next.id == asked.id {
    @observe_own(book, next, before)
  } else if before is some(other) and @to is some(place) and other.is_in_line_with(place.order) {
    @observe_neighbor(place, other, next, proof_only(past), proof_only(asked.id))
  } else {
    proof is_no_step(self, past, next, asked.id)
    none  // An order that comes to the line joins it at the back, where it changes nothing.
  }

  spec seen = self
  if step is some(what) {
    if @totals.steps >= asked.skip and @listed.size < asked.count {
      @listed.push(Step { time: next.time, who: next.id, what, place: @to })
    }

    @totals.steps += 1
  }

  proof stays_true(self, seen, old self, step, asked, past, next, start)
}

// These two return none if the event isn't a step.

fn Report.observe_own(edit self, book: Book, next: Event, before: Order?) -> What? {
  proved require has_just_applied(book, next, before)
    and is_place_after(@to, past_of(book), next.id)
  claim is_observed(self, old self, result, past_of(book), next, next.id)

  proof own_place_after(past_of(book), next)
  what: What = if before is some(was) { try what_happened(was, next.action) } else { :added }
  if next.action is :trade(quantity) { @totals.filled += quantity }
  if what is :moved | :grew { @totals.places_lost += 1 }
  @to = match (book.get(next.id), @to) {
    (none, _) => none
    (some(order), some(place)) if what is :traded | :shrank => Place { order, ahead: place.ahead }
    (some(order), _) => Place { order, ahead: book.rest_of_line(order) }
  }

  what
}

fn Report.observe_neighbor(
  edit self,
  place: Place,
  other: Order,
  next: Event,
  past: ProofOnly<List<Event>>,
  id: ProofOnly<OrderId>,
) -> What? {
  proved require past.size < 1 << 56 and is_place_after(@to, past, id) and @to == place
  proved require next.id != id and waiting_after(past).get(next.id) == other
  proved require is_possible(other, next.action) and other.is_in_line_with(place.order)
  claim is_observed(self, old self, result, past, next, id)

  proof other_place_after(past, next, id)
  proof ahead_after(past, next, place.order)
  proof replay.never_tie(past, id, next.id)
  action = next.action
  if not other.is_ahead_of(place.order) {
    :trade(quantity) = action else return none
    @totals.traded_behind += quantity
    return :traded_behind
  }

  what = try what_happened(other, action)
  gone = match action {
    :trade(quantity) => quantity
    :change(_, quantity) if what is :shrank => other.quantity - quantity
    else => other.quantity
  }

  if what is :traded { @totals.traded_ahead += gone } else { @totals.pulled_ahead += gone }
  var ahead = place.ahead
  ahead.quantity -= gone
  if gone == other.quantity { ahead.orders -= 1 }
  @to = Place { ..place, ahead }
  what
}

// Returns none for a change that alters nothing.
fn what_happened(was: Order, action: Action) -> What? {
  match action {
    :add(_, _, _) => :added
    :cancel => :cancelled
    :trade(_) => :traded
    :change(price, _) if price != was.price => :moved
    :change(_, quantity) if quantity > was.quantity => :grew
    :change(_, quantity) if quantity < was.quantity => :shrank
    :change(_, _) => none
  }
}
