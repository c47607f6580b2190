// The orders that are waiting after some of a day's events.
part proofs/book

import ./event { Event, OrderId, Price, Side }
import ./ladder { Ladder, Level, Total }
import ./order { Order }
import ./replay { orders_at, quantity_at, waiting_after }

// The lines themselves aren't stored, since a replay applies far more events than it answers
// questions. So an event is cheap however long its line is, and `place` looks at every order.
pub type Book {
  pub readonly position: Size = 0,  // How many events have been applied.
  orders: Map<OrderId, Order> = Map(),
  bids: Ladder = Ladder.new(:buy),
  asks: Ladder = Ladder.new(:sell),
  pub readonly history: ProofOnly<List<Event>> = proof_only([]),  // The events that were applied.
}
  claim @position == @history.size
  claim identical(SpecMap.of(@orders), waiting_after(@history))
  claim @bids.side is :buy and @asks.side is :sell
  claim sums_up(@bids, SpecMap.of(@orders)) and sums_up(@asks, SpecMap.of(@orders))

// Whether the ladder has the true totals of its side's waiting orders.
spec fn sums_up(totals: Ladder, waiting: SpecMap<OrderId, Order>) -> Bool {
  every price: Price {
    totals.at(price).orders == orders_at(waiting, totals.side, price)
      and totals.at(price).quantity == quantity_at(waiting, totals.side, price)
  }
}

// An order, and the total of those in front of it in its line.
pub data Place { order: Order, ahead: Total }

// How large a book is: its orders, and the levels on whichever side has more.
pub data Extent { orders: Size = 0, depth: Size = 0 }

pub fn Extent.max(self, other: Extent) -> Extent {
  Extent { orders: max(@orders, other.orders), depth: max(@depth, other.depth) }
}

pub fn Book.new() -> Book {
  claim result.position == 0

  Book {}
}

pub fn Book.size(self) -> Size { @orders.size }

pub fn Book.get(self, id: OrderId) -> Order? {
  claim result == waiting_after(@history).get(id)

  @orders.get(id)
}

pub fn Book.extent(self) -> Extent {
  Extent { orders: @size(), depth: max(@bids.level_count(), @asks.level_count()) }
}

// Frees the room of orders that have gone, which a copy of the book would otherwise have too.
pub fn Book.shrink_to_fit(edit self) {
  claim @history == old @history

  @orders.shrink_to_fit()
}

// Applies the day's next event. If that's impossible, it fails and the book is as it was.
pub fn Book.apply(edit self, next: Event) {
  claim succeeds == replay.is_possible(waiting_after(old @history).get(next.id), next.action)
  claim if succeeds { @history == old @history + [next] } else { identical(self, old self) }

  before = @orders.get(next.id)
  after = order.after(before, next.action, @position)
  if before is some(leaving) {
    edit totals = if leaving.side is :buy { @bids } else { @asks }
    totals.remove(leaving.price, leaving.quantity)
  }

  // Now the totals are those of all the other orders.
  proof totals_without(SpecMap.of(@orders), next.id)
  prove sums_up(@bids, SpecMap.of(@orders).without(next.id))
  prove sums_up(@asks, SpecMap.of(@orders).without(next.id))

  if after is some(waiting) {
    edit totals = if waiting.side is :buy { @bids } else { @asks }
    totals.add(waiting.price, waiting.quantity)
    @orders[next.id] = waiting
    proof totals_with(SpecMap.of(old @orders), next.id, waiting)
    prove identical(SpecMap.of(@orders), SpecMap.of(old @orders).with_entry(next.id, waiting))
  } else {
    @orders.swap_remove(next.id)
    prove identical(SpecMap.of(@orders), SpecMap.of(old @orders).without(next.id))
  }

  @position += 1
  @history = proof_only(@history + [next])
}

// Returns up to `depth` of a side's price levels, best first.
pub fn Book.levels(self, side: Side, depth: Size) -> List<Level> {
  claim replay.are_best_levels(result, waiting_after(@history), side, depth)

  if side is :buy { @bids.best(depth) } else { @asks.best(depth) }
}

// Returns the total of the others in a waiting order's line.
pub fn Book.rest_of_line(self, waiting: Order) -> Total {
  claim result.orders == orders_at(waiting_after(@history), waiting.side, waiting.price) - 1
  claim result.quantity
    == quantity_at(waiting_after(@history), waiting.side, waiting.price) - waiting.quantity

  line = if waiting.side is :buy { @bids.total(waiting.price) } else { @asks.total(waiting.price) }
  Total { orders: line.orders - 1, quantity: line.quantity - waiting.quantity }
}

// Returns none if no order with this id is waiting.
pub fn Book.place(self, id: OrderId) -> Place? {
  claim (result is not none) == waiting_after(@history).has(id)
  claim if result is some(place) { replay.is_place_of(place, waiting_after(@history), id) }

  wanted = try @orders.get(id)
  var ahead = Total { orders: 0, quantity: 0 }
  for at in 0..@orders.size {
    invariant replay.is_total_ahead(ahead, @orders.entry_list()[..at], wanted)

    other = @orders.value_at(at)
    if other.is_ahead_of(wanted) {
      ahead.orders += 1
      ahead.quantity += other.quantity
    }
  }

  Place { order: wanted, ahead }
}
