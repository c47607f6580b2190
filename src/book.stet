// The orders that are waiting after some of a day's events.
import ./event { Event, OrderId, Side }
import ./ladder { Ladder, Level, Total }
import ./order { Order }

// The lines themselves aren't stored, since a replay applies far more events than it answers
// questions. So an event is cheap however long its line is, and `place` looks at every order.
pub type Book {
  pub readonly position: Size = 0,  // How many events have been applied.
  orders: Map<OrderId, Order> = Map(),
  bids: Ladder = Ladder.new(:buy),
  asks: Ladder = Ladder.new(:sell),
}

// An order, and the total of those in front of it in its line.
pub data Place { order: Order, ahead: Total }

pub fn Book.new() -> Book { Book {} }

pub fn Book.size(self) -> Size { @orders.size }

// Applies the day's next event. If that's impossible, it fails and the book is as it was.
pub fn Book.apply(edit self, next: Event) {
  before = @orders.get(next.id)
  after = order.after(before, next.action, @position)
  if before is some(leaving) {
    edit totals = if leaving.side is :buy { @bids } else { @asks }
    totals.remove(leaving.price, leaving.quantity)
  }

  if after is some(waiting) {
    edit totals = if waiting.side is :buy { @bids } else { @asks }
    totals.add(waiting.price, waiting.quantity)
    @orders[next.id] = waiting
  } else {
    @orders.swap_remove(next.id)
  }

  @position += 1
}

// Returns up to `depth` of a side's price levels, best first.
pub fn Book.levels(self, side: Side, depth: Size) -> List<Level> {
  if side is :buy { @bids.best(depth) } else { @asks.best(depth) }
}

// Returns none if no order with this id is waiting.
pub fn Book.place(self, id: OrderId) -> Place? {
  wanted = try @orders.get(id)
  var ahead = Total { orders: 0, quantity: 0 }
  for _, other in @orders {
    if other.is_ahead_of(wanted) {
      ahead.orders += 1
      ahead.quantity += other.quantity
    }
  }

  Place { order: wanted, ahead }
}
