// A waiting order, and what each kind of event does to it.
import ./event { Action, Price, Quantity, Side }
import ./replay

// Orders on the same side at the same price form a line, in order of `in_line_since`. That's a
// position in the log and not a time, so events at the same instant don't tie.
pub data Order { side: Side, price: Price, quantity: Quantity, in_line_since: Size }

// Why an event can't have happened.
pub table Impossible | problem: Literal {
  already_waiting    | "an order with that id is already waiting"
  not_waiting        | "no order with that id is waiting"
  trade_too_large    | "the trade is for more than the order has left"
}

pub fn Order.is_in_line_with(self, other: Order) -> Bool {
  // The price comes first since it seldom matches, where the side is a coin toss for the processor.
  @price == other.price and @side == other.side
}

pub fn Order.is_ahead_of(self, other: Order) -> Bool {
  @is_in_line_with(other) and @in_line_since < other.in_line_since
}

// Returns what the event at `position` in the log leaves of an order, or none if it's gone.
pub fn after(before: Order?, action: Action, position: Size) -> Order? {
  claim succeeds == replay.is_possible(before, action)
  claim if succeeds { result == replay.outcome(before, action, position) }

  match (before, action) {
    (none, :add(side, price, quantity)) => Order { side, price, quantity, in_line_since: position }
    (none, _) => fail Impossible.not_waiting
    (some(_), :add(_, _, _)) => fail Impossible.already_waiting
    (some(order), :change(price, quantity)) => {
      keeps_place = price == order.price and quantity <= order.quantity
      in_line_since = if keeps_place { order.in_line_since } else { position }
      Order { side: order.side, price, quantity, in_line_since }
    }
    (some(_), :cancel) => none
    (some(order), :trade(quantity)) => {
      if quantity > order.quantity { fail Impossible.trade_too_large }
      if quantity == order.quantity { return none }
      Order { ..order, quantity: order.quantity - quantity }
    }
  }
}
