// What a replay from the start of the day gives. The claims in other modules are stated in these
// terms, so this is the file to check against the spec. None of it is built into the program.
import ./event { Action, Event, OrderId, Price, Side }
import ./order { Order }

// Returns the orders that are waiting after these events, by id.
pub spec fn waiting_after(events: [Event]) -> SpecMap<OrderId, Order> {
  last = events.last() else return SpecMap<OrderId, Order>()
  position = Size.of(events.size - 1) else return SpecMap<OrderId, Order>()  // No log is that long.
  before = waiting_after(events[..events.size - 1])
  match outcome(before.get(last.id), last.action, position) {
    some(order) => before.with_entry(last.id, order)
    none => before.without(last.id)
  }
}

// Returns what a possible action leaves of an order.
pub spec fn outcome(before: Order?, action: Action, position: Size) -> Order? {
  if action is :add(side, price, quantity) {
    return Order { side, price, quantity, in_line_since: position }
  }

  order = before else return none
  match action {
    :change(price, quantity) if quantity > order.quantity or price != order.price => Order {
      ..order,
      price,
      quantity,
      in_line_since: position,
    }
    :change(_, quantity) => Order { ..order, quantity }
    :trade(quantity) if quantity < order.quantity => Order {
      ..order,
      quantity: order.quantity - quantity,
    }
    else => none
  }
}

pub spec fn is_possible(before: Order?, action: Action) -> Bool {
  match action {
    :add(_, _, _) => before is none
    :change(_, _) | :cancel => before is not none
    :trade(quantity) => before is some(order) and quantity <= order.quantity
  }
}

pub spec fn orders_at(waiting: SpecMap<OrderId, Order>, side: Side, price: Price) -> Int {
  waiting.entry_list().count(each => each.value.side == side and each.value.price == price)
}

pub spec fn quantity_at(waiting: SpecMap<OrderId, Order>, side: Side, price: Price) -> Int {
  waiting.entry_list().sum(each => if each.value.side == side and each.value.price == price {
    each.value.quantity
  } else {
    0
  })
}

pub spec fn is_better(side: Side, price: Price, other: Price) -> Bool {
  if side is :buy { price > other } else { price < other }
}
