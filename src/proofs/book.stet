// How the totals at each price follow a change to one order.
part of book

proof fn totals_without(waiting: SpecMap<OrderId, Order>, id: OrderId) {
  claim every side: Side, price: Price {
    if waiting.get(id) is some(gone) and gone.side == side and gone.price == price {
      orders_at(waiting.without(id), side, price) == orders_at(waiting, side, price) - 1
        and quantity_at(waiting.without(id), side, price)
          == quantity_at(waiting, side, price) - gone.quantity
        and (orders_at(waiting.without(id), side, price) > 0
          or quantity_at(waiting.without(id), side, price) == 0)
    } else {
      orders_at(waiting.without(id), side, price) == orders_at(waiting, side, price)
        and quantity_at(waiting.without(id), side, price) == quantity_at(waiting, side, price)
    }
  }
}

proof fn totals_with(waiting: SpecMap<OrderId, Order>, id: OrderId, added: Order) {
  claim every side: Side, price: Price {
    if added.side == side and added.price == price {
      orders_at(waiting.with_entry(id, added), side, price)
          == orders_at(waiting.without(id), side, price) + 1
        and quantity_at(waiting.with_entry(id, added), side, price)
          == quantity_at(waiting.without(id), side, price) + added.quantity
    } else {
      orders_at(waiting.with_entry(id, added), side, price)
          == orders_at(waiting.without(id), side, price)
        and quantity_at(waiting.with_entry(id, added), side, price)
          == quantity_at(waiting.without(id), side, price)
    }
  }
}
