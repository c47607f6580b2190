// The totals at each price on one side of a book.
import sorted { SortedMap }
import ./event { Price, Quantity, Side }

// Some orders, and the quantity that they add up to.
pub data Total { orders: Int, quantity: Int }
pub data Level { price: Price, total: Total }

pub type Ladder { side: Side, totals: SortedMap<Price, Total> = SortedMap.new() }

pub fn Ladder.new(side: Side) -> Ladder { Ladder { side } }

pub fn Ladder.add(edit self, price: Price, quantity: Quantity) {
  edit total = @totals.get_or_insert(price, Total { orders: 0, quantity: 0 })
  total.orders += 1
  total.quantity += quantity
}

pub fn Ladder.remove(edit self, price: Price, quantity: Quantity) {
  edit total = @totals.get(price) else panic("an order is only removed after it was added")
  total.orders -= 1
  total.quantity -= quantity
  if total.orders == 0 { _ = @totals.remove(price) }
}

// Returns up to `depth` levels, from the highest bid or the lowest ask.
pub fn Ladder.best(self, depth: Size) -> List<Level> {
  best_first = if @side is :buy { @totals.iter().descending() } else { @totals.iter() }
  var levels = List<Level>()
  for entry in best_first {
    if levels.size == depth { break }
    levels.push(Level { price: entry.key, total: entry.value })
  }

  levels
}
