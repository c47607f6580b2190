// The totals at each price on one side of a book.
import sorted { SortedMap }
import ./event { Price, Quantity, Side }
import ./replay { is_better }

// Some orders, and the quantity that they add up to.
pub data Total { orders: Int, quantity: Int }
pub data Level { price: Price, total: Total }

pub type Ladder { pub readonly side: Side, totals: SortedMap<Price, Total> = SortedMap.new() }
  claim @totals.is_valid()
  claim every price: Price {
    if @totals.get(price) is some(total) { total.orders > 0 }
  }

pub spec fn Ladder.at(self, price: Price) -> Total {
  @totals.get(price) else Total { orders: 0, quantity: 0 }
}

pub fn Ladder.new(side: Side) -> Ladder {
  claim result.side == side
  claim every price: Price { result.at(price) == Total { orders: 0, quantity: 0 } }

  Ladder { side }
}

pub fn Ladder.level_count(self) -> Size { @totals.size }

pub fn Ladder.total(self, price: Price) -> Total {
  claim result == @at(price)

  @totals.get(price) else Total { orders: 0, quantity: 0 }
}

pub fn Ladder.add(edit self, price: Price, quantity: Quantity) {
  claim @side == old @side
  claim @at(price).orders == (old self).at(price).orders + 1
  claim @at(price).quantity == (old self).at(price).quantity + quantity
  claim every other: Price { other == price or @at(other) == (old self).at(other) }

  edit total = @totals.get_or_insert(price, Total { orders: 0, quantity: 0 })
  total.orders += 1
  total.quantity += quantity
}

pub fn Ladder.remove(edit self, price: Price, quantity: Quantity) {
  proved require @at(price).orders > 0
  claim @side == old @side
  claim @at(price).orders == (old self).at(price).orders - 1
  claim @at(price).quantity
    == if @at(price).orders == 0 { 0 } else { (old self).at(price).quantity - quantity }
  claim every other: Price { other == price or @at(other) == (old self).at(other) }

  edit total = @totals.get(price) else panic("an order is only removed after it was added")
  total.orders -= 1
  total.quantity -= quantity
  if total.orders == 0 { _ = @totals.remove(price) }
}

// Returns up to `depth` levels, from the highest bid or the lowest ask.
pub fn Ladder.best(self, depth: Size) -> List<Level> {
  claim result.size <= depth
  claim every level in result { level.total == @at(level.price) and level.total.orders > 0 }
  claim every i in 1..result.size { is_better(@side, result[i - 1].price, result[i].price) }
  claim every price: Price {
    if @at(price).orders > 0 and not result.any(level => level.price == price) {
      result.size == depth and every level in result { is_better(@side, level.price, price) }
    }
  }

  best_first = if @side is :buy { @totals.iter().descending() } else { @totals.iter() }
  var levels = List<Level>()
  for entry in best_first {
    if levels.size == depth { break }
    levels.push(Level { price: entry.key, total: entry.value })
  }

  levels
}
