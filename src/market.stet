// Makes up a plausible day. Orders gather around a price that wanders, and one that would cross the
// other side trades with the order at the front of its best line instead.
import random
import sorted { SortedMap }
import ./event { Event, OrderId, Price, Quantity, Side }
import ./instant { Instant, hour, minute }

const opening_time = 9 * hour + 30 * minute
const closing_time = 16 * hour
const lot = 10

// There are at least a few nanoseconds for each event.
pub type EventCount = Int where 0 <= it <= 1_000_000_000_000

data Resting { side: Side, price: Price, quantity: Quantity }

type Market {
  rng: random.Rng,
  usual_orders: Size,
  fair_price: Price = 10_000,
  next_id: OrderId = 1,
  orders: Map<OrderId, Resting> = Map(),
  bids: SortedMap<Price, List<OrderId>> = SortedMap.new(),
  asks: SortedMap<Price, List<OrderId>> = SortedMap.new(),
}

// Calls `emit` with each event of a day whose book grows to about `usual_orders`. The same
// arguments give the same day.
pub fn make_day<E>(seed: Int, events: EventCount, usual_orders: Size, emit: fn(Event) fails E) {
  var market = Market { rng: random.new(seed), usual_orders }
  for index in 0..events {
    gap = (closing_time - opening_time) / events
    emit(market.next_event(opening_time + index * gap + market.rng.below(gap)))
  }
}

fn Market.next_event(edit self, time: Instant) -> Event {
  if @rng.chance(0.01) { @fair_price += @rng.between(-1, 1) }
  chance_of_arrival = if @orders.size < @usual_orders { 0.6 } else { 0.3 }
  if @orders.is_empty() or @rng.chance(chance_of_arrival) { return @arrival(time) }

  id = @orders.key_at(@rng.below(@orders.size))
  if @rng.chance(0.35) { return @change(time, id) }
  @leave_line(id)
  Event { time, id, action: :cancel }
}

fn Market.arrival(edit self, time: Instant) -> Event {
  side: Side = if @rng.chance(0.5) { :buy } else { :sell }
  distance = @rng.below(1 + @rng.below(200)) - 5
  price = if side is :buy { @fair_price - distance } else { @fair_price + distance }
  quantity = @some_quantity()
  if @first_to_match(side, price) is some(id) {
    traded = min(quantity, @orders[id].quantity)
    if traded == @orders[id].quantity { @leave_line(id) } else { @orders[id].quantity -= traded }
    return Event { time, id, action: :trade(traded) }
  }

  id = @next_id
  @next_id += 1
  @join_line(id, Resting { side, price, quantity })
  Event { time, id, action: :add(side, price, quantity) }
}

fn Market.change(edit self, time: Instant, id: OrderId) -> Event {
  was = @orders[id]
  nearby = was.price + @rng.between(-2, 2)
  moves = @rng.chance(0.5) and @first_to_match(was.side, nearby) is none
  now = if moves {
    Resting { ..was, price: nearby }
  } else {
    Resting { ..was, quantity: @some_quantity() }
  }

  if now.price == was.price and now.quantity <= was.quantity {
    @orders[id] = now
  } else {
    @leave_line(id)
    @join_line(id, now)
  }

  Event { time, id, action: :change(now.price, now.quantity) }
}

fn Market.some_quantity(edit self) -> Quantity { lot * @rng.between(1, 50) }

// Returns the waiting order that a new one at this price would trade with.
fn Market.first_to_match(self, side: Side, price: Price) -> OrderId? {
  best = try if side is :buy { @asks.first() } else { @bids.last() }
  crosses = if side is :buy { price >= best.key } else { price <= best.key }
  if crosses { best.value[0] } else { none }
}

fn Market.join_line(edit self, id: OrderId, resting: Resting) {
  @orders[id] = resting
  edit lines = if resting.side is :buy { @bids } else { @asks }
  lines.get_or_insert(resting.price, []).push(id)
}

fn Market.leave_line(edit self, id: OrderId) {
  resting = @orders.swap_remove(id) else panic("only a waiting order leaves")
  edit lines = if resting.side is :buy { @bids } else { @asks }
  edit line = lines.get(resting.price) else panic("every waiting order is in a line")
  line.retain(other => other != id)
  if line.is_empty() { _ = lines.remove(resting.price) }
}
