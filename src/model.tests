// A slow, obvious order book, written from the spec's words. It shares only types with the code.
import ./day { Day, Spacing }
import ./event { Action, Event, Side }
import ./ladder { Level, Total }

pub data Waiting { id: Int, side: Side, price: Int, quantity: Int }

// All the orders are in one list. To lose its place, an order moves to the end.
pub data Model { waiting: List<Waiting> = [] }

// Returns false, and changes nothing, if the event can't have happened.
pub fn Model.apply(edit self, next: Event) -> Bool {
  found = @waiting.find_where(order => order.id == next.id)
  if next.action is :add(side, price, quantity) {
    if found is none {
      @waiting.push(Waiting { id: next.id, side, price, quantity })
    }

    return found is none
  }

  at = found else return false
  was = @waiting[at]
  match next.action {
    :change(price, quantity) if quantity > was.quantity or price != was.price => {
      _ = @waiting.remove(at)
      @waiting.push(Waiting { ..was, price, quantity })
    }
    :change(_, quantity) => @waiting[at].quantity = quantity
    :trade(quantity) if quantity > was.quantity => return false
    :trade(quantity) if quantity < was.quantity => @waiting[at].quantity -= quantity
    else => _ = @waiting.remove(at)
  }

  true
}

pub fn Model.levels(self, side: Side, depth: Size) -> List<Level> {
  orders = @waiting.filter(order => order.side == side)
  var prices = Set.of(orders.map(order => order.price)).keys().sorted()
  if side is :buy { prices.reverse() }
  prices.first_items(depth).map(price => {
    Level { price, total: total_of(orders.filter(order => order.price == price)) }
  })
}

// Returns an order, and the total of those in front of it.
pub fn Model.place(self, id: Int) -> (Waiting, Total)? {
  at = try @waiting.find_where(order => order.id == id)
  wanted = @waiting[at]
  ahead = @waiting[..at].filter(order => order.side == wanted.side and order.price == wanted.price)
  (wanted, total_of(ahead))
}

fn total_of(orders: [Waiting]) -> Total {
  Total { orders: orders.size, quantity: orders.sum(order => order.quantity) }
}

// Generated events use few ids, prices and sizes, so that they often meet.
pub type FewIds = Int where 0 <= it < 6
pub type FewPrices = Int where -1 <= it <= 1
pub type FewSizes = Int where 1 <= it <= 3
pub type Kind = buy | sell | change | cancel | trade
pub data Draft { kind: Kind, id: FewIds, price: FewPrices, quantity: FewSizes }

pub fn Draft.event(self, time: Int) -> Event {
  action: Action = match @kind {
    :buy => :add(:buy, @price, @quantity)
    :sell => :add(:sell, @price, @quantity)
    :change => :change(@price, @quantity)
    :cancel => :cancel
    :trade => :trade(@quantity)
  }

  Event { time, id: @id, action }
}

pub type FewEvents = Int where 1 <= it <= 6

// Makes a day from the drafts that are possible. Draft n happens at time 1 + n / 2, so some tie.
pub fn day_of(drafts: [Draft], spacing: FewEvents) -> Day {
  var day = Day.new(spacing)
  for at, draft in drafts {
    day.record(draft.event(1 + at / 2)) catch _ {}
  }

  day
}

// Replays from the start of the day, through every event at or before `time`.
pub fn replay(events: [Event], time: Int) -> Model {
  var model = Model {}
  for next in events {
    if next.time <= time { expect model.apply(next) }
  }

  model
}

// A day in which event n happens at time n + 1, so that a time is also a position. Its book has one
// order, whose quantity is the time.
pub fn counting_day(events: Size, spacing: Spacing) -> Day {
  var day = Day.new(spacing)
  for time in 1..=events {
    day.record(Event {
      time,
      id: 1,
      action: if time == 1 { :add(:buy, 100, 1) } else { :change(100, time) },
    })
  }

  day
}

// The same, but each event adds a level, so that deep questions are slow to answer.
pub fn deepening_day(events: Size, spacing: Spacing) -> Day {
  var day = Day.new(spacing)
  for time in 1..=events {
    day.record(Event { time, id: time, action: :add(:buy, time, 1) })
  }

  day
}
