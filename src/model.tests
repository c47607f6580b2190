// A slow, obvious order book, written from the spec's words. It shares only types with the code.
import ./book { Place }
import ./day { Day, Spacing }
import ./event { Action, Event, Side }
import ./follow { Follow, Report, Totals }
import ./ladder { Level, Total }

pub data Waiting { id: Int, side: Side, price: Int, quantity: Int }

// All the orders are in one list. To lose its place, an order moves to the end.
pub data Model { waiting: List<Waiting> = [] }

// Returns false, and changes nothing, if the event can't have happened.
pub fn Model.apply(edit self, next: Event) -> Bool {
  found = @waiting.find_where(order => order.id == next.id)
  if next.action is :add(side, price, quantity) {
    if found is none {
      @waiting.push(Waiting { id: next.id, side, price, quantity })
    }

    return found is none
  }

  at = found else return false
  was = @waiting[at]
  match next.action {
    :change(price, quantity) if quantity > was.quantity or price != was.price => {
      _ = @waiting.remove(at)
      @waiting.push(Waiting { ..was, price, quantity })
    }
    :change(_, quantity) => @waiting[at].quantity = quantity
    :trade(quantity) if quantity > was.quantity => return false
    :trade(quantity) if quantity < was.quantity => @waiting[at].quantity -= quantity
    else => _ = @waiting.remove(at)
  }

  true
}

pub fn Model.levels(self, side: Side, depth: Size) -> List<Level> {
  orders = @waiting.filter(order => order.side == side)
  var prices = Set.of(orders.map(order => order.price)).keys().sorted()
  if side is :buy { prices.reverse() }
  prices.first_items(depth).map(price => {
    Level { price, total: total_of(orders.filter(order => order.price == price)) }
  })
}

// Returns an order, and the total of those in front of it.
pub fn Model.place(self, id: Int) -> (Waiting, Total)? {
  at = try @waiting.find_where(order => order.id == id)
  wanted = @waiting[at]
  ahead = @waiting[..at].filter(order => order.side == wanted.side and order.price == wanted.price)
  (wanted, total_of(ahead))
}

fn total_of(orders: [Waiting]) -> Total {
  Total { orders: orders.size, quantity: orders.sum(order => order.quantity) }
}

// Generated events use few ids, prices and sizes, so that they often meet.
pub type FewIds = Int where 0 <= it < 6
pub type FewPrices = Int where -1 <= it <= 1
pub type FewSizes = Int where 1 <= it <= 3
pub type Kind = buy | sell | change | cancel | trade
pub data Draft { kind: Kind, id: FewIds, price: FewPrices, quantity: FewSizes }

pub fn Draft.event(self, time: Int) -> Event {
  action: Action = match @kind {
    :buy => :add(:buy, @price, @quantity)
    :sell => :add(:sell, @price, @quantity)
    :change => :change(@price, @quantity)
    :cancel => :cancel
    :trade => :trade(@quantity)
  }

  Event { time, id: @id, action }
}

pub type FewEvents = Int where 1 <= it <= 6

// Makes a day from the drafts that are possible. Draft n happens at time 1 + n / 2, so some tie.
pub fn day_of(drafts: [Draft], spacing: FewEvents) -> Day {
  var day = Day.new(spacing)
  for at, draft in drafts {
    day.record(draft.event(1 + at / 2)) catch _ {}
  }

  day
}

// The same, but a draft about an order that isn't waiting adds it, so that lines get longer.
pub fn busy_day_of(drafts: [Draft], spacing: FewEvents) -> Day {
  var day = Day.new(spacing)
  for at, draft in drafts {
    day.record(draft.event(1 + at / 2)) catch _ {
      day.record(Draft { ..draft, kind: :buy, price: 0 }.event(1 + at / 2)) catch _ {}
    }
  }

  day
}

// Replays from the start of the day, through every event at or before `time`.
pub fn replay(events: [Event], time: Int) -> Model {
  var model = Model {}
  for next in events {
    if next.time <= time { expect model.apply(next) }
  }

  model
}

// A PLACE: the side, price, quantity, orders ahead and quantity ahead.
pub type Spot = (Side, Int, Int, Int, Int)

// What a follow's reply says. Each step has its time, who, what and place.
pub data Story { totals: Totals, from: Spot?, to: Spot?, steps: List<(Int, Int, Text, Spot?)> }

fn Model.spot(self, id: Int) -> Spot? {
  (order, ahead) = try @place(id)
  (order.side, order.price, order.quantity, ahead.orders, ahead.quantity)
}

// Works out the order's place afresh before and after each event, and compares them.
pub fn follow(events: [Event], from: Int, asked: Follow) -> Story {
  var model = replay(events, from), totals = Totals {}, steps = List<(Int, Int, Text, Spot?)>()
  first = model.spot(asked.id)
  for next in events.filter(next => from < next.time <= asked.to) {
    (mine, theirs) = (model.spot(asked.id), model.spot(next.id))
    expect model.apply(next)
    (_, old_price, had, _, _) = theirs else (:buy, 0, 0, 0, 0)
    (what, amount) = match next.action {
      :add(_, _, _) => ("added", 0)
      :cancel => ("cancelled", had)
      :trade(traded) => (if is_ahead(mine, theirs) { "traded-behind" } else { "traded" }, traded)
      :change(price, _) if price != old_price => ("moved", had)
      :change(_, has) => if has > had { ("grew", had) } else { ("shrank", had - has) }
    }

    if model.spot(asked.id) == mine and what != "traded-behind" { continue }
    steps.push((next.time, next.id, what, model.spot(asked.id)))
    if next.id == asked.id and what == "traded" { totals.filled += amount }
    if next.id == asked.id and (what == "grew" or what == "moved") { totals.places_lost += 1 }
    if is_ahead(theirs, mine) and what == "traded" { totals.traded_ahead += amount }
    if is_ahead(theirs, mine) and what != "traded" { totals.pulled_ahead += amount }
    if what == "traded-behind" { totals.traded_behind += amount }
  }

  totals.steps = steps.size
  listed = steps[min(asked.skip, steps.size)..].first_items(asked.count)
  Story { totals, from: first, to: model.spot(asked.id), steps: listed }
}

fn is_ahead(first: Spot?, second: Spot?) -> Bool {
  (side, price, _, orders_ahead, _) = first else return false
  (other_side, other_price, _, ahead_of_other, _) = second else return false
  (side, price) == (other_side, other_price) and orders_ahead < ahead_of_other
}

pub fn story_in(report: Report) -> Story {
  var steps = List<(Int, Int, Text, Spot?)>()
  for step in report.listed {
    steps.push((step.time, step.who, step.what.word, spot_of(step.place)))
  }

  Story { totals: report.totals, from: spot_of(report.from), to: spot_of(report.to), steps }
}

fn spot_of(place: Place?) -> Spot? {
  Place { order, ahead } = try place
  (order.side, order.price, order.quantity, ahead.orders, ahead.quantity)
}

// A day in which event n happens at time n + 1, so that a time is also a position. Its book has one
// order, whose quantity is the time.
pub fn counting_day(events: Size, spacing: Spacing) -> Day {
  var day = Day.new(spacing)
  for time in 1..=events {
    day.record(Event {
      time,
      id: 1,
      action: if time == 1 { :add(:buy, 100, 1) } else { :change(100, time) },
    })
  }

  day
}

// The same, but each event adds a level, so that deep questions are slow to answer.
pub fn deepening_day(events: Size, spacing: Spacing) -> Day {
  var day = Day.new(spacing)
  for time in 1..=events {
    day.record(Event { time, id: time, action: :add(:buy, time, 1) })
  }

  day
}
