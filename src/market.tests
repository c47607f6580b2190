import ./model { Model }

fn made_up(seed: Int, count: EventCount) -> List<Event> {
  var events = List<Event>()
  make_day(seed, count, 40, next => events.push(next))
  events
}

test "a made-up day is possible, never crosses, and only trades at the front of the best line" {
  events = made_up(each(0..3), 2000)
  expect events.size == 2000 and events.map(next => next.time).is_sorted()
  expect events.all(next => opening_time <= next.time < closing_time)

  var plain = Model {}
  for next in events {
    if next.action is :trade(_) {
      (order, ahead) = plain.place(next.id) else panic("the order isn't waiting")
      expect ahead.orders == 0 and order.price == plain.levels(order.side, 1)[0].price
    }

    expect plain.apply(next)
    if (plain.levels(:buy, 1), plain.levels(:sell, 1)) is ([bid], [ask]) {
      expect bid.price < ask.price
    }
  }
}

test "a made-up day has every kind of event" {
  verbs = made_up(1, 2000).map(next => Text(event.format(next).words().list()[1]))
  expect Set.of(verbs) == Set.of(["add", "change", "cancel", "trade"].map(verb => Text(verb)))
}

expect made_up(1, 50) == made_up(1, 50) and made_up(1, 50) != made_up(2, 50)
expect made_up(1, 0).is_empty()
