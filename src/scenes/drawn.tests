// Drawn requests about drawn days. Their replies are compared with the plain model's.
import tasks
import server/scenarios { close, write_bytes, write_bytes_until }
import ../event { Event }
import ../follow { Follow }
import ../instant
import ../ladder { Level }
import ../main { with_server }
import ../model { Draft, FewIds, FewSizes }
import ../question { Subject }
import ./helpers { EarlyTime, send }

with scenarios

type Request =
  | levels(time: EarlyTime, depth: FewSizes)
  | place(time: EarlyTime, id: FewIds)
  | follow(from: EarlyTime, length: EarlyTime, id: FewIds, count: FewIds, skip: FewSizes)
  | mistake

// A request is written in two parts, and the second goes with whatever the client sends next.
type Percent = Int where 0 <= it <= 100
type Action = send(Request, is_urgent: Bool, sent_now: Percent) | pause | reconnect
type Actions = List<Action> where it.size <= 8
type Drafts = List<Draft> where it.size <= 24
type Subjects = List<(EarlyTime, Subject)> where 1 <= it.size <= 8

// Returns a request's line without its tag, and the reply that the model gives it.
fn exchange_for(request: Request, events: [Event]) -> (Text, Text) {
  match request {
    :levels(time, depth) => {
      plain = model.replay(events, time)
      (bids, asks) = (written(plain.levels(:buy, depth)), written(plain.levels(:sell, depth)))
      ("levels {instant.format(time)} {depth}", "levels buy{bids} sell{asks}")
    }
    :place(time, id) => {
      line = "place {instant.format(time)} {id}"
      (order, ahead) = model.replay(events, time).place(id) else return (line, "absent")
      own = "{order.side.name} price {order.price} quantity {order.quantity}"
      (line, "place {own} orders-ahead {ahead.orders} quantity-ahead {ahead.quantity}")
    }
    :follow(from, length, id, count, skip) => {
      span = Follow { to: from + length, id, count, skip: skip - 1 }
      (follow_line(from, span), "follow {told_as(model.follow(events, from, span))}")
    }
    :mistake => ("status now", "error status takes nothing")
  }
}

fn written(levels: [Level]) -> Text {
  levels.map(level => " {level.price}:{level.total.quantity}:{level.total.orders}").join("")
}

fn follow_line(from: Int, span: Follow) -> Text {
  "follow {instant.format(from)} {instant.format(span.to)} {span.id} {span.count} {span.skip}"
}

fn told_as(story: model.Story) -> Text {
  totals = story.totals
  steps = story.steps.map(((time, who, what, spot)) => {
    "; {instant.format(time)} {who} {what} {spot_text(spot)}"
  })

  "steps {totals.steps} filled {totals.filled} places-lost {totals.places_lost}"
    + " traded-ahead {totals.traded_ahead} pulled-ahead {totals.pulled_ahead}"
    + " traded-behind {totals.traded_behind}"
    + " from {spot_text(story.from)} to {spot_text(story.to)}{steps.join("")}"
}

fn spot_text(spot: model.Spot?) -> Text {
  (side, price, quantity, orders_ahead, quantity_ahead) = spot else return "absent"
  "{side.name}:{price}:{quantity}:{orders_ahead}:{quantity_ahead}"
}

fn log_of(events: [Event]) -> Text { events.map(next => "{event.format(next)}\n").join("") }

// Takes the actions, and expects one right reply to each request on its last connection.
fn play_client(name: Str, actions: [Action], events: [Event]) {
  var unsent = "", received = List<u8>(), expected = List<Text>()
  for at, action in actions {
    match action {
      :send(request, is_urgent, sent_now) => {
        (asked, told) = exchange_for(request, events)
        expected.push("{at % 3} {told}")
        mark = if is_urgent and request is not :mistake { " urgent" } else { "" }
        line = "{at % 3}{mark} {asked}\n"
        cut = line.size * sent_now / 100
        received.extend(write_bytes(name, unsent + line[..cut], 0s).bytes())
        unsent = line[cut..]
      }
      :pause => _ = tasks.sleep(1ms)
      :reconnect => {
        _ = write_bytes(name, "", 0s)  // This opens the connection, if nothing has yet.
        close(name)
        (unsent, received, expected) = ("", [], [])
      }
    }
  }

  received.extend(write_bytes_until(name, unsent, 2s, _ => false).bytes())
  expect received.utf8_lossy().lines().sorted().join("\n") == expected.sorted().join("\n")
}

test "whatever three clients send at once, each gets the model's replies and no others" (
  drafts: Drafts,
  clients: [Actions; 3],
) {
  events = model.day_of(drafts, 3).events
  with_server(log_of(events), () => {
    tasks.each_index(3, i => play_client("client-{i}", clients[i], events))
  })
}

test "whatever fifty questions ask of a small book, they replay no event twice" (
  drafts: Drafts,
  subjects: Subjects,
) {
  events = model.day_of(drafts, 3).events

  // Fifty fit in one read. Any that came in a later one could miss the pass.
  requests = List.filled_by(50, n => match subjects[n % subjects.size] {
    (time, :levels(depth)) => "q levels {instant.format(time)} {depth}\n"
    (time, :place(id)) => "q place {instant.format(time)} {id}\n"
    (time, :follow(span)) => "q {follow_line(min(time, span.to), span)}\n"
  })

  with_server(log_of(events), () => {
    expect send("ann", requests.join("")).lines().size == 50
    replayed = send("ann", "s status\n").words().last()?.to_int()
    expect replayed is some(count) and count <= events.size
  })
}
