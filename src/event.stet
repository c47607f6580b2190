// The events of a market's day, and how each is written as a line of the log.
import ./instant { Instant }
import ./grammar { says }

pub const max_quantity = 1_000_000_000  // Small enough that no book's total can overflow.

pub type OrderId = Int where it >= 0
pub type Price = Int  // In ticks. Some markets have prices below zero.
pub type Quantity = Int where 1 <= it <= max_quantity
pub type Side = buy | sell

pub type Action =
  | add(side: Side, price: Price, quantity: Quantity)
  // The order's new price, and all that it now has left.
  | change(price: Price, quantity: Quantity)
  | cancel
  | trade(quantity: Quantity)

pub data Event { time: Instant, id: OrderId, action: Action }

pub fn parse(line: Str) -> Event? {
  // It reads just what the line says, and refuses no line that says an event.
  claim if result is some(read_event) { says(line, read_event) }
  claim every written: Event {
    if says(line, written) { result == written }
  }

  words = line.words().list()
  [time, verb, id, ..] = words else return none
  action: Action = match (verb, words[3..]) {
    ("add", [side, price, quantity]) =>
      :add(try Side.from_name(side), try price.to_int(), try parse_quantity(quantity))
    ("change", [price, quantity]) => :change(try price.to_int(), try parse_quantity(quantity))
    ("cancel", []) => :cancel
    ("trade", [quantity]) => :trade(try parse_quantity(quantity))
    else => return none
  }

  Event { time: try instant.parse(time), id: try parse_id(id), action }
}

pub fn format(event: Event) -> Text {
  time = instant.format(event.time)
  match event.action {
    :add(side, price, quantity) => "{time} add {event.id} {side.name} {price} {quantity}"
    :change(price, quantity) => "{time} change {event.id} {price} {quantity}"
    :cancel => "{time} cancel {event.id}"
    :trade(quantity) => "{time} trade {event.id} {quantity}"
  }
}

pub fn parse_id(text: Str) -> OrderId? { OrderId.of(try text.parse_digits(10)) }

fn parse_quantity(text: Str) -> Quantity? { Quantity.of(try text.parse_digits(10)) }
