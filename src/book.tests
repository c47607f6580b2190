import ./event { Action }
import ./model { Draft, Model, Waiting }

fn book_of(actions: [(OrderId, Action)]) -> Book {
  var book = Book.new()
  for (id, action) in actions { book.apply(Event { time: 0, id, action }) }
  book
}

// Returns how many orders are ahead of order 1, which was first of two at 100, after these actions.
// A third order is waiting at 99.
fn ahead_after(actions: [Action]) -> Int? {
  start: List<(OrderId, Action)> = [
    (1, :add(:buy, 100, 10)),
    (2, :add(:buy, 100, 20)),
    (3, :add(:buy, 99, 30)),
  ]
  book_of(start + actions.map(action => (OrderId(1), action))).place(1)?.ahead.orders
}

test "an order loses its place if it grows or changes price" {
  expect ahead_after([:change(100, 11)]) == 1
  expect ahead_after([:change(99, 10)]) == 1
  expect ahead_after([:change(99, 1)]) == 1
  expect ahead_after([:change(101, 10), :change(100, 10)]) == 1
}

test "growing is measured from what an order has left, and not from what it began with" {
  expect ahead_after([:trade(4), :change(100, 7)]) == 1
  expect ahead_after([:change(100, 5), :change(100, 10)]) == 1
}

test "an order keeps its place if it shrinks, stays the same or trades in part" {
  expect ahead_after([:change(100, 9)]) == 0
  expect ahead_after([:change(100, 10)]) == 0
  expect ahead_after([:trade(9)]) == 0
}

test "an order that's gone has no place, and its id begins again at the back" {
  expect ahead_after([:trade(10)]) is none
  expect ahead_after([:cancel]) is none
  expect ahead_after([:cancel, :add(:buy, 100, 10)]) == 1
}

test "a book agrees with the model after every event, possible or not" (drafts: List<Draft>) {
  var book = Book.new(), plain = Model {}
  for draft in drafts {
    next = draft.event(0)
    was_applied = {
      book.apply(next)
      true
    } catch _ {
      false
    }

    expect was_applied == plain.apply(next)

    for side in Side.all {
      for depth in 0..=4 { expect book.levels(side, depth) == plain.levels(side, depth) }
    }

    for id in 0..6 {
      expect plain.place(id) == book.place(id).map(place => {
        Order { side, price, quantity, .. } = place.order
        (Waiting { id, side, price, quantity }, place.ahead)
      })
    }
  }
}
