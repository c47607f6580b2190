// What an analyst can ask about an instant, and what they're told.
import ./book { Book, Place }
import ./event { OrderId }
import ./instant { Instant }
import ./ladder { Level }
import ./replay

pub const max_depth = 10_000

// Each of these takes some tens of microseconds.
const orders_per_effort = 25_000
const levels_per_effort = 100

pub type Depth = Int where 1 <= it <= max_depth
pub type Effort = Int where it >= 1
pub type Subject = levels(depth: Depth) | place(id: OrderId)
pub data Question { time: Instant, subject: Subject }

pub type Answer =
  | levels(bids: List<Level>, asks: List<Level>)
  | place(Place)
  | absent
  | refused  // The server is shutting down, and ran out of time for the question.

pub fn answer(book: Book, subject: Subject) -> Answer {
  claim replay.is_answer(result, subject, replay.waiting_after(book.history))

  match subject {
    :levels(depth) => :levels(book.levels(:buy, depth), book.levels(:sell, depth))
    :place(id) => if book.place(id) is some(place) { :place(place) } else { :absent }
  }
}

// Estimates the work of `answer` on a book of this many orders. Finding a place looks at them all.
pub fn effort(subject: Subject, orders: Size) -> Effort {
  match subject {
    :levels(depth) => depth.ceil_div(levels_per_effort)
    :place(_) => max(orders.ceil_div(orders_per_effort), 1)
  }
}
