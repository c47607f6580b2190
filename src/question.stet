// What an analyst can ask about an instant or a span, and what they're told.
import ./book { Book, Extent, Place }
import ./event { OrderId }
import ./follow { Follow, Report }
import ./instant { Instant }
import ./ladder { Level }
import ./replay

pub const max_depth = 10_000

// Each of these takes some tens of microseconds.
const orders_per_effort = 25_000
const levels_per_effort = 100

// What a follow adds to finding its first place. This limits how many can slow one pass down.
const effort_to_follow = 16

pub type Depth = Int where 1 <= it <= max_depth
pub type Effort = Int where it >= 1
pub type Subject = levels(depth: Depth) | place(id: OrderId) | follow(Follow)

// A follow's time is where its span begins. Urgency only changes how soon the answer comes.
pub data Question { time: Instant, subject: Subject, is_urgent: Bool = false }
  where time <= end_of(time, subject)

fn end_of(time: Instant, subject: Subject) -> Instant {
  if subject is :follow(span) { span.to } else { time }
}

pub type Answer =
  | levels(bids: List<Level>, asks: List<Level>)
  | place(Place)
  | absent
  | follow(Box<Report>)  // Unboxed, it would make every reply much larger.
  | refused              // The server is shutting down, and ran out of time for the question.

pub fn answer(book: Book, subject: Subject) -> Answer {
  proved require subject is not :follow(_)
  claim replay.is_answer(result, subject, replay.waiting_after(book.history))

  match subject {
    :levels(depth) => :levels(book.levels(:buy, depth), book.levels(:sell, depth))
    :place(id) => if book.place(id) is some(place) { :place(place) } else { :absent }
    :follow(_) => panic("a follow needs more than one instant's book")
  }
}

// The most levels a side that an answer can list, but at least one. To get the whole book, an
// analyst asks for far more than it has.
pub fn levels_listed(depth: Depth, largest: Extent) -> Depth { max(min(depth, largest.depth), 1) }

// Estimates the work of an answer on a book of this extent, apart from any replay.
pub fn effort(subject: Subject, largest: Extent) -> Effort {
  match subject {
    :levels(depth) => levels_listed(depth, largest).ceil_div(levels_per_effort)
    :place(_) => effort_to_place(largest)
    :follow(_) => effort_to_place(largest) + effort_to_follow
  }
}

// Finding a place looks at every order.
fn effort_to_place(largest: Extent) -> Effort { max(largest.orders.ceil_div(orders_per_effort), 1) }

// The effort of the slowest question that could be asked.
pub spec fn most_effort(largest: Extent) -> Int {
  max(effort(:levels(max_depth), largest), effort_to_place(largest) + effort_to_follow)
}
