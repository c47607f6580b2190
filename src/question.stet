// What an analyst can ask about an instant, and what they're told.
import ./book { Book, Place }
import ./event { OrderId }
import ./instant { Instant }
import ./ladder { Level }
import ./replay

pub const max_depth = 10_000

pub type Depth = Int where 1 <= it <= max_depth
pub type Subject = levels(depth: Depth) | place(id: OrderId)
pub data Question { time: Instant, subject: Subject }

pub type Answer = levels(bids: List<Level>, asks: List<Level>) | place(Place) | absent

pub fn answer(book: Book, subject: Subject) -> Answer {
  claim replay.is_answer(result, subject, replay.waiting_after(book.history))

  match subject {
    :levels(depth) => :levels(book.levels(:buy, depth), book.levels(:sell, depth))
    :place(id) => if book.place(id) is some(place) { :place(place) } else { :absent }
  }
}
