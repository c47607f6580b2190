// A day's events, which are known to be possible and in order, and checkpoints of its book.
// A position in the day is a number of events from its start.
import ./book { Book, Extent }
import ./event { Event }
import ./instant { Instant }
import ./replay { is_possible, waiting_after }

pub type Spacing = Int where it >= 1

pub type Day {
  spacing: Spacing,  // The fewest events between two checkpoints.
  pub readonly events: List<Event> = [],
  pub readonly checkpoints: List<Book> = [Book.new()],
  pub readonly largest: Extent = Extent {},  // The most orders and levels that the book ever has.
  closing_book: Book = Book.new(),
}
  claim every i in 0..@events.size, j in i..@events.size { @events[i].time <= @events[j].time }
  claim every i in 0..@events.size {
    is_possible(waiting_after(@events[..i]).get(@events[i].id), @events[i].action)
  }
  claim @closing_book.history == @events
  claim @checkpoints.size > 0 and @checkpoints[0].position == 0
  claim every saved in @checkpoints { saved.history.is_prefix_of(@events) }

// Whether `book` is this day's, at some position.
pub spec fn Day.owns(self, book: Book) -> Bool { book.history.is_prefix_of(@events) }

// Whether the events before `position` are just those at or before `time`.
pub spec fn Day.is_position_at(self, position: Int, time: Instant) -> Bool {
  0 <= position <= @events.size and @events[..position] == @events.filter(past => past.time <= time)
}

pub data OutOfOrder {}

pub fn Day.new(spacing: Spacing) -> Day {
  claim result.events.is_empty()

  Day { spacing }
}

// Adds the day's next event. If it fails, the day is as it was.
pub fn Day.record(edit self, next: Event) {
  claim succeeds
    == ((old @events).all(past => past.time <= next.time)
      and is_possible(waiting_after(old @events).get(next.id), next.action))
  claim if succeeds { @events == old @events + [next] } else { identical(self, old self) }

  if @events.last() is some(last) and next.time < last.time { fail OutOfOrder {} }
  @closing_book.apply(next)
  @events.push(next)
  @largest = @largest.max(@closing_book.extent())

  // A large book waits for as many events as it has orders. Then all the checkpoints together hold
  // no more orders than the log has events, where an even spacing could take the square of that.
  since_checkpoint = @events.size - @checkpoints[@checkpoints.size - 1].position
  if since_checkpoint >= max(@spacing, @closing_book.size()) {
    @closing_book.shrink_to_fit()
    @checkpoints.push(@closing_book)
  }
}

// Returns the position that follows every event at or before `time`.
pub fn Day.position_at(self, time: Instant) -> Size {
  claim @is_position_at(result, time)

  @events.partition_point(past => past.time <= time)
}

// Returns the last checkpoint that isn't past `position`.
pub fn Day.checkpoint_for(self, position: Size) -> read Book {
  claim @owns(result) and result.position <= position

  @checkpoints[@checkpoints.partition_point(saved => saved.position <= position) - 1]
}

// Moves one of this day's books forward to `position`.
pub fn Day.replay(self, edit book: Book, position: Size) {
  proved require @owns(book) and book.position <= position <= @events.size
  claim @owns(book) and book.position == position

  spec start = book.position
  for done, next in @events[book.position..position] {
    // The book has had just the events so far.
    invariant book.history == @events[..start + done]

    book.apply(next) catch _ { panic("the event was possible when it was recorded") }
  }
}
