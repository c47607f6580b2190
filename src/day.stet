// A day's events, which are known to be in order of time.
import ./event { Event }

pub type Day { pub readonly events: List<Event> = [] }

pub data OutOfOrder {}

pub fn Day.new() -> Day { Day {} }

// Adds the day's next event. If it fails, the day is as it was.
pub fn Day.record(edit self, next: Event) {
  if @events.last() is some(last) and next.time < last.time { fail OutOfOrder {} }
  @events.push(next)
}
