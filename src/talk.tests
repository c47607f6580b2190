import ./follow { Follow }
import ./question { Subject }
import ./scheduler { Tally }

with Desk = desk.State.new()

fn new_session(largest: Extent = Extent {}) -> Session { Session { client: Client.new(), largest } }

// Accepts questions until there's no room for more, and returns how many are then open.
fn Session.fill(edit self, subject: Subject) -> Int {
  while @reserve_room() { @accept("q", Question { time: 0, subject }) }
  @open
}

test "a connection has room for fewer questions if they're deep or slow" {
  (subject, orders, depth, room) = each(
    (Subject.levels(5), 300_000, 100, 10_000),
    (Subject.levels(50), 100, 100, 1000),
    (Subject.levels(10_000), 20_000, 20_000, 5),
    (Subject.levels(10_000), 20_000, 250, 200),
    (Subject.levels(10_000), 0, 0, 10_000),
    (Subject.place(1), 25_000, 100, 10_000),
    (Subject.place(1), 100_000, 100, 2500),
    (Subject.place(1), 3_000_000, 100, 1000),
    (Subject.follow(Follow { to: 0, id: 1, count: 0 }), 100, 100, 1000),
    (Subject.follow(Follow { to: 0, id: 1, count: 20 }), 3_000_000, 100, 1000),
    (Subject.follow(Follow { to: 0, id: 1, count: 1000 }), 100, 100, 50),
  )
  var session = new_session(Extent { orders, depth })
  expect session.fill(subject) == room
}

test "one connection at a time gets the spare room, until it leaves" {
  var bob = new_session()
  {
    var ann = new_session()
    expect ann.fill(:place(1)) == 10_000
    expect bob.fill(:place(1)) == 1000

    _ = new_session()  // Someone else comes and goes.
    expect not bob.reserve_room() and ann.open == 10_000
  }

  expect bob.fill(:place(1)) == 10_000
}

// Has the passes answer up to this many of its questions. The client takes none of the replies.
fn Session.work_out(edit self, count: Size) {
  answered = @burst.split_off(max(@burst.size - count, 0))
  Desk.deliver(answered.map(ticket => Reply { ticket, answer: :absent }), Tally {})
}

test "the spare room is free again once the passes owe its borrower no more than the usual share" {
  var ann = new_session(), bob = new_session()
  expect ann.fill(:place(1)) == 10_000
  ann.work_out(8999)
  expect bob.fill(:place(1)) == 1000
  ann.work_out(1)
  expect bob.fill(:place(1)) == 10_000 and ann.open == 10_000
}

type BatchSize = Int where 0 <= it <= max_load
type BatchSizes = List<BatchSize> where it.size <= 3

test "replies that others have yet to take cost a connection none of its room" (sizes: BatchSizes) {
  var others = List<Session>()
  for size in sizes {
    var other = new_session()
    for _ in 0..size {
      expect other.reserve_room()
      other.accept("q", Question { time: 0, subject: :place(1) })
    }

    other.work_out(size)
    others.push(other)
  }

  var session = new_session()
  expect session.fill(:place(1)) == max_load and others.map(other => other.open) == sizes
}
