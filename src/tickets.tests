// Makes the tickets for tests that have no connections. Unless a test gives serials, all of its
// questions are equally old.
import ./follow { Follow }
import ./pass { Ticket }
import ./question { Question, Subject }

pub fn ticket_at(
  time: Int,
  tag: Str = "",
  subject: Subject = :place(1),
  client: Int = 0,
  serial: Int = 0,
) -> Ticket {
  Ticket { client, tag, question: Question { time, subject }, serial }
}

pub fn follow_ticket(
  from: Int,
  to: Int,
  tag: Str = "",
  client: Int = 0,
  serial: Int = 0,
) -> Ticket {
  ticket_at(from, tag, :follow(Follow { to, id: 1, count: 0 }), client, serial)
}
