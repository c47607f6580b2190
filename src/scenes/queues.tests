// Which queue a connection's questions join, and what they wait for there.
import net
import tasks
import server/scenarios { write_bytes }
import ../book { Extent }
import ../desk { Desk }
import ../follow { Follow }
import ../instant
import ../model
import ../pass
import ../question
import ../queues { Queue }
import ../scheduler { Limits }
import ./helpers { EarlyTime, connect, send, with_backlog }

with scenarios

// What the server's limits come to on a small day.
const limits = Limits.for_events(0)
const quick_answers_per_pass = limits.stride / pass.events_per_effort  // In one round.
const quick_answers_per_round = limits.lanes * quick_answers_per_pass

const follows_per_pass =
  limits.seats / question.effort(:follow(Follow { to: 0, id: 1, count: 0 }), Extent {})

// A change to the limits mustn't loosen the tests below unnoticed.
expect (limits.lanes, quick_answers_per_pass, follows_per_pass) == (4, 16, 588)

type BatchSize = Int where 11 <= it <= 300
type Batches = List<(EarlyTime, BatchSize)> where 1 <= it.size <= 4
type FewTimes = List<EarlyTime> where 1 <= it.size <= 10
type UrgentTimes = List<EarlyTime> where 1 <= it.size <= 16
type WriteSize = Int where 1 <= it <= 12
type WriteSizes = List<WriteSize> where 1 <= it.size <= 3

// A client sends its first few questions, then the rest, and then closes its sending side.
type FirstFew = Int where 0 <= it <= 10
type LargeBatchSize = Int where 11 <= it <= 1200
data ClosedBatch { first: FirstFew, rest: LargeBatchSize, are_follows: Bool, ends_badly: Bool }
type ClosedBatches = List<ClosedBatch> where 1 <= it.size <= 3

fn ClosedBatch.send(self) -> net.Conn {
  line = if @are_follows { "q follow 00:00:00 10:00:00 1 0\n" } else { "q place 00:00:00 1\n" }
  socket = connect()
  for text in [line.repeat(@first), line.repeat(@rest), "\n".repeat(Int(@ends_badly))] {
    expect Net.write(socket, text) is :sent
    _ = tasks.sleep(10ms)
  }

  socket
}

// Sends a question about each time, and doesn't wait for the replies. `start` is all that comes
// before the verb.
fn ask_about(connection: Str, start: Str, times: [Int]) {
  requests = times.map(time => "{start} place {instant.format(time)} 1\n")
  _ = write_bytes(connection, requests.join(""), 0s)
}

// The tags of the replies so far, in the order that they were worked out.
fn tags_answered() -> List<Text> {
  Desk.deliver.calls.flat_map(call => call.args.replies.map(reply => reply.ticket.tag))
}

// Which connections are light

test "a connection is light if it sent up to ten together, however few of them are taken in" {
  (count, queue) = each((10, Queue.light), (11, Queue.batch), (500, Queue.batch))
  (depth, tag) = each((1, "q"), (10_000, "q"), (1, "q".repeat(230)))
  with_backlog(10s, model.deepening_day(depth, 50_000), () => {
    _ = write_bytes("ann", "{tag} levels 00:00:00 {depth}\n".repeat(count) + "s status\n", 0s)
    scenarios.wait(5s)
    expect Desk.ask.calls.map(call => call.args.queue).has(queue)
    expect Desk.ask.calls.all(call => call.args.queue == queue)
  })
}

test "a follow that's still unread counts toward a light connection's ten" {
  (count, queue) = each((5, Queue.light), (6, Queue.batch))
  with_backlog(10s, model.deepening_day(10_000, 50_000), () => {
    follows = "f follow 00:00:00 10:00:00 1 0\n".repeat(count)
    _ = write_bytes("ann", "q levels 00:00:00 10000\n".repeat(5) + follows, 0s)
    scenarios.wait(5s)
    expect Desk.ask.calls.map(call => (call.args.tickets.size, call.args.queue)) == [(5, queue)]
  })
}

test "an urgent question that's still unread counts toward the ten, but a misuse of the word doesn't" {
  (last, queue) =
    each(("", Queue.light), ("status", Queue.light), ("place 00:00:00 1", Queue.batch))
  with_backlog(10s, model.deepening_day(10_000, 50_000), () => {
    unread = "u urgent levels 00:00:00 1\n".repeat(5) + "u urgent {last}\n"
    _ = write_bytes("ann", "q levels 00:00:00 10000\n".repeat(5) + unread, 0s)
    scenarios.wait(5s)
    expect Desk.ask.calls.map(call => (call.args.tickets.size, call.args.queue)) == [(5, queue)]
  })
}

// What a light connection waits for

test "whatever batches come before and after a few questions, those wait for one round at most" (
  earlier: Batches,
  few: FewTimes,
  later: Batches,
) {
  with_backlog(10s, model.counting_day(12, 3), () => {
    for at, batch in earlier {
      ask_about("earlier-{at}", "batch", List.filled(batch.1, batch.0))
    }

    ask_about("ann", "few", few)
    for at, batch in later {
      ask_about("later-{at}", "batch", List.filled(batch.1, batch.0))
    }

    scenarios.wait(15s)

    tags = tags_answered()
    expect tags.size == few.size + (earlier + later).sum(batch => batch.1)
    expect tags.first_items(few.size + quick_answers_per_round).count(tag => tag == "few")
      == few.size
  })
}

test "however batches are split into writes, a light question takes no more rounds than alone" (
  sizes: WriteSizes,
  time: EarlyTime,
  are_follows: Bool,
  are_urgent: Bool,
) {
  mark = if are_urgent { " urgent" } else { "" }
  (verb, rest) = if are_follows { ("follow", "10:00:00 1 0") } else { ("place", "1") }
  asked = "{mark} {verb} {instant.format(time)} {rest}\n"
  with_backlog(60s, model.counting_day(12, 3), () => {
    batches = List.filled_by(30, _ => connect())
    var sent = 0
    while sent <= 10 {
      for size in sizes {
        for batch in batches {
          expect Net.write(batch, "batch{asked}".repeat(size)) is :sent
        }

        sent += size
        _ = tasks.sleep(10ms)
      }
    }

    _ = write_bytes("ann", "few{asked}", 0s)
    scenarios.wait(65s)
    expect tags_answered().size == 1 + batches.size * sent

    // A follow takes one round to begin, and another to end.
    rounds = Desk.deliver.calls.first_items(if are_follows { 2 } else { 1 })
    expect rounds.any(round => round.args.replies.any(reply => reply.ticket.tag == "few"))
  })
}

test "a few questions wait for one round at most of other people's urgent batches" (
  earlier: Batches,
  few: FewTimes,
  are_urgent: Bool,
) {
  with_backlog(10s, model.counting_day(12, 3), () => {
    for at, batch in earlier {
      ask_about("earlier-{at}", "batch urgent", List.filled(batch.1, batch.0))
    }

    ask_about("ann", if are_urgent { "few urgent" } else { "few" }, few)
    scenarios.wait(15s)
    tags = tags_answered()
    expect tags.size == few.size + earlier.sum(batch => batch.1)
    expect tags.first_items(few.size + quick_answers_per_round).count(tag => tag == "few")
      == few.size
  })
}

// Becoming light again

test "a connection that becomes light no longer waits for the batches" {
  mark = each("", " urgent")
  with_backlog(10s, model.counting_day(12, 3), () => {
    // Each of these times has its own checkpoint, so the batches fill the four lanes.
    for time in [1, 4, 7, 10] {
      ask_about("batch-{time}", "batch{mark}", List.filled(900, time))
    }

    // Ann has eleven questions when she sends the second lot, but that's all once the first is
    // done.
    ask_about("ann", "first{mark}", List.filled(5, 12))
    ask_about("ann", "second{mark}", List.filled(6, 12))
    scenarios.wait(15s)
    expect tags_answered().first_items(1800).count(tag => tag == "second") == 6
  })
}

test "the last ten of a batch stay on its pass" {
  with_backlog(10s, model.counting_day(1000, 5000), () => {
    ask_about("ann", "q", List.filled_by(50, n => 20 * n))
    scenarios.wait(15s)
    expect Desk.move.calls.map(call => call.args.move)
      == [:to_head, :to_tail(stays_if_running: true)]
    expect send("ann", "s status\n").ends_with(" answered 50 passes 1 replayed 980\n")
  })
}

// Closed batches

test "whatever the batches of closed connections, they cost an open one no rounds, and are answered" (
  batches: ClosedBatches,
  asks_before_they_close: Bool,
) {
  with_backlog(10s, model.counting_day(12, 3), () => {
    sockets = batches.map(batch => batch.send())
    times = List.filled(quick_answers_per_pass, 1)
    if asks_before_they_close { ask_about("ann", "open", times) }
    for socket in sockets { Net.shutdown(socket) }
    scenarios.wait(1s)
    if not asks_before_they_close { ask_about("ann", "open", times) }

    for at, socket in sockets {
      var received = List<u8>()
      while Net.read(socket, edit received, 1 << 16) is :ok(_) {}
      replies = received.utf8_lossy().lines().count(line => line.starts_with("q "))
      expect replies == batches[at].first + batches[at].rest
    }

    expect Desk.deliver.calls[0].args.replies.count(reply => reply.ticket.tag == "open")
      == times.size
  })
}

test "a batch whose client closes last keeps its place ahead of newer ones" {
  with_backlog(10s, model.counting_day(12, 3), () => {
    sockets = List.filled_by(8, n => {
      socket = connect()
      expect Net.write(socket, "{n} follow 00:00:00 10:00:00 1 0\n".repeat(500)) is :sent
      _ = tasks.sleep(10ms)
      socket
    })

    for socket in reverse sockets {
      Net.shutdown(socket)
      _ = tasks.sleep(10ms)
    }

    // Two passes had lanes already, and its own runs beside one more.
    scenarios.wait(15s)
    expect tags_answered().first_items((2 + 2) * follows_per_pass).count(tag => tag == "0") == 500
  })
}

// Urgent questions

test "a round's worth of urgent questions go ahead of all ordinary batches, even their own" (
  earlier: Batches,
  urgent: UrgentTimes,
) {
  with_backlog(10s, model.counting_day(12, 3), () => {
    for at, batch in earlier {
      ask_about("client-{at}", "batch", List.filled(batch.1, batch.0))
    }

    ask_about("client-{earlier.size - 1}", "now urgent", urgent)
    scenarios.wait(15s)
    tags = tags_answered()
    expect tags.size == urgent.size + earlier.sum(batch => batch.1)
    expect tags.first_items(urgent.size).all(tag => tag == "now")
  })
}
