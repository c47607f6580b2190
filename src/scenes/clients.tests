// Several clients at once, and how much the server takes in from each.
import tasks
import server/scenarios { close, write_bytes, write_bytes_until }
import ../day
import ../desk { Desk }
import ../main { with_server }
import ./helpers { clog, connect, deep_day, send, small_day, with_backlog }

with scenarios

// The best level on each side of the small day, at some times.
const best_levels: List<(Text, Text)> = [
  ("09:36:00", "buy 100:15:1 sell"),
  ("09:29:00", "buy sell"),
  ("09:33:00", "buy 100:55:3 sell 102:5:1"),
  ("09:30:01", "buy 100:30:2 sell"),
  ("09:34:00", "buy 100:25:2 sell 102:5:1"),
]

// Sends `count` questions at once, and expects the right reply to each and nothing else. With a
// different `shift`, the same tags ask about different times.
fn expect_answers(connection: Str, count: Size, shift: Size) {
  var requests = "", expected = List<Text>()
  for tag in 0..count {
    (time, levels) = best_levels[(tag + shift) % best_levels.size]
    requests.add("{tag} levels {time} 1\n")
    expected.push("{tag} levels {levels}")
  }

  reply = write_bytes_until(
    connection,
    requests,
    30s,
    so_far => so_far.bytes().count(b => b == '\n') >= count,
  )
  expect reply.bytes().utf8_lossy().lines().sorted().join("\n") == expected.sorted().join("\n")
}

// Lines that make the small day's book this deep, after everything else in it.
fn late_sellers(count: Size) -> Text {
  List.filled_by(count, n => "16:00:00 add {100 + n} sell {200 + n} 1\n").join("")
}

// Clients don't disturb each other

test "clients that ask at once with the same tags each get their own answers" {
  with_server(small_day, () => {
    simulate(only: [], () => tasks.each_index(3, i => expect_answers("client-{i}", 5, i)))
  })
}

test "a client that leaves doesn't disturb the others, or pass its answers on to the next" {
  with_server(small_day, () => {
    simulate(only: [], () => {
      tasks.all(
        () => {
          _ = write_bytes("ann", "0 place 09:36:00 1\n1 place 09:31:00 1\n", 0s)
          close("ann")
          expect_answers("ann", 2, 0)
        },
        () => expect_answers("bob", 5, 1),
      )
    })
  })
}

test "a client that doesn't read holds up only itself, and loses nothing" {
  with_server(deep_day(), () => {
    clog("ann")
    scenarios.wait(5s)
    expect send("bob", "q levels 12:00:00 1\n") == "q levels buy 99:1:1 sell\n"

    // The server has stopped taking in Ann's questions, so their replies don't pile up.
    [_, _, _, _, _, _, "answered", answered, ..] =
      send("bob", "s status\n").words().list() else panic("no status")
    expect answered.to_int() is some(count) and count <= 501

    replies = write_bytes_until("ann", "", 10s, _ => false).bytes().utf8_lossy().lines().size
    expect replies == 600
  })
}

// How much is taken in

test "a client may send more questions than the server takes in at once" {
  // At a depth of 50, that's 1,000 of them.
  with_server(small_day + late_sellers(50), () => {
    reply = write_bytes_until("ann", "q levels 09:30:01 50\n".repeat(1500), 5s, _ => false)
    expect reply.bytes() == "q levels buy 100:30:2 sell\n".repeat(1500)
  })
}

test "five of the deepest questions fill a connection, so the next waits for one of their replies" {
  (deep_count, first_tag) = each((4, "early"), (5, "deep"))
  mark = each("", " urgent")
  with_server(small_day + late_sellers(10_000), () => {
    requests = "deep levels 09:32:00 10000\n".repeat(deep_count) + "early{mark} place 09:31:00 1\n"
    replies = send("ann", requests).lines()
    expect replies.size == deep_count + 1 and replies[0].starts_with(first_tag)
  })
}

test "clients that want the spare room at once each get all their answers" {
  with_server(small_day, () => tasks.each_index(2, i => expect_answers("client-{i}", 1500, i)))
}

test "a closed connection and an open one may both have a large batch taken in" {
  is_first_closed = each(false, true)
  with_backlog(10s, day.Day.new(1), () => {
    sockets = [connect(), connect()]
    for at, socket in sockets {
      expect Net.write(socket, "q place 00:00:00 1\n".repeat(2000)) is :sent
      if is_first_closed == (at == 0) { Net.shutdown(socket) }
      scenarios.wait(1s)
    }

    expect Desk.ask.calls.sum(call => call.args.tickets.size) == 2000 * sockets.size
  })
}
