// How a connection ends while the server carries on. Shutdowns are in shutdowns.tests.
import tasks
import server/scenarios { checkpoint, write_bytes, write_bytes_until }
import ../day
import ../main { with_server }
import ./helpers {
  BacklogSize, Seconds, connect, crossed_day, deep_day, last_lines, padded_request, replies_to_fill,
  send, small_day, with_backlog,
}

with scenarios

type ChatterLines = Int where 0 <= it <= 500
type HalfMinutes = Int where 0 <= it <= 5
type Pauses = List<HalfMinutes> where it.size <= 4

// After a bad line

test "a line that isn't a request closes the connection" {
  with_server(small_day, () => {
    reply = write_bytes("ann", each("hello\n", "q dance\n", "q\x1b status\n") + "s status\n", 1s)
    expect reply.bytes() == "bye not a request\n" and reply.is_closed()
  })
}

test "a line that's too long closes the connection" {
  with_server(small_day, () => {
    reply = write_bytes("ann", "x".repeat(300), 1s)
    expect reply.bytes() == "bye line too long\n" and reply.is_closed()
  })
}

test "questions that came before a line that ends the connection are still answered" {
  (line, reason) = each(("hello", "not a request"), ("x".repeat(300), "line too long"))
  with_server(small_day, () => {
    reply = write_bytes("ann", "q place 09:29:00 1\n{line}\n", 1s)
    expect reply.bytes() == "q absent\nbye {reason}\n" and reply.is_closed()
  })
}

test "whatever a client sends after its last line, it can read every reply and then the goodbye" (
  questions: BacklogSize,
  chatter: ChatterLines,
  pause: Seconds,
) {
  (last_line, bye) = each(last_lines)
  with_server(deep_day(), () => {
    reply = send("bob", "q levels 12:00:00 100\n")
    socket = connect()
    expect Net.write(socket, "q levels 12:00:00 100\n".repeat(questions) + last_line) is :sent

    var received = List<u8>()
    while Net.read(socket, edit received, 25_000) is :ok(_) {
      _ = tasks.sleep(1s * pause)
      expect Net.write(socket, "r levels 12:00:00 1\n".repeat(chatter)) is :sent
    }

    expect received == reply.repeat(questions) + "{bye}\n"
  })
}

test "a connection that's ending is closed after a minute in which its client takes nothing" {
  (last_line, _) = each(last_lines)
  count = each(0, 1, replies_to_fill, 600)
  with_server("", () => {
    socket = connect()
    requests = padded_request.repeat(count) + last_line
    expect Net.write(socket, requests) is :sent

    since = checkpoint()
    while Net.write(socket, "s status\n") is :sent {
      expect checkpoint().at - since.at < 70_000
      _ = tasks.sleep(500ms)
    }
  })
}

// After the client closes its sending side

test "a client that closes gets its replies, but none for an unfinished line, and no goodbye" {
  with_server(crossed_day, () => {
    socket = connect()
    expect Net.write(socket, "  a\tplace  09:30:03\t3 \nb place 09:30:03 3") is :sent
    Net.shutdown(socket)

    var received = List<u8>()
    while Net.read(socket, edit received, 1 << 16) is :ok(_) {}
    expect received == "a place sell price -2 quantity 3 orders-ahead 0 quantity-ahead 0\n"
  })
}

// After a silence

test "a silent client is told why it's disconnected" {
  with_server(small_day, () => {
    expect send("ann", "q place 09:29:00 1\n") == "q absent\n"
    scenarios.wait(61s)
    expect send("ann", "") == "bye idle\n"
  })
}

test "a client that has waited over a minute for an answer can ask another question" {
  with_backlog(70s, day.Day.new(1), () => {
    expect write_bytes("ann", "a place 09:00:00 1\n", 65s).bytes() == ""
    expect write_bytes("ann", "b place 09:00:00 1\n", 10s).bytes() == "a absent\nb absent\n"
  })
}

test "a client is only disconnected after a minute in which it's silent and is owed nothing" (
  wait: HalfMinutes,
  pauses: Pauses,
) {
  // The odd seconds keep every pause away from a tie.
  backlog = 30s * wait + 15s
  with_backlog(backlog, day.Day.new(1), () => {
    var now = 0s, received = List<u8>(), asked = 0
    for pause in pauses.map(halves => 30s * halves + 1s) + [300s] {
      asked += 1
      reply = write_bytes_until("ann", "q place 09:00:00 1\n", pause, _ => false)
      received.extend(reply.bytes())
      expect reply.is_closed() == (now + pause > max(now, backlog) + 60s)
      if reply.is_closed() { break }
      now += pause
    }

    expect received == "q absent\n".repeat(asked) + "bye idle\n"
  })
}
