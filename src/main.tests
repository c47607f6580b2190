// These tests run the real main on a simulated disk, network and clock.
import tasks
import server/scenarios { checkpoint, run_command, send_sigterm, write_bytes, write_bytes_until }
import ./scenes/helpers {
  BacklogSize, Seconds, clog, connect, deep_day, last_lines, send, small_day, with_backlog,
}

with scenarios

pub fn with_server(log: Str, scenario: fn()) { with_spacing(3, log, scenario) }

pub fn with_spacing(spacing: Int, log: Str, scenario: fn()) {
  scenarios.run(
    main,
    settings: [
      "serve",
      "--log",
      "day.log",
      "--listen",
      "127.0.0.1:8090",
      "--checkpoint-every={spacing}",
    ],
    files: [("day.log", log.bytes)],
    scenario,
  )
}

// Expects the server to exit with this message, and never to listen.
fn expect_refusal(log: Str, message: Str) {
  scenarios.run(main, autostart: false, files: [("day.log", log.bytes)], () => {
    outcome = run_command("serve --log day.log --listen 127.0.0.1:8090")
    expect outcome.exit_code == 1 and outcome.stdout == ""
    expect outcome.stderr.contains(message)
  })
}

test "questions that came before a line that ends the connection are still answered" {
  (line, reason) = each(("hello", "not a request"), ("x".repeat(300), "line too long"))
  with_server(small_day, () => {
    reply = write_bytes("ann", "q place 09:29:00 1\n{line}\n", 1s)
    expect reply.bytes() == "q absent\nbye {reason}\n" and reply.is_closed()
  })
}

type ChatterLines = Int where 0 <= it <= 500

test "whatever a client sends after its last line, it can read every reply and then the goodbye" (
  questions: BacklogSize,
  chatter: ChatterLines,
  pause: Seconds,
) {
  (last_line, bye) = each(last_lines)
  with_server(deep_day(), () => {
    reply = send("bob", "q levels 12:00:00 100\n")
    socket = connect()
    expect Net.write(socket, "q levels 12:00:00 100\n".repeat(questions) + last_line) is :sent

    var received = List<u8>()
    while Net.read(socket, edit received, 25_000) is :ok(_) {
      _ = tasks.sleep(1s * pause)
      expect Net.write(socket, "r levels 12:00:00 1\n".repeat(chatter)) is :sent
    }

    expect received == reply.repeat(questions) + "{bye}\n"
  })
}

test "a connection that's ending is closed after a minute in which its client takes nothing" {
  (last_line, _) = each(last_lines)
  count = each(0, 1, 512, 600)  // Each reply has 128 bytes, and a connection holds 64 KB.
  with_server("", () => {
    socket = connect()
    requests = "{"q".repeat(120)} place 12:00:00 1\n".repeat(count) + last_line
    expect Net.write(socket, requests) is :sent

    since = checkpoint()
    while Net.write(socket, "s status\n") is :sent {
      expect checkpoint().at - since.at < 70_000
      _ = tasks.sleep(500ms)
    }
  })
}

test "a shutdown answers the questions that have arrived" {
  with_server(small_day, () => {
    _ = send("ann", "s status\n")
    simulate(only: [], () => {
      early = write_bytes("ann", "q place 09:29:00 1\n", 0s).bytes()
      send_sigterm()
      expect early.utf8_lossy() + send("ann", "") == "q absent\nbye shutting down\n"
    })
  })
}

test "a shutdown refuses each question that it has no time for, and loses none" {
  mark = each("", " urgent")
  with_server(deep_day(), () => {
    // Ann doesn't read until the 2 s are over, so the server has only taken in some of hers.
    _ = write_bytes("ann", "q{mark} levels 12:00:00 100\n".repeat(800), 0s)
    scenarios.wait(1s)
    tasks.all(send_sigterm, () => {
      _ = tasks.sleep(2.5s)
      lines = Text(
        write_bytes_until("ann", "", 5s, so_far => so_far.is_closed()).bytes().utf8_lossy()
      ).lines()
      answered = lines.count(line => line.starts_with("q levels buy 99:1:1 98:1:1 "))
      refused = lines.count(line => line == "q error the server is shutting down")
      expect answered > 0 and refused > 0 and answered + refused == 800
      expect lines.size == 801 and lines[800] == "bye shutting down"
    })
  })
}

// Ann asks, and starts to read this long after the signal. Returns all that she gets.
fn read_during_shutdown(requests: Str, pause: Duration) -> Text {
  _ = write_bytes("ann", requests, 0s)
  scenarios.wait(1s)
  since = checkpoint()
  (_, received) = tasks.all(send_sigterm, () => {
    _ = tasks.sleep(pause)
    Text(write_bytes_until("ann", "", 20s, so_far => so_far.is_closed()).bytes().utf8_lossy())
  })

  expect since.exit_codes() == [0]
  received
}

test "a client that reads at any time within the shutdown gets a reply to all that was taken" (
  questions: BacklogSize,
  statuses: BacklogSize,
  pause: Seconds,
) {
  requests = List.filled_by(questions + 5 * statuses, tag => {
    if tag < questions { "{tag} levels 12:00:00 100\n" } else { "{tag} status\n" }
  })

  with_server(deep_day(), () => {
    lines = read_during_shutdown(requests.join(""), 1s * pause).lines()
    expect lines.last() == "bye shutting down"

    // Unless the client was still holding the server up after 10 s, that's every request.
    questions_taken = Desk.ask.calls.sum(call => call.args.tickets.size)
    taken = if pause < 10 { requests.size } else { questions_taken + Desk.tally.calls.size }
    tags = lines[..lines.size - 1].map(line => line.cut(' ').0.to_int() else panic("no tag"))
    expect tags.sorted() == List.filled_by(taken, tag => Int(tag))
  })
}

test "the goodbye waits for a client whose replies have just filled its connection" {
  count = each(510..=514)  // Each reply has 128 bytes, and a connection holds 64 KB.
  tag = "q".repeat(120)
  with_server("", () => {
    expect read_during_shutdown("{tag} place 12:00:00 1\n".repeat(count), 19s)
      == "{tag} absent\n".repeat(count) + "bye shutting down\n"
  })
}

test "a shutdown cuts off a client that doesn't read, and sends it no goodbye" {
  with_server(deep_day(), () => {
    clog("ann")
    scenarios.wait(1s)
    since = checkpoint()
    send_sigterm()
    expect since.exit_codes() == [0] and 19_400 <= checkpoint().at - since.at <= 20_000

    rest = write_bytes_until("ann", "", 5s, so_far => so_far.is_closed())
    expect rest.is_closed() and not rest.bytes().contains("bye")
  })
}

test "a shutdown ends in time, wherever its clients are stuck" {
  with_server(deep_day(), () => {
    clog("ann")

    // At the goodbye.
    _ = write_bytes("bob", "{"q".repeat(120)} place 09:00:00 1\n".repeat(512), 0s)
    _ = write_bytes("cat", "q place 09:", 0s)
    scenarios.wait(1s)
    since = checkpoint()
    send_sigterm()
    expect since.exit_codes() == [0] and checkpoint().at - since.at <= 20_000
    expect send("cat", "") == "bye shutting down\n"
  })
}

test "a shutdown ends in time, though a connection that was already ending goes on sending" {
  (last_line, _) = each(last_lines)
  count = each(1, 512, 600)
  with_server("", () => {
    socket = connect()
    requests = "{"q".repeat(120)} place 12:00:00 1\n".repeat(count) + last_line
    expect Net.write(socket, requests) is :sent
    scenarios.wait(1s)
    since = checkpoint()
    tasks.cancel_when(send_sigterm, () => {
      while tasks.sleep(100ms) is :woke { _ = Net.write(socket, "s status\n") }
    })

    expect since.exit_codes() == [0] and checkpoint().at - since.at <= 20_000
  })
}

test "a shutdown takes requests for 10 s, and then says goodbye to a client that's still sending" {
  with_server(small_day, () => {
    // Ann is always partway through a line, and ends one every 3 s.
    _ = send("ann", "0 place 09:")
    since = checkpoint()
    (_, received) = tasks.all(send_sigterm, () => {
      var so_far = List<u8>()
      for tag in 1..=4 {
        so_far.extend(write_bytes_until("ann", "00:00 1\n{tag} place 09:", 3s, _ => false).bytes())
      }

      expect 10_000 <= checkpoint().at - since.at <= 10_500
      Text(so_far.utf8_lossy())
    })

    refusals = [1, 2, 3].map(tag => "{tag} error the server is shutting down\n").join("")
    expect received == "0 absent\n{refusals}bye shutting down\n"
    expect since.exit_codes() == [0] and checkpoint().at - since.at <= 13_000
  })
}

test "a silent client is told why it's disconnected" {
  with_server(small_day, () => {
    expect send("ann", "q place 09:29:00 1\n") == "q absent\n"
    scenarios.wait(61s)
    expect send("ann", "") == "bye idle\n"
  })
}

test "a client that has waited over a minute for an answer can ask another question" {
  with_backlog(70s, day.Day.new(1), () => {
    expect write_bytes("ann", "a place 09:00:00 1\n", 65s).bytes() == ""
    expect write_bytes("ann", "b place 09:00:00 1\n", 10s).bytes() == "a absent\nb absent\n"
  })
}

type HalfMinutes = Int where 0 <= it <= 5
type Pauses = List<HalfMinutes> where it.size <= 4

test "a client is only disconnected after a minute in which it's silent and is owed nothing" (
  wait: HalfMinutes,
  pauses: Pauses,
) {
  // The odd seconds keep every pause away from a tie.
  backlog = 30s * wait + 15s
  with_backlog(backlog, day.Day.new(1), () => {
    var now = 0s, received = List<u8>(), asked = 0
    for pause in pauses.map(halves => 30s * halves + 1s) + [300s] {
      asked += 1
      reply = write_bytes_until("ann", "q place 09:00:00 1\n", pause, _ => false)
      received.extend(reply.bytes())
      expect reply.is_closed() == (now + pause > max(now, backlog) + 60s)
      if reply.is_closed() { break }
      now += pause
    }

    expect received == "q absent\n".repeat(asked) + "bye idle\n"
  })
}

test "a made-up day can be served" {
  scenarios.run(main, autostart: false, () => {
    expect run_command("make-day --out day.log --events 200").exit_code == 0
    _ = scenarios.start_command("serve --log day.log --listen 127.0.0.1:8090")
    scenarios.wait(1s)
    expect send("ann", "s status\n").starts_with("s status events 200 ")
  })
}

test "a log with a line that isn't an event is refused" {
  expect_refusal("# a comment\n09:30:00 add 1 buy 100\n", "line 2 of the log: it isn't an event")
}

test "a log whose time goes backward is refused" {
  expect_refusal(
    "09:30:01 add 1 buy 100 5\n09:30:00 cancel 1\n",
    "line 2 of the log: it's earlier than the event before it",
  )
}

test "a log with an event that can't have happened is refused" {
  (line, problem) = each(
    ("add 1 sell 101 5", "an order with that id is already waiting"),
    ("cancel 2", "no order with that id is waiting"),
    ("trade 1 6", "the trade is for more than the order has left"),
  )
  expect_refusal("09:30:00 add 1 buy 100 5\n09:30:00 {line}\n", "line 2 of the log: {problem}")
}

const two_orders = "09:30:00 add 1 buy 100 10\n09:30:01 add 12 buy 100 20\n"

test "a log whose last event has no line ending is refused" {
  expect_refusal(
    two_orders + "09:30:02 " + each("cancel 1", "cancel 12", "cancel 12\r"),
    "line 3 of the log: it has no line ending, so the log may be cut short",
  )
}

test "a last line that's blank or a comment needs no ending" {
  log = two_orders + "09:30:02 cancel 12" + each("\n", "\r\n") + each("", "# end", "  ")
  with_server(log, () => {
    expect send("ann", "a place 10:00:00 1\n")
      == "a place buy price 100 quantity 10 orders-ahead 0 quantity-ahead 0\n"
    expect send("ann", "b place 10:00:00 12\n") == "b absent\n"
  })
}

test "a line that isn't a request closes the connection" {
  with_server(small_day, () => {
    reply = write_bytes("ann", each("hello\n", "q dance\n", "q\x1b status\n") + "s status\n", 1s)
    expect reply.bytes() == "bye not a request\n" and reply.is_closed()
  })
}

test "a line that's too long closes the connection" {
  with_server(small_day, () => {
    reply = write_bytes("ann", "x".repeat(300), 1s)
    expect reply.bytes() == "bye line too long\n" and reply.is_closed()
  })
}

test "a shutdown doesn't wait for an idle client" {
  with_server(small_day, () => {
    _ = send("ann", "s status\n")
    since = checkpoint()
    send_sigterm()
    expect since.exit_codes() == [0]
    expect checkpoint().at - since.at < 1000
    expect send("ann", "") == "bye shutting down\n"
  })
}

test "a shutdown doesn't wait for a client that has had its goodbye, and never closes" {
  (last_line, _) = each(last_lines)
  with_server(small_day, () => {
    socket = connect()
    expect Net.write(socket, "q place 09:29:00 1\n{last_line}") is :sent
    scenarios.wait(1s)
    since = checkpoint()
    send_sigterm()
    expect since.exit_codes() == [0] and checkpoint().at - since.at < 1000
    expect Net.is_open(socket)
  })
}
