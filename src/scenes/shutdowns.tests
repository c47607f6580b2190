// What clients get from a shutdown, and how long it takes.
import tasks
import server/scenarios { checkpoint, send_sigterm, write_bytes, write_bytes_until }
import ../desk { Desk }
import ../main { serve_command, with_log, with_server }
import ./helpers {
  BacklogSize, Seconds, clog, connect, crossed_day, deep_day, last_lines, padded_reply,
  padded_request, replies_to_fill, send, small_day,
}

with scenarios

// Ann asks, and starts to read this long after the signal. Returns all that she gets.
fn read_during_shutdown(requests: Str, pause: Duration) -> Text {
  _ = write_bytes("ann", requests, 0s)
  scenarios.wait(1s)
  since = checkpoint()
  (_, received) = tasks.all(send_sigterm, () => {
    _ = tasks.sleep(pause)
    Text(write_bytes_until("ann", "", 20s, so_far => so_far.is_closed()).bytes().utf8_lossy())
  })

  expect since.exit_codes() == [0]
  received
}

// Replies and goodbyes

test "a shutdown answers the questions that have arrived" {
  with_server(small_day, () => {
    _ = send("ann", "s status\n")
    simulate(only: [], () => {
      early = write_bytes("ann", "q place 09:29:00 1\n", 0s).bytes()
      send_sigterm()
      expect early.utf8_lossy() + send("ann", "") == "q absent\nbye shutting down\n"
    })
  })
}

test "SIGINT shuts the server down, as SIGTERM does" {
  with_log(crossed_day, () => {
    server = scenarios.start_command(serve_command)
    scenarios.wait(1s)
    expect send("ann", "a place 09:00:00 1\n") == "a absent\n"
    server.signal(:int)
    expect server.wait_for_exit(1s) == 0
    expect send("ann", "") == "bye shutting down\n"
  })
}

test "a shutdown refuses each question that it has no time for, and loses none" {
  mark = each("", " urgent")
  with_server(deep_day(), () => {
    // Ann doesn't read until the 2 s are over, so the server has only taken in some of hers.
    _ = write_bytes("ann", "q{mark} levels 12:00:00 100\n".repeat(800), 0s)
    scenarios.wait(1s)
    tasks.all(send_sigterm, () => {
      _ = tasks.sleep(2.5s)
      lines = Text(
        write_bytes_until("ann", "", 5s, so_far => so_far.is_closed()).bytes().utf8_lossy()
      ).lines()
      answered = lines.count(line => line.starts_with("q levels buy 99:1:1 98:1:1 "))
      refused = lines.count(line => line == "q error the server is shutting down")
      expect answered > 0 and refused > 0 and answered + refused == 800
      expect lines.size == 801 and lines[800] == "bye shutting down"
    })
  })
}

test "a client that reads at any time within the shutdown gets a reply to all that was taken" (
  questions: BacklogSize,
  statuses: BacklogSize,
  pause: Seconds,
) {
  requests = List.filled_by(questions + 5 * statuses, tag => {
    if tag < questions { "{tag} levels 12:00:00 100\n" } else { "{tag} status\n" }
  })

  with_server(deep_day(), () => {
    lines = read_during_shutdown(requests.join(""), 1s * pause).lines()
    expect lines.last() == "bye shutting down"

    // Unless the client was still holding the server up after 10 s, that's every request.
    questions_taken = Desk.ask.calls.sum(call => call.args.tickets.size)
    taken = if pause < 10 { requests.size } else { questions_taken + Desk.tally.calls.size }
    tags = lines[..lines.size - 1].map(line => line.cut(' ').0.to_int() else panic("no tag"))
    expect tags.sorted() == List.filled_by(taken, tag => Int(tag))
  })
}

test "the goodbye waits for a client whose replies have just filled its connection" {
  count = replies_to_fill + each(-2..=2)
  with_server("", () => {
    expect read_during_shutdown(padded_request.repeat(count), 19s)
      == padded_reply.repeat(count) + "bye shutting down\n"
  })
}

test "a shutdown takes requests for 10 s, and then says goodbye to a client that's still sending" {
  with_server(small_day, () => {
    // Ann is always partway through a line, and ends one every 3 s.
    _ = send("ann", "0 place 09:")
    since = checkpoint()
    (_, received) = tasks.all(send_sigterm, () => {
      var so_far = List<u8>()
      for tag in 1..=4 {
        so_far.extend(write_bytes_until("ann", "00:00 1\n{tag} place 09:", 3s, _ => false).bytes())
      }

      expect 10_000 <= checkpoint().at - since.at <= 10_500
      Text(so_far.utf8_lossy())
    })

    refusals = [1, 2, 3].map(tag => "{tag} error the server is shutting down\n").join("")
    expect received == "0 absent\n{refusals}bye shutting down\n"
    expect since.exit_codes() == [0] and checkpoint().at - since.at <= 13_000
  })
}

// Clients that it doesn't wait for

test "a shutdown doesn't wait for an idle client" {
  with_server(small_day, () => {
    _ = send("ann", "s status\n")
    since = checkpoint()
    send_sigterm()
    expect since.exit_codes() == [0]
    expect checkpoint().at - since.at < 1000
    expect send("ann", "") == "bye shutting down\n"
  })
}

test "a shutdown doesn't wait for a client that has had its goodbye, and never closes" {
  (last_line, _) = each(last_lines)
  with_server(small_day, () => {
    socket = connect()
    expect Net.write(socket, "q place 09:29:00 1\n{last_line}") is :sent
    scenarios.wait(1s)
    since = checkpoint()
    send_sigterm()
    expect since.exit_codes() == [0] and checkpoint().at - since.at < 1000
    expect Net.is_open(socket)
  })
}

// Clients that it cuts off

test "a shutdown cuts off a client that doesn't read, and sends it no goodbye" {
  with_server(deep_day(), () => {
    clog("ann")
    scenarios.wait(1s)
    since = checkpoint()
    send_sigterm()
    expect since.exit_codes() == [0] and 19_400 <= checkpoint().at - since.at <= 20_000

    rest = write_bytes_until("ann", "", 5s, so_far => so_far.is_closed())
    expect rest.is_closed() and not rest.bytes().contains("bye")
  })
}

test "a shutdown ends in time, wherever its clients are stuck" {
  with_server(deep_day(), () => {
    clog("ann")

    // At the goodbye.
    _ = write_bytes("bob", padded_request.repeat(replies_to_fill), 0s)
    _ = write_bytes("cat", "q place 09:", 0s)
    scenarios.wait(1s)
    since = checkpoint()
    send_sigterm()
    expect since.exit_codes() == [0] and checkpoint().at - since.at <= 20_000
    expect send("cat", "") == "bye shutting down\n"
  })
}

test "a shutdown ends in time, though a connection that was already ending goes on sending" {
  (last_line, _) = each(last_lines)
  count = each(1, replies_to_fill, 600)
  with_server("", () => {
    socket = connect()
    requests = padded_request.repeat(count) + last_line
    expect Net.write(socket, requests) is :sent
    scenarios.wait(1s)
    since = checkpoint()
    tasks.cancel_when(send_sigterm, () => {
      while tasks.sleep(100ms) is :woke { _ = Net.write(socket, "s status\n") }
    })

    expect since.exit_codes() == [0] and checkpoint().at - since.at <= 20_000
  })
}
