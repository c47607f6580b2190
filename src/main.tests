// How the commands start, or refuse to. Like the tests in scenes/, these run the real main on a
// simulated disk, network and clock.
import server/scenarios { checkpoint, run_command }
import ./scenes/helpers { send }

with scenarios

pub const serve_command = "serve --log day.log --listen 127.0.0.1:8090"

const two_orders = "09:30:00 add 1 buy 100 10\n09:30:01 add 12 buy 100 20\n"

pub fn with_server(log: Str, scenario: fn()) { with_spacing(3, log, scenario) }

pub fn with_spacing(spacing: Int, log: Str, scenario: fn()) {
  scenarios.run(
    main,
    settings: [
      "serve",
      "--log",
      "day.log",
      "--listen",
      "127.0.0.1:8090",
      "--checkpoint-every={spacing}",
    ],
    files: [("day.log", log.bytes)],
    scenario,
  )
}

// The scenario starts any commands itself.
pub fn with_log(log: Str, scenario: fn()) {
  scenarios.run(main, autostart: false, files: [("day.log", log.bytes)], scenario)
}

// Expects the server to exit with this message, and never to listen.
fn expect_no_start(command: Str, exit_code: Int, message: Str) {
  outcome = run_command(command)
  expect outcome.exit_code == exit_code and outcome.stdout == ""
  expect outcome.stderr.contains(message)
}

fn expect_refusal(log: Str, message: Str) {
  with_log(log, () => expect_no_start(serve_command, 1, message))
}

test "a made-up day can be served" {
  scenarios.run(main, autostart: false, () => {
    expect run_command("make-day --out day.log --events 200").exit_code == 0
    _ = scenarios.start_command(serve_command)
    scenarios.wait(1s)
    expect send("ann", "s status\n").starts_with("s status events 200 ")
  })
}

test "a bad option is refused with exit code 2" {
  with_log(two_orders, () => {
    expect_no_start("{serve_command} --checkpoint-every 0", 2, "--checkpoint-every")
  })
}

test "a log that doesn't exist is refused" {
  scenarios.run(main, autostart: false, () => expect_no_start(serve_command, 1, "day.log"))
}

test "a port that's in use is refused" {
  with_server(two_orders, () => expect_no_start(serve_command, 1, "in use"))
}

test "a log with a line that isn't an event is refused" {
  expect_refusal("# a comment\n09:30:00 add 1 buy 100\n", "line 2 of the log: it isn't an event")
}

test "a log whose time goes backward is refused" {
  expect_refusal(
    "09:30:01 add 1 buy 100 5\n09:30:00 cancel 1\n",
    "line 2 of the log: it's earlier than the event before it",
  )
}

test "a log with an event that can't have happened is refused" {
  (line, problem) = each(
    ("add 1 sell 101 5", "an order with that id is already waiting"),
    ("cancel 2", "no order with that id is waiting"),
    ("trade 1 6", "the trade is for more than the order has left"),
  )
  expect_refusal("09:30:00 add 1 buy 100 5\n09:30:00 {line}\n", "line 2 of the log: {problem}")
}

test "a log whose last event has no line ending is refused" {
  expect_refusal(
    two_orders + "09:30:02 " + each("cancel 1", "cancel 12", "cancel 12\r"),
    "line 3 of the log: it has no line ending, so the log may be cut short",
  )
}

test "a last line that's blank or a comment needs no ending" {
  log = two_orders + "09:30:02 cancel 12" + each("\n", "\r\n") + each("", "# end", "  ")
  with_server(log, () => {
    expect send("ann", "a place 10:00:00 1\n")
      == "a place buy price 100 quantity 10 orders-ahead 0 quantity-ahead 0\n"
    expect send("ann", "b place 10:00:00 12\n") == "b absent\n"
  })
}

test "a CR alone doesn't end a comment" {
  with_server("# a day\r09:30:00 add 1 buy 100 50\n09:30:01 add 2 buy 100 30\n", () => {
    expect send("ann", "a levels 10:00:00 5\n") == "a levels buy 100:30:1 sell\n"
  })
}
