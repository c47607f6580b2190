// The days, clients and servers that several files of scenes use.
import net
import tasks
import server/listener
import server/scenarios { write_bytes }
import ../day
import ../desk { Desk }
import ../ending
import ../runner
import ../talk

pub type EarlyTime = Int where 0 <= it <= 12
pub type BacklogSize = Int where 0 <= it <= 400
pub type Seconds = Int where 0 <= it <= 19

pub const small_day = """
  # Three buyers line up at 100. Then the first grows, and the second shrinks and trades.
  09:30:00 add 1 buy 100 10
  09:30:01 add 2 buy 100 20
  09:30:02 add 3 buy 100 30
  09:30:02 add 4 sell 102 5
  09:30:02 add 5 buy 99 7

  09:31:00 change 1 100 15
  09:32:00 change 2 100 12
  09:33:00 trade 2 2
  09:34:00 change 3 99 30
  09:35:00 trade 4 5
  09:36:00 cancel 2

  """

// Its best bid is above its best ask, and one price has orders on both sides.
pub const crossed_day = """
  09:30:00 add 1 buy -2 10
  09:30:01 add 2 sell -5 7
  09:30:02 add 3 sell -2 4
  09:30:03 trade 3 1
  09:30:04 change 1 -5 10

  """

pub fn deep_day() -> Text {
  List.filled_by(100, n => "09:30:00 add {n} buy {n} 1\n").join("")
}

// Lines that end a connection, each with the goodbye that it gets.
pub const last_lines: List<(Text, Text)> = [
  ("x level 10:00:00 5\n", "bye not a request"),
  ("\n", "bye not a request"),
  ("x".repeat(300) + "\n", "bye line too long"),
]

// Each reply to this has 128 bytes, so a whole number of them fill a simulated connection's 64 KB.
const padded_tag = "q".repeat(120)
pub const padded_request = "{padded_tag} place 09:00:00 1\n"
pub const padded_reply = "{padded_tag} absent\n"
pub const replies_to_fill = (64 << 10) / padded_reply.size

// Sends text on the named connection, which stays open, and returns what arrives within a second.
pub fn send(connection: Str, text: Str) -> Text {
  write_bytes(connection, text, 1s).bytes().utf8_lossy()
}

// Has the client ask for about 400 KB of replies, and read none of them.
pub fn clog(connection: Str) {
  _ = write_bytes(connection, "q levels 12:00:00 100\n".repeat(600), 0s)
}

// A named connection always reads all that has arrived, and can't close just its sending side.
pub fn connect() -> net.Conn {
  :ok(socket) = Net.connect("127.0.0.1", scenarios.port) else panic("the server isn't listening")
  socket
}

// Runs a server that answers nothing until a backlog of this length has cleared.
pub fn with_backlog(backlog: Duration, served: day.Day, scenario: fn()) {
  scenarios.run(() => serve_after(backlog, served), scenario)
}

fn serve_after(backlog: Duration, served: day.Day) -> u8 {
  with Desk = desk.State.new() {
    _ = listener.serve(
      "127.0.0.1",
      8090,
      talk.options,
      port => Console.line("listening on 127.0.0.1:{port}"),
      connection => talk.handle_connection(edit connection, served),
      ending.send_goodbye,
      background: () => if tasks.sleep(backlog) is :woke { runner.run(served) },
    )
  }

  0
}
