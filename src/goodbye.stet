// Ends a connection without losing what was sent on it. A write only reaches the system's buffer.
// If the socket is closed before that has been delivered, the client's next line resets it.
import net { Signal }
import tasks
import server/listener
import ./desk { Desk }

// The server exits this long after a signal at the latest. It needs the last moments to do so.
pub const shutdown_time = 20s
const time_to_exit = 400ms

// A client is cut off if its system takes nothing for this long.
pub const longest_stall = 60s

// Once a client's system has taken everything, a shutdown only waits until it's silent for this
// long. One that had fallen behind gets longer, since it still has a buffer full to read.
const last_silence = 500ms
const last_silence_if_behind = 5s

const bytes_per_read = 64 << 10

// Sends a connection's last line, and returns when it's time to close the socket.
pub fn say(socket: net.Conn, reason: Str) {
  claim never uses Desk except [Desk.signal_time]

  // The listener would only allow 2 s, and none in a shutdown.
  tasks.uncanceled(forever, () => {
    tasks.cancel_when(() => send_last_line(socket, "bye {reason}\n"), wait_for_time_to_exit)
  })
}

fn wait_for_time_to_exit() {
  :stop = Signal.wait_for_term() else return
  now = Clock.monotonic()
  deadline = (Desk.signal_time() else now) + (shutdown_time - time_to_exit)
  _ = tasks.sleep(deadline - now)
}

fn send_last_line(socket: net.Conn, line: Str) {
  written = tasks.cancel_when(
    () => tasks.idle_write_timeout(longest_stall, () => Net.write(socket, line)),
    () => ignore_input(socket),
  )
  if written is not :sent { return }
  Net.shutdown(socket)
  wait_for_client(socket)
}

// Runs until it's canceled. A client that was stuck in a send would never get to its next read.
pub fn ignore_input(socket: net.Conn) {
  while discard_some(socket) is :ok(_) {}
  _ = tasks.sleep(forever)
}

fn discard_some(socket: net.Conn) -> Net.read {
  var unwanted = List<u8>()
  Net.read(socket, edit unwanted, bytes_per_read)
}

// Discards input until the client closes or stalls, or a shutdown need wait no longer.
fn wait_for_client(socket: net.Conn) {
  start = Clock.monotonic()
  var undelivered = Net.unacked_bytes(socket), progress_at = start
  var active_at = start, silence = last_silence
  loop {
    input = tasks.limit_waits(last_silence, () => discard_some(socket))
    if input is :closed | :malformed or tasks.is_canceled() { return }

    now = Clock.monotonic()
    if input is :ok(_) { active_at = now }
    before = replace(edit undelivered, Net.unacked_bytes(socket))
    if undelivered < before { progress_at = now }
    if now - progress_at >= longest_stall { return }

    if undelivered > 0 and now - start >= last_silence {
      (active_at, silence) = (now, last_silence_if_behind)
    }

    if listener.is_stopping() and now - active_at >= silence { return }
  }
}
