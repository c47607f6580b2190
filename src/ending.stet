// How a connection ends, and the stages of a shutdown.
//
// A connection stops taking requests at a bad line, a close, a long silence or a shutdown. Then:
// 1. It sends the replies that it still owes (send_last_replies). If it can't, it's reset, since a
//    goodbye would tell the client that it has them all.
// 2. It says why it's ending, unless the client has closed (send_goodbye).
// 3. It stays open until the client has taken all that (wait_for_client). A write only reaches the
//    system's buffer, and if the socket closed too soon, the client's next line would reset it.
import net { Signal }
import tasks
import server/listener { EndReason }
import ./desk { Desk }

// These four are counted from the signal to shut down. Questions are answered during the grace, and
// then refused.
const grace = 2s

// Requests are taken for this long, or a client that kept sending would never get its last replies.
const reading_time = 10s

// The server has exited by this time. The listener cuts off any replies that are still unsent
// 600 ms before it, and goodbyes get 200 ms more than those.
pub const shutdown_time = 20s
const goodbye_time = shutdown_time - 400ms

// A client is cut off if its system takes nothing for this long.
pub const longest_stall = 60s

// Once a client's system has taken everything, a shutdown only waits until it's silent for this
// long. One that had fallen behind gets longer, since it still has a buffer full to read.
const last_silence = 500ms
const last_silence_if_behind = 5s

const bytes_per_read = 64 << 10

// Tells the desk as a shutdown reaches each stage.
pub fn time_shutdown() {
  claim before Desk.run_out_of_time { Signal.wait_for_term returned :stop }
  claim before Desk.stop_taking_requests { Signal.wait_for_term returned :stop }

  :stop = Signal.wait_for_term() else return
  Desk.note_signal(Clock.monotonic())
  if tasks.sleep(grace) is :woke { Desk.run_out_of_time() }
  if tasks.sleep(reading_time - grace) is :woke { Desk.stop_taking_requests() }
}

// Input is discarded meanwhile, or a client that was stuck in a send would never get to read them.
pub fn send_last_replies<E>(socket: net.Conn, send: fn() fails E) fails E {
  tasks.cancel_when(send, () => ignore_input(socket))
}

// The listener calls this whenever a connection ends, unless its handler returned normally.
pub fn send_goodbye(socket: net.Conn, reason: EndReason) {
  match reason {
    // A full server only waits for a client whose replies are still on their way.
    :full if Net.unacked_bytes(socket) == 0 => _ = Net.write(socket, "bye server full\n")
    :full => say(socket, "server full")
    :draining => say(socket, "shutting down")
    :idle => say(socket, "idle")
    :too_long => say(socket, "line too long")
    :stopped(_) | :closed | :aborted => {}
  }
}

// The listener has no EndReason for this, so the handler calls it and then returns.
pub fn send_goodbye_for_non_request(socket: net.Conn) { say(socket, "not a request") }

// Sends a connection's last line, and returns when it's time to close the socket.
fn say(socket: net.Conn, reason: Str) {
  claim never uses Desk except [Desk.signal_time]

  // The listener would only allow 2 s, and none in a shutdown.
  tasks.uncanceled(forever, () => {
    tasks.cancel_when(() => send_last_line(socket, "bye {reason}\n"), wait_out_goodbye_time)
  })
}

fn wait_out_goodbye_time() {
  :stop = Signal.wait_for_term() else return
  now = Clock.monotonic()
  deadline = (Desk.signal_time() else now) + goodbye_time
  _ = tasks.sleep(deadline - now)
}

fn send_last_line(socket: net.Conn, line: Str) {
  written = tasks.cancel_when(
    () => tasks.idle_write_timeout(longest_stall, () => Net.write(socket, line)),
    () => ignore_input(socket),
  )
  if written is not :sent { return }
  Net.shutdown(socket)
  wait_for_client(socket)
}

// Runs until it's canceled.
fn ignore_input(socket: net.Conn) {
  while discard_some(socket) is :ok(_) {}
  _ = tasks.sleep(forever)
}

fn discard_some(socket: net.Conn) -> Net.read {
  var unwanted = List<u8>()
  Net.read(socket, edit unwanted, bytes_per_read)
}

// Discards input until the client closes or stalls, or a shutdown need wait no longer.
fn wait_for_client(socket: net.Conn) {
  start = Clock.monotonic()
  var stall = Stall { since: start, undelivered: Net.unacked_bytes(socket) }
  var silence = Silence { since: start, needed: last_silence }
  loop {
    input = tasks.limit_waits(last_silence, () => discard_some(socket))
    if input is :closed | :malformed or tasks.is_canceled() { return }

    (now, undelivered) = (Clock.monotonic(), Net.unacked_bytes(socket))
    stall.update(now, undelivered)
    if stall.is_too_long(now) { return }

    is_behind = undelivered > 0 and now - start >= last_silence
    silence.update(now, is_behind, has_sent: input is :ok(_))
    if listener.is_stopping() and silence.is_long_enough(now) { return }
  }
}

// The time in which a client's system has taken nothing.
type Stall { since: MonotonicTime, undelivered: Int }

fn Stall.update(edit self, now: MonotonicTime, undelivered: Int) {
  if undelivered < @undelivered { @since = now }
  @undelivered = undelivered
}

fn Stall.is_too_long(self, now: MonotonicTime) -> Bool { now - @since >= longest_stall }

// The time in which a client has sent nothing, and hasn't been behind with its replies.
type Silence { since: MonotonicTime, needed: Duration }

fn Silence.update(edit self, now: MonotonicTime, is_behind: Bool, has_sent: Bool) {
  if is_behind or has_sent { @since = now }
  if is_behind { @needed = last_silence_if_behind }
}

fn Silence.is_long_enough(self, now: MonotonicTime) -> Bool { now - @since >= @needed }
