// Reads a day from a log, which is a text file with one event on each line.
part proofs/log_file

import io
import system
import ./day { Day, OutOfOrder, Spacing }
import ./event { Event }
import ./grammar { event_lines, is_log_of, say_in_turn, unended_line }
import ./order { Impossible }

const max_line_size = 4096  // That includes its ending.
const byte_order_mark = "\u{feff}"

data BadLine { number: Int, problem: Literal }

BadLine is Shown {
  fn text(self) -> LogLine { "line {@number} of the log: {@problem}" }
}

// Fails at the first line that's wrong, since every later book would depend on it.
pub fn load(path: Path, spacing: Spacing) -> Day {
  // The day has all of the file's events and no others, and none of them is from a line that may
  // have been cut. That's as long as nobody changes the file meanwhile.
  claim never uses files except [files.read]
  claim every contents: List<u8> {
    if succeeds and io.holds(path.display(), contents) { is_log_of(contents, result.events) }
  }

  var input = io.reader(path), day = Day.new(spacing), number = 0
  _ = input.fill(byte_order_mark.size)
  if input.buffered().starts_with(byte_order_mark) { input.skip(byte_order_mark.size) }

  spec start = input.position()
  spec var done: [List<u8>] = []
  while input.fill(max_line_size + 1) > 0 {
    invariant input.name == path.display() and input.end == system.no_limit
    invariant say_in_turn(done, day.events)
    invariant every contents: List<u8> {
      if io.holds(path.display(), contents) {
        start == (if contents.starts_with(byte_order_mark) { 3 } else { 0 })
          and start <= input.position() <= contents.size
          and event_lines(contents[start..]) == done + event_lines(contents[input.position()..])
          and event_lines(unended_line(contents[start..]))
            == event_lines(unended_line(contents[input.position()..]))
      }
    }

    number += 1
    (line, rest) = input.buffered().cut('\n')
    size = line.size + Int(rest is not none)
    if size > max_line_size { fail BadLine { number, problem: "it's too long" } }
    if rest is none and not is_skipped(line) {
      fail BadLine { number, problem: "it has no line ending, so the log may be cut short" }
    }

    record_line(edit day, line, number)
    prove every contents: List<u8> {
      if io.holds(path.display(), contents) {
        event_lines(contents[input.position()..])
            == event_lines(line) + event_lines(contents[input.position() + size..])
          and event_lines(unended_line(contents[input.position()..]))
            == event_lines(unended_line(contents[input.position() + size..]))
      }
    } by {
      first_line_splits_off(contents[input.position()..], line)
    }

    spec done = done + event_lines(line)
    input.skip(size)
  }

  day
}

fn record_line(edit day: Day, line: [u8], number: Int) {
  proved require not line.has('\n')
  claim if succeeds {
    (old day.events).is_prefix_of(day.events)
      and say_in_turn(event_lines(line), day.events[old day.events.size..])
  }

  proof parts_one(line, '\n')
  if is_skipped(line) { return }
  next = parse(line) else fail BadLine { number, problem: "it isn't an event" }
  day.record(next) catch e {
    problem: Literal = match e {
      OutOfOrder(_) => "it's earlier than the event before it"
      Impossible(reason) => reason.problem
    }

    fail BadLine { number, problem }
  }
}

fn is_skipped(line: [u8]) -> Bool { line.trim().is_empty() or line.trim().starts_with("#") }

fn parse(line: [u8]) -> Event? { event.parse(try line.utf8()) }
