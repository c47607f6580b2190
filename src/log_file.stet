// Reads a day from a log, which is a text file with one event on each line.
import io
import ./day { Day, OutOfOrder, Spacing }
import ./event
import ./order { Impossible }

const max_line_size = 4096

data BadLine { number: Int, problem: Literal }

BadLine is Shown {
  fn text(self) -> LogLine { "line {@number} of the log: {@problem}" }
}

// Fails at the first line that's wrong, since every later book would depend on it.
pub fn load(path: Path, spacing: Spacing) -> Day {
  var day = Day.new(spacing), number = 0
  io.open(path).each_line(max_line_size, bytes => {
    number += 1
    line = bytes.trim()
    if line.is_empty() or line.starts_with("#") { return }
    next = event.parse(line.utf8_lossy()) else fail BadLine { number, problem: "it isn't an event" }
    day.record(next) catch e {
      problem: Literal = match e {
        OutOfOrder(_) => "it's earlier than the event before it"
        Impossible(reason) => reason.problem
      }

      fail BadLine { number, problem }
    }
  })

  day
}
