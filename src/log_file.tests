import system { FakeDisk }
import ./model { Draft, day_of }

with Fs, Disk, FileInfo, FileControl = FakeDisk.new()

fn events_in(contents: [u8]) -> List<Event> {
  Fs.files["day.log"] = copy contents
  load("day.log", 3).events
}

// What comes before an event's line. A long comment moves it to the edge of one of the reads.
type Filler = nothing | blank_line | spaces | comment | long_comment(size: NearLimit)
type NearLimit = Int where 4000 <= it <= 4094

// What follows the last ending.
type LastLine = nothing | spaces | comment

test "a possible day is read in full, however its log is laid out" (
  drafts: List<(Draft, Filler)>,
  has_mark: Bool,
  is_crlf: Bool,
  last_line: LastLine,
) {
  events = day_of(drafts.map(draft => draft.0), 3).events
  ending = if is_crlf { "\r\n" } else { "\n" }
  var log = if has_mark { "\u{feff}" } else { "" }
  for at, next in events {
    log.add(match drafts[at].1 {
      :nothing => ""
      :blank_line => " \t{ending}"
      :spaces => " \t"
      :comment => " # {event.format(next)}{ending}"
      :long_comment(size) => "#".repeat(size) + ending
    })

    log.add(event.format(next) + ending)
  }

  log.add(match last_line {
    :nothing => ""
    :spaces => " \t\r"
    :comment => " # end"
  })

  expect events_in(log) == events
}

type FewDrafts = List<Draft> where it.size <= 6

test "wherever a log is cut, it's refused or has just the events whose lines are whole" (
  drafts: FewDrafts,
  is_crlf: Bool,
) {
  // With two digits, a line's last number is still a number when it's cut.
  events = day_of(drafts, 3).events.map(next => Event { ..next, id: next.id * 11 })
  ending = if is_crlf { "\r\n" } else { "\n" }
  log = events.map(next => event.format(next) + ending).join("")
  for size in 0..=log.size {
    kept = log[..size]
    if kept.is_empty() or kept.ends_with("\n") {
      expect events_in(kept) == events[..kept.count("\n")]
    } else {
      expect events_in(kept) fails BadLine { .. }
    }
  }
}

test "a line may have 4,096 bytes, with its ending" {
  add = "09:30:00 add 1 buy 100 5"
  (text, ending, events) = each((add, "\n", 1), (add, "\r\n", 1), ("# end", "", 0))
  longest = text.pad_end(4096 - ending.size) + ending
  expect events_in("\n{longest}").size == events
  expect events_in("\n {longest}") fails BadLine { number: 2, .. }
}

test "only a comment may have bytes that aren't text" {
  expect events_in(concat(["# ", [u8(0xff)], "\n"])).is_empty()
  expect events_in(concat(["09:30:00 add 1 buy 100 5", [u8(0xff)], "\n"])) fails BadLine {
    number: 1,
    ..,
  }
}

test "a read that fails never leaves part of a day" {
  log = List.filled_by(4, id => "{"#".repeat(3000)}\n09:30:00 add {id} buy 100 5\n").join("")
  simulate(() => {
    events = events_in(log) catch io.Error(_) { return }
    expect events.size == 4
  })
}
