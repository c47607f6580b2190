// What a client and the server say to each other. Each request is one line that begins with a tag
// of the client's choosing, and its reply is one line that begins with the same tag.
import ./book { Place }
import ./day { Day }
import ./event
import ./follow { Count, Follow, Report, Skip, max_count }
import ./grammar { asks }
import ./instant
import ./ladder { Level }
import ./question { Answer, Depth, Question, Subject, max_depth }
import ./scheduler { Tally }

pub const max_line_size = 256

const time_advice = "a time is like 09:30:00 or 09:30:00.125"

const follow_advice =
  "follow takes two times, an order's id, a count from 0 to {max_count} and any steps to skip"

pub data Request { tag: Text, command: Command }
pub type Command = ask(Question) | status | mistake(advice: Text)

// Returns none if the line isn't in this protocol at all.
pub fn parse(line: [u8]) -> Request? {
  // It reads just what the line asks, and takes no question for anything else.
  claim if result is some(request) and request.command is :ask(asked) {
    asks(line, request.tag, asked)
  }

  claim every tag: Text, asked: Question {
    if is_utf8(line) and asks(line, tag, asked) { result == Request { tag, command: :ask(asked) } }
  }

  words = (try line.utf8()).words().list()
  [tag, verb, ..] = words else return none
  if not tag.bytes.all(byte => byte is '!'..='~') { return none }
  command = if verb == "urgent" {
    parse_urgent(words[2..])
  } else {
    try parse_command(verb, words[2..])
  }

  Request { tag, command }
}

// Reads the words after `urgent`.
fn parse_urgent(words: [Str]) -> Command {
  if words is [verb, ..]
      and is_question_verb(verb)
      and parse_command(verb, words[1..]) is some(command) {
    if command is :ask(asked) { :ask(Question { ..asked, is_urgent: true }) } else { command }
  } else {
    :mistake("urgent goes before levels, place or follow")
  }
}

// Returns none if there's no such verb.
fn parse_command(verb: Str, arguments: [Str]) -> Command? {
  match (verb, arguments) {
    ("levels", [time, depth]) if parse_depth(depth) is some(n) => ask_at(time, :levels(n))
    ("levels", _) => :mistake("levels takes a time and a depth from 1 to {max_depth}")
    ("place", [time, id]) if event.parse_id(id) is some(n) => ask_at(time, :place(n))
    ("place", _) => :mistake("place takes a time and an order's id")
    ("follow", [from, to, id, count]) => ask_to_follow(from, to, id, count, "0")
    ("follow", [from, to, id, count, skip]) => ask_to_follow(from, to, id, count, skip)
    ("follow", _) => :mistake(follow_advice)
    ("status", []) => :status
    ("status", _) => :mistake("status takes nothing")
    else => none
  }
}

// Whether a line that hasn't been read yet is meant as a question.
pub fn is_question(line: [u8]) -> Bool {
  second = line.words().get(1) else return false
  if second != "urgent" { return is_question_verb(second) }
  line.words().get(2) is some(verb) and is_question_verb(verb)
}

fn is_question_verb(word: [u8]) -> Bool { word == "levels" or word == "place" or word == "follow" }

fn parse_depth(text: Str) -> Depth? { Depth.of(try text.parse_digits(10)) }

fn ask_at(time_text: Str, subject: Subject) -> Command {
  time = instant.parse(time_text) else return :mistake(time_advice)
  :ask(Question { time, subject })
}

fn ask_to_follow(
  from_text: Str,
  to_text: Str,
  id_text: Str,
  count_text: Str,
  skip_text: Str,
) -> Command {
  from = instant.parse(from_text) else return :mistake(time_advice)
  to = instant.parse(to_text) else return :mistake(time_advice)
  id = event.parse_id(id_text) else return :mistake(follow_advice)
  count = parse_count(count_text) else return :mistake(follow_advice)
  skip = parse_skip(skip_text) else return :mistake(follow_advice)
  if from > to {
    return :mistake("a follow's first time can't be after its second")
  }

  :ask(Question { time: from, subject: :follow(Follow { to, id, count, skip }) })
}

fn parse_count(text: Str) -> Count? { Count.of(try text.parse_digits(10)) }

fn parse_skip(text: Str) -> Skip? { Skip.of(try text.parse_digits(10)) }

pub fn status_line(tag: Str, day: Day, tally: Tally) -> Text {
  sizes = "events {day.events.size} checkpoints {day.checkpoints.size}"
  work = "answered {tally.answered} passes {tally.passes} replayed {tally.replayed}"
  "{tag} status {sizes} {work}\n"
}

pub fn answer_line(tag: Str, answer: Answer) -> Text {
  claim result.starts_with("{tag} ") and result.ends_with("\n")

  match answer {
    :levels(bids, asks) => "{tag} levels buy{levels_text(bids)} sell{levels_text(asks)}\n"
    :place(place) => {
      order = "{place.order.side.name} price {place.order.price} quantity {place.order.quantity}"
      ahead = "orders-ahead {place.ahead.orders} quantity-ahead {place.ahead.quantity}"
      "{tag} place {order} {ahead}\n"
    }
    :absent => "{tag} absent\n"
    :follow(report) => "{tag} follow {report_text(report.value)}\n"
    :refused => "{tag} error the server is shutting down\n"
  }
}

fn levels_text(levels: [Level]) -> Text {
  var text = ""
  for level in levels {
    text.add(" {level.price}:{level.total.quantity}:{level.total.orders}")
  }

  text
}

fn report_text(report: Report) -> Text {
  totals = report.totals
  var text = "steps {totals.steps} filled {totals.filled} places-lost {totals.places_lost}"
  text.add(" traded-ahead {totals.traded_ahead} pulled-ahead {totals.pulled_ahead}")
  text.add(" traded-behind {totals.traded_behind}")
  text.add(" from {place_text(report.from)} to {place_text(report.to)}")
  for step in report.listed {
    text.add("; {instant.format(step.time)} {step.who} {step.what.word} {place_text(step.place)}")
  }

  text
}

fn place_text(place: Place?) -> Text {
  Place { order, ahead } = place else return "absent"
  "{order.side.name}:{order.price}:{order.quantity}:{ahead.orders}:{ahead.quantity}"
}
