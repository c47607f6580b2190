// What a client and the server say to each other. Each request is one line that begins with a tag
// of the client's choosing, and its reply is one line that begins with the same tag.
import ./day { Day }
import ./event
import ./grammar { asks }
import ./instant
import ./ladder { Level }
import ./question { Answer, Depth, Question, Subject, max_depth }
import ./scheduler { Tally }

pub const max_line_size = 256

pub data Request { tag: Text, command: Command }
pub type Command = ask(Question) | status | mistake(advice: Text)

// Returns none if the line isn't in this protocol at all.
pub fn parse(line: [u8]) -> Request? {
  // It reads just what the line asks, and takes no question for anything else.
  claim if result is some(request) and request.command is :ask(asked) {
    asks(line, request.tag, asked)
  }

  claim every tag: Text, asked: Question {
    if is_utf8(line) and asks(line, tag, asked) { result == Request { tag, command: :ask(asked) } }
  }

  words = (try line.utf8()).words().list()
  [tag, verb, ..] = words else return none
  if not tag.bytes.all(byte => byte is '!'..='~') { return none }
  command: Command = match (verb, words[2..]) {
    ("levels", [time, depth]) if parse_depth(depth) is some(n) => ask_at(time, :levels(n))
    ("levels", _) => :mistake("levels takes a time and a depth from 1 to {max_depth}")
    ("place", [time, id]) if event.parse_id(id) is some(n) => ask_at(time, :place(n))
    ("place", _) => :mistake("place takes a time and an order's id")
    ("status", []) => :status
    ("status", _) => :mistake("status takes nothing")
    else => return none
  }

  Request { tag, command }
}

// Whether a line that hasn't been read yet is meant as a question.
pub fn is_question(line: [u8]) -> Bool {
  line.words().get(1) is some(verb) and (verb == "levels" or verb == "place")
}

fn parse_depth(text: Str) -> Depth? { Depth.of(try text.parse_digits(10)) }

fn ask_at(time_text: Str, subject: Subject) -> Command {
  time = instant.parse(time_text) else return :mistake("a time is like 09:30:00 or 09:30:00.125")
  :ask(Question { time, subject })
}

pub fn status_line(tag: Str, day: Day, tally: Tally) -> Text {
  sizes = "events {day.events.size} checkpoints {day.checkpoints.size}"
  work = "answered {tally.answered} passes {tally.passes} replayed {tally.replayed}"
  "{tag} status {sizes} {work}\n"
}

pub fn answer_line(tag: Str, answer: Answer) -> Text {
  claim result.starts_with("{tag} ") and result.ends_with("\n")

  match answer {
    :levels(bids, asks) => "{tag} levels buy{levels_text(bids)} sell{levels_text(asks)}\n"
    :place(place) => {
      order = "{place.order.side.name} price {place.order.price} quantity {place.order.quantity}"
      ahead = "orders-ahead {place.ahead.orders} quantity-ahead {place.ahead.quantity}"
      "{tag} place {order} {ahead}\n"
    }
    :absent => "{tag} absent\n"
    :refused => "{tag} error the server is shutting down\n"
  }
}

fn levels_text(levels: [Level]) -> Text {
  var text = ""
  for level in levels {
    text.add(" {level.price}:{level.total.quantity}:{level.total.orders}")
  }

  text
}
