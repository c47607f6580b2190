// What the text of a log or a request says, as README.md describes it. The readers' claims are
// stated in these terms. None of it is built into the program.
import ./event { Event }
import ./question { Question, Subject }

// The value of one or more digits.
pub spec fn number_in(text: [u8]) -> Int? {
  if text.size > 0 and every byte in text { '0' <= byte <= '9' } {
    value_of_digits(text, 10)
  } else {
    none
  }
}

// The nanoseconds since midnight in HH:MM:SS, which may end with a point and up to nine digits.
pub spec fn time_in(text: [u8]) -> Int? {
  if text.size < 8 or text[2] != ':' or text[5] != ':' { return none }
  hours = number_in(text[0..2]) else return none
  minutes = number_in(text[3..5]) else return none
  seconds = number_in(text[6..8]) else return none
  if hours > 23 or minutes > 59 or seconds > 59 { return none }

  whole = ((hours * 60 + minutes) * 60 + seconds) * 1_000_000_000
  if text.size == 8 { return whole }
  if text[8] != '.' or text.size > 18 { return none }
  fraction = number_in(text[9..]) else return none
  whole + fraction * 10.power(18 - text.size)
}

// Whether the line is a way to write this event.
pub spec fn says(line: [u8], event: Event) -> Bool {
  words = line.word_list()
  if words.size < 3 or time_in(words[0]) != event.time or number_in(words[2]) != event.id {
    return false
  }

  match event.action {
    :add(side, price, quantity) => words.size == 6
      and words[1] == "add"
      and words[3] == (if side is :buy { "buy" } else { "sell" })
      and parsed_int(words[4]) == price
      and number_in(words[5]) == quantity
    :change(price, quantity) => words.size == 5
      and words[1] == "change"
      and parsed_int(words[3]) == price
      and number_in(words[4]) == quantity
    :cancel => words.size == 3 and words[1] == "cancel"
    :trade(quantity) => words.size == 4 and words[1] == "trade" and number_in(words[3]) == quantity
  }
}

// Whether the events are all of those in a log, in order, and each is on a line that has its
// ending. Any other line may have been cut short.
pub spec fn is_log_of(contents: [u8], events: [Event]) -> Bool {
  text = if contents.starts_with("\u{feff}") { contents[3..] } else { contents }
  say_in_turn(event_lines(text), events) and event_lines(unended_line(text)).size == 0
}

// What follows the last LF, or the whole text if it has none.
pub spec fn unended_line(text: [u8]) -> [u8] { text.parts('\n').last() else [] }

// The lines that aren't blank or comments.
pub spec fn event_lines(text: [u8]) -> [List<u8>] {
  text.parts('\n').filter(line => line.trim().size > 0 and line.trim()[0] != '#')
}

pub spec fn say_in_turn(lines: [List<u8>], events: [Event]) -> Bool {
  lines.size == events.size and every i in 0..lines.size { says(lines[i], events[i]) }
}

// Whether the line is a way to ask this question with this tag.
pub spec fn asks(line: [u8], tag: [u8], asked: Question) -> Bool {
  words = line.word_list()
  if words.size < 2 or words[0] != tag { return false }
  if any byte in tag { not '!' <= byte <= '~' } { return false }
  if asked.is_urgent {
    words[1] == "urgent" and spell_out(words[2..], asked.time, asked.subject)
  } else {
    spell_out(words[1..], asked.time, asked.subject)
  }
}

// Whether the words are a verb and its arguments, which ask about this time and subject.
pub spec fn spell_out(words: [List<u8>], time: Int, subject: Subject) -> Bool {
  if words.size < 3 or time_in(words[1]) != time { return false }
  match subject {
    :levels(depth) => words.size == 3 and words[0] == "levels" and number_in(words[2]) == depth
    :place(id) => words.size == 3 and words[0] == "place" and number_in(words[2]) == id
    :follow(span) => 5 <= words.size <= 6
      and words[0] == "follow"
      and time_in(words[2]) == span.to
      and number_in(words[3]) == span.id
      and number_in(words[4]) == span.count
      and (if words.size == 6 { number_in(words[5]) == span.skip } else { span.skip == 0 })
  }
}
