// Times of day. The standard ones stop at milliseconds, and an exchange's log needs nanoseconds.
import ./grammar { number_in, time_in }

pub const second = 1_000_000_000
pub const minute = 60 * second
pub const hour = 60 * minute

// Nanoseconds since midnight.
pub type Instant = Int where 0 <= it < 24 * hour

// Reads HH:MM:SS, which may end with a point and one to nine more digits.
pub fn parse(text: Str) -> Instant? {
  claim result == time_in(text)

  (clock, fraction) = text.cut('.')
  if clock.size != 8 or clock[2] != ':' or clock[5] != ':' { return none }
  hours = try number_below(24, clock.bytes[0..2])
  minutes = try number_below(60, clock.bytes[3..5])
  seconds = try number_below(60, clock.bytes[6..8])
  nanoseconds = try parse_fraction(fraction else "0")
  hours * hour + minutes * minute + seconds * second + nanoseconds
}

// Writes an instant with all nine digits of its fraction.
pub fn format(time: Instant) -> Text {
  hours = (time / hour).zero_pad(2)
  minutes = (time % hour / minute).zero_pad(2)
  seconds = (time % minute / second).zero_pad(2)
  "{hours}:{minutes}:{seconds}.{(time % second).zero_pad(9)}"
}

fn parse_fraction(digits: Str) -> Int? {
  if digits.size > 9 { return none }
  (try number_below(second, digits)) * 10.pow(9 - digits.size)
}

fn number_below(limit: Int, digits: [u8]) -> Int? {
  claim result == if number_in(digits) is some(n) and n < limit { some(n) } else { none }

  number = try digits.parse_digits(10)
  if number < limit { Int(number) } else { none }
}
