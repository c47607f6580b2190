const noon = 12 * instant.hour

expect parse("12:00:00 add 7 buy 100 5") == Event { time: noon, id: 7, action: :add(:buy, 100, 5) }
expect parse("12:00:00 change 7 -3 9") == Event { time: noon, id: 7, action: :change(-3, 9) }
expect parse("12:00:00 cancel 7") == Event { time: noon, id: 7, action: :cancel }
expect parse("12:00:00 trade 7 2") == Event { time: noon, id: 7, action: :trade(2) }

test "a line that isn't an event is refused" {
  line = each(
    "12:00:00",
    "noon cancel 7",
    "12:00:00 halt 7",
    "12:00:00 cancel -7",
    "12:00:00 cancel 9223372036854775808",
    "12:00:00 cancel 7 now",
    "12:00:00 add 7 hold 100 5",
    "12:00:00 add 7 buy 100.5 5",
    "12:00:00 add 7 buy 100 0",
    "12:00:00 add 7 buy 100 1000000001",
    "12:00:00 change 7 100",
    "12:00:00 trade 7 -2",
  )
  expect parse(line) is none
}

test "an event reads back as it was written" (event: Event) { expect parse(format(event)) == event }
