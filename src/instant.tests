expect parse("00:00:00") == 0
expect parse("09:30:01.5") == 9 * hour + 30 * minute + 1_500_000_000
expect parse("23:59:59.999999999") == 24 * hour - 1
expect format(9 * hour + 5 * second + 7) == "09:00:05.000000007"

test "a time that's out of range or badly written is refused" {
  text = each(
    "",
    "9:30:00",
    "24:00:00",
    "09:60:00",
    "09:30:60",
    "09:30",
    "09-30-00",
    "+9:30:00",
    "09:30:00.",
    "09:30:00.0000000001",
    "09:30:00.-1",
    "09:30:00.1.2",
    "é:30:00",
  )
  expect parse(text) is none
}

test "an instant reads back as it was written" (time: Instant) {
  expect parse(format(time)) == time
}
