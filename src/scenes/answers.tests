// What each kind of question is told, on days that are small enough to work out by hand.
import server/scenarios
import ../main { with_server, with_spacing }
import ./helpers { crossed_day, send, small_day }

with scenarios

const followed_day = """
  09:30:00 add 1 buy 100 50
  09:30:01 add 2 buy 100 30
  09:30:02 add 3 buy 100 20
  09:30:03 add 7 buy 100 40
  09:30:04 add 4 buy 100 10
  09:30:05 trade 1 20
  09:30:06 change 2 100 25
  09:30:07 change 3 100 60
  09:30:08 change 7 100 40
  09:30:09 trade 4 5
  09:30:10 cancel 2
  09:30:10 trade 1 30
  09:30:10 trade 7 15
  09:30:11 change 7 100 30
  09:30:12 add 5 sell 100 10
  09:30:13 trade 5 10
  09:30:14 add 6 buy 101 8
  09:30:15 change 7 101 20
  09:30:16 change 7 101 12
  09:30:17 change 6 99 3
  09:30:18 trade 7 12
  09:30:19 add 7 sell 105 9
  09:30:19 cancel 7

  """

fn expect_follow(arguments: Str, totals: Str, ends: Str, steps: [Str]) {
  reply = "q follow {totals} {ends}{steps.map(step => "; {step}").join("")}\n"
  with_spacing(each(1, 50_000), followed_day, () => {
    expect send("ann", "q follow {arguments}\n") == reply
  })
}

// Status, levels and places

test "status says how many events and checkpoints the day has" {
  with_server(small_day, () => {
    expect send("ann", "s status\n")
      == "s status events 11 checkpoints 4 answered 0 passes 0 replayed 0\n"
  })
}

test "levels are listed best first, as price, quantity and number of orders" {
  with_server(small_day, () => {
    expect send("ann", "q levels 09:30:30 5\n") == "q levels buy 100:60:3 99:7:1 sell 102:5:1\n"
    expect send("ann", "q levels 09:30:30 1\r\n") == "q levels buy 100:60:3 sell 102:5:1\n"
    expect send("ann", "q levels 23:59:59 5\n") == "q levels buy 100:15:1 99:37:2 sell\n"
  })
}

test "an instant includes every event at it, and none after it" {
  with_server(small_day, () => {
    expect send("ann", "q levels 09:29:59.999999999 5\n") == "q levels buy sell\n"
    expect send("ann", "q levels 09:30:01.999999999 5\n") == "q levels buy 100:30:2 sell\n"
    expect send("ann", "q levels 09:30:02 5\n") == "q levels buy 100:60:3 99:7:1 sell 102:5:1\n"
  })
}

test "an order's place in line follows the day's changes" {
  (asked, told) = each(
    ("09:29:00 1", "absent"),
    ("09:30:30 1", "place buy price 100 quantity 10 orders-ahead 0 quantity-ahead 0"),
    ("09:31:00 1", "place buy price 100 quantity 15 orders-ahead 2 quantity-ahead 50"),
    ("09:33:00 2", "place buy price 100 quantity 10 orders-ahead 0 quantity-ahead 0"),
    ("09:34:00 3", "place buy price 99 quantity 30 orders-ahead 1 quantity-ahead 7"),
    ("09:34:00 4", "place sell price 102 quantity 5 orders-ahead 0 quantity-ahead 0"),
    ("09:35:00 4", "absent"),
  )
  with_server(small_day, () => { expect send("ann", "q place {asked}\n") == "q {told}\n" })
}

test "a day with no events has an empty book" {
  with_server("", () => {
    expect send("ann", "q levels 12:00:00 1\n") == "q levels buy sell\n"
  })
}

test "a crossed book is served as it stands, and the two sides of a price are separate lines" {
  with_server(crossed_day, () => {
    expect send("ann", "a levels 09:30:03 5\n") == "a levels buy -2:10:1 sell -5:7:1 -2:3:1\n"
    expect send("ann", "a place 09:30:04 1\n")
      == "a place buy price -5 quantity 10 orders-ahead 0 quantity-ahead 0\n"
    expect send("ann", "a follow 09:30:00 09:30:04 1 5\n")
      == "a follow steps 1 filled 0 places-lost 1 traded-ahead 0 pulled-ahead 0 traded-behind 0"
        + " from buy:-2:10:0:0 to buy:-5:10:0:0; 09:30:04.000000000 1 moved buy:-5:10:0:0\n"
  })
}

// Follows

test "a followed order joins the line and moves up" {
  expect_follow(
    "09:30:00 09:30:07 7 10",
    "steps 4 filled 0 places-lost 0 traded-ahead 20 pulled-ahead 25 traded-behind 0",
    "from absent to buy:100:40:2:55",
    [
      "09:30:03.000000000 7 added buy:100:40:3:100",
      "09:30:05.000000000 1 traded buy:100:40:3:80",
      "09:30:06.000000000 2 shrank buy:100:40:3:75",
      "09:30:07.000000000 3 grew buy:100:40:2:55",
    ],
  )
}

test "a trade behind is a step, and so is each event at an instant, but not an empty change" {
  expect_follow(
    "09:30:07 09:30:10 7 10",
    "steps 4 filled 15 places-lost 0 traded-ahead 30 pulled-ahead 25 traded-behind 5",
    "from buy:100:40:2:55 to buy:100:25:0:0",
    [
      "09:30:09.000000000 4 traded-behind buy:100:40:2:55",
      "09:30:10.000000000 2 cancelled buy:100:40:1:30",
      "09:30:10.000000000 1 traded buy:100:40:0:0",
      "09:30:10.000000000 7 traded buy:100:25:0:0",
    ],
  )
}

test "a followed order loses its place twice and is filled" {
  expect_follow(
    "09:30:10 09:30:18 7 10",
    "steps 5 filled 12 places-lost 2 traded-ahead 0 pulled-ahead 8 traded-behind 0",
    "from buy:100:25:0:0 to absent",
    [
      "09:30:11.000000000 7 grew buy:100:30:2:65",
      "09:30:15.000000000 7 moved buy:101:20:1:8",
      "09:30:16.000000000 7 shrank buy:101:12:1:8",
      "09:30:17.000000000 6 moved buy:101:12:0:0",
      "09:30:18.000000000 7 traded absent",
    ],
  )
}

test "a follow goes on when the id is used again" {
  expect_follow(
    "09:30:18 09:30:19 7 10",
    "steps 2 filled 0 places-lost 0 traded-ahead 0 pulled-ahead 0 traded-behind 0",
    "from absent to absent",
    ["09:30:19.000000000 7 added sell:105:9:0:0", "09:30:19.000000000 7 cancelled absent"],
  )
}

test "a follow's totals cover its span, whichever steps it lists" {
  expect_follow(
    "09:00:00 10:00:00 7 {each("0", "5 15", "1000 9223372036854775807")}",
    "steps 15 filled 27 places-lost 2 traded-ahead 50 pulled-ahead 58 traded-behind 5",
    "from absent to absent",
    [],
  )
  expect_follow(
    "09:00:00 10:00:00 7 2 6",
    "steps 15 filled 27 places-lost 2 traded-ahead 50 pulled-ahead 58 traded-behind 5",
    "from absent to absent",
    ["09:30:10.000000000 1 traded buy:100:40:0:0", "09:30:10.000000000 7 traded buy:100:25:0:0"],
  )
}

test "an empty span has no steps, and nor has an order that never came" {
  expect_follow(
    "09:30:10 09:30:10 7 5",
    "steps 0 filled 0 places-lost 0 traded-ahead 0 pulled-ahead 0 traded-behind 0",
    "from buy:100:25:0:0 to buy:100:25:0:0",
    [],
  )
  expect_follow(
    "09:00:00 10:00:00 99 5",
    "steps 0 filled 0 places-lost 0 traded-ahead 0 pulled-ahead 0 traded-behind 0",
    "from absent to absent",
    [],
  )
}

// Sharing a pass

test "questions that are sent together share a pass, and are answered as it reaches each time" {
  with_server(small_day, () => {
    replies = send("ann", "late levels 09:32:00 1\nearly levels 09:31:00 1\n")
    expect replies
      == "early levels buy 100:65:3 sell 102:5:1\nlate levels buy 100:57:3 sell 102:5:1\n"
    expect send("ann", "s status\n").ends_with(" answered 2 passes 1 replayed 4\n")
  })
}

test "a hundred questions about the whole book share a pass" {
  with_server(small_day, () => {
    expect send("ann", "q levels 09:32:00 10000\n".repeat(100))
      == "q levels buy 100:57:3 99:7:1 sell 102:5:1\n".repeat(100)
    expect send("ann", "s status\n").ends_with(" answered 100 passes 1 replayed 4\n")
  })
}

test "follows share a pass with levels and places, and each counts as one question" {
  with_spacing(50_000, followed_day, () => {
    requests = "a levels 09:30:05 1\nb follow 09:30:02 09:30:11 7 5\nc place 09:30:12 7\n"
    expect send("ann", requests.repeat(3)).lines().map(line => Text(line[..1])).join("")
      == "aaabbbccc"
    expect send("ann", "s status\n").ends_with(" answered 9 passes 1 replayed 15\n")
  })
}
