// How a request is read: its line, its mistakes and the word `urgent`.
import server/scenarios
import ../desk { Desk }
import ../main { with_server, with_spacing }
import ./helpers { send, small_day }

with scenarios

const follow_advice =
  "follow takes two times, an order's id, a count from 0 to 1000 and any steps to skip"

const urgent_day = """
  09:30:00 add 1 buy 100 50
  09:30:01 add 2 buy 100 30
  09:30:02 add 3 sell 102 20
  09:30:03 trade 1 20
  09:30:04 change 1 100 40
  09:30:05 cancel 2

  """

// Lines and mistakes

test "the longest line may come in two parts" {
  tag = "q".repeat(256 - " place 09:00:00 1".size)
  line = "{tag} place 09:00:00 1\r\n"
  cut = each(255..=257)
  with_server(small_day, () => {
    expect send("ann", line[..cut]) == "" and send("ann", line[cut..]) == "{tag} absent\n"
  })
}

test "a mistake in a request is explained, and the connection carries on" {
  (asked, advice) = each(
    ("levels 09:30:00", "levels takes a time and a depth from 1 to 10000"),
    ("levels 09:30:00 0", "levels takes a time and a depth from 1 to 10000"),
    ("levels 09:30:00 10001", "levels takes a time and a depth from 1 to 10000"),
    ("levels 24:00:00 1", "a time is like 09:30:00 or 09:30:00.125"),
    ("place 09:30:00 -1", "place takes a time and an order's id"),
    ("follow 09:30:11 09:30:10 7 5", "a follow's first time can't be after its second"),
    ("follow 09:30:00 24:00:00 7 5", "a time is like 09:30:00 or 09:30:00.125"),
    ("follow 09:30:00 09:30:10 7 1001", follow_advice),
    ("follow 09:30:00 09:30:10 7", follow_advice),
    ("follow 09:30:00 09:30:10 -7 5", follow_advice),
    ("follow 09:30:00 09:30:10 7 5 -1", follow_advice),
    ("follow 09:30:00 09:30:10 7 5 9223372036854775808", follow_advice),
    ("follow 09:30:00 09:30:10 7 5 0 0", follow_advice),
    ("status please", "status takes nothing"),
  )
  with_server(small_day, () => {
    expect send("ann", "a {asked}\nb place 09:30:00 9\n") == "a error {advice}\nb absent\n"
  })
}

// Urgent questions

test "an urgent question gets the usual reply, and counts once" {
  requests = """
    a urgent levels 09:30:03 5
    b urgent place 09:30:04 1
    c urgent place 09:30:05 2
    d urgent follow 09:30:02 09:30:05 2 1 1

    """

  with_spacing(50_000, urgent_day, () => {
    expect send("ann", requests)
      == "a levels buy 100:60:2 sell 102:20:1\n"
        + "b place buy price 100 quantity 40 orders-ahead 1 quantity-ahead 30\n"
        + "c absent\n"
        + "d follow steps 3 filled 0 places-lost 0 traded-ahead 20 pulled-ahead 30 traded-behind 0"
        + " from buy:100:30:1:50 to absent; 09:30:04.000000000 1 grew buy:100:30:0:0\n"

    for words in ["urgent", "urgent urgent"] {
      expect send("ann", "{words} place 09:30:03 2\n")
        == "urgent place buy price 100 quantity 30 orders-ahead 1 quantity-ahead 30\n"
    }

    expect send("ann", "x urgent\nx urgent levels 09:30:03 0\n").count("x error ") == 2
    expect send("ann", "s status\n").contains(" answered 6 ")
  })
}

test "urgent without a question is a mistake, and the connection carries on" {
  rest = each("", " status", " status now", " urgent levels 09:30:03 5", " level 09:30:03 5")
  with_server(urgent_day, () => {
    expect send("ann", "x urgent{rest}\nb place 09:30:00 9\n")
      == "x error urgent goes before levels, place or follow\nb absent\n"
  })
}

test "a wrong argument gets the same error with urgent as without" {
  asked = each(
    "levels",
    "levels 09:30:03 0",
    "levels 09:30:03 5 urgent",
    "place 24:00:00 1",
    "place 09:30:03 -1",
    "follow 09:30:05 09:30:02 2 1",
    "follow 09:30:02 09:30:05 2 1 1 1",
  )
  with_server(urgent_day, () => {
    usual = send("ann", "x {asked}\n")
    expect usual.starts_with("x error ") and send("ann", "x urgent {asked}\n") == usual
  })
}

test "as a tag, urgent marks nothing" {
  with_server(urgent_day, () => {
    expect send("ann", "urgent status\n").starts_with("urgent status events 6 ")
    _ = send("ann", "urgent place 09:30:03 2\nurgent urgent place 09:30:03 2\n")
    expect Desk.ask.calls[0].args.tickets.map(ticket => ticket.question.is_urgent) == [false, true]
    expect send("ann", "urgent\n") == "bye not a request\n"
  })
}
